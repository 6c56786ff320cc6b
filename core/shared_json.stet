// What a story's JSON and a comparison's have in common. Each part of either has its own label,
// since a page may pass one on without the rest.

import json
import ./illustration { Illustration }

// The start of an object, up to the end of its label.
pub fn labeled(label: Str) -> Text { "\{\"label\":{json.quote(label)}" }

// The members that describe a story's grid, with commas between them.
pub fn grid_members(story: Illustration) -> Text {
  "\"width\":{story.arrivals.width},\"height\":{story.arrivals.height},"
    + "\"cell_meters\":{story.cell_meters},\"burnable\":{story.burnable}"
}
