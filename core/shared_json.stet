// What a story's JSON and a comparison's have in common. Each part of either has its own label,
// since a page may pass one on without the rest.

import json
import ./illustration { Illustration }

// The start of an object, up to the end of its label.
pub fn labeled(label: Str) -> Text { "\{\"label\":{json.quote(label)}" }

// Adds the members that describe a story's grid, each after a comma.
pub fn add_grid(edit out: Text, story: Illustration) {
  out.add(",\"width\":{story.arrivals.width},\"height\":{story.arrivals.height}")
  out.add(",\"cell_meters\":{story.cell_meters},\"burnable\":{story.burnable}")
}
