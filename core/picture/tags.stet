// A tag is a place's name or number on the map. This chooses a spot for each.

import ../place { Place }
import ./bounds { Bounds }
import ./lettering { Line, line_height }
import ./map { Area, Block }
import ./sheet { Anchor, Sheet, px }

// Between a place's rectangle and its tag.
pub const gap = 2.0

// Between tags that are side by side, so that 1 and 2 aren't read as 12.
pub const spacing = 8.0

// The stroke that gives letters a white edge.
const halo_width = 3.0

const halo = " stroke=\"#fff\" stroke-width=\"{px(halo_width)}\""
  + ` stroke-linejoin="round" paint-order="stroke"`

// A longer name would hide too much of the fire.
const widest_tag = 170.0

// Words on the map. They may be narrower than their bounds, so they're anchored next to the place.
pub data Tag { line: Line, bounds: Bounds, anchor: Anchor }

pub fn tag_at(left: F64, top: F64, line: Line, anchor: Anchor) -> Tag {
  Tag {
    line,
    bounds: Bounds { left, top, right: left + line.width, bottom: top + line_height },
    anchor,
  }
}

pub fn Tag.draw(self, edit page: Sheet) {
  x = match @anchor {
    :start => @bounds.left
    :middle => (@bounds.left + @bounds.right) / 2.0
    :end => @bounds.right
  }

  page.part("tag", (edit part) => part.line_at(x, @bounds.top, @line, @anchor), halo)
}

// What its letters and their white edge may hide. A line's height already has room for that edge.
fn Tag.cover(self) -> Bounds { @bounds.grown(halo_width / 2.0) }

fn Tag.crowds(self, other: Tag) -> Bool {
  @bounds.grown(spacing / 2.0).meets(other.bounds.grown(spacing / 2.0))
}

// Above, below, right of and left of a place's rectangle, and then inside it if the words fit
// there.
fn spots_at(rectangle: Bounds, line: Line) -> List<Tag> {
  centered = (rectangle.left + rectangle.right - line.width) / 2.0
  left = centered.clamp(sheet.left, sheet.right - line.width)
  anchor: Anchor = if left > centered { :start } else if left < centered { :end } else { :middle }
  top = (rectangle.top + rectangle.bottom - line_height) / 2.0
  var spots: List<Tag> = [
    tag_at(left, rectangle.top - gap - line_height, line, anchor),
    tag_at(left, rectangle.bottom + gap, line, anchor),
    tag_at(rectangle.right + 2.0 * gap, top, line, :start),
    tag_at(rectangle.left - 2.0 * gap - line.width, top, line, :end),
  ]

  inside = tag_at(centered, top, line, :middle)
  if rectangle.holds(inside.cover()) { spots.push(inside) }
  spots
}

// The spots that are on the sheet, and in no other rectangle but one that holds `own`. Those that
// cross no rectangle's edge come first, and then those off the map, where they hide no cells.
fn spots_for(own: Bounds, line: Line, area: Area, rectangles: [Bounds]) -> List<Tag> {
  if line.width > widest_tag { return [] }
  cells = Bounds {
    left: area.left,
    top: area.top,
    right: area.x(area.columns),
    bottom: area.y(area.rows),
  }

  allowed = spots_at(own, line).filter(spot => {
    cover = spot.cover()
    gap <= spot.bounds.left
      and spot.bounds.right <= sheet.width - gap
      and rectangles.all(other => not other.meets(cover) or other.holds(own))
  })

  allowed.sorted_by(spot => {
    is_across = rectangles.any(other => other.meets(spot.bounds) and not other.holds(spot.bounds))
    (is_across, spot.bounds.meets(cells))
  })
}

// Where the places' tags would go if there were no fire, on the map as `at_the_top` has it.
pub type Layout {
  area: Area,
  rectangles: List<Bounds>,
  // For each place that has been given its words, from the best to the worst.
  spots: List<List<Tag>> = [],
  // It's none for a place that has no free spot.
  chosen: List<Tag?> = [],
}

pub fn Layout.new(area: Area, places: [Place]) -> Layout {
  at_top = area.at_the_top()
  Layout { area: at_top, rectangles: places.map(place => at_top.rectangle_of(place)) }
}

// Gives the next place its words, and returns whether they have a free spot.
pub fn Layout.add(edit self, line: Line) -> Bool {
  spots = spots_for(@rectangles[@spots.size], line, @area, @rectangles)
  tag = first_free(spots, @chosen)
  @spots.push(spots)
  @chosen.push(tag)
  tag is not none
}

fn first_free(spots: [Tag], others: [Tag?]) -> Tag? {
  spots.first_where(spot => not others.any(tag => tag is some(other) and spot.crowds(other)))
}

// Moves each tag in turn to its best free spot, and returns whether any moved. The spot that it has
// is free, so none loses its spot or takes a worse one.
fn Layout.improve(edit self) -> Bool {
  var has_moved = false
  for i, spots in @spots {
    current = replace(edit @chosen[i], none)
    best = first_free(spots, @chosen)
    if best != current { has_moved = true }
    @chosen[i] = best
  }

  has_moved
}

// The tags, each in the free spot that the fire reaches last, or never. `area` is where the map is
// on the sheet. `first_fire` gives the second at which fire first reaches any of a block of cells.
pub fn Layout.clear_of_fire(take self, area: Area, first_fire: fn(Block) -> Int) -> List<Tag?> {
  for edit spots in @spots {
    timed = spots.map(spot => (first_fire(@area.cells_under(spot.cover())), spot))
    spots = timed.sorted_by(((time, _)) => -time).map(((_, spot)) => spot)
  }

  // One move may free a spot for another. No tag takes the same spot twice, so they come to rest.
  for _ in 0..@spots.sum(spots => spots.size) {
    if not @improve() { break }
  }

  @chosen.map(chosen => {
    chosen.map(tag => tag_at(tag.bounds.left, area.top + tag.bounds.top, tag.line, tag.anchor))
  })
}
