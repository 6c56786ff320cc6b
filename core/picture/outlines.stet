// Outlines places on a map, without hiding the firebreaks around them.

import ../place { Place }
import ./bounds { Bounds }
import ./map { Area, Block }
import ./sheet { Color, Sheet, px }

// No cell is purple, and in gray it's far from a firebreak too. The line is on a white one, so that
// it shows on any ground.
const line_width = 1.4
const white_width = 2.6
const strokes: List<(Text, F64)> = [("#fff", white_width), ("#9420b0", line_width)]

// Between a stroke and a firebreak. It's half a pixel when a picture is 240 wide.
const clearance = 0.75

// How far from a place's edge its outline could touch a firebreak.
const reach = white_width / 2.0 + clearance

// No stroke is moved in so far that its sides are nearer than this. With none, it wouldn't be
// drawn.
const least_side = 0.5

pub fn draw(
  edit page: Sheet,
  area: Area,
  places: [Place],
  firebreak: Color,
  color_at: fn(Size) -> Color,
) {
  rectangles = places.map(place => area.rectangle_of(place))
  nearby = places.map(place => cells_around(place, area, i => color_at(i) == firebreak))
  page.part("outlines", attributes: " fill=\"none\"", draw: (edit part) => {
    for (color, thickness) in strokes {
      for i, rectangle in rectangles {
        line = middle_of_stroke(rectangle, thickness, is_by_a_firebreak: not nearby[i].is_empty())
        part.add("<rect x=\"{px(line.left)}\" y=\"{px(line.top)}\"")
        part.add(" width=\"{px(line.width())}\" height=\"{px(line.height())}\"")
        part.add(" stroke=\"{color}\" stroke-width=\"{thickness}\"/>")
      }
    }
  })

  // A small place's outline spills over its edge, so the firebreaks around it go on top. Those that
  // are under the line of a place that they're in don't, since they could hide all of that line.
  var on_top = List<Size>()
  for i, rectangle in rectangles {
    if nearby[i].is_empty() or not is_small(rectangle) { continue }
    neighbors = rectangles.filter(other => other.meets(rectangle.grown(reach, reach)))
    on_top.extend(
      nearby[i].filter(cell => not is_under_a_line(area.bounds_of_cell(cell), neighbors))
    )
  }

  if not on_top.is_empty() {
    map.draw_firebreaks_again(edit page, area, firebreak, on_top)
  }
}

fn is_under_a_line(cell: Bounds, rectangles: [Bounds]) -> Bool {
  depth = clearance + line_width
  rectangles.any(it => it.holds(cell) and not it.grown(-depth, -depth).holds(cell))
}

// Whether a place has no room for an outline that's clear of its edge.
fn is_small(rectangle: Bounds) -> Bool {
  min(rectangle.width(), rectangle.height()) < 2.0 * reach + least_side
}

// An outline runs along its place's edge, or just inside that if there's a firebreak outside.
fn middle_of_stroke(rectangle: Bounds, thickness: F64, is_by_a_firebreak: Bool) -> Bounds {
  if is_by_a_firebreak { return moved_in(rectangle, clearance + thickness / 2.0) }

  // The white is on the inside, where it can't pass for a pale firebreak, if there's room.
  if is_small(rectangle) { rectangle } else { moved_in(rectangle, (thickness - line_width) / 2.0) }
}

fn moved_in(bounds: Bounds, inset: F64) -> Bounds {
  across = min(inset, max(bounds.width() - least_side, 0.0) / 2.0)
  down = min(inset, max(bounds.height() - least_side, 0.0) / 2.0)
  bounds.grown(-across, -down)
}

// The index of each wanted cell that's outside a place, and within reach of its edge.
fn cells_around(place: Place, area: Area, is_wanted: fn(Size) -> Bool) -> List<Size> {
  at_top = area.at_the_top()
  outer = at_top.cells_under(at_top.rectangle_of(place).grown(reach, reach))
  (first, last) = (place.northwest(), place.southeast())
  own = Block { west: first.x, north: first.y, east: last.x + 1, south: last.y + 1 }
  var found = List<Size>()
  for side in [
    Block { ..outer, south: own.north },
    Block { ..outer, north: own.south },
    Block { ..own, west: outer.west, east: own.west },
    Block { ..own, west: own.east, east: outer.east },
  ] {
    area.each_cell(side, i => if is_wanted(i) { found.push(i) })
  }

  found
}
