// Outlines places on a map, and names them. If every name has a spot in or beside its outline, it
// goes there. Otherwise the places are numbered, and their names are listed below the map.

import ../place { Place }
import ./lettering { Line, line_height, line_of }
import ./map { Area }
import ./sheet { Anchor, Sheet, px }

// Between an outline and its tag.
const gap = 2.0

// Between tags that are side by side, so that 1 and 2 aren't read as 12.
const spacing = 8.0

// A place at the map's north or south edge may have its tag outside the map.
pub const margin = line_height + gap

// A longer name would hide too much of the fire.
const widest_tag = 170.0

data Bounds { left: F64, top: F64, right: F64, bottom: F64 }

fn Bounds.meets(self, other: Bounds) -> Bool {
  @left < other.right and other.left < @right and @top < other.bottom and other.top < @bottom
}

fn Bounds.holds(self, other: Bounds) -> Bool {
  @left <= other.left and other.right <= @right and @top <= other.top and other.bottom <= @bottom
}

fn Bounds.widened(self, each_side: F64) -> Bounds {
  Bounds { ..self, left: @left - each_side, right: @right + each_side }
}

fn outline_of(place: Place, area: Area) -> Bounds {
  (northwest, southeast) = (place.northwest(), place.southeast())
  Bounds {
    left: area.x(northwest.x),
    top: area.y(northwest.y),
    right: area.x(southeast.x + 1),
    bottom: area.y(southeast.y + 1),
  }
}

// Words on the map. They may be narrower than their bounds, so they're anchored next to the place.
data Tag { line: Line, bounds: Bounds, anchor: Anchor }

// What its letters and their white edge may hide. A line's height already has room for that edge.
fn Tag.cover(self) -> Bounds { @bounds.widened(halo_width / 2.0) }

fn Tag.crowds(self, other: Tag) -> Bool { @bounds.widened(spacing).meets(other.bounds) }

fn tag_at(left: F64, top: F64, line: Line, anchor: Anchor) -> Tag {
  Tag {
    line,
    bounds: Bounds { left, top, right: left + line.width, bottom: top + line_height },
    anchor,
  }
}

// Above, below, right of and left of an outline, and then inside it if the words fit there.
fn spots_at(outline: Bounds, line: Line) -> List<Tag> {
  centered = (outline.left + outline.right - line.width) / 2.0
  left = centered.clamp(sheet.left, sheet.right - line.width)
  anchor: Anchor = if left > centered { :start } else if left < centered { :end } else { :middle }
  top = (outline.top + outline.bottom - line_height) / 2.0
  var spots: List<Tag> = [
    tag_at(left, outline.top - gap - line_height, line, anchor),
    tag_at(left, outline.bottom + gap, line, anchor),
    tag_at(outline.right + 2.0 * gap, top, line, :start),
    tag_at(outline.left - 2.0 * gap - line.width, top, line, :end),
  ]

  inside = tag_at(centered, top, line, :middle)
  if outline.holds(inside.cover()) { spots.push(inside) }
  spots
}

// The spots that are on the sheet, and in no other outline but one that holds `own`. Those that
// cross no outline come first, and of them those that are off the map, where they hide no cells.
fn spots_for(own: Bounds, line: Line, area: Area, outlines: [Bounds]) -> List<Tag> {
  if line.width > widest_tag { return [] }
  cells = Bounds {
    left: area.left,
    top: area.top,
    right: area.x(area.columns),
    bottom: area.y(area.rows),
  }

  allowed = spots_at(own, line).filter(spot => {
    cover = spot.cover()
    gap <= spot.bounds.left
      and spot.bounds.right <= sheet.width - gap
      and outlines.all(other => not other.meets(cover) or other.holds(own))
  })

  allowed.sorted_by(spot => {
    is_across = outlines.any(other => other.meets(spot.bounds) and not other.holds(spot.bounds))
    (is_across, spot.bounds.meets(cells))
  })
}

// A tag for each outline, or none where all of its spots would crowd an earlier tag.
fn tags_for(area: Area, outlines: [Bounds], lines: [Line]) -> List<Tag?> {
  var taken = List<Tag>(), tags = List<Tag?>()
  for i, line in lines {
    spots = spots_for(outlines[i], line, area, outlines)
    tag = spots.first_where(spot => not taken.any(other => spot.crowds(other)))
    if tag is some(found) { taken.push(found) }
    tags.push(tag)
  }

  tags
}

// Returns none unless every name has a spot.
fn name_tags(area: Area, places: [Place]) -> List<Tag>? {
  outlines = places.map(place => outline_of(place, area))
  names = tags_for(area, outlines, places.map(place => line_of(place.name))).filter_map(tag => tag)
  if names.size == places.size { names } else { none }
}

// Whether what `draw_places` puts below the map's margin takes no more than `room` pixels.
pub fn fit_within(room: Int, area: Area, places: [Place]) -> Bool {
  // A list takes at least a line for each place, so a long one needn't be drawn to find out.
  if F64(places.size) * line_height > F64(room) { return name_tags(area, places) is not none }
  sheet.height_of((edit page) => draw_places(edit page, area, places)) <= room
}

// `page` is at the foot of the map's margin, and moves down past whatever goes below that.
pub fn draw_places(edit page: Sheet, area: Area, places: [Place]) {
  outlines = places.map(place => outline_of(place, area))
  page.part("outlines", (edit part) => draw_outlines(edit part, outlines), " fill=\"none\"")

  if name_tags(area, places) is some(names) { return draw_tags(edit page, names) }

  numbers = List.filled_by(places.size, i => line_of("{i + 1}"))
  draw_tags(edit page, numbered(edit page, area, outlines, numbers))
  indent = sheet.left + numbers[numbers.size - 1].width + 8.0
  for i, place in places {
    page.item((edit item) => item.part("key", (edit part) => {
      part.line_at(sheet.left, part.y, numbers[i])
      part.write(place.name, indent)
    }))
  }

  page.skip(2.0 * gap)
}

// A number with no spot goes in a row below the map, with a line that leads to it. It's left out if
// there's no room for that row either.
fn numbered(edit page: Sheet, area: Area, outlines: [Bounds], numbers: [Line]) -> List<Tag> {
  var tags = List<Tag>(), left = sheet.right
  for i, beside in tags_for(area, outlines, numbers) {
    if beside is some(tag) {
      tags.push(tag)
      continue
    }

    if left + numbers[i].width > sheet.right {
      left = sheet.left
      page.skip(line_height)
    }

    if page.is_full { continue }
    top = page.y - line_height
    tags.push(tag_at(left, top, numbers[i], :middle))
    from = "{px((outlines[i].left + outlines[i].right) / 2.0)} {px(outlines[i].bottom)}"
    to = "{px(left + numbers[i].width / 2.0)} {px(top + gap)}"
    page.add("<path data-part=\"leader\" d=\"M{from}L{to}\" stroke=\"#777\" stroke-width=\"0.7\"/>")
    left += numbers[i].width + spacing
  }

  tags
}

// Each is dark on white, so that it shows on any ground.
fn draw_outlines(edit page: Sheet, outlines: [Bounds]) {
  for (color, thickness) in [("#fff", 3.0), (sheet.ink, 1.4)] {
    for outline in outlines {
      page.add("<rect x=\"{px(outline.left)}\" y=\"{px(outline.top)}\"")
      page.add(" width=\"{px(outline.right - outline.left)}\"")
      page.add(" height=\"{px(outline.bottom - outline.top)}\"")
      page.add(" stroke=\"{color}\" stroke-width=\"{thickness}\"/>")
    }
  }
}

const halo_width = 3.0

const halo = " stroke=\"#fff\" stroke-width=\"{px(halo_width)}\""
  + ` stroke-linejoin="round" paint-order="stroke"`

fn draw_tags(edit page: Sheet, tags: [Tag]) {
  for tag in tags {
    x = match tag.anchor {
      :start => tag.bounds.left
      :middle => (tag.bounds.left + tag.bounds.right) / 2.0
      :end => tag.bounds.right
    }

    page.part("tag", (edit part) => part.line_at(x, tag.bounds.top, tag.line, tag.anchor), halo)
  }
}
