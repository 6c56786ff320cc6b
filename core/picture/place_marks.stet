// Names the places on a map. If every name has a spot in or beside its outline, it goes there.
// Otherwise the places are numbered, and their names are listed below the map.

import ../place { Place }
import ./lettering { Line, line_height, line_of }
import ./map { Area, Block }
import ./sheet { Sheet, px }
import ./tags { Layout, Tag, gap, halo_width, spacing, tag_at }

// A place at the map's north or south edge may have its tag outside the map.
pub const margin = line_height + gap

// It's later than any arrival.
const unreached = Int.max_value()

// Returns none unless every name has a spot.
fn name_layout(area: Area, places: [Place]) -> Layout? {
  var layout = Layout(area, places)
  for place in places {
    if not layout.add(line_of(place.name)) { return none }
  }

  layout
}

// Whether what `draw_names` puts below the map's margin takes no more than `room` pixels.
pub fn fit_within(room: Int, area: Area, places: [Place]) -> Bool {
  // A list takes at least a line for each place, so a long one needn't be drawn to find out.
  if F64(places.size) * line_height > F64(room) { return name_layout(area, places) is not none }
  sheet.height_of((edit page) => draw_words(edit page, area, places, _ => unreached)) <= room
}

// `page` is at the foot of the map's margin, and moves down past whatever goes below that.
// `arrival_at` gives the second at which the cell at an index ignites, even if that's after the
// hour that's drawn.
pub fn draw_names(edit page: Sheet, area: Area, places: [Place], arrival_at: fn(Size) -> u32?) {
  draw_words(edit page, area, places, block => {
    var first = unreached
    area.each_cell(block, i => {
      if arrival_at(i) is some(second) { first = min(first, Int(second)) }
    })

    first
  })
}

// The fire only decides which spot a tag has, and not what goes below the map or how tall that is.
fn draw_words(edit page: Sheet, area: Area, places: [Place], first_fire: fn(Block) -> Int) {
  if name_layout(area, places) is some(names) {
    return draw_tags(edit page, names.clear_of_fire(area, first_fire).filter_map(tag => tag))
  }

  numbers = List.filled_by(places.size, i => line_of("{i + 1}"))
  draw_tags(edit page, numbered(edit page, area, places, numbers, first_fire))
  indent = sheet.left + numbers[numbers.size - 1].width + 8.0
  for i, place in places {
    page.item((edit item) => item.part("key", (edit part) => {
      part.line_at(sheet.left, part.y, numbers[i])
      part.write(place.name, indent)
    }))
  }

  page.skip(2.0 * gap)
}

// A number with no spot goes in a row below the map, with a line that leads to it. It's left out if
// there's no room for that row either.
fn numbered(
  edit page: Sheet,
  area: Area,
  places: [Place],
  numbers: [Line],
  first_fire: fn(Block) -> Int,
) -> List<Tag> {
  var layout = Layout(area, places)
  has_spot = numbers.map(number => layout.add(number))
  var placed = layout.clear_of_fire(area, first_fire), left = sheet.right
  for i, edit tag in placed {
    if has_spot[i] { continue }
    if left + numbers[i].width > sheet.right {
      left = sheet.left
      page.skip(line_height)
    }

    // It keeps its room in the row even if it got a spot when others moved away from the fire.
    if tag is none and not page.is_full {
      top = page.y - line_height
      tag = tag_at(left, top, numbers[i], :middle)
      rectangle = area.rectangle_of(places[i])
      from = "{px((rectangle.left + rectangle.right) / 2.0)} {px(rectangle.bottom)}"
      to = "{px(left + numbers[i].width / 2.0)} {px(top + gap)}"
      page.add("<path data-part=\"leader\" d=\"M{from}L{to}\"")
      page.add(" stroke=\"#777\" stroke-width=\"0.7\"/>")
    }

    left += numbers[i].width + spacing
  }

  placed.filter_map(tag => tag)
}

const halo = " stroke=\"#fff\" stroke-width=\"{px(halo_width)}\""
  + ` stroke-linejoin="round" paint-order="stroke"`

fn draw_tags(edit page: Sheet, placed: [Tag]) {
  for tag in placed {
    x = match tag.anchor {
      :start => tag.bounds.left
      :middle => (tag.bounds.left + tag.bounds.right) / 2.0
      :end => tag.bounds.right
    }

    page.part("tag", (edit part) => part.line_at(x, tag.bounds.top, tag.line, tag.anchor), halo)
  }
}
