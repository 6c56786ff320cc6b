// Says which place on a map is which. If every name has a spot in or beside its place, the places
// are tagged with their names. Otherwise they're tagged with numbers, and listed below the map.

import ../place { Place }
import ./lettering { Line, line_height, line_of }
import ./map { Area, Block }
import ./number_rows
import ./sheet { Sheet }
import ./tags { Layout, Tag, gap }

// A place at the map's north or south edge may have its tag outside the map.
pub const margin = line_height + gap

// It's later than any arrival.
const unreached = Int.max_value()

// `page` is at the foot of the map's margin, and moves down past whatever goes below that.
// `arrival_at` gives the second at which the cell at an index ignites, even if that's after the
// hour that's drawn.
pub fn draw(edit page: Sheet, area: Area, places: [Place], arrival_at: fn(Size) -> u32?) {
  draw_names_or_numbers(edit page, area, places, block => first_arrival(area, block, arrival_at))
}

// Whether what `draw` puts below the map's margin takes no more than `room` pixels.
pub fn fit_within(room: Int, area: Area, places: [Place]) -> Bool {
  // A list takes at least a line for each place, so a long one needn't be drawn to find out.
  if F64(places.size) * line_height > F64(room) { return name_layout(area, places) is not none }

  // The fire only decides which spot a tag has, and not what goes below the map.
  sheet.height_of((edit page) => draw_names_or_numbers(edit page, area, places, _ => unreached))
    <= room
}

fn first_arrival(area: Area, block: Block, arrival_at: fn(Size) -> u32?) -> Int {
  var first = unreached
  area.each_cell(block, i => {
    if arrival_at(i) is some(second) { first = min(first, Int(second)) }
  })

  first
}

fn draw_names_or_numbers(
  edit page: Sheet,
  area: Area,
  places: [Place],
  first_fire: fn(Block) -> Int,
) {
  if name_layout(area, places) is some(names) {
    return draw_tags(edit page, names.clear_of_fire(area, first_fire))
  }

  numbers = List.filled_by(places.size, i => line_of("{i + 1}"))
  draw_numbers(edit page, area, places, numbers, first_fire)
  draw_list(edit page, places, numbers)
}

// Returns none unless every name has a spot.
fn name_layout(area: Area, places: [Place]) -> Layout? {
  var layout = Layout(area, places)
  for place in places {
    if not layout.add(line_of(place.name)) { return none }
  }

  layout
}

// A number with no spot goes in a row below the map, with a line that leads to it. It's left out if
// there's no room for that row either.
fn draw_numbers(
  edit page: Sheet,
  area: Area,
  places: [Place],
  numbers: [Line],
  first_fire: fn(Block) -> Int,
) {
  var layout = Layout(area, places)
  has_spot = numbers.map(number => layout.add(number))
  var placed = layout.clear_of_fire(area, first_fire)

  // The rows go by the layout with no fire. So if a number got a spot when others moved away from
  // the fire, its seat stays empty.
  rows = number_rows.arrange(numbers, has_spot)
  for (i, seated) in take number_rows.make_room(edit page, rows, numbers) {
    if placed[i] is not none { continue }
    number_rows.draw_leader(edit page, area.rectangle_of(places[i]), seated)
    placed[i] = seated
  }

  draw_tags(edit page, placed)
}

fn draw_tags(edit page: Sheet, placed: [Tag?]) {
  for maybe in placed {
    if maybe is some(tag) { tag.draw(edit page) }
  }
}

// Each place's number and name.
fn draw_list(edit page: Sheet, places: [Place], numbers: [Line]) {
  indent = sheet.left + numbers[numbers.size - 1].width + 8.0
  for i, place in places {
    page.item((edit item) => item.part("key", (edit part) => {
      part.line_at(sheet.left, part.y, numbers[i])
      part.write(place.name, indent)
    }))
  }

  page.skip(2.0 * gap)
}
