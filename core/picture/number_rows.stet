// The rows below a map, for the numbers that have no spot on it.

import ./bounds { Bounds }
import ./lettering { Line, line_height }
import ./sheet { Sheet, px }
import ./tags { Tag, gap, spacing, tag_at }

// A number's room in its row. `place` is an index in the list of places.
pub data Seat { place: Size, left: F64 }

// Fills rows from the left with the numbers that have no spot.
pub fn arrange(numbers: [Line], has_spot: [Bool]) -> List<List<Seat>> {
  var rows = List<List<Seat>>(), left = sheet.left
  for place, number in numbers {
    if has_spot[place] { continue }
    if rows.is_empty() or left + number.width > sheet.right {
      rows.push([])
      left = sheet.left
    }

    rows[rows.size - 1].push(Seat { place, left })
    left += number.width + spacing
  }

  rows
}

// Moves down past as many rows as the sheet has room for. Returns the tags in those rows, each with
// the index of its place.
pub fn make_room(edit page: Sheet, rows: [List<Seat>], numbers: [Line]) -> List<(Size, Tag)> {
  var seated = List<(Size, Tag)>()
  for row in rows {
    page.skip(line_height)
    if page.is_full { break }
    top = page.y - line_height
    for seat in row {
      seated.push((seat.place, tag_at(seat.left, top, numbers[seat.place], :middle)))
    }
  }

  seated
}

// Draws a line from a place's rectangle to its number.
pub fn draw_leader(edit page: Sheet, rectangle: Bounds, number: Tag) {
  from = "{px((rectangle.left + rectangle.right) / 2.0)} {px(rectangle.bottom)}"
  to = "{px(number.bounds.left + number.line.width / 2.0)} {px(number.bounds.top + gap)}"
  page.add("<path data-part=\"leader\" d=\"M{from}L{to}\" stroke=\"#777\" stroke-width=\"0.7\"/>")
}
