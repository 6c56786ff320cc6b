// Turns cells into one SVG path for each color, with a rectangle for each run of them in a row.

import ./sheet { Color }

// The unit of its commands is a cell.
pub data CellPath { color: Color, commands: Text }

pub type CellPaths { commands_by_color: Map<Color, Text> }

pub fn CellPaths.new() -> CellPaths { CellPaths { commands_by_color: Map() } }

// Adds `count` cells of the row `y`, which may have gaps between them. `column_of` is given each
// one's position among them, from the west, and `color_at` is given its column.
pub inline fn CellPaths.add_row(
  edit self,
  y: Size,
  count: Size,
  column_of: fn(Size) -> Size,
  color_at: fn(Size) -> Color,
) {
  require count > 0

  var start = 0, next = color_at(column_of(0))
  while start < count {
    (x, color) = (column_of(start), next)
    var end = start + 1
    while end < count {
      next = color_at(column_of(end))
      if next != color or column_of(end) != column_of(end - 1) + 1 { break }
      end += 1
    }

    add_run(edit @commands_by_color.get_or_insert(color, ""), x, y, end - start)
    start = end
  }
}

// As a function of its own, this writes straight into `commands`, and makes no text for each run.
inline fn add_run(edit commands: Text, x: Size, y: Size, length: Size) {
  commands.add("M{x} {y}h{length}v1h-{length}z")
}

// In the order that their colors were first added.
pub fn CellPaths.list(self) -> List<CellPath> {
  @commands_by_color.map((color, commands) => CellPath { color, commands })
}

test "a run ends at a change of color, at a gap and at the end of its row" {
  var paths = CellPaths()
  paths.add_row(0, 5, k => [0, 1, 2, 3, 5][k], x => if x == 2 { 9 } else { 7 })
  paths.add_row(1, 1, _ => 6, _ => 7)
  expect paths.list() == [
    CellPath { color: 7, commands: "M0 0h2v1h-2zM3 0h1v1h-1zM5 0h1v1h-1zM6 1h1v1h-1z" },
    CellPath { color: 9, commands: "M2 0h1v1h-1z" },
  ]
}
