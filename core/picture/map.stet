// A picture's map, with north up and square cells.

import ../place { Place }
import ../terrain { CellMeters, Side }
import ./bounds { Bounds }
import ./cell_paths { CellPath, CellPaths }
import ./lettering { line_height }
import ./sheet { Color, Sheet, hex, px }
import ./words { Language }

const widest = sheet.whole_pixels(sheet.right - sheet.left)

// A tall grid is drawn narrower than the picture, so that the map fits on a phone's screen.
const tallest = 440

// No cell is drawn wider than this either, so a scale bar is never under a meter.
const longest_bar = 120

// A picture may be shown as narrow as 240 pixels, where a cell of 1.5 is a pixel wide. Below that,
// a crisp cell can fall between two pixels. This leaves a little over for a browser's rounding.
const least_sure_cell = 1.6

// Where the map is on the sheet. `cell` is the length of a cell's side.
pub data Area { left: F64, top: F64, cell: F64, columns: Side, rows: Side }

// The largest map that's no more than `most` pixels tall.
pub fn area_for(columns: Side, rows: Side, top: F64, most: Size = tallest) -> Area {
  cell = min(min(F64(widest) / F64(columns), F64(most) / F64(rows)), F64(longest_bar))
  Area { left: (sheet.width - cell * F64(columns)) / 2.0, top, cell, columns, rows }
}

// The height of a map that hasn't been shrunk, rounded up to a whole pixel.
pub fn full_height(columns: Side, rows: Side) -> Size {
  min(min((widest * rows).ceil_div(columns), tallest), longest_bar * rows)
}

// The west edge of a column, and the north edge of a row.
pub fn Area.x(self, column: Int) -> F64 { @left + @cell * F64(column) }
pub fn Area.y(self, row: Int) -> F64 { @top + @cell * F64(row) }

// The same map at the top of the sheet. Choices about places are made on this one, so that rounding
// can't settle a tie differently at an hour when the map is further down.
pub fn Area.at_the_top(self) -> Area { Area { ..self, top: 0.0 } }

// A place's rectangle, which runs along the edges of its cells. Its outline is drawn near that.
pub fn Area.rectangle_of(self, place: Place) -> Bounds {
  (northwest, southeast) = (place.northwest(), place.southeast())
  Bounds {
    left: @x(northwest.x),
    top: @y(northwest.y),
    right: @x(southeast.x + 1),
    bottom: @y(southeast.y + 1),
  }
}

pub fn Area.bounds_of_cell(self, i: Size) -> Bounds {
  (x, y) = (i % @columns, i / @columns)
  Bounds { left: @x(x), top: @y(y), right: @x(x + 1), bottom: @y(y + 1) }
}

// A rectangle of cells, which stops short of the column `east` and the row `south`.
pub data Block { west: Int, north: Int, east: Int, south: Int }

// The cells that `bounds` is over, even in part. It may run off the map.
pub fn Area.cells_under(self, bounds: Bounds) -> Block {
  Block {
    west: ((bounds.left - @left) / @cell).floor().to_int_clamped(0, @columns),
    north: ((bounds.top - @top) / @cell).floor().to_int_clamped(0, @rows),
    east: ((bounds.right - @left) / @cell).ceil().to_int_clamped(0, @columns),
    south: ((bounds.bottom - @top) / @cell).ceil().to_int_clamped(0, @rows),
  }
}

// Visits the index of each of a block's cells.
pub fn Area.each_cell(self, block: Block, visit: fn(Size)) {
  for y in block.north..block.south {
    for x in block.west..block.east { visit(y * @columns + x) }
  }
}

// `color_at` is given each cell's index, row by row from the north.
pub fn draw_cells(edit page: Sheet, area: Area, firebreak: Color, color_at: fn(Size) -> Color) {
  var paths = CellPaths()
  for y in 0..area.rows {
    paths.add_row(y, area.columns, x => x, x => color_at(y * area.columns + x))
  }

  // The border is outside the cells, so that it hides none of a thin grid's.
  page.add("<rect x=\"{px(area.left - 0.5)}\" y=\"{px(area.top - 0.5)}\"")
  page.add(" width=\"{px(area.cell * F64(area.columns) + 1.0)}\"")
  page.add(" height=\"{px(area.cell * F64(area.rows) + 1.0)}\" fill=\"none\" stroke=\"#999\"/>")

  draw_paths(edit page, "map", area, firebreak, paths.list())
}

// Puts the firebreak cells with these indexes back on top of whatever has been drawn over them.
pub fn draw_firebreaks_again(
  edit page: Sheet,
  area: Area,
  firebreak: Color,
  take cells: List<Size>,
) {
  cells.sort()
  cells.dedup()
  var paths = CellPaths()
  for row in cells.chunks_by(i => i / area.columns) {
    y = row[0] / area.columns
    paths.add_row(y, row.size, k => row[k] - y * area.columns, _ => firebreak)
  }

  draw_paths(edit page, "firebreaks", area, firebreak, paths.list())
}

// Draws cells in such a way that the firebreaks among them show, however small they are.
fn draw_paths(
  edit page: Sheet,
  name: Str,
  area: Area,
  firebreak: Color,
  take paths: List<CellPath>,
) {
  // Smoothing would leave seams between large cells, but small ones need it to show at all. Where
  // smoothed cells share a pixel, the later ones thin the earlier, so firebreaks go last.
  if area.cell < 1.0 {
    paths.sort_by(path => path.color == firebreak)
    return draw_group(edit page, name, area, :smoothed, paths)
  }

  draw_group(edit page, name, area, :crisp, paths)

  // A smoothed copy on top can't fall between pixels, and leaves the other cells crisp.
  if area.cell < least_sure_cell and paths.find_where(path => path.color == firebreak) is some(i) {
    draw_group(edit page, "firebreaks", area, :smoothed, paths[i..=i])
  }
}

table Rendering | in_svg: Str {
  crisp         | "crispEdges"
  smoothed      | "auto"
}

fn draw_group(edit page: Sheet, name: Str, area: Area, rendering: Rendering, paths: [CellPath]) {
  placed = "translate({px(area.left)} {px(area.top)}) scale({area.cell})"
  page.part(
    name,
    attributes: " transform=\"{placed}\" shape-rendering=\"{rendering.in_svg}\"",
    draw: (edit part) => {
      for path in paths {
        part.add("<path fill=\"{hex(path.color)}\" d=\"{path.commands}\"/>")
      }
    },
  )
}

pub fn draw_scale_bar(edit page: Sheet, area: Area, cell_meters: CellMeters, language: Language) {
  meters = round_length(F64(longest_bar) / area.cell * F64(cell_meters))
  length = F64(meters) / F64(cell_meters) * area.cell
  page.add("<rect x=\"{px(sheet.left)}\" y=\"{px(page.y + line_height / 2.0 - 2.0)}\"")
  page.add(" width=\"{px(length)}\" height=\"4\"/>")
  page.write(words.distance(meters, language), sheet.left + length + 6.0)
}

// 1, 2, 5, 10, 20 and so on, to past the width of any grid.
const round_lengths: List<Size> = List.filled_by(27, i => [1, 2, 5][i % 3] * 10.pow(i / 3))

fn round_length(most: F64) -> Size {
  round_lengths.last_where(length => F64(length) <= most) else panic("a bar can be a cell long")
}

expect [1.0, 1.9, 2.0, 9.9, 10.0, 847.0].map(round_length) == [1, 1, 2, 5, 10, 500]
