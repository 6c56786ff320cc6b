// One rectangle of the grid. It passes over its rows until their arrivals have settled, and skips
// each strip that's asleep, because nothing around it has changed since its last pass.

part proofs/tile

import masks
import cpu/simd512
import ./heat { Neighbor }
import ./model
import ./plot { Plot }
import ./strip { Arrival, Bed, BorderedX, BorderedY, Column, Exposure, Row, Spell, Times }
import ./strip { columns, index, lanes, not_yet, tile_height, tile_width }
import ./terrain { Spot, Terrain }

// A bit for each row of a tile.
type Rows = u64
const even_rows: Rows = 0x5555_5555_5555_5555

pub type Tile {
  pub readonly times: Box<Times>,
  // It's dropped once all the fuel is lit.
  bed: Box<Bed>?,
  // The strips that need a pass. The first and last columns are of the tiles to the west and east.
  awake: [Rows; columns + 2] = [0; columns + 2],
  // The strips with fuel that wasn't lit when the spell started.
  unlit: [Rows; columns],
  // The strips that have had a pass in this spell.
  heated: [Rows; columns] = [0; columns],
  // Those of them that have an exposure, and where each is in `exposures`.
  exposed: [Rows; columns] = [0; columns],
  slots: [[u16; tile_height]; columns] = [[0; tile_height]; columns],
  // Those past `exposure_count` are left over from other spells.
  exposures: List<Exposure> = [],
  exposure_count: Size = 0,
  // Whether any of the exposed strips is fierce.
  is_fierce: Bool = false,
  spell_start: u32 = 0,
  pub readonly plot: ProofOnly<Plot>,
}

// What a tile has to tell the tiles around it, once it has settled.
pub type News {
  // Whether this was the first time in the spell that any of its cells were heated.
  pub readonly has_warmed: Bool = false,
  // For each Neighbor, the strips to wake there, or 0 if there's no news for it. To the north and
  // south there's a bit for each column, and to the east and west, for each row.
  wakes: [u64; 8] = [0; 8],
  // The arrivals along each edge. Only those beside the strips to wake are up to date.
  north: [Arrival; tile_width] = [0; tile_width],
  south: [Arrival; tile_width] = [0; tile_width],
  east: [Arrival; tile_height] = [0; tile_height],
  west: [Arrival; tile_height] = [0; tile_height],
}

pub fn News.new() -> News { News {} }

pub fn News.is_for(self, neighbor: Neighbor) -> Bool { @wakes[Int(neighbor)] != 0 }

// Sets up the tile whose first cell is at `corner`, with nothing lit.
pub simd fn Tile.new(land: Terrain, corner: Spot, plot: ProofOnly<Plot>) -> Tile {
  proved require plot.story.land == land, plot.x == corner.x, plot.y == corner.y
  proved require 0 <= corner.x < land.width, 0 <= corner.y < land.height
  claim result.is_of(plot)

  simd512.enable()
  var times = Box.of(Times {}), bed = Box.of(Bed {})
  for y in max(-corner.y, -1)..min(land.height - corner.y, tile_height + 1) {
    invariant every row in -1..tile_height + 1 {
      every x in -1..tile_width + 1 { is_laid_if(row < y, times.value, bed.value, plot, x, row) }
    }

    lay_row(edit times.value, edit bed.value, land, corner, y, plot)
  }

  var unlit = [Rows(0); columns]
  needed = heat.ignition_heat(land.cell_meters)
  for y in 0..tile_height {
    for column in 0..columns {
      bed.heat[column][y].needed = [needed; lanes]
      unlit[column] |= Rows(times.unlit(column, y) != 0) << y
    }
  }

  Tile { times, bed, unlit, plot }
}

// Copies in the ground of a row that's on the grid.
inline fn lay_row(
  edit times: Times,
  edit bed: Bed,
  land: Terrain,
  corner: Spot,
  y: BorderedY,
  plot: ProofOnly<Plot>,
) {
  proved require plot.story.land == land, plot.x == corner.x, plot.y == corner.y
  proved require 0 <= corner.x < land.width, 0 <= corner.y + y < land.height
  proved require every row in -1..tile_height + 1 {
    every x in -1..tile_width + 1 { is_laid_if(row < y, times, bed, plot, x, row) }
  }

  claim every row in -1..tile_height + 1 {
    every x in -1..tile_width + 1 { is_laid_if(row <= y, times, bed, plot, x, row) }
  }

  west = max(-corner.x, -1)
  count = min(land.width - corner.x, tile_width + 1) - west
  first = (corner.y + y) * land.width + corner.x + west
  row = land.cells[first..first + count]
  at = index(west, y)
  edit arrivals = times.arrivals[at..at + count]
  edit burn_seconds = times.burn_seconds[at..at + count]
  edit levels = bed.levels[at..at + count]
  edit calm_rates = bed.calm_rates[at..at + count]
  edit wind_gains = bed.wind_gains[at..at + count]
  for x, ground in row {
    // The processor can't guess where the rows below are.
    land.cells.prefetch(first + x + 2 * land.width)
    levels[x] = heat.level_of(ground.elevation_cm, land.cell_meters, land.doubling_grade)
    :fuel(fuel) = ground.cover else continue
    arrivals[x] = not_yet
    burn_seconds[x] = heat.burn_seconds(fuel, land.cell_meters)
    calm_rates[x] = fuel.calm_rate
    wind_gains[x] = fuel.wind_gain
  }
}

// Lights a cell at the start of the story.
pub fn Tile.light(edit self, x: BorderedX, y: BorderedY) {
  claim if (old self).is_of(old @plot) { @is_of(old @plot) }

  @times.arrivals[index(x, y)] = 0
  for row in max(y - 1, 0)..min(y + 2, tile_height) {
    for beside in max(x - 1, 0)..min(x + 2, tile_width) {
      @awake[beside / lanes + 1] |= Rows(1) << row
    }
  }
}

// Takes in the news from the tile that's its `from` neighbor.
pub inline fn Tile.hear(edit self, from: Neighbor, news: News) {
  claim if (old self).is_of(old @plot) { @is_of(old @plot) }

  wakes = news.wakes[Int(from.opposite())]
  (border_x, column) = if from.dx < 0 { (-1, 0) } else { (tile_width, columns - 1) }
  (border_y, y) = if from.dy < 0 { (-1, 0) } else { (tile_height, tile_height - 1) }
  edit arrivals = @times.arrivals
  if from.dy == 0 {
    edge = if from.dx < 0 { news.east[..] } else { news.west[..] }
    for_each_bit(wakes, row => { arrivals[index(border_x, row)] = edge[row] })
    @awake[column + 1] |= wakes
    return
  }

  edge = if from.dy < 0 { news.south[..] } else { news.north[..] }
  if from.dx == 0 {
    arrivals[index(0, border_y)..][..tile_width].copy_from(edge)
    for beside in 0..columns { @awake[beside + 1] |= (wakes >> beside & 1) << y }
  } else {
    arrivals[index(border_x, border_y)] = edge[if from.dx < 0 { tile_width - 1 } else { 0 }]
    @awake[column + 1] |= Rows(1) << y
  }
}

// Makes passes until none of its strips is awake.
pub simd fn Tile.settle(edit self, spell: Spell, edit news: News) {
  claim if (old self).is_of(old @plot) { @is_of(old @plot) }

  simd512.enable()
  if @spell_start != spell.start { @start_spell(spell.start) }
  was_cold = @heated.all(rows => rows == 0)

  // These have a bit for each of the columns in `awake`.
  own_columns: u64 = ((1 << columns) - 1) << 1
  var waiting = own_columns, beyond = Beyond {}
  while waiting != 0 {
    for_each_bit(replace(edit waiting, 0), bit => {
      waiting |= @sweep(bit - 1, spell, edit beyond) << (bit - 1) & own_columns
    })
  }

  news.has_warmed = was_cold and @exposure_count > 0
  @tell(beyond, edit news)
}

// The strips to wake in the rows to the north and south of a tile, with a bit for each of the
// columns in `awake`.
data Beyond { north: u64 = 0, south: u64 = 0 }

// Makes a pass over each of a column's strips that's awake. Returns three bits, for whether that
// woke any in the column to its west, in itself and in the one to its east.
inline fn Tile.sweep(edit self, column: Column, spell: Spell, edit beyond: Beyond) -> u64 {
  bed = @bed else return 0
  due = @awake[column + 1]
  for_each_bit(due & ~@exposed[column], y => {
    if @exposure_count == @exposures.size { @exposures.push(Exposure()) }
    is_fierce = @exposures[@exposure_count].start(@times.value, bed.value, column, y, spell)
    @is_fierce = @is_fierce or is_fierce
    @slots[column][y] = u16(@exposure_count)
    @exposure_count += 1
  })

  @exposed[column] |= due
  @heated[column] |= due

  // Each call is compiled for its own case, so the usual one pays nothing for the other.
  Stirred { changed, north, east, south, west } = if @is_fierce {
    @pass_over(column, due, spell, is_fierce: true)
  } else {
    @pass_over(column, due, spell, is_fierce: false)
  }

  // An odd row that had a pass has already seen what the even ones did.
  woken = changed | (((north >> 1) | (south <<% 1)) & ~(due & ~even_rows))
  @awake[column] |= widened(west)
  @awake[column + 1] = woken
  @awake[column + 2] |= widened(east)

  last = tile_height - 1
  beyond.north |= three_bits((west & 1) != 0, (north & 1) != 0, (east & 1) != 0) << column
  beyond.south |= three_bits(west >> last != 0, south >> last != 0, east >> last != 0) << column
  three_bits(west != 0, woken != 0, east != 0)
}

// The rows whose passes had each of the strip.Changes.
data Stirred { changed: Rows = 0, north: Rows = 0, east: Rows = 0, south: Rows = 0, west: Rows = 0 }

// The even rows go first, so that a pass seldom has to wait for the one before it.
inline fn Tile.pass_over(
  edit self,
  column: Column,
  rows: Rows,
  spell: Spell,
  is_fierce: Bool,
) -> Stirred {
  edit bed = @bed else return Stirred {}
  var evens = rows & even_rows, left = rows, stirred = Stirred {}
  while left != 0 {
    y: Row = masks.first_set_bit(if evens != 0 { evens } else { left })
    evens = masks.clear_first_set_bit(evens)
    left &= ~(Rows(1) << y)
    exposure = @exposures[Int(@slots[column][y])]
    changes = exposure.pass(edit @times.value, edit bed.value, column, y, spell, is_fierce)
    stirred.changed |= Rows(changes.any) << y
    stirred.north |= Rows(changes.north) << y
    stirred.east |= Rows(changes.east) << y
    stirred.south |= Rows(changes.south) << y
    stirred.west |= Rows(changes.west) << y
  }

  stirred
}

// Fills in the news for the tiles around it.
inline fn Tile.tell(edit self, beyond: Beyond, edit news: News) {
  west = replace(edit @awake[0], 0)
  east = replace(edit @awake[columns + 1], 0)
  for n, neighbor in Neighbor.all {
    row = if neighbor.dy < 0 { beyond.north } else { beyond.south }
    news.wakes[n] = match neighbor {
      :west => west
      :east => east
      :north | :south => row >> 1 & ((1 << columns) - 1)
      :northwest | :southwest => row & 1
      :northeast | :southeast => row >> (columns + 1)
    }
  }

  arrivals = @times.arrivals[..]
  if beyond.north != 0 {
    news.north[..].copy_from(arrivals[index(0, 0)..][..tile_width])
  }

  if beyond.south != 0 {
    news.south[..].copy_from(arrivals[index(0, tile_height - 1)..][..tile_width])
  }

  for_each_bit(west, y => { news.west[y] = arrivals[index(0, y)] })
  for_each_bit(east, y => { news.east[y] = arrivals[index(tile_width - 1, y)] })
}

// Wakes each strip that has an unlit cell beside a burning one. Any such strip had a pass in the
// last spell, since that cell was either burning when it started or woke the strip by igniting.
inline fn Tile.start_spell(edit self, start: u32) {
  @spell_start = start
  @forget_exposures()
  edit bed = @bed else return

  // A `for` would be unrolled, with a copy of all this for each column.
  var column = 0
  while column < columns {
    for_each_bit(replace(edit @heated[column], 0), y => {
      bed.heat[column][y].end_spell()
      unlit = @times.unlit(column, y)
      @unlit[column] &= ~(Rows(unlit == 0) << y)
      @awake[column + 1] |= Rows((unlit & @times.beside_flames(column, y, start)) != 0) << y
    })

    column += 1
  }

  if @unlit.all(rows => rows == 0) {
    @bed = none
    @exposures = []
  }
}

inline fn Tile.forget_exposures(edit self) {
  @exposed = [0; columns]
  @exposure_count = 0
  @is_fierce = false
}

// Frees the exposures, which are worked out again if they're needed.
pub fn Tile.save_memory(edit self) {
  @forget_exposures()
  @exposures = []
}

// These rows, and those next to them.
inline fn widened(rows: Rows) -> Rows { (rows >> 1) | rows | (rows <<% 1) }

inline fn three_bits(low: Bool, middle: Bool, high: Bool) -> u64 {
  u64(low) | (u64(middle) << 1) | (u64(high) << 2)
}

inline fn for_each_bit(mask: u64, visit: fn(masks.Lane64)) {
  var left = mask
  while left != 0 {
    visit(masks.first_set_bit(left))
    left = masks.clear_first_set_bit(left)
  }
}
