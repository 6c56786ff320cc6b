// One rectangle of the grid. It passes over its rows until their arrivals have settled, and skips
// each strip that's asleep, because nothing around it has changed since its last pass.

part proofs/cells, proofs/tile, proofs/news

import masks
import cpu/simd512
import ./heat { Neighbor }
import ./model { Source, heat_between }
import ./plot { Plot, at_the_start, flow_by_parts, has_spell, heat_decides, nothing_without_flames }
import ./strip { Arrival, Bed, BorderedX, BorderedY, Column, Exposure, Row, Spell, Times }
import ./strip { columns, index, lanes, not_yet, tile_height, tile_width }
import ./strip { Changes, Direction, OwnX, dx, dy, is_wrapped }
import ./terrain { Spot, Terrain }

// A bit for each row of a tile.
type Rows = u64
const even_rows: Rows = 0x5555_5555_5555_5555

pub type Tile {
  pub readonly times: Box<Times>,
  // It's dropped once all the fuel is lit.
  bed: Box<Bed>?,
  // The strips that need a pass. The first and last columns are of the tiles to the west and east.
  awake: [Rows; columns + 2] = [0; columns + 2],
  // The strips with fuel that wasn't lit when the spell started.
  unlit: [Rows; columns],
  // The strips that have had a pass in this spell.
  heated: [Rows; columns] = [0; columns],
  // Those of them that have an exposure, and where each is in `exposures`.
  exposed: [Rows; columns] = [0; columns],
  slots: [[u16; tile_height]; columns] = [[0; tile_height]; columns],
  // Those past `exposure_count` are left over from other spells.
  exposures: List<Exposure> = [],
  exposure_count: Size = 0,
  // Whether any of the exposed strips is fierce.
  is_fierce: Bool = false,
  spell_start: u32 = 0,
  // Its part of the story, for claims.
  pub readonly plot: ProofOnly<Plot>,
}

// What a tile has to tell the tiles around it, once it has settled.
pub type News {
  // Whether this was the first time in the spell that any of its cells were heated.
  pub readonly has_warmed: Bool = false,
  // For each Neighbor, the strips to wake there, or 0 if there's no news for it. To the north and
  // south there's a bit for each column, and to the east and west, for each row.
  wakes: [u64; 8] = [0; 8],
  // The arrivals along each edge. Only those beside the strips to wake are up to date.
  north: [Arrival; tile_width] = [0; tile_width],
  south: [Arrival; tile_width] = [0; tile_width],
  east: [Arrival; tile_height] = [0; tile_height],
  west: [Arrival; tile_height] = [0; tile_height],
}

pub fn News.new() -> News { News {} }

pub fn News.is_for(self, neighbor: Neighbor) -> Bool { @wakes[Int(neighbor)] != 0 }

// Sets up the tile whose first cell is at `corner`, with nothing lit.
pub simd fn Tile.new(land: Terrain, corner: Spot, plot: ProofOnly<Plot>) -> Tile {
  proved require plot.story.land == land, plot.x == corner.x, plot.y == corner.y
  proved require 0 <= corner.x < land.width, 0 <= corner.y < land.height
  claim result.is_new(), result.plot == plot, result.is_blank()

  simd512.enable()
  var times = Box.of(Times {}), bed = Box.of(Bed {})
  for y in max(-corner.y, -1)..min(land.height - corner.y, tile_height + 1) {
    lay_row(edit times.value, edit bed.value, land, corner, y, plot)
  }

  prove every y in -1..tile_height + 1 {
    every x in -1..tile_width + 1 { is_laid_if(true, times.value, bed.value, plot, x, y) }
  }

  var unlit = [Rows(0); columns]
  needed = heat.ignition_heat(land.cell_meters)
  for y in 0..tile_height {
    invariant is_stocked(bed.value, unlit, plot, y, 0)

    for column in 0..columns {
      invariant is_stocked(bed.value, unlit, plot, y, column)

      bed.heat[column][y].needed = [needed; lanes]
      unlit[column] |= Rows(times.unlit(column, y) != 0) << y
    }
  }

  Tile { times, bed, unlit, plot }
}

// Copies in the ground of a row that's on the grid.
inline fn lay_row(
  edit times: Times,
  edit bed: Bed,
  land: Terrain,
  corner: Spot,
  y: BorderedY,
  plot: ProofOnly<Plot>,
) {
  proved require plot.story.land == land, plot.x == corner.x, plot.y == corner.y
  proved require 0 <= corner.x < land.width, 0 <= corner.y + y < land.height
  proved require every row in -1..tile_height + 1 {
    every x in -1..tile_width + 1 { is_laid_if(row < y, times, bed, plot, x, row) }
  }

  claim every row in -1..tile_height + 1 {
    every x in -1..tile_width + 1 { is_laid_if(row <= y, times, bed, plot, x, row) }
  }

  west = max(-corner.x, -1)
  count = min(land.width - corner.x, tile_width + 1) - west
  first = (corner.y + y) * land.width + corner.x + west
  row = land.cells[first..first + count]
  at = index(west, y)
  edit arrivals = times.arrivals[at..at + count]
  edit burn_seconds = times.burn_seconds[at..at + count]
  edit levels = bed.levels[at..at + count]
  edit calm_rates = bed.calm_rates[at..at + count]
  edit wind_gains = bed.wind_gains[at..at + count]
  for x, ground in row {
    // The processor can't guess where the rows below are.
    land.cells.prefetch(first + x + 2 * land.width)
    levels[x] = heat.level_of(ground.elevation_cm, land.cell_meters, land.doubling_grade)
    :fuel(fuel) = ground.cover else continue
    arrivals[x] = not_yet
    burn_seconds[x] = heat.burn_seconds(fuel, land.cell_meters)
    calm_rates[x] = fuel.calm_rate
    wind_gains[x] = fuel.wind_gain
  }
}

// Lights a cell at the start of the story.
pub fn Tile.light(edit self, x: BorderedX, y: BorderedY) {
  proved require @is_new(), @plot.arrival(x, y) == 0
  claim @is_new(), @plot == old @plot, @arrival(x, y) == 0
  claim every i in 0..@times.arrivals.size {
    i == index(x, y) or @times.arrivals[i] == old @times.arrivals[i]
  }

  @times.arrivals[index(x, y)] = 0
  for row in max(y - 1, 0)..min(y + 2, tile_height) {
    invariant wakes_more(old @awake, @awake), is_woken_around(@awake, x, y, row, 0)

    for beside in max(x - 1, 0)..min(x + 2, tile_width) {
      invariant wakes_more(old @awake, @awake), is_woken_around(@awake, x, y, row, beside)

      @awake[beside / lanes + 1] |= Rows(1) << row
    }
  }
}

// Takes in the news from the tile that's its `from` neighbor.
pub inline fn Tile.hear(edit self, from: Neighbor, news: News) {
  claim @has_heard(old self, from, news)

  wakes = news.wakes[Int(from.opposite())]
  (border_x, column) = if from.dx < 0 { (-1, 0) } else { (tile_width, columns - 1) }
  (border_y, y) = if from.dy < 0 { (-1, 0) } else { (tile_height, tile_height - 1) }
  edit arrivals = @times.arrivals
  if from.dy == 0 {
    edge = if from.dx < 0 { news.east[..] } else { news.west[..] }
    for_each_bit(wakes, row => {
      invariant has_copied(old @times.arrivals, arrivals, border_x, edge, wakes, row)

      arrivals[index(border_x, row)] = edge[row]
    })

    @awake[column + 1] |= wakes
    return
  }

  edge = if from.dy < 0 { news.south[..] } else { news.north[..] }
  if from.dx == 0 {
    arrivals[index(0, border_y)..][..tile_width].copy_from(edge)
    for beside in 0..columns { @awake[beside + 1] |= (wakes >> beside & 1) << y }
  } else {
    arrivals[index(border_x, border_y)] = edge[if from.dx < 0 { tile_width - 1 } else { 0 }]
    @awake[column + 1] |= Rows(1) << y
  }
}

// Makes passes until none of its strips is awake.
pub simd fn Tile.settle(edit self, spell: Spell, edit news: News) {
  proved require @is_in(spell)
  claim @is_in(spell), @is_asleep(spell), @plot == old @plot
  claim has_advanced(old @times.value, @times.value, @plot, spell.end),
    has_same_border(old @times.value, @times.value)
  claim news.tells(old @times.value, @times.value, @plot)
  claim @is_cold() or news.has_warmed or (old self).is_warm(spell)

  simd512.enable()
  if @spell_start != spell.start { @start_spell(spell) }
  was_cold = @heated.all(rows => rows == 0)

  // These have a bit for each of the columns in `awake`.
  own_columns: u64 = ((1 << columns) - 1) << 1
  var waiting = own_columns, turn: u64 = 0, beyond = Beyond {}
  while (turn | waiting) != 0 {
    // Whatever it has found for the tiles around it is noted, and no column that's awake is left
    // out.
    invariant @is_settling(old @times.value, old @plot, spell, beyond, was_cold)
    invariant @is_waiting(turn | waiting)

    // The columns take turns from west to east.
    if turn == 0 { swap(edit turn, edit waiting) }
    spec (before, told) = (self, beyond)
    column: Column = masks.first_set_bit(turn) - 1
    turn = masks.clear_first_set_bit(turn)
    woken = @sweep(column, spell, edit beyond)
    waiting |= woken << column & own_columns
    proof still_settling(old @times.value, before, told, self, beyond, spell, was_cold)
  }

  news.has_warmed = was_cold and @exposure_count > 0
  spec settled = self
  @tell(beyond, edit news)
  proof the_news_is_told(old @times.value, settled, beyond, news)
  proof is_still_in(settled, self, spell)
}

// The strips to wake in the rows to the north and south of a tile, with a bit for each of the
// columns in `awake`.
data Beyond { north: u64 = 0, south: u64 = 0 }

// Makes a pass over each of a column's strips that's awake. Returns three bits, for whether that
// woke any in the column to its west, in itself and in the one to its east.
inline fn Tile.sweep(edit self, column: Column, spell: Spell, edit beyond: Beyond) -> u64 {
  proved require @is_in(spell), @spell_start == spell.start
  claim @has_swept(old self, old beyond, beyond, spell)
  claim @has_woken(old self, column, result)

  if @bed is none { return 0 }
  due = @awake[column + 1]
  @expose(column, due, spell)
  @heated[column] |= due

  // Each call is compiled for its own case, so the usual one pays nothing for the other.
  spec exposed = self
  stirred = if @is_fierce {
    @pass_over(column, due, spell, is_fierce: true)
  } else {
    @pass_over(column, due, spell, is_fierce: false)
  }

  spec passed = self
  @wake(column, due, stirred, edit beyond)
  proof a_sweep_keeps_it_valid(old self, exposed, passed, self, column, stirred, spell)
  proof a_sweep_is_told(exposed, passed, self, column, stirred, old beyond, beyond, spell)
  three_bits(stirred.west != 0, @awake[column + 1] != 0, stirred.east != 0)
}

// Gives an exposure to each of these strips that has none.
inline fn Tile.expose(edit self, column: Column, rows: Rows, spell: Spell) {
  proved require @can_pass(spell), @has_exposures(@exposed, spell)
  claim @has_exposures(@exposed, spell),
    @has_more_exposures(old self),
    rows == 0 or @exposure_count > 0
  claim every y in 0..tile_height {
    if has_bit(rows, y) { has_bit(@exposed[column], y) }
  }

  bed = @bed else return
  bare = rows & ~@exposed[column]
  for_each_bit(bare, y => {
    invariant @has_exposures(@exposed, spell), @exposure_count >= old @exposure_count
    invariant every row in 0..min(y, tile_height) {
      if has_bit(bare, row) { @has_exposure(column, row, spell) }
    }

    if @exposure_count == @exposures.size { @exposures.push(Exposure()) }
    is_fierce = @exposures[@exposure_count].start(@times.value, bed.value, column, y, spell)
    proof an_exposure_is_true(
      @exposures[@exposure_count],
      @times.value,
      bed.value,
      @plot,
      column,
      y,
      spell,
    )
    @is_fierce = @is_fierce or is_fierce
    @slots[column][y] = u16(@exposure_count)
    @exposure_count += 1
  })

  @exposed[column] |= rows
  prove rows == 0 or @has_exposure(column, masks.first_set_bit(rows), spell)
}

// Wakes the strips that passes over these rows of a column may have hastened.
inline fn Tile.wake(edit self, column: Column, rows: Rows, stirred: Stirred, edit beyond: Beyond) {
  claim self == Tile { ..old self, awake: @awake }
  claim are_woken(old @awake, @awake, column, rows, stirred),
    beyond.is_woken(old beyond, column, stirred)

  Stirred { changed, north, east, south, west } = stirred

  // An odd row that had a pass has already seen what the even ones did.
  @awake[column + 1] = changed | (((north >> 1) | (south <<% 1)) & ~(rows & ~even_rows))
  @awake[column] |= widened(west)
  @awake[column + 2] |= widened(east)

  last = tile_height - 1
  beyond.north |= three_bits((west & 1) != 0, (north & 1) != 0, (east & 1) != 0) << column
  beyond.south |= three_bits(west >> last != 0, south >> last != 0, east >> last != 0) << column
}

// The rows whose passes had each of the strip.Changes.
data Stirred { changed: Rows = 0, north: Rows = 0, east: Rows = 0, south: Rows = 0, west: Rows = 0 }

// The even rows go first, so that a pass seldom has to wait for the one before it.
inline fn Tile.pass_over(
  edit self,
  column: Column,
  rows: Rows,
  spell: Spell,
  is_fierce: Bool,
) -> Stirred {
  proved require @can_pass(spell), is_fierce == @is_fierce
  proved require every y in 0..tile_height {
    if has_bit(rows, y) { @has_exposure(column, y, spell) }
  }

  claim @has_passed_over(old self, column, rows, result, spell)

  edit bed = @bed else return Stirred {}
  spec (was, had) = (@times.value, bed.value)
  var evens = rows & even_rows, left = rows, stirred = Stirred {}
  while left != 0 {
    spec passes = Passes {
      was,
      had,
      times: @times.value,
      bed: bed.value,
      plot: @plot,
      column,
      spell,
    }

    // Each row that has had its pass is either worked out, or noted as changed.
    invariant passes.are_done(rows, left, stirred)
    invariant are_left(rows, left, evens)

    spec (before, undone, so_far) = (passes, left, stirred)
    y: Row = masks.first_set_bit(if evens != 0 { evens } else { left })
    prove is_next(undone, y)
    evens = masks.clear_first_set_bit(evens)
    left &= ~(Rows(1) << y)
    exposure = @exposures[Int(@slots[column][y])]
    changes = exposure.pass(edit @times.value, edit bed.value, column, y, spell, is_fierce)
    stirred.add(y, changes)
    proof a_pass_is_true(
      exposure, before.times, before.bed, @times.value, bed.value, @plot, column, y, spell,
      is_fierce, changes,
    )
    proof one_more_pass(
      before, @times.value, bed.value, rows, undone, left, so_far, stirred, y, changes,
    )
  }

  stirred
}

inline fn Stirred.add(edit self, y: Row, changes: Changes) {
  claim @has_added(old self, y, changes)

  @changed |= Rows(changes.any) << y
  @north |= Rows(changes.north) << y
  @east |= Rows(changes.east) << y
  @south |= Rows(changes.south) << y
  @west |= Rows(changes.west) << y
}

// Fills in the news for the tiles around it.
inline fn Tile.tell(edit self, beyond: Beyond, edit news: News) {
  claim self == Tile { ..old self, awake: @awake },
    every c in 1..columns + 1 { @awake[c] == old @awake[c] }
  claim news.is_of(old self, beyond), news.has_warmed == old news.has_warmed

  west = replace(edit @awake[0], 0)
  east = replace(edit @awake[columns + 1], 0)
  for n, neighbor in Neighbor.all {
    row = if neighbor.dy < 0 { beyond.north } else { beyond.south }
    news.wakes[n] = match neighbor {
      :west => west
      :east => east
      :north | :south => row >> 1 & ((1 << columns) - 1)
      :northwest | :southwest => row & 1
      :northeast | :southeast => row >> (columns + 1)
    }
  }

  arrivals = @times.arrivals[..]
  if beyond.north != 0 {
    news.north[..].copy_from(arrivals[index(0, 0)..][..tile_width])
  }

  if beyond.south != 0 {
    news.south[..].copy_from(arrivals[index(0, tile_height - 1)..][..tile_width])
  }

  copy_side(arrivals, 0, west, edit news.west)
  copy_side(arrivals, tile_width - 1, east, edit news.east)
}

inline fn copy_side(arrivals: [Arrival], x: OwnX, rows: Rows, edit side: [Arrival; tile_height]) {
  require arrivals.size > index(x, tile_height - 1)
  claim every y in 0..tile_height {
    if has_bit(rows, y) { side[y] == arrivals[index(x, y)] }
  }

  for_each_bit(rows, y => {
    invariant every row in 0..min(y, tile_height) {
      if has_bit(rows, row) { side[row] == arrivals[index(x, row)] }
    }

    side[y] = arrivals[index(x, y)]
  })
}

// Wakes each strip that has an unlit cell beside a burning one. Any such strip had a pass in the
// last spell, since that cell was either burning when it started or woke the strip by igniting.
inline fn Tile.start_spell(edit self, spell: Spell) {
  proved require @is_in(spell), @spell_start != spell.start
  claim @is_in(spell),
    @spell_start == spell.start,
    @is_cold(),
    @plot == old @plot,
    @times == old @times

  @spell_start = spell.start
  @forget_exposures()
  edit bed = @bed else return

  // A `for` would be unrolled, with a copy of all this for each column.
  var column = 0
  while column < columns {
    invariant 0 <= column <= columns,
      every c in 0..columns {
        @heated[c] == if c < column { 0 } else { old @heated[c] }
      }

    invariant Restart { times: @times.value, plot: @plot, heated: old @heated, spell }.is_at(
      column,
      0,
      bed.value,
      @awake,
      @unlit,
    )

    for_each_bit(replace(edit @heated[column], 0), y => {
      spec restart = Restart { times: @times.value, plot: @plot, heated: old @heated, spell }

      invariant restart.is_at(column, y, bed.value, @awake, @unlit)

      spec (had, was_awake, was_unlit) = (bed.value, @awake, @unlit)
      bed.heat[column][y].end_spell()
      unlit = @times.unlit(column, y)
      @unlit[column] &= ~(Rows(unlit == 0) << y)
      @awake[column + 1] |= Rows((unlit & @times.beside_flames(column, y, spell.start)) != 0) << y
      proof one_more_strip(restart, column, y, had, was_awake, was_unlit, bed.value, @awake, @unlit)
    })

    column += 1
  }

  if @unlit.all(rows => rows == 0) {
    @bed = none
    @exposures = []
  }
}

inline fn Tile.forget_exposures(edit self) {
  @exposed = [0; columns]
  @exposure_count = 0
  @is_fierce = false
}

// Frees the exposures, which are worked out again if they're needed.
pub fn Tile.save_memory(edit self) {
  claim @has_forgotten(old self)

  @forget_exposures()
  @exposures = []
}

// These rows, and those next to them.
inline fn widened(rows: Rows) -> Rows {
  claim every y in 0..tile_height { has_bit(result, y) == is_beside(rows, y) }

  (rows >> 1) | rows | (rows <<% 1)
}

inline fn three_bits(low: Bool, middle: Bool, high: Bool) -> u64 {
  u64(low) | (u64(middle) << 1) | (u64(high) << 2)
}

inline fn for_each_bit(mask: u64, visit: fn(Int)) {
  var left = mask
  while left != 0 {
    invariant every k in 0..64 {
      has_bit(left, k) == (has_bit(mask, k) and k >= masks.first_set_bit(left))
    }

    visit(masks.first_set_bit(left))
    left = masks.clear_first_set_bit(left)
  }
}
