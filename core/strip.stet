// Works out when cells ignite, for a strip of 16 cells of a row at once.
//
// Time is taken a spell at a time, and a spell is usually a whole hour. Its wind is steady, so heat
// flows from a burning cell to a neighbor at a fixed rate, and the heat that a cell has by any
// second follows from when its neighbors ignited. Each cell starts out as never igniting. A pass
// over a strip moves each of its cells to an earlier second at which it's sure to have enough heat.
// Once no pass changes anything, each cell has the first such second, which is the one that
// stepping through every second would find. The order of the passes makes no difference.

import masks
import ./heat { Flame, Flow, Level, Neighbor, Shares, seconds_per_hour }
import ./model { Life }
import ./terrain { max_rate }

pub const lanes = 16

// Strips are kept in tiles. A tile is as high as a u64 has bits, so that one can pick out rows.
pub const columns = 8
pub const tile_width = columns * lanes
pub const tile_height = 64

pub type Column = Int where 0 <= it < columns
pub type Row = Int where 0 <= it < tile_height

// A tile also keeps the ring of cells around it, so the neighbors of a strip are eight plain loads.
pub type BorderedX = Int where -1 <= it <= tile_width
pub type BorderedY = Int where -1 <= it <= tile_height

// A spare vector between one row and the next holds their borders, and keeps the strips aligned.
const stride = tile_width + lanes
const size = stride * (tile_height + 2) + lanes * 2

pub inline fn index(x: BorderedX, y: BorderedY) -> Size { (y + 1) * stride + lanes + x }

// The arrival of a cell that hasn't ignited. It's past the end of the longest story, and further
// from 2^32 than any cell burns for, so that its age never wraps around to that of a burning cell.
pub const not_yet: u32 = 0xf000_0000

// When each cell of a tile burns. Both are 0 at a firebreak, which so acts as a cell that burned
// out at the start. The cells past the edge of the grid are firebreaks.
pub data Times { arrivals: [u32; size] = [0; size], burn_seconds: [u32; size] = [0; size] }

pub spec fn Times.life(self, x: BorderedX, y: BorderedY) -> Life {
  (arrival, burn_time) = (@arrivals[index(x, y)], @burn_seconds[index(x, y)])
  Life { arrival: if arrival == not_yet or burn_time == 0 { none } else { arrival }, burn_time }
}

// What a tile needs only while it has fuel left to light.
pub data Bed {
  levels: [Level; size] = [0; size],
  calm_rates: [CalmRate; size] = [0; size],
  wind_gains: [u16; size] = [0; size],
  heat: [[Heat; tile_height]; columns] = [[Heat {}; tile_height]; columns],
}

// What each cell of a strip needed when the spell started, and for one that's still unlit, what the
// last pass found that it gathers in the whole spell.
pub data Heat { needed: [u32; lanes] = [0; lanes], gathered: [u32; lanes] = [0; lanes] }

type CalmRate = u16 where it <= max_rate

// Some seconds of steady wind.
pub data Spell {
  start: u32,
  end: u32,
  wind_kmh: u8,
  // For each Neighbor.
  shares: [Shares; 8],
}

// What a strip's passes have in common during a spell.
pub type Exposure {
  // The heat that each Neighbor passes in a second while it burns. It's 0 for a cell that's lit
  // before the spell.
  flows: [[Flow; lanes]; 8] = [[0; lanes]; 8],
  // A pass counts each flow from when its neighbor ignited, which may be long ago. This is the part
  // from before the spell. Both sums are modulo 2^32, and their difference is exact.
  heat_before: [u32; lanes] = [0; lanes],
}

// A cell that gathers less than this in a second can't gather 2^32 in an hour.
const fierce_inflow = (1 << 32) / seconds_per_hour

pub fn Exposure.new() -> Exposure { Exposure {} }

// Prepares for the strip's passes. Returns whether the strip is fierce, so that its
// passes have to allow for more heat than fits in 32 bits.
pub inline fn Exposure.start(
  edit self,
  times: Times,
  bed: Bed,
  column: Column,
  y: Row,
  spell: Spell,
) -> Bool {
  at = index(column * lanes, y)
  var heat_before = [u32(0); lanes]
  for n, neighbor in Neighbor.all {
    from = at + neighbor.dy * stride + neighbor.dx
    var wind = [Flame(0); lanes], flows = [Flow(0); lanes]
    for k in 0..lanes { wind[k] = u32(bed.wind_gains[from + k]) * spell.wind_kmh }
    for k in 0..lanes {
      (calm, from_level) = (bed.calm_rates[from + k], bed.levels[from + k])
      passed = heat.heat_passed(calm, wind[k], spell.shares[n], from_level, bed.levels[at + k])

      // Heat can't pass a corner if both of the cells that flank it are firebreaks.
      flanks = times.burn_seconds[at + neighbor.dx + k] | times.burn_seconds[from - neighbor.dx + k]
      is_pinched = neighbor.is_corner() & (flanks == 0)
      flows[k] = if is_pinched | (times.arrivals[at + k] <= spell.start) { 0 } else { passed }

      age = spell.start.saturating_sub(times.arrivals[from + k])
      heat_before[k] = heat_before[k] +% flows[k] *% min(age, times.burn_seconds[from + k])
    }

    @flows[n] = flows
  }

  @heat_before = heat_before
  var inflow = [u32(0); lanes]
  for n in 0..8 {
    for k in 0..lanes { inflow[k] += @flows[n][k] }
  }

  masks.bitmask_x16(k => inflow[k] >= fierce_inflow) != 0
}

// Whether a pass changed any cell, and which ways a changed one has a neighbor that it may hasten.
// West and east are about the strip's ends.
pub data Changes { any: Bool, north: Bool, east: Bool, south: Bool, west: Bool }

// Moves a lit cell's arrival earlier if it had enough heat a second before, and lights an unlit one
// if it has enough by the end of the spell.
pub inline fn Exposure.pass(
  self,
  edit times: Times,
  edit bed: Bed,
  column: Column,
  y: Row,
  spell: Spell,
  is_fierce: Bool,
) -> Changes {
  at = index(column * lanes, y)
  var arrivals = [u32(0); lanes], trial = [u32(0); lanes], gathered = [u32(0); lanes]
  for k in 0..lanes {
    arrivals[k] = times.arrivals[at + k]
    trial[k] = min(arrivals[k].saturating_sub(1), spell.end)
    gathered[k] = 0 -% @heat_before[k]
  }

  // As of the trial second: the heat, how fast it's coming, and how long ago a neighbor last burned
  // out. A time that's still to come wraps around to one that's too long ago to matter.
  var inflow = [u32(0); lanes], since_burnout = [u32(seconds_per_hour); lanes]
  var around = [[u32(0); lanes]; 8]
  for n, neighbor in Neighbor.all {
    from = at + neighbor.dy * stride + neighbor.dx
    for k in 0..lanes {
      (lit, burn_seconds) = (times.arrivals[from + k], times.burn_seconds[from + k])
      age = trial[k] -% lit
      seconds = if lit <= trial[k] { min(age, burn_seconds) } else { 0 }
      gathered[k] = gathered[k] +% @flows[n][k] *% seconds
      inflow[k] += if age <= burn_seconds { @flows[n][k] } else { 0 }
      since_burnout[k] = min(since_burnout[k], age -% burn_seconds)
      around[n][k] = lit
    }
  }

  // Back to that burnout, the heat came no faster than it does now. So the cell still had enough as
  // many seconds earlier as its spare heat would take to come in.
  needed = bed.heat[column][y].needed
  var half_spare = [F32(0); lanes]
  for k in 0..lanes {
    half_spare[k] = F32(i32(gathered[k].saturating_sub(needed[k]) >> 1))
  }

  if is_fierce {
    rough = @rough_heat(times, at, spell.start, trial)
    for k in 0..lanes {
      // Under this, the heat is well within 32 bits. Over it, it's more than any cell needs.
      is_over = rough[k] >= (1 << 31) / rough_unit
      rough_spare = F32(i32(rough[k]) - i32(needed[k] / rough_unit) - 1)
      half_spare[k] = if is_over { rough_spare * F32(rough_unit / 2) } else { half_spare[k] }
      gathered[k] = if is_over { u32.max_value() } else { gathered[k] }
    }
  }

  var moved_to = [u32.max_value(); lanes]
  for k in 0..lanes {
    furthest = min(since_burnout[k], trial[k])
    earlier = trial[k] - min(seconds_within(half_spare[k], inflow[k]), furthest)
    moved_to[k] = if gathered[k] >= needed[k] { earlier } else { u32.max_value() }
    arrivals[k] = min(arrivals[k], moved_to[k])
  }

  bed.heat[column][y].gathered = gathered
  for k in 0..lanes { times.arrivals[at + k] = arrivals[k] }
  Changes {
    any: masks.bitmask_x16(k => gathered[k] >= needed[k]) != 0,
    north: later_on_side(around, :north, moved_to) != 0,
    east: later_on_side(around, :east, moved_to) >> (lanes - 1) != 0,
    south: later_on_side(around, :south, moved_to) != 0,
    west: (later_on_side(around, :west, moved_to) & 1) != 0,
  }
}

const rough_unit = 1024

type SpellSeconds = u32 where it <= seconds_per_hour

// The heat that each cell gathers from `start` to its second in `until`, in units of `rough_unit`.
// Each flow is rounded down to those units, so it's never too much.
inline fn Exposure.rough_heat(
  self,
  times: Times,
  at: Size,
  start: u32,
  until: [u32; lanes],
) -> [u32; lanes] {
  var gathered = [u32(0); lanes]
  for n, neighbor in Neighbor.all {
    from = at + neighbor.dy * stride + neighbor.dx
    var seconds = [SpellSeconds(0); lanes]
    for k in 0..lanes {
      lit = times.arrivals[from + k]
      seconds[k] = min(lit + times.burn_seconds[from + k], until[k]).saturating_sub(max(lit, start))
    }

    for k in 0..lanes { gathered[k] += @flows[n][k] / rough_unit * seconds[k] }
  }

  gathered
}

// Some seconds in which `inflow` brings no more than twice `half_heat`, and usually the most, up to
// an hour. The heat is halved so that it fits an i32, which is quicker to convert. An F32 rounds
// each step by under one part in ten million, which the divisor's excess over a half more than
// makes up for. An answer that's too small only costs another pass.
inline fn seconds_within(half_heat: F32, inflow: u32) -> u32 {
  u32((half_heat / (F32(i32(inflow)) * 0.500_001)).to_int_clamped(0, seconds_per_hour))
}

// A bit for each cell that has a neighbor on this side, or at its corners, that's lit after
// `seconds`.
inline fn later_on_side(around: [[u32; lanes]; 8], side: Neighbor, seconds: [u32; lanes]) -> u16 {
  n = Int(side)
  masks.bitmask_x16(
    k => max(max(around[(n + 7) % 8][k], around[n][k]), around[(n + 1) % 8][k]) > seconds[k]
  )
}

// Keeps the heat from a spell that has ended.
pub inline fn Heat.end_spell(edit self) {
  for k in 0..lanes { @needed[k] -= @gathered[k] }
}

// A bit for each of a strip's cells that hasn't ignited.
pub inline fn Times.unlit(self, column: Column, y: Row) -> u16 {
  at = index(column * lanes, y)
  masks.bitmask_x16(k => @arrivals[at + k] == not_yet)
}

// A bit for each of a strip's cells that has a neighbor burning in the second from `now`.
pub inline fn Times.beside_flames(self, column: Column, y: Row, now: u32) -> u16 {
  var cells: u16 = 0
  for neighbor in Neighbor.all {
    from = index(column * lanes, y) + neighbor.dy * stride + neighbor.dx
    cells |= masks.bitmask_x16(k => now -% @arrivals[from + k] < @burn_seconds[from + k])
  }

  cells
}
