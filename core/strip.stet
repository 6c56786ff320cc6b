// Works out when cells ignite, for a strip of 16 cells of a row at once.
//
// Time is taken a spell at a time, and a spell is usually a whole hour. Its wind is steady, so heat
// flows from a burning cell to a neighbor at a fixed rate, and the heat that a cell has by any
// second follows from when its neighbors ignited. Each cell starts out as never igniting. A pass
// over a strip moves each of its cells to an earlier second at which it's sure to have enough heat.
// Once no pass changes anything, each cell has the first such second, which is the one that
// stepping through every second would find. The order of the passes makes no difference.

part proofs/strip

import masks
import ./heat { BurnSeconds, Flame, Flow, Level, Neighbor, Shares, seconds_per_hour }
import ./model { Life, Source, heat_between }
import ./terrain { max_rate }

pub const lanes = 16

// Strips are kept in tiles. A tile is as high as a u64 has bits, so that one can pick out rows.
pub const columns = 8
pub const tile_width = columns * lanes
pub const tile_height = 64

pub type Column = Int where 0 <= it < columns
pub type Row = Int where 0 <= it < tile_height

// A tile also keeps the ring of cells around it, so the neighbors of a strip are eight plain loads.
pub type BorderedX = Int where -1 <= it <= tile_width
pub type BorderedY = Int where -1 <= it <= tile_height

// A spare vector between one row and the next holds their borders, and keeps the strips aligned.
const stride = tile_width + lanes
const size = stride * (tile_height + 2) + lanes * 2

pub inline fn index(x: BorderedX, y: BorderedY) -> Size { (y + 1) * stride + lanes + x }

// The arrival of a cell that hasn't ignited. It's past the end of the longest story, and further
// from 2^32 than any cell burns for, so that its age never wraps around to that of a burning cell.
pub const not_yet: u32 = 0xf000_0000

pub type Arrival = u32 where it <= not_yet

// When each cell of a tile burns. Both are 0 at a firebreak, which so acts as a cell that burned
// out at the start. The cells past the edge of the grid are firebreaks.
pub data Times {
  arrivals: [Arrival; size] = [0; size],
  burn_seconds: [BurnSeconds; size] = [0; size],
}

pub spec fn Times.life(self, x: BorderedX, y: BorderedY) -> Life {
  (arrival, burn_time) = (@arrivals[index(x, y)], @burn_seconds[index(x, y)])
  Life { arrival: if arrival == not_yet or burn_time == 0 { none } else { arrival }, burn_time }
}

// What a tile needs only while it has fuel left to light.
pub data Bed {
  levels: [Level; size] = [0; size],
  calm_rates: [CalmRate; size] = [0; size],
  wind_gains: [u16; size] = [0; size],
  heat: [[Heat; tile_height]; columns] = [[Heat {}; tile_height]; columns],
}

// What each cell of a strip needed when the spell started, and for one that's still unlit, what the
// last pass found that it gathers in the whole spell.
pub data Heat { needed: [u32; lanes] = [0; lanes], gathered: [u32; lanes] = [0; lanes] }

type CalmRate = u16 where it <= max_rate

// The end of the longest story.
pub const last_second = 3_600_000_000

// Some seconds of steady wind.
pub data Spell {
  start: u32,
  end: u32,
  wind_kmh: u8,
  // For each Neighbor.
  shares: [Shares; 8],
} where start < end, end - start <= seconds_per_hour, end <= last_second

// What a strip's passes have in common during a spell.
pub type Exposure {
  // The heat that each Neighbor passes in a second while it burns. It's 0 for a cell that's lit
  // before the spell.
  flows: [[Flow; lanes]; 8] = [[0; lanes]; 8],
  // A pass counts each flow from when its neighbor ignited, which may be long ago. This is the part
  // from before the spell. Both sums are modulo 2^32, and their difference is exact.
  heat_before: [u32; lanes] = [0; lanes],
}

// A cell that gathers less than this in a second can't gather 2^32 in an hour.
const fierce_inflow = (1 << 32) / seconds_per_hour

pub fn Exposure.new() -> Exposure { Exposure {} }

// Prepares for the strip's passes. Returns whether the strip is fierce, so that its
// passes have to allow for more heat than fits in 32 bits.
pub inline fn Exposure.start(
  edit self,
  times: Times,
  bed: Bed,
  column: Column,
  y: Row,
  spell: Spell,
) -> Bool {
  claim @has_flows_of(times, bed, column, y, spell)
  claim every k in 0..lanes { @has_heat_before(times, column, y, k, spell.start) }
  claim result or @is_mild()

  at = index(column * lanes, y)
  spec sources = range_list(0, lanes).map(k => sources_of(times, bed, column * lanes + k, y, spell))
  var heat_before = [u32(0); lanes]
  for n, neighbor in Neighbor.all {
    invariant every m in 0..n { are_flows_of(@flows[m], sources, m) }
    invariant is_heat_before(heat_before, sources, spell.start, n, 0)

    from = at + neighbor.dy * stride + neighbor.dx
    var wind = [Flame(0); lanes], flows = [Flow(0); lanes]
    for k in 0..lanes { wind[k] = u32(bed.wind_gains[from + k]) * spell.wind_kmh }
    for k in 0..lanes {
      invariant every j in 0..k { flows[j] == sources[j][n].flow }

      (calm, from_level) = (bed.calm_rates[from + k], bed.levels[from + k])
      passed = heat.heat_passed(calm, wind[k], spell.shares[n], from_level, bed.levels[at + k])

      // Heat can't pass a corner if both of the cells that flank it are firebreaks.
      flanks = times.burn_seconds[at + neighbor.dx + k] | times.burn_seconds[from - neighbor.dx + k]
      is_pinched = neighbor.is_corner() & (flanks == 0)
      flows[k] = if is_pinched | (times.arrivals[at + k] <= spell.start) { 0 } else { passed }

      (lit, burn_seconds) = (times.arrivals[from + k], times.burn_seconds[from + k])
      prove sources[k][n] == Source { flow: flows[k], lit, burn_time: burn_seconds }
      proof more_heat_before(
        sources[k],
        n,
        spell.start,
        flows[k],
        lit,
        burn_seconds,
        heat_before[k],
      )
      age = spell.start.saturating_sub(lit)
      heat_before[k] = heat_before[k] +% flows[k] *% min(age, burn_seconds)
    }

    @flows[n] = flows
  }

  @heat_before = heat_before
  prove every k in 0..lanes { @sources(times, column, y, k) == sources[k] }

  var inflow = [u32(0); lanes]
  for n in 0..8 {
    invariant every k in 0..lanes { inflow[k] == range_list(0, n).sum(m => @flow(m, k)) }

    for k in 0..lanes { inflow[k] += @flows[n][k] }
  }

  masks.bitmask_x16(k => inflow[k] >= fierce_inflow) != 0
}

// Whether a pass changed any cell, and which ways a changed one has a neighbor that it may hasten.
// West and east are about the strip's ends.
pub data Changes { any: Bool, north: Bool, east: Bool, south: Bool, west: Bool }

// Moves a lit cell's arrival earlier if it had enough heat a second before, and lights an unlit one
// if it has enough by the end of the spell.
pub inline fn Exposure.pass(
  self,
  edit times: Times,
  edit bed: Bed,
  column: Column,
  y: Row,
  spell: Spell,
  is_fierce: Bool,
) -> Changes {
  spec is_ready = @is_ready(old times, old bed.heat[column][y], column, y, spell, is_fierce)
  claim if is_ready {
    @has_passed(old times, times, bed.heat[column][y], column, y, spell)
  }

  claim if is_ready { result.are_of(old times, times, column, y) }
  claim changes_only_a_strip(old times, times, old bed, bed, column, y)

  at = index(column * lanes, y)
  spec cells = @cells(times, bed.heat[column][y], column, y, spell)
  var arrivals = [u32(0); lanes], trial = [u32(0); lanes]
  for k in 0..lanes {
    arrivals[k] = times.arrivals[at + k]
    trial[k] = min(arrivals[k].saturating_sub(1), spell.end)
  }

  prove if is_ready {
    every cell in cells { cell.is_ready(is_fierce) }
  }

  sums = @sums(times, column, y, trial, proof_only(cells))
  needed = bed.heat[column][y].needed
  (gathered, half_spare) =
    @measure(sums, needed, times, column, y, spell.start, trial, is_fierce, proof_only(cells))

  // Back to the last burnout, the heat came no faster than it does now. So the cell still had
  // enough as many seconds earlier as its spare heat would take to come in.
  var moved_to = [u32.max_value(); lanes]
  for k in 0..lanes {
    invariant every j in 0..k {
      if is_ready { cells[j].is_passed(arrivals[j], gathered[j]) }
    }

    invariant every j in 0..k {
      if arrivals[j] != cells[j].arrival { moved_to[j] == arrivals[j] }
    }

    furthest = min(sums.since_burnout[k], trial[k])
    earlier = trial[k] - min(seconds_within(half_spare[k], sums.inflow[k]), furthest)
    proof if is_ready and gathered[k] >= needed[k] {
      going_back(cells[k], earlier, half_spare[k], sums.inflow[k])
    }

    moved_to[k] = if gathered[k] >= needed[k] { earlier } else { u32.max_value() }
    arrivals[k] = min(arrivals[k], moved_to[k])
  }

  bed.heat[column][y].gathered = gathered
  for k in 0..lanes { times.arrivals[at + k] = arrivals[k] }
  changes_of(sums.around, moved_to, masks.bitmask_x16(k => gathered[k] >= needed[k]) != 0)
}

// As of a second for each cell: its heat, how fast that's coming, how long ago a neighbor last
// burned out, and when each neighbor is lit.
data Sums {
  gathered: [u32; lanes],
  inflow: [u32; lanes],
  since_burnout: [u32; lanes],
  around: [[u32; lanes]; 8],
}

// A time that's still to come wraps around to one that's too long ago to matter.
inline fn Exposure.sums(
  self,
  times: Times,
  column: Column,
  y: Row,
  trial: [u32; lanes],
  cells: ProofOnly<List<Cell>>,
) -> Sums {
  proved require @are_cells(cells, times, column, y, trial)
  claim every k, cell in cells {
    cell.is_summed(8, result.gathered[k], result.inflow[k], result.since_burnout[k])
  }

  claim every n in 0..8 {
    every k in 0..lanes {
      result.around[n][k] == times.arrival_of(column * lanes + k, y, n)
    }
  }

  var gathered = [u32(0); lanes], inflow = [u32(0); lanes]
  var since_burnout = [u32(seconds_per_hour); lanes], around = [[u32(0); lanes]; 8]
  for k in 0..lanes { gathered[k] = 0 -% @heat_before[k] }
  for n, neighbor in Neighbor.all {
    from = index(column * lanes, y) + neighbor.dy * stride + neighbor.dx
    for k in 0..lanes {
      invariant every j, cell in cells {
        cell.is_summed(n + Int(j < k), gathered[j], inflow[j], since_burnout[j])
      }

      (lit, burn_seconds) = (times.arrivals[from + k], times.burn_seconds[from + k])
      proof one_more_source(
        cells[k],
        n,
        trial[k],
        @flows[n][k],
        lit,
        burn_seconds,
        gathered[k],
        inflow[k],
        since_burnout[k],
      )
      age = trial[k] -% lit
      seconds = if lit <= trial[k] { min(age, burn_seconds) } else { 0 }
      gathered[k] = gathered[k] +% @flows[n][k] *% seconds
      inflow[k] += if age <= burn_seconds { @flows[n][k] } else { 0 }
      since_burnout[k] = min(since_burnout[k], age -% burn_seconds)
      around[n][k] = lit
    }
  }

  Sums { gathered, inflow, since_burnout, around }
}

// Each cell's heat, or the greatest u32 if that may not fit, and half of what it has to spare.
inline fn Exposure.measure(
  self,
  sums: Sums,
  needed: [u32; lanes],
  times: Times,
  column: Column,
  y: Row,
  start: u32,
  trial: [u32; lanes],
  is_fierce: Bool,
  cells: ProofOnly<List<Cell>>,
) -> ([u32; lanes], [F32; lanes]) {
  proved require @are_cells(cells, times, column, y, trial)
  proved require every k, cell in cells {
    cell.is_summed(8, sums.gathered[k], sums.inflow[k], sums.since_burnout[k])
      and cell.needed == needed[k]
      and cell.spell.start == start
  }

  claim every k, cell in cells {
    if cell.is_ready(is_fierce) { cell.is_measured(result.0[k], result.1[k]) }
  }

  prove every k, cell in cells {
    if cell.is_ready(is_fierce) {
      is_wrapped(sums.gathered[k], cell.heat()) and (is_fierce or sums.gathered[k] == cell.heat())
    }
  } by {
    wrapping_cancels(cell, sums.gathered[k], sums.inflow[k], sums.since_burnout[k], is_fierce)
  }

  var gathered = sums.gathered, half_spare = [F32(0); lanes]
  for k in 0..lanes {
    half_spare[k] = half_of(gathered[k].saturating_sub(needed[k]))
  }

  if is_fierce {
    rough = @rough_heat(times, column, y, start, trial)
    for k in 0..lanes {
      invariant every j in 0..k {
        if cells[j].is_ready(true) { cells[j].is_measured(gathered[j], half_spare[j]) }
      }

      // Under this, the heat is well within 32 bits. Over it, it's more than any cell needs.
      is_over = rough[k] >= (1 << 31) / rough_unit
      rough_spare = i32(rough[k]) - i32(needed[k] / rough_unit) - 1
      proof if cells[k].is_ready(true) {
        rough_heat_decides(cells[k], rough[k], rough_spare, gathered[k])
      }

      half_spare[k] = if is_over { half_of_rough(rough_spare) } else { half_spare[k] }
      gathered[k] = if is_over { u32.max_value() } else { gathered[k] }
    }
  }

  (gathered, half_spare)
}

inline fn changes_of(
  around: [[u32; lanes]; 8],
  moved_to: [u32; lanes],
  has_moved: Bool,
) -> Changes {
  claim result.any == has_moved
  claim every n in 0..8 {
    every k in 0..lanes {
      if around[n][k] > moved_to[k] { result.has(k, n) }
    }
  }

  Changes {
    any: has_moved,
    north: later_on_side(around, :north, moved_to) != 0,
    east: later_on_side(around, :east, moved_to) >> (lanes - 1) != 0,
    south: later_on_side(around, :south, moved_to) != 0,
    west: (later_on_side(around, :west, moved_to) & 1) != 0,
  }
}

const rough_unit = 1024

type SpellSeconds = u32 where it <= seconds_per_hour

// The heat that each cell gathers from `start` to its second in `until`, in units of `rough_unit`.
// Each flow is rounded down to those units, so it's never too much.
inline fn Exposure.rough_heat(
  self,
  times: Times,
  column: Column,
  y: Row,
  start: u32,
  until: [u32; lanes],
) -> [u32; lanes] {
  claim every k in 0..lanes {
    result[k] == rough_heat_of(@sources(times, column, y, k), start, until[k])
  }

  at = index(column * lanes, y)
  var gathered = [u32(0); lanes]
  for n, neighbor in Neighbor.all {
    invariant every k in 0..lanes {
      gathered[k] == rough_heat_of(@sources(times, column, y, k)[..n], start, until[k])
    }

    from = at + neighbor.dy * stride + neighbor.dx
    var seconds = [SpellSeconds(0); lanes]
    for k in 0..lanes {
      lit = times.arrivals[from + k]
      seconds[k] = min(lit + times.burn_seconds[from + k], until[k]).saturating_sub(max(lit, start))
    }

    for k in 0..lanes { gathered[k] += @flows[n][k] / rough_unit * seconds[k] }
  }

  gathered
}

inline fn half_of(heat: u32) -> F32 {
  claim is_half_of(result, heat)

  F32(i32(heat >> 1))
}

inline fn half_of_rough(units: i32) -> F32 {
  claim if units >= 0 { is_half_of(result, units * rough_unit) }

  F32(units) * F32(rough_unit / 2)
}

// Some seconds in which `inflow` brings no more than twice `half_heat`, and usually the most, up to
// an hour. The heat is halved so that it fits an i32, which is quicker to convert. An F32 rounds
// each step by under one part in ten million, which the divisor's excess over a half more than
// makes up for. An answer that's too small only costs another pass.
inline fn seconds_within(half_heat: F32, inflow: u32) -> u32 {
  claim inflow < 1 << 31
  claim if 0.0 <= half_heat <= 2e12 { F64(result * inflow) <= F64(half_heat) * 1.999_999 }

  u32((half_heat / (F32(i32(inflow)) * 0.500_001)).to_int_clamped(0, seconds_per_hour))
}

// A bit for each cell that has a neighbor on this side, or at its corners, that's lit after
// `seconds`.
inline fn later_on_side(around: [[u32; lanes]; 8], side: Neighbor, seconds: [u32; lanes]) -> u16 {
  n = Int(side)
  masks.bitmask_x16(
    k => max(max(around[(n + 7) % 8][k], around[n][k]), around[(n + 1) % 8][k]) > seconds[k]
  )
}

// Keeps the heat from a spell that has ended.
pub inline fn Heat.end_spell(edit self) {
  for k in 0..lanes { @needed[k] -= @gathered[k] }
}

// A bit for each of a strip's cells that hasn't ignited.
pub inline fn Times.unlit(self, column: Column, y: Row) -> u16 {
  claim every k in 0..lanes {
    has_bit(result, k) == (@arrivals[index(column * lanes + k, y)] == not_yet)
  }

  at = index(column * lanes, y)
  masks.bitmask_x16(k => @arrivals[at + k] == not_yet)
}

// A bit for each of a strip's cells that has a neighbor burning in the second from `now`.
pub inline fn Times.beside_flames(self, column: Column, y: Row, now: u32) -> u16 {
  claim every k in 0..lanes {
    every n in 0..8 {
      if @has_flames(column * lanes + k, y, n, now) { has_bit(result, k) }
    }
  }

  var cells: u16 = 0
  for neighbor in Neighbor.all {
    from = index(column * lanes, y) + neighbor.dy * stride + neighbor.dx
    cells |= masks.bitmask_x16(k => now -% @arrivals[from + k] < @burn_seconds[from + k])
  }

  cells
}
