// Why a pass is exact, though its sums wrap around and its estimate is in floating point.

part of strip

pub type OwnX = Int where 0 <= it < tile_width
type Lane = masks.Lane16
pub type Direction = Int where 0 <= it < 8

pub spec fn dx(n: Direction) -> Int {
  claim -1 <= result <= 1

  Neighbor.all[n].dx
}

pub spec fn dy(n: Direction) -> Int {
  claim -1 <= result <= 1

  Neighbor.all[n].dy
}

pub spec fn Times.arrival_of(self, x: OwnX, y: Row, n: Direction) -> Int {
  @arrivals[index(x + dx(n), y + dy(n))]
}

pub spec fn Times.has_flames(self, x: OwnX, y: Row, n: Direction, now: Int) -> Bool {
  from = index(x + dx(n), y + dy(n))
  @arrivals[from] <= now < @arrivals[from] + @burn_seconds[from]
}

pub spec fn direction_of(east: Int, south: Int) -> Direction {
  opaque

  require -1 <= east <= 1, -1 <= south <= 1, east != 0 or south != 0
  claim dx(result) == east, dy(result) == south

  [7, 0, 1, 6, 0, 2, 5, 4, 3][(south + 1) * 3 + east + 1]
}

// The flow into a cell from a neighbor, as a tile's own numbers give it.
pub spec fn flow_into(times: Times, bed: Bed, x: OwnX, y: Row, n: Direction, spell: Spell) -> Int {
  (at, from) = (index(x, y), index(x + dx(n), y + dy(n)))
  is_pinched = dx(n) != 0
    and dy(n) != 0
    and times.burn_seconds[index(x + dx(n), y)] == 0
    and times.burn_seconds[index(x, y + dy(n))] == 0
  if is_pinched or times.arrivals[at] <= spell.start { return 0 }
  share = spell.shares[n]
  rate = bed.calm_rates[from] * share.calm + bed.wind_gains[from] * spell.wind_kmh * share.wind
  rate * min(max(64 + bed.levels[at] - bed.levels[from], 32), 512) / 64
}

pub spec fn Exposure.flow(self, n: Direction, k: Lane) -> Int { @flows[n][k] }

pub spec fn source_of(flow: Int, times: Times, x: OwnX, y: Row, n: Direction) -> Source {
  from = index(x + dx(n), y + dy(n))
  Source { flow, lit: times.arrivals[from], burn_time: times.burn_seconds[from] }
}

pub spec fn Exposure.sources(self, times: Times, column: Column, y: Row, k: Lane) -> [Source] {
  opaque

  claim result.size == 8, are_in_range(result)
  claim result.sum(source => source.flow) == range_list(0, 8).sum(n => @flow(n, k))
  claim every n, source in result {
    source == source_of(@flow(n, k), times, column * lanes + k, y, n)
  }

  range_list(0, 8).map(n => source_of(@flow(n, k), times, column * lanes + k, y, n))
}

// Whether a sum that wraps around stands for some heat.
pub spec fn is_wrapped(sum: Int, exact: Int) -> Bool {
  opaque

  exact >= 0 and sum == exact % (1 << 32)
}

// The sources that an exposure should have.
spec fn sources_of(times: Times, bed: Bed, x: OwnX, y: Row, spell: Spell) -> [Source] {
  opaque

  claim result.size == 8
  claim every n, source in result {
    source == source_of(flow_into(times, bed, x, y, n, spell), times, x, y, n)
  }

  range_list(0, 8).map(n => source_of(flow_into(times, bed, x, y, n, spell), times, x, y, n))
}

pub spec fn Exposure.has_flows_of(
  self,
  times: Times,
  bed: Bed,
  column: Column,
  y: Row,
  spell: Spell,
) -> Bool {
  every k in 0..lanes {
    every n in 0..8 {
      @flow(n, k) == flow_into(times, bed, column * lanes + k, y, n, spell)
    }
  }
}

spec fn are_flows_of(flows: [Flow; lanes], sources: [List<Source>], n: Direction) -> Bool {
  sources.size == lanes
    and every k, around in sources { around.size == 8 and flows[k] == around[n].flow }
}

// The lanes before `k` have been through one more neighbor than the rest.
spec fn is_heat_before(
  sums: [u32; lanes],
  sources: [List<Source>],
  start: Int,
  n: Int,
  k: Int,
) -> Bool {
  sources.size == lanes and every j, around in sources {
    done = n + Int(j < k)
    0 <= done <= around.size and is_wrapped(sums[j], heat_between(around[..done], 0, start))
  }
}

proof fn more_heat_before(
  sources: [Source],
  n: Int,
  start: u32,
  flow: u32,
  lit: u32,
  burn_time: u32,
  so_far: u32,
) {
  require 0 <= n < sources.size, sources[n] == Source { flow, lit, burn_time }
  require is_wrapped(so_far, heat_between(sources[..n], 0, start))

  spec seconds = min(start.saturating_sub(lit), burn_time)
  claim is_wrapped(so_far +% flow *% seconds, heat_between(sources[..n + 1], 0, start))
}

spec fn are_in_range(sources: [Source]) -> Bool {
  every source in sources {
    0 <= source.flow < 1 << 26
      and 0 <= source.lit <= not_yet
      and 0 <= source.burn_time <= 18_000_000
  }
}

pub spec fn Exposure.heat_before(self, k: Lane) -> Int { @heat_before[k] }

pub spec fn Exposure.has_heat_before(
  self,
  times: Times,
  column: Column,
  y: Row,
  k: Lane,
  start: Int,
) -> Bool {
  is_wrapped(@heat_before[k], heat_between(@sources(times, column, y, k), 0, start))
}

pub spec fn Exposure.is_mild(self) -> Bool {
  every k in 0..lanes { range_list(0, 8).sum(n => @flow(n, k)) < fierce_inflow }
}

// What a pass takes for granted.
pub spec fn Exposure.is_ready(
  self,
  times: Times,
  kept: Heat,
  column: Column,
  y: Row,
  spell: Spell,
  is_fierce: Bool,
) -> Bool {
  (is_fierce or @is_mild()) and every k in 0..lanes {
    0 < kept.needed[k] < 1 << 30
      and @has_heat_before(times, column, y, k, spell.start)
      and if times.arrivals[index(column * lanes + k, y)] <= spell.start {
        every n in 0..8 { @flow(n, k) == 0 }
      }
  }
}

// All that a pass reads about one cell.
pub spec data Cell {
  sources: List<Source>,
  spell: Spell,
  arrival: Int,
  needed: Int,
  heat_before: Int,
}

pub spec fn Exposure.cell(
  self,
  times: Times,
  kept: Heat,
  column: Column,
  y: Row,
  k: Lane,
  spell: Spell,
) -> Cell {
  Cell {
    sources: @sources(times, column, y, k),
    spell,
    arrival: times.arrivals[index(column * lanes + k, y)],
    needed: kept.needed[k],
    heat_before: @heat_before[k],
  }
}

spec fn Exposure.cells(
  self,
  times: Times,
  kept: Heat,
  column: Column,
  y: Row,
  spell: Spell,
) -> [Cell] {
  opaque

  claim result.size == lanes,
    every k, cell in result { cell == @cell(times, kept, column, y, k, spell) }

  range_list(0, lanes).map(k => @cell(times, kept, column, y, k, spell))
}

spec fn Exposure.are_cells(
  self,
  cells: [Cell],
  times: Times,
  column: Column,
  y: Row,
  trial: [u32; lanes],
) -> Bool {
  cells.size == lanes and every k, cell in cells {
    cell.sources == @sources(times, column, y, k)
      and cell.heat_before == @heat_before[k]
      and cell.trial() == trial[k]
  }
}

spec fn Cell.is_ready(self, is_fierce: Bool) -> Bool {
  0 < @needed < 1 << 30
    and is_wrapped(@heat_before, heat_between(@sources, 0, @spell.start))
    and (@trial() >= @spell.start or every source in @sources { source.flow == 0 })
    and (is_fierce or @sources.sum(source => source.flow) < fierce_inflow)
}

// The last second of the spell that's before its arrival, and the heat that it gathers up to then.
pub spec fn Cell.trial(self) -> Int { min(max(@arrival - 1, 0), @spell.end) }

pub spec fn Cell.heat(self) -> Int { heat_between(@sources, @spell.start, @trial()) }

// What a pass does to a cell, in exact arithmetic. It moves the arrival just if the cell has enough
// heat before then, and only to a second of the spell at which it has.
pub spec fn Cell.is_passed(self, arrival: Int, gathered: Int) -> Bool {
  if @heat() < @needed { return arrival == @arrival and gathered == @heat() }
  @spell.start < arrival <= @trial()
    and heat_between(@sources, @spell.start, arrival) >= @needed
    and gathered >= @needed
}

pub spec fn Exposure.has_passed(
  self,
  was: Times,
  times: Times,
  kept: Heat,
  column: Column,
  y: Row,
  spell: Spell,
) -> Bool {
  every k in 0..lanes {
    @cell(was, kept, column, y, k, spell)
      .is_passed(times.arrivals[index(column * lanes + k, y)], kept.gathered[k])
  }
}

// Whether these point from a cell to its neighbor.
pub spec fn Changes.has(self, k: Lane, n: Direction) -> Bool {
  (dy(n) >= 0 or @north)
    and (dy(n) <= 0 or @south)
    and (k + dx(n) >= 0 or @west)
    and (k + dx(n) < lanes or @east)
}

// Whether these tell of each cell that moved, and of each neighbor that's lit later than it.
pub spec fn Changes.are_of(self, was: Times, times: Times, column: Column, y: Row) -> Bool {
  every k in 0..lanes {
    x = column * lanes + k
    if times.arrivals[index(x, y)] != was.arrivals[index(x, y)] {
      @any and every n in 0..8 {
        if was.arrival_of(x, y, n) > times.arrivals[index(x, y)] { @has(k, n) }
      }
    }
  }
}

pub spec fn changes_only_a_strip(
  was: Times,
  times: Times,
  had: Bed,
  bed: Bed,
  column: Column,
  y: Row,
) -> Bool {
  at = index(column * lanes, y)
  times.burn_seconds == was.burn_seconds
    and (every i in 0..size { at <= i < at + lanes or times.arrivals[i] == was.arrivals[i] })
    and bed.levels == had.levels
    and bed.calm_rates == had.calm_rates
    and bed.wind_gains == had.wind_gains
    and bed.heat[column][y].needed == had.heat[column][y].needed
    and every c in 0..columns {
      every row in 0..tile_height {
        (c == column and row == y) or bed.heat[c][row] == had.heat[c][row]
      }
    }
}

spec fn inflow_at(sources: [Source], now: Int) -> Int {
  sources.sum(source => if source.lit <= now <= source.lit + source.burn_time {
    source.flow
  } else {
    0
  })
}

// Whether none of them burns out after `earlier`, up to `now`.
spec fn none_burn_out(sources: [Source], earlier: Int, now: Int) -> Bool {
  every source in sources { not (earlier < source.lit + source.burn_time <= now) }
}

// What a pass has added up for a cell, once it has been through `n` neighbors.
spec fn Cell.is_summed(self, n: Int, gathered: Int, inflow: Int, since_burnout: Int) -> Bool {
  opaque

  claim if result and n == @sources.size {
    inflow == inflow_at(@sources, @trial())
      and none_burn_out(@sources, @trial() - since_burnout, @trial())
  }

  0 <= n <= @sources.size
    and gathered
      == (heat_between(@sources[..n], 0, @trial()) + (1 << 32) - @heat_before) % (1 << 32)
    and inflow == inflow_at(@sources[..n], @trial())
    and none_burn_out(@sources[..n], @trial() - since_burnout, @trial())
}

// An age that has wrapped around is never taken for that of a burning cell, or a recent burnout.
proof fn one_more_source(
  cell: Cell,
  n: Int,
  trial: u32,
  flow: u32,
  lit: u32,
  burn_seconds: u32,
  gathered: u32,
  inflow: u32,
  since_burnout: u32,
) {
  require 0 <= n < cell.sources.size,
    are_in_range(cell.sources),
    trial == cell.trial(),
    0 <= cell.heat_before < 1 << 32
  require cell.is_summed(n, gathered, inflow, since_burnout)

  spec source = Source { flow, lit, burn_time: burn_seconds }

  require cell.sources[n] == source

  spec age = trial -% lit
  spec seconds = if lit <= trial { min(age, burn_seconds) } else { 0 }
  claim cell.is_summed(
    n + 1,
    gathered +% flow *% seconds,
    inflow + (if age <= burn_seconds { flow } else { 0 }),
    min(since_burnout, age -% burn_seconds),
  )
}

// The difference of the two sums only wraps around if the spell's own heat doesn't fit.
proof fn wrapping_cancels(
  cell: Cell,
  gathered: Int,
  inflow: Int,
  since_burnout: Int,
  is_fierce: Bool,
) {
  spec (sources, start, trial) = (cell.sources, cell.spell.start, cell.trial())

  require are_in_range(sources), cell.is_summed(sources.size, gathered, inflow, since_burnout)
  require cell.is_ready(is_fierce)

  claim is_wrapped(gathered, cell.heat())
  claim is_fierce or gathered == cell.heat()

  heat_is_bounded(sources, start, trial)
  prove every source in sources {
    source.heat_between(0, trial)
      == source.heat_between(0, start) + source.heat_between(start, trial)
  }

  prove heat_between(sources, 0, trial) == heat_between(sources, 0, start) + cell.heat()
}

proof fn heat_is_bounded(sources: [Source], start: Int, trial: Int) {
  require every source in sources { source.flow >= 0 }
  claim heat_between(sources, start, trial) >= 0
  claim if trial <= start + 3600 {
    heat_between(sources, start, trial) <= 3600 * sources.sum(source => source.flow)
  }

  claim if trial <= start { heat_between(sources, start, trial) == 0 }
}

spec fn rough_heat_of(sources: [Source], start: Int, trial: Int) -> Int {
  sources.sum(source => source.flow / rough_unit * source.seconds_between(start, trial))
}

proof fn rough_heat_is_close(sources: [Source], start: Int, trial: Int) {
  require are_in_range(sources), trial <= start + 3600
  decreases sources.size
  claim 0
    <= heat_between(sources, start, trial) - rough_heat_of(sources, start, trial) * rough_unit
    <= sources.size * rough_unit * 3600

  if sources.size > 0 { rough_heat_is_close(sources[1..], start, trial) }
}

// Whether a float is no more than half of some heat, but for rounding.
spec fn is_half_of(half: F32, amount: Int) -> Bool {
  opaque

  0.0 <= half <= 2e12 and 0 <= amount < 1 << 43 and F64(half) * 1.999_999_5 <= F64(amount)
}

// What a pass knows of a cell's heat: all of it, or that it's enough and how much is spare.
spec fn Cell.is_measured(self, gathered: Int, half_spare: F32) -> Bool {
  if @heat() < @needed { return gathered == @heat() }
  gathered >= @needed and is_half_of(half_spare, @heat() - @needed)
}

proof fn rough_heat_decides(cell: Cell, rough: u32, rough_spare: i32, gathered: Int) {
  require cell.sources.size == 8, are_in_range(cell.sources), 0 < cell.needed < 1 << 30
  require rough == rough_heat_of(cell.sources, cell.spell.start, cell.trial())
  require rough_spare == rough - cell.needed / rough_unit - 1, is_wrapped(gathered, cell.heat())
  claim if rough >= (1 << 31) / rough_unit {
    cell.is_measured(u32.max_value(), half_of_rough(rough_spare))
  } else {
    gathered == cell.heat()
  }

  rough_heat_is_close(cell.sources, cell.spell.start, cell.trial())
}

// The estimate never goes back so far that the cell wouldn't have enough heat.
proof fn going_back(cell: Cell, earlier: Int, half_spare: F32, inflow: u32) {
  spec (sources, start, trial) = (cell.sources, cell.spell.start, cell.trial())

  require are_in_range(sources), none_burn_out(sources, earlier, trial), cell.needed > 0
  require inflow == inflow_at(sources, trial), inflow < 1 << 31
  require is_half_of(half_spare, cell.heat() - cell.needed)
  require 0 <= trial - earlier <= seconds_within(half_spare, inflow)

  claim heat_between(sources, start, earlier) >= cell.needed, earlier > start

  estimate_is_safe(half_spare, inflow, cell.heat() - cell.needed, trial - earlier)
  heat_is_bounded(sources, start, earlier)
  loses_at_most_the_inflow(sources, start, trial, earlier)
}

proof fn estimate_is_safe(half_spare: F32, inflow: u32, spare: Int, seconds: Int) {
  require is_half_of(half_spare, spare),
    inflow < 1 << 31,
    0 <= seconds <= seconds_within(half_spare, inflow)
  claim seconds * inflow <= spare
}

proof fn loses_at_most_the_inflow(sources: [Source], start: Int, trial: Int, earlier: Int) {
  require are_in_range(sources), earlier <= trial, none_burn_out(sources, earlier, trial)
  decreases sources.size
  claim heat_between(sources, start, trial) - heat_between(sources, start, earlier)
    <= (trial - earlier) * inflow_at(sources, trial)

  if sources.size > 0 {
    loses_at_most_the_inflow(sources[1..], start, trial, earlier)
    first = sources[0]
    is_burning = first.lit <= trial <= first.lit + first.burn_time
    prove first.heat_between(start, trial) - first.heat_between(start, earlier)
      <= if is_burning { (trial - earlier) * first.flow } else { 0 }
  }
}
