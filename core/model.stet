// What the rules say a fire does, a second at a time, in exact integers. Only claims use this, and
// none of it is ever run. The vector code and tests/plain.stet are each proved to give its answers.
//
// To change how fire moves, change it here too. It has its own copy of each number on purpose, so
// that a slip in the code isn't also in what the code is proved against.

part proofs/model

import ./frame { Counts, State }
import ./heat { Neighbor }
import ./terrain { CellMeters, Ground, Spot, Terrain }
import ./wind { Compass, Wind }

// All that a caller asks for.
pub spec data Story { land: Terrain, ignitions: List<Spot>, winds: List<Wind> }

// Past the edge of the grid, there's only firebreak.
pub spec fn Story.ground(self, x: Int, y: Int) -> Ground {
  is_on_grid = 0 <= x < @land.width and 0 <= y < @land.height
  if is_on_grid { @land.cells[y * @land.width + x] } else { Ground { cover: :firebreak } }
}

// How many seconds a cell burns for once it's lit, which is 0 for a firebreak.
pub spec fn burn_time(ground: Ground, cell_meters: CellMeters) -> Int {
  claim 0 <= result <= 18_000_000, (result > 0) == (ground.cover is :fuel(_))

  :fuel(fuel) = ground.cover else return 0
  minutes = fuel.burn_minutes else return (5 * 3600 * cell_meters).ceil_div(Int(fuel.calm_rate))
  60 * Int(minutes)
}

// The cell's elevation, in units that each add a 64th to the rate of a fire that climbs them.
pub spec fn level(ground: Ground, land: Terrain) -> Int {
  (64 * Int(ground.elevation_cm)).floor_div(land.cell_meters * land.doubling_grade)
}

pub spec fn Story.burn_time(self, x: Int, y: Int) -> Int {
  burn_time(@ground(x, y), @land.cell_meters)
}

pub spec fn Story.is_firebreak(self, x: Int, y: Int) -> Bool { @ground(x, y).cover is :firebreak }

pub spec fn Story.is_ignition(self, x: Int, y: Int) -> Bool {
  @ignitions.any(spot => spot.x == x and spot.y == y)
}

// Whether a neighbor is at a corner, and both of the cells that flank that are firebreaks.
pub spec fn Story.is_pinched(self, x: Int, y: Int, from: Neighbor) -> Bool {
  from.dx != 0 and from.dy != 0 and @is_firebreak(x + from.dx, y) and @is_firebreak(x, y + from.dy)
}

// How many 256ths of a neighbor's calm rate reach a cell, and of the rate that the wind adds.
pub spec fn calm_share(from: Neighbor) -> Int {
  if from.dx != 0 and from.dy != 0 { 75 } else { 106 }
}

pub spec fn wind_share(from: Neighbor, wind_from: Compass) -> Int {
  is_corner = from.dx != 0 and from.dy != 0
  match (2 * Int(from) + 16 - Int(wind_from)) % 16 {
    0 => if is_corner { 121 } else { 170 }
    1 | 15 => if is_corner { 95 } else { 135 }
    2 | 14 => if is_corner { 43 } else { 60 }
    3 | 13 => if is_corner { 7 } else { 10 }
    else => 0
  }
}

// The heat that a cell gathers from a neighbor, in each second that the neighbor burns.
pub spec fn Story.flow(self, x: Int, y: Int, from: Neighbor, wind: Wind) -> Int {
  opaque

  claim result >= 0, if @is_pinched(x, y, from) { result == 0 }

  source = @ground(x + from.dx, y + from.dy)
  :fuel(fuel) = source.cover else return 0
  if @is_pinched(x, y, from) { return 0 }
  rate = Int(fuel.calm_rate) * calm_share(from)
    + Int(fuel.wind_gain) * Int(wind.kmh) * wind_share(from, wind.from)
  slope = min(max(64 + level(@ground(x, y), @land) - level(source, @land), 32), 512)
  rate * slope / 64
}

pub spec fn Story.ignition_heat(self) -> Int { @land.cell_meters * 3600 * 256 }

// The heat that a cell has gathered after `now` seconds.
pub spec fn Story.heat(self, x: Int, y: Int, now: Int) -> Int {
  opaque

  decreases (max(now, 0), 0)

  if now <= 0 { return 0 }
  wind = @winds.get((now - 1) / 3600) else return @heat(x, y, now - 1)
  @heat(x, y, now - 1) + Neighbor.all.sum(from => @heat_from(x, y, from, wind, now - 1))
}

// The heat that it gathers from one neighbor, in the second that starts at `now`.
pub spec fn Story.heat_from(self, x: Int, y: Int, from: Neighbor, wind: Wind, now: Int) -> Int {
  decreases (max(now, 0), 3)

  if @is_burning(x + from.dx, y + from.dy, now) { @flow(x, y, from, wind) } else { 0 }
}

// The second at which a cell ignited, if it has after `now` seconds.
pub spec fn Story.arrival_by(self, x: Int, y: Int, now: Int) -> Int? {
  opaque

  decreases (max(now, 0), 1)
  claim if result is some(second) { 0 <= second <= max(now, 0) and not @is_firebreak(x, y) }

  if @is_firebreak(x, y) { return none }
  if now <= 0 {
    return if @is_ignition(x, y) { 0 } else { none }
  }

  if @arrival_by(x, y, now - 1) is some(earlier) { return earlier }
  if @heat(x, y, now) >= @ignition_heat() { now } else { none }
}

// Whether a cell burns during the second that starts at `now`.
pub spec fn Story.is_burning(self, x: Int, y: Int, now: Int) -> Bool {
  decreases (max(now, 0), 2)

  @arrival_by(x, y, now) is some(second) and now < second + @burn_time(x, y)
}

pub spec fn Story.end(self) -> Int { @winds.size * 3600 }

pub spec fn Story.arrival(self, x: Int, y: Int) -> Int? { @arrival_by(x, y, @end()) }

// A neighbor as a cell feels it under a steady wind.
pub spec data Source { flow: Int, lit: Int, burn_time: Int }

pub spec fn Source.seconds_between(self, from: Int, to: Int) -> Int {
  max(min(@lit + @burn_time, to) - max(@lit, from), 0)
}

pub spec fn Source.heat_between(self, from: Int, to: Int) -> Int {
  @flow * @seconds_between(from, to)
}

pub spec fn heat_between(sources: [Source], from: Int, to: Int) -> Int {
  sources.sum(source => source.heat_between(from, to))
}

// All that happens to a cell: the second at which it ignites, if it does, and how long it burns.
pub spec data Life { arrival: u32?, burn_time: Int }

pub spec fn Story.life(self, x: Int, y: Int) -> Life {
  arrival: u32? = if @arrival(x, y) is some(second) { u32.of(second) } else { none }
  Life { arrival, burn_time: @burn_time(x, y) }
}

// Row by row, from the north.
pub spec fn Story.lives(self) -> [Life] {
  opaque

  claim result.size == @land.cells.size
  claim every i, life in result {
    life.burn_time == burn_time(@land.cells[i], @land.cell_meters)
  }

  range_list(0, @land.cells.size).map(i => @life(i % @land.width, i / @land.width))
}

pub spec fn Life.state(self, hour: Int) -> State {
  if @burn_time <= 0 { return :firebreak }
  ignited = @arrival else return :unburned
  if hour * 3600 < ignited { return :unburned }
  if hour * 3600 < ignited + @burn_time { :burning } else { :burned }
}

// Whether these are the counts of some cells after `hour` hours.
pub spec fn are_counts_of(counts: Counts, lives: [Life], hour: Int) -> Bool {
  counts.unburned == lives.count(life => life.state(hour) is :unburned)
    and counts.burning == lives.count(life => life.state(hour) is :burning)
    and counts.burned == lives.count(life => life.state(hour) is :burned)
}

pub proof fn counts_of_states(counts: Counts, lives: [Life], hour: Int, cells: [State]) {
  require are_counts_of(counts, lives, hour), cells.size == lives.size
  require every i, state in cells { state == lives[i].state(hour) }
  claim counts.are_of(cells)
  claim counts.unburned + counts.burning + counts.burned == lives.count(life => life.burn_time > 0)
}
