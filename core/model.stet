// What the rules say a fire does, in words that only claims use. None of this is ever run.

import ./frame { Counts, State }
import ./terrain { CellMeters, Ground, Spot, Terrain }
import ./wind { Wind }

// All that a caller asks for.
pub spec data Story { land: Terrain, ignitions: List<Spot>, winds: List<Wind> }

// Past the edge of the grid, there's only firebreak.
pub spec fn Story.ground(self, x: Int, y: Int) -> Ground {
  is_on_grid = 0 <= x < @land.width and 0 <= y < @land.height
  if is_on_grid { @land.cells[y * @land.width + x] } else { Ground { cover: :firebreak } }
}

// How many seconds a cell burns for once it's lit, which is 0 for a firebreak.
pub spec fn burn_time(ground: Ground, cell_meters: CellMeters) -> Int {
  claim 0 <= result <= 18_000_000, (result > 0) == (ground.cover is :fuel(_))

  :fuel(fuel) = ground.cover else return 0
  minutes = fuel.burn_minutes else return (5 * 3600 * cell_meters).ceil_div(Int(fuel.calm_rate))
  60 * Int(minutes)
}

// The cell's elevation, in units that each add a 64th to the rate of a fire that climbs them.
pub spec fn level(ground: Ground, land: Terrain) -> Int {
  (64 * Int(ground.elevation_cm)).floor_div(land.cell_meters * land.doubling_grade)
}

// All that happens to a cell: the second at which it ignites, if it does, and how long it burns.
pub spec data Life { arrival: u32?, burn_time: Int }

pub spec fn Life.state(self, hour: Int) -> State {
  if @burn_time <= 0 { return :firebreak }
  ignited = @arrival else return :unburned
  if hour * 3600 < ignited { return :unburned }
  if hour * 3600 < ignited + @burn_time { :burning } else { :burned }
}

// Whether these are the counts of some cells after `hour` hours.
pub spec fn are_counts_of(counts: Counts, lives: [Life], hour: Int) -> Bool {
  counts.unburned == lives.count(life => life.state(hour) is :unburned)
    and counts.burning == lives.count(life => life.state(hour) is :burning)
    and counts.burned == lives.count(life => life.state(hour) is :burned)
}

pub proof fn counts_of_states(counts: Counts, lives: [Life], hour: Int, cells: [State]) {
  require are_counts_of(counts, lives, hour), cells.size == lives.size
  require every i, state in cells { state == lives[i].state(hour) }
  claim counts.are_of(cells)
  claim counts.unburned + counts.burning + counts.burned == lives.count(life => life.burn_time > 0)

  prove cells == lives.map(life => life.state(hour))
}
