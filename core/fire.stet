// Moves a fire forward in steps of a second, with each row updated in vectors of 16 cells.

import ./heat { Flame, Level, Neighbor, Shares, seconds_per_hour }
import ./terrain { Spot, Terrain }
import ./wind { Wind }

const lanes = 16

// The arrival time of a cell that hasn't ignited.
const not_yet: u32 = 0xffff_ffff

// What 16 cells of a row keep to themselves. A cell is unburned while it needs heat, and then burns
// while it has fuel. A firebreak starts with neither, as do the lanes past the end of a row.
type Strip {
  heat_needed: [u32; lanes] = [0; lanes],
  // In seconds of burning.
  fuel_left: [u32; lanes] = [0; lanes],
  // The heat that the cell gathers in a second.
  inflow: [u32; lanes] = [0; lanes],
  arrival: [u32; lanes] = [not_yet; lanes],
  wind_gain: [u16; lanes] = [0; lanes],
}

// What cells show their neighbors. Each list is a grid with a border of firebreak, so the neighbors
// of a strip are eight plain loads, even at an edge.
type Surface {
  stride: Size,
  // This is 0 exactly at a firebreak.
  calm_rates: List<Flame>,
  levels: List<Level>,
  calm_flames: List<Flame>,
  wind_flames: List<Flame>,
}

fn Surface.index(self, x: Int, y: Int) -> Size { (y + 1) * @stride + x + 1 }

pub type Fire {
  height: Size,
  strips_per_row: Size,
  strips: List<Strip>,
  surface: Surface,
  // In seconds since the start.
  now: u32 = 0,
  wind_kmh: u8 = 0,
  // For each Neighbor, under this hour's wind.
  shares: [Shares; 8] = [Shares { calm: 0, wind: 0 }; 8],
}

// Starts a fire at spots that have fuel.
pub fn Fire.new(land: Terrain, ignitions: [Spot]) -> Fire {
  strips_per_row = land.width.ceil_div(lanes)
  stride = strips_per_row * lanes + 2
  size = stride * (land.height + 2)
  var strips = List.filled(strips_per_row * land.height, Strip {})
  var surface = Surface {
    stride,
    calm_rates: List.filled(size, 0),
    levels: List.filled(size, 0),
    calm_flames: List.filled(size, 0),
    wind_flames: List.filled(size, 0),
  }

  for y in 0..land.height {
    for x in 0..land.width {
      ground = land.cells[y * land.width + x]
      :fuel(fuel) = ground.cover else continue
      at = surface.index(x, y)
      surface.calm_rates[at] = fuel.calm_rate
      surface.levels[at] = heat.level_of(ground.elevation_cm, land.cell_meters, land.doubling_grade)

      edit strip = strips[y * strips_per_row + x / lanes]
      strip.heat_needed[x % lanes] = heat.ignition_heat(land.cell_meters)
      strip.fuel_left[x % lanes] = heat.burn_seconds(fuel, land.cell_meters)
      strip.wind_gain[x % lanes] = fuel.wind_gain
    }
  }

  for spot in ignitions {
    edit strip = strips[spot.y * strips_per_row + spot.x / lanes]
    strip.heat_needed[spot.x % lanes] = 0
    strip.arrival[spot.x % lanes] = 0
  }

  Fire { height: land.height, strips_per_row, strips, surface }
}

// The second at which a cell ignited, if it has.
pub fn Fire.arrival(self, x: Size, y: Size) -> u32? {
  second = @strips[y * @strips_per_row + x / lanes].arrival[x % lanes]
  if second == not_yet { none } else { second }
}

// No fuel's rate in this wind may be over terrain.max_rate.
pub fn Fire.burn_for_an_hour(edit self, wind: Wind) {
  @wind_kmh = wind.kmh
  for neighbor in Neighbor.all { @shares[Int(neighbor)] = heat.shares(neighbor, wind.from) }
  for y in 0..@height { @burn_row(y, 0) }  // This only shows the flames under the new wind.

  // Every row gathers before any burns, so that the order of the rows makes no difference.
  for _ in 0..seconds_per_hour {
    for y in 0..@height { @gather_row(y) }
    @now += 1
    for y in 0..@height { @burn_row(y, 1) }
  }
}

simd fn Fire.gather_row(edit self, y: Size) {
  for column in 0..@strips_per_row {
    at = @surface.index(column * lanes, y)
    @strips[y * @strips_per_row + column].gather(@surface, at, @shares)
  }
}

simd fn Fire.burn_row(edit self, y: Size, seconds: u32) {
  for column in 0..@strips_per_row {
    edit strip = @strips[y * @strips_per_row + column]
    strip.burn(seconds, @now)
    strip.show_flames(edit @surface, @surface.index(column * lanes, y), @wind_kmh)
  }
}

// Works out each cell's inflow from its neighbors. `at` is the strip's index in the surface.
inline fn Strip.gather(edit self, surface: Surface, at: Size, shares: [Shares; 8]) {
  var inflow = [u32(0); lanes]
  levels = surface.levels[at..at + lanes]
  for index, neighbor in Neighbor.all {
    from = at + neighbor.dy * surface.stride + neighbor.dx
    calm = surface.calm_flames[from..from + lanes]
    wind = surface.wind_flames[from..from + lanes]
    from_levels = surface.levels[from..from + lanes]

    // The two cells that flank a corner. For a side, they're the cell and the neighbor themselves.
    across = surface.calm_rates[at + neighbor.dx..][..lanes]
    along = surface.calm_rates[from - neighbor.dx..][..lanes]
    for k in 0..lanes {
      passed = heat.heat_passed(calm[k], wind[k], shares[index], from_levels[k], levels[k])
      inflow[k] += if (across[k] | along[k]) == 0 { 0 } else { passed }
    }
  }

  for k in 0..lanes {
    @inflow[k] = if @heat_needed[k] > 0 { inflow[k] } else { 0 }
  }
}

// Heats the unburned cells and uses up the burning ones' fuel, for the seconds that end at `now`.
inline fn Strip.burn(edit self, seconds: u32, now: u32) {
  for k in 0..lanes {
    needed = @heat_needed[k]
    gathered = @inflow[k] * seconds
    @fuel_left[k] = @fuel_left[k].saturating_sub(if needed == 0 { seconds } else { 0 })
    @heat_needed[k] = needed.saturating_sub(gathered)
    @arrival[k] = if needed > 0 and gathered >= needed { now } else { @arrival[k] }
  }
}

inline fn Strip.show_flames(self, edit surface: Surface, at: Size, wind_kmh: u8) {
  for k in 0..lanes {
    is_burning = @heat_needed[k] == 0 and @fuel_left[k] > 0
    surface.calm_flames[at + k] = if is_burning { surface.calm_rates[at + k] } else { 0 }
    surface.wind_flames[at + k] = if is_burning { @wind_gain[k] * wind_kmh } else { 0 }
  }
}
