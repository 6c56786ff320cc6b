// Moves a fire forward in steps of a second, with each row updated in vectors of 16 cells.
//
// The heat that a cell gathers each second only changes when the wind does, or when a neighbor
// ignites or burns out. So each vector works out when its next cell will change, and is passed over
// until then. It catches up with one multiplication, which gives exactly what every step would.

import masks
import ./heat { Flame, Level, Neighbor, Shares, seconds_per_hour }
import ./schedule { Schedule }
import ./terrain { Spot, Terrain }
import ./wind { Wind }

const lanes = 16

// The arrival time of a cell that hasn't ignited.
const not_yet: u32 = 0xffff_ffff

// What 16 cells of a row keep to themselves. A cell is unburned while it needs heat, and then burns
// while it has fuel. A firebreak starts with neither, as do the lanes past the end of a row.
type Strip {
  heat_needed: [u32; lanes] = [0; lanes],
  // In seconds of burning.
  fuel_left: [u32; lanes] = [0; lanes],
  // The heat that the cell gathers in a second.
  inflow: [u32; lanes] = [0; lanes],
  arrival: [u32; lanes] = [not_yet; lanes],
  wind_gain: [u16; lanes] = [0; lanes],
  // The second that heat_needed and fuel_left are for.
  as_of: u32 = 0,
}

// What cells show their neighbors. Each list is a grid with a border of firebreak, so the neighbors
// of a strip are eight plain loads, even at an edge.
type Surface {
  stride: Size,
  // This is 0 exactly at a firebreak.
  calm_rates: List<Flame>,
  levels: List<Level>,
  calm_flames: List<Flame>,
  wind_flames: List<Flame>,
}

fn Surface.index(self, x: Int, y: Int) -> Size { (y + 1) * @stride + x + 1 }

// On a large grid, most of the time goes to waiting for memory.
inline fn Surface.prefetch(self, at: Size) {
  @calm_rates.prefetch(at)
  @levels.prefetch(at)
  @levels.prefetch(at + lanes)
  @calm_flames.prefetch(at)
  @wind_flames.prefetch(at)
}

pub type Fire {
  height: Size,
  strips_per_row: Size,
  strips: List<Strip>,
  // For each strip, a bit for each unburned cell.
  unburned: List<u16>,
  // For each strip, the second at which it next needs an update.
  due: Schedule,
  // For each row, the earliest of its strips' seconds.
  row_due: Schedule,
  surface: Surface,
  // In seconds since the start.
  now: u32 = 0,
  hour_ends: u32 = 0,
  wind_kmh: u8 = 0,
  // For each Neighbor, under this hour's wind.
  shares: [Shares; 8] = [Shares { calm: 0, wind: 0 }; 8],
}

// Starts a fire at spots that have fuel.
pub fn Fire.new(land: Terrain, ignitions: [Spot]) -> Fire {
  strips_per_row = land.width.ceil_div(lanes)
  stride = strips_per_row * lanes + 2
  size = stride * (land.height + 2)
  var strips = List.filled(strips_per_row * land.height, Strip {})
  var surface = Surface {
    stride,
    calm_rates: List.filled(size, 0),
    levels: List.filled(size, 0),
    calm_flames: List.filled(size, 0),
    wind_flames: List.filled(size, 0),
  }

  for y in 0..land.height {
    for x in 0..land.width {
      ground = land.cells[y * land.width + x]
      :fuel(fuel) = ground.cover else continue
      at = surface.index(x, y)
      surface.calm_rates[at] = fuel.calm_rate
      surface.levels[at] = heat.level_of(ground.elevation_cm, land.cell_meters, land.doubling_grade)

      edit strip = strips[y * strips_per_row + x / lanes]
      strip.heat_needed[x % lanes] = heat.ignition_heat(land.cell_meters)
      strip.fuel_left[x % lanes] = heat.burn_seconds(fuel, land.cell_meters)
      strip.wind_gain[x % lanes] = fuel.wind_gain
    }
  }

  for spot in ignitions {
    edit strip = strips[spot.y * strips_per_row + spot.x / lanes]
    strip.heat_needed[spot.x % lanes] = 0
    strip.arrival[spot.x % lanes] = 0
  }

  Fire {
    height: land.height,
    strips_per_row,
    unburned: List.filled(strips.size, 0),
    due: Schedule(strips.size),
    row_due: Schedule(land.height),
    strips,
    surface,
  }
}

// The second at which a cell ignited, if it has.
pub fn Fire.arrival(self, x: Size, y: Size) -> u32? {
  second = @strips[y * @strips_per_row + x / lanes].arrival[x % lanes]
  if second == not_yet { none } else { second }
}

// No fuel's rate in this wind may be over terrain.max_rate.
pub simd fn Fire.burn_for_an_hour(edit self, wind: Wind) {
  @hour_ends = @now + seconds_per_hour
  @wind_kmh = wind.kmh
  for neighbor in Neighbor.all { @shares[Int(neighbor)] = heat.shares(neighbor, wind.from) }

  // No strip is due later than the end of an hour, so each hour starts by updating every row in
  // full.
  var rows = List<Size>(), columns = List<Size>()
  loop {
    decreases @hour_ends - @now

    // Every row burns before any gathers, so that the order of the rows makes no difference.
    @row_due.find_due(@now, 0, @height, edit rows)
    for y in rows { @burn_row(y, edit columns) }
    if @now == @hour_ends { return }

    @row_due.find_due(@now, 0, @height, edit rows)
    for y in rows { @gather_row(y, edit columns) }

    next = @row_due.earliest(0, @height)
    if not (@now < next <= @hour_ends) { panic("a strip is due outside of the rest of the hour") }
    @now = next
  }
}

// Brings a row up to date, and tells the neighbors of the cells that ignite or burn out.
inline fn Fire.burn_row(edit self, y: Size, edit columns: List<Size>) {
  first = y * @strips_per_row
  @due.find_due(@now, first, first + @strips_per_row, edit columns)
  for column in columns {
    for row in y - 1..=y + 1 { @surface.prefetch(@surface.index(column * lanes, row)) }
    edit strip = @strips[first + column]
    was_burning = strip.burning()
    strip.burn_until(@now)
    strip.show_flames(edit @surface, @surface.index(column * lanes, y), @wind_kmh)
    @unburned[first + column] = masks.bitmask_x16(k => strip.heat_needed[k] > 0)
    changed = was_burning ^ strip.burning()
    if changed != 0 { @wake_neighbors(column, y, changed) }
  }
}

// Makes a strip due now if it has an unburned cell next to one of the `changed` cells.
inline fn Fire.wake_neighbors(edit self, column: Size, y: Size, changed: u16) {
  for row in max(y - 1, 0)..min(y + 2, @height) {
    @wake(column, row, changed | (changed <<% 1) | (changed >> 1))
    if column > 0 { @wake(column - 1, row, changed <<% (lanes - 1)) }
    if column + 1 < @strips_per_row { @wake(column + 1, row, changed >> (lanes - 1)) }
  }
}

inline fn Fire.wake(edit self, column: Size, y: Size, cells: u16) {
  index = y * @strips_per_row + column
  if (@unburned[index] & cells) != 0 {
    @due.set(index, @now)
    @row_due.set(y, @now)
    @strips.prefetch(index)
  }
}

// Works out the heat that a row's cells gather from now on, and when each strip will next change.
inline fn Fire.gather_row(edit self, y: Size, edit columns: List<Size>) {
  first = y * @strips_per_row
  @due.find_due(@now, first, first + @strips_per_row, edit columns)
  for column in columns {
    edit strip = @strips[first + column]
    strip.burn_until(@now)  // A strip may be woken after its row's turn to burn.
    if @unburned[first + column] == 0 {
      strip.inflow = [0; lanes]
    } else {
      strip.gather(@surface, @surface.index(column * lanes, y), @shares)
    }

    @due.set(first + column, @now + strip.seconds_to_change(@hour_ends - @now))
  }

  @row_due.set(y, @due.earliest(first, first + @strips_per_row))
}

// Works out each cell's inflow from its neighbors. `at` is the strip's index in the surface.
inline fn Strip.gather(edit self, surface: Surface, at: Size, shares: [Shares; 8]) {
  var inflow = [u32(0); lanes]
  levels = surface.levels[at..at + lanes]
  for index, neighbor in Neighbor.all {
    from = at + neighbor.dy * surface.stride + neighbor.dx
    calm = surface.calm_flames[from..from + lanes]
    wind = surface.wind_flames[from..from + lanes]
    from_levels = surface.levels[from..from + lanes]

    // The two cells that flank a corner. For a side, they're the cell and the neighbor themselves.
    across = surface.calm_rates[at + neighbor.dx..][..lanes]
    along = surface.calm_rates[from - neighbor.dx..][..lanes]
    for k in 0..lanes {
      passed = heat.heat_passed(calm[k], wind[k], shares[index], from_levels[k], levels[k])
      inflow[k] += if (across[k] | along[k]) == 0 { 0 } else { passed }
    }
  }

  for k in 0..lanes {
    @inflow[k] = if @heat_needed[k] > 0 { inflow[k] } else { 0 }
  }
}

// Heats the unburned cells and uses up the burning ones' fuel. No cell may be due to change before
// `now`.
inline fn Strip.burn_until(edit self, now: u32) {
  seconds = now - @as_of
  @as_of = now
  for k in 0..lanes {
    needed = @heat_needed[k]
    gathered = @inflow[k] * seconds
    @fuel_left[k] = @fuel_left[k].saturating_sub(if needed == 0 { seconds } else { 0 })
    @heat_needed[k] = needed.saturating_sub(gathered)
    @arrival[k] = if needed > 0 and gathered >= needed { now } else { @arrival[k] }
  }
}

// The seconds until a cell ignites or burns out, or `limit` if that's sooner.
inline fn Strip.seconds_to_change(self, limit: u32) -> u32 {
  var soonest = limit
  for k in 0..lanes {
    // Vectors can't divide integers, but an F64 holds this quotient closely enough to round it up.
    quotient = (F64(@heat_needed[k]) / F64(@inflow[k])).ceil()
    to_ignite = u32(quotient.to_int_clamped(1, seconds_per_hour))
    to_burn_out = if @fuel_left[k] > 0 { @fuel_left[k] } else { limit }
    soonest = min(soonest, if @heat_needed[k] > 0 { to_ignite } else { to_burn_out })
  }

  soonest
}

// A bit for each burning cell.
inline fn Strip.burning(self) -> u16 {
  masks.bitmask_x16(k => (@heat_needed[k] == 0) & (@fuel_left[k] > 0))
}

inline fn Strip.show_flames(self, edit surface: Surface, at: Size, wind_kmh: u8) {
  burning = @burning()
  rates = surface.calm_rates[at..at + lanes]
  var calm = [Flame(0); lanes], gain = [u16(0); lanes]
  for k in 0..lanes {
    is_burning = (burning & (u16(1) << k)) != 0
    calm[k] = if is_burning { rates[k] } else { 0 }
    gain[k] = if is_burning { @wind_gain[k] } else { 0 }
  }

  for k in 0..lanes { surface.calm_flames[at + k] = calm[k] }
  for k in 0..lanes { surface.wind_flames[at + k] = gain[k] * wind_kmh }
}
