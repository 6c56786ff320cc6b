// The made-up land that a fire crosses: a grid of square cells, each with a cover and an elevation.

// In meters an hour. This limit and those on CellMeters and Elevation keep a cell's heat in 32
// bits.
pub const max_rate = 30_000

pub type Rate = u16 where 1 <= it <= max_rate
pub type Minutes = u16 where it >= 1

pub data Fuel {
  // How fast a straight front crosses level ground in calm air, in meters an hour.
  calm_rate: Rate,
  // What each km/h of wind adds to that rate straight downwind, in meters an hour.
  wind_gain: u16 = 0,
  // How long a cell burns. If it's left out, that's always long enough to light the cells at its
  // sides.
  burn_minutes: Minutes? = none,
}

// A firebreak is any ground that can't burn, such as a cleared line, a road or a lake.
pub type Cover = fuel(Fuel) | firebreak

// In centimeters, since whole meters would turn a gentle slope into steps.
pub type Elevation = i32 where -1_000_000 <= it <= 1_000_000

pub data Ground { cover: Cover, elevation_cm: Elevation = 0 }

// A cell's position. x counts east and y counts south, from 0 at the northwest corner.
pub data Spot { x: Int, y: Int }

Spot is Shown {
  fn text(self) -> Text { "({@x}, {@y})" }
}

const max_side = 65_535

pub type Side = Int where 1 <= it <= max_side
pub type CellMeters = Int where 1 <= it <= 1_000

// In percent: meters of rise in 100 meters.
pub type Grade = Int where 1 <= it <= 1_000

pub type Terrain {
  pub readonly width: Side,
  pub readonly height: Side,
  pub readonly cell_meters: CellMeters,
  // The uphill grade on which fire spreads twice as fast as on level ground.
  pub readonly doubling_grade: Grade,
  // Row by row, from the north.
  pub readonly cells: List<Ground>,
} where cells.size == width * height

pub data OffTheGrid { spot: Spot }

OffTheGrid is Shown {
  fn text(self) -> Text { "{@spot} is off the grid" }
}

// Makes a terrain by asking `ground_at` for each cell, row by row. It's `simd` so that the caller's
// function is compiled for newer processors too.
pub simd fn Terrain.new(
  width: Side,
  height: Side,
  cell_meters: CellMeters,
  ground_at: fn(Spot) -> Ground,
  doubling_grade: Grade = 20,
) -> Terrain {
  var cells = List<Ground>()
  cells.reserve_exact(width * height)
  for y in 0..height {
    for x in 0..width { cells.push(ground_at(Spot { x, y })) }
  }

  Terrain { width, height, cell_meters, doubling_grade, cells }
}

pub fn Terrain.has(self, spot: Spot) -> Bool { 0 <= spot.x < @width and 0 <= spot.y < @height }

pub spec fn Terrain.has_fuel_at(self, x: Int, y: Int) -> Bool {
  0 <= x < @width and 0 <= y < @height and @cells[y * @width + x].cover is :fuel(_)
}

// Returns none if the spot is off the grid.
pub fn Terrain.get(self, spot: Spot) -> Ground? {
  if @has(spot) { @cells[spot.y * @width + spot.x] } else { none }
}

// Clears a straight line of cells, including both ends. Each cell touches the next at a side or a
// corner, so fire can't cross the line. If an end is off the grid, nothing is cleared.
pub fn Terrain.cut_firebreak(edit self, from: Spot, to: Spot) fails OffTheGrid {
  claim succeeds == (@has(from) and @has(to))
  claim if fails { self == old self } else { @has_cleared(old self, line_between(from, to)) }

  if not @has(from) { fail OffTheGrid { spot: from } }
  if not @has(to) { fail OffTheGrid { spot: to } }

  line = line_between(from, to)
  for spot in line { @cells[spot.y * @width + spot.x].cover = :firebreak }
}

// Whether it's `was` with firebreak at these spots, and nothing else changed.
spec fn Terrain.has_cleared(self, was: Terrain, spots: [Spot]) -> Bool {
  self == Terrain { ..was, cells: @cells } and every i, ground in was.cells {
    is_cleared = spots.any(spot => spot.y * @width + spot.x == i)
    @cells[i] == if is_cleared { Ground { ..ground, cover: :firebreak } } else { ground }
  }
}

// The cells of a straight line, in order.
fn line_between(from: Spot, to: Spot) -> List<Spot> {
  require 0 <= from.x < max_side, 0 <= from.y < max_side, 0 <= to.x < max_side, 0 <= to.y < max_side

  // It runs from one end to the other, with no gap.
  claim result.first() == from, result.last() == to
  claim every i in 1..result.size {
    (result[i].x - result[i - 1].x).abs() <= 1 and (result[i].y - result[i - 1].y).abs() <= 1
  }

  // It stays between its ends, and so on the grid.
  claim every spot in result {
    min(from.x, to.x) <= spot.x <= max(from.x, to.x)
      and min(from.y, to.y) <= spot.y <= max(from.y, to.y)
  }

  span = max((to.x - from.x).abs(), (to.y - from.y).abs())
  steps = max(span, 1)
  prove every step in 1..steps + 1 {
    is_short_step(from.x, to.x, step, steps) and is_short_step(from.y, to.y, step, steps)
  } by {
    // There are as many steps as the longer side has cells, so no step skips a row or a column.
    a_step_is_short(from.x, to.x, step, steps)
    a_step_is_short(from.y, to.y, step, steps)
  }

  List.filled_by(steps + 1, step => Spot {
    x: nearest_between(from.x, to.x, step, steps),
    y: nearest_between(from.y, to.y, step, steps),
  })
}

type Coordinate = Int where 0 <= it <= max_side

// The whole number that's nearest to `step / steps` of the way from `from` to `to`.
fn nearest_between(from: Coordinate, to: Coordinate, step: Coordinate, steps: Side) -> Int {
  claim if step <= steps { min(from, to) <= result <= max(from, to) }

  (2 * (from * (steps - step) + to * step) + steps) / (2 * steps)
}

spec fn is_short_step(from: Coordinate, to: Coordinate, step: Side, steps: Side) -> Bool {
  -1 <= nearest_between(from, to, step, steps) - nearest_between(from, to, step - 1, steps) <= 1
}

proof fn a_step_is_short(from: Coordinate, to: Coordinate, step: Side, steps: Side) {
  require step <= steps, (to - from).abs() <= steps
  claim is_short_step(from, to, step, steps)
}
