// How fast a straight front moves in each direction, measured from its arrival times alone.

import wildfire { Compass, Fuel, Grade, Ground, Spot, Terrain, Wind, illustrate }
import ./stories { spots_of }

const grass = Fuel { calm_rate: 100, wind_gain: 20 }
const calm = Wind { from: :n, kmh: 0 }

// It adds 500 meters an hour to the grass.
const west = Wind { from: :w, kmh: 25 }

// In degrees clockwise from north. The package and the plain version both go by the order of
// Compass's cases, so this goes by their names.
table bearing(point: Compass) -> F64 {
  :n   => 0.0
  :nne => 22.5
  :ne  => 45.0
  :ene => 67.5
  :e   => 90.0
  :ese => 112.5
  :se  => 135.0
  :sse => 157.5
  :s   => 180.0
  :ssw => 202.5
  :sw  => 225.0
  :wsw => 247.5
  :w   => 270.0
  :wnw => 292.5
  :nw  => 315.0
  :nnw => 337.5
}

// The front is timed in the middle of the grid, far from where it starts and from the edges.
const side = 101
const cell_meters = 100

// How many meters a spot is past the middle of the grid, for a front that comes from `from`.
fn progress(spot: Spot, from: Compass) -> F64 {
  angle = bearing(from).to_radians()
  (east, south) = (F64(spot.x - side / 2), F64(spot.y - side / 2))
  (south * angle.cos() - east * angle.sin()) * F64(cell_meters)
}

// The rate of a front that comes from `from` and climbs `grade` percent, in meters an hour.
fn front_rate(from: Compass, wind: Wind, grade: Int = 0, doubling_grade: Grade = 20) -> F64 {
  land = Terrain(side, side, cell_meters, spot => slope_at(spot, from, grade), doubling_grade)
  front_rate_on(land, from, wind)
}

fn front_rate_on(land: Terrain, from: Compass, wind: Wind) -> F64 {
  spots = spots_of(land)
  behind = spots.filter(spot => progress(spot, from) < -1450.0)
  arrivals = illustrate(land, behind, List.filled(48, wind)).arrivals

  // These lie evenly around the middle, so this is the line of best fit.
  timed = spots.filter(spot => (spot.x - side / 2).abs() <= 5 and (spot.y - side / 2).abs() <= 5)
  timed.sum(spot => progress(spot, from).powi(2)) / timed.sum(spot => {
    arrival = arrivals.at(spot) else panic("the front didn't reach {spot}")
    progress(spot, from) * arrival.float_seconds() / 3600.0
  })
}

fn slope_at(spot: Spot, from: Compass, grade: Int) -> Ground {
  rise_cm = (progress(spot, from) * F64(grade)).round().to_int() else panic("it isn't finite")
  Ground { cover: :fuel(grass), elevation_cm: i32(rise_cm) }
}

fn is_between_neighbors(from: Compass) -> Bool { from.name.size == 3 }

// Eight neighbors can't make a circle, so a front that faces between two of them is faster.
fn calm_rate(from: Compass) -> F64 {
  if is_between_neighbors(from) { 108.0 } else { 100.0 }
}

fn is_about(rate: F64, expected: F64) -> Bool { (rate / expected - 1.0).abs() < 0.01 }

test "in calm air, a front moves at the calm rate, or 8% over it between two neighbors" {
  from = each(Compass.all)
  expect is_about(front_rate(from, calm), calm_rate(from))
}

test "a wind adds its whole gain to a front that comes from the point that it's named for" {
  from = each(Compass.all)
  expect is_about(front_rate(from, Wind { ..west, from }), calm_rate(from) + 500.0)
}

test "a west wind adds a sixth of its gain to a flank, and nothing to the back" {
  expect is_about(front_rate(each(Compass.n, Compass.s), west), 100.0 + 500.0 / 6.0)
  expect is_about(front_rate(each(Compass.ne, Compass.e, Compass.se), west), 100.0)
}

test "a front from the ENE gets more than that from a wind that's along it, or partly against it" {
  expect is_about(front_rate(:ene, calm), 108.0)
  expect is_about(front_rate(:ene, Wind { ..west, from: :nnw }), 227.0)
  expect is_about(front_rate(:ene, Wind { ..west, from: :wnw }), 116.0)
}

// The rate of a level front, when the wind comes from `steps` points of the compass further round.
fn rate_with_wind_off(from: Compass, steps: Int) -> F64 {
  front_rate(from, Wind { ..west, from: Compass.all[(Int(from) + steps).floor_mod(16)] })
}

test "a wind along a front adds a sixth of its gain, or nearly a quarter between two neighbors" {
  from = each(Compass.all)
  gain = if is_between_neighbors(from) { 119.0 } else { 500.0 / 6.0 }
  expect is_about(rate_with_wind_off(from, each(-4, 4)), calm_rate(from) + gain)
}

test "a wind against a front adds nothing, but for 1.5% at 45 degrees between two neighbors" {
  (from, steps) = (each(Compass.n, Compass.nne, Compass.ne, Compass.ene), each(6..=10))
  gain = if is_between_neighbors(from) and steps is 6 | 10 { 7.5 } else { 0.0 }
  expect is_about(rate_with_wind_off(from, steps), calm_rate(from) + gain)
}

test "a front's rate doubles at the grade that the caller gave, and triples at twice that" {
  from = each(Compass.w, Compass.n, Compass.se)
  doubling_grade = each(5, 20, 50)
  expect is_about(front_rate(from, calm, grade: doubling_grade, doubling_grade), 200.0)
  expect is_about(front_rate(from, calm, 2 * doubling_grade, doubling_grade), 300.0)
  expect is_about(front_rate(from, calm, -2 * doubling_grade, doubling_grade), 50.0)
}

test "a front is faster across a hillside than on level ground, even if it's going downhill" {
  (fall_to_the_east, rate) = each((0, 144.0), (5, 126.0))
  hillside = Terrain(side, side, cell_meters, spot => Ground {
    cover: :fuel(grass),
    elevation_cm: i32((40 * spot.y - fall_to_the_east * spot.x) * cell_meters),
  })

  expect is_about(front_rate_on(hillside, :w, calm), rate)
}
