import ./terrain { Rate }

// How fast a straight front that faces away from `point` moves, as a fraction of the rate that the
// shares are taken from.
fn front_speed(point: Compass, share_of: fn(Neighbor) -> u32) -> F64 {
  angle = (22.5 * F64(Int(point))).to_radians()
  var speed = 0.0
  for neighbor in Neighbor.all {
    behind = F64(neighbor.dx) * angle.sin() - F64(neighbor.dy) * angle.cos()
    speed += max(behind, 0.0) * F64(share_of(neighbor)) / 256.0
  }

  speed
}

test "the wind's shares add its whole gain downwind and none upwind, from every point" {
  from = each(Compass.all)
  opposite = Compass.all[(Int(from) + 8) % 16]
  expect (front_speed(from, neighbor => shares(neighbor, from).wind) - 1.0).abs() < 0.005
  expect front_speed(opposite, neighbor => shares(neighbor, from).wind) < 0.000_001
}

test "the calm shares move a front as fast toward a corner as toward a side" {
  point = each(Neighbor.all).point
  expect (front_speed(point, neighbor => shares(neighbor, :n).calm) - 1.0).abs() < 0.001
}

fn heat_up_slope(rise_cm: Elevation) -> u32 {
  heat_passed(100, 0, shares(:west, :n), level_of(0, 30, 20), level_of(rise_cm, 30, 20))
}

test "a slope scales the heat, between a half and eight times" {
  expect heat_up_slope(0) == 10_600
  expect heat_up_slope(600) == 21_200  // That's the doubling grade, 20% of 30 meters.
  expect heat_up_slope(-150) == 7_950
  expect heat_up_slope(1_000_000) == 84_800
  expect heat_up_slope(-1_000_000) == 5_300
}

test "by default, a lone cell burns long enough to light the one beside and far below it" (
  calm_rate: Rate,
  cell_meters: CellMeters,
) {
  each_second = heat_passed(calm_rate, 0, shares(:west, :e), 1000, 0)
  seconds = burn_seconds(Fuel { calm_rate }, cell_meters)
  expect Int(each_second) * seconds >= ignition_heat(cell_meters)
}

expect burn_seconds(Fuel { calm_rate: 100, burn_minutes: 7 }, 30) == 420
expect burn_seconds(Fuel { calm_rate: 150 }, 30) == 3600
