// What a caller may ask for, and what's refused.

import wildfire { Fuel, Ground, Problem, Spot, Terrain, TooFast, Wind, illustrate }
import ./row

const grass = Fuel { calm_rate: 360, wind_gain: 36 }
const corner = Spot { x: 0, y: 0 }
const calm = Wind { from: :n, kmh: 0 }

fn field(fuel: Fuel, cell_meters: Int = 10) -> Terrain {
  Terrain(3, 2, cell_meters, _ => Ground { cover: :fuel(fuel) })
}

test "arrival times count from the start" {
  arrivals = illustrate(field(grass), [corner], [calm]).arrivals
  expect arrivals.at(corner) == 0s
  expect arrivals.at(Spot { x: 1, y: 0 }) == 242s
  expect arrivals.at(Spot { x: each(-1, 3), y: 0 }) is none
  expect arrivals.label.starts_with("Illustration, not a forecast")
}

test "with no winds, no time passes" {
  story = illustrate(field(grass), [corner, corner], [])
  expect story.hours == 0
  expect story.arrivals.seconds == [0, none, none, none, none, none]
}

test "with no ignitions, nothing burns" {
  expect illustrate(field(grass), [], [calm]).arrivals.seconds.all(second => second is none)
}

test "an ignition has to be on fuel" {
  var land = field(grass)
  land.cut_firebreak(corner, corner)
  outside = Spot { x: each(-1, 3, Int.max_value()), y: 1 }
  expect illustrate(land, [corner], []) fails :ignition_on_a_firebreak(Spot { x: 0, y: 0 })
  expect illustrate(land, [outside], []) fails :ignition_off_the_grid(Spot { y: 1, .. })
}

test "a fire may take five seconds to cross a cell, and no less" {
  _ = illustrate(field(grass), [corner], [Wind { from: :w, kmh: 190 }])
  expect illustrate(
    field(grass),
    [corner],
    [calm, Wind { from: :w, kmh: 191 }, calm],
  ) fails :too_fast(TooFast { rate: 7236, limit: 7200, .. })
}

test "no fire may go faster than 30 km/h" {
  gale = Wind { from: :w, kmh: 255 }
  _ = illustrate(field(Fuel { calm_rate: 4500, wind_gain: 100 }, 1000), [corner], [gale])
  expect illustrate(
    field(Fuel { calm_rate: 4501, wind_gain: 100 }, 1000),
    [corner],
    [gale],
  ) fails :too_fast(TooFast { rate: 30_001, limit: 30_000, .. })
}

test "the limit on rates goes by each fuel alone, even where fire never goes" {
  land = row.land([
    :fuel(Fuel { calm_rate: 7000 }),
    :firebreak,
    :fuel(Fuel { calm_rate: 100, wind_gain: 100 }),
  ])

  expect illustrate(land, [corner], [Wind { from: :w, kmh: 71 }]).arrivals.seconds
    == [0, none, none]
  expect illustrate(land, [corner], [Wind { from: :w, kmh: 72 }]) fails :too_fast(fault)
    and fault == TooFast { spot: Spot { x: 2, y: 0 }, rate: 7300, limit: 7200 }
}

test "a story can't outlast the clock" {
  expect illustrate(field(grass), [], List.filled(1_000_001, calm)) fails :too_many_hours
}

test "a problem says where it is" {
  expect "{Problem.ignition_on_a_firebreak(corner)}" == "the ignition at (0, 0) is on a firebreak"
  expect "{Problem.too_fast(TooFast { spot: corner, rate: 800, limit: 720 })}"
    == "the fuel at (0, 0) would spread at 800 m/h, and the limit for cells of this size is 720 m/h"
}
