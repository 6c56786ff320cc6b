// Checks a caller's story, runs its fire, and holds what happened.

import ./fire { Fire }
import ./heat { seconds_per_hour }
import ./terrain { CellMeters, Side, Spot, Terrain, max_rate }
import ./wind { Wind }

// In English and French, as a Canadian page needs.
pub const label = "Illustration, not a forecast / Illustration, pas une prévision"

// Times are seconds in 32 bits.
const max_hours = 1_000_000

// Crossing a cell takes a whole number of seconds, so a faster fire would fall well short of the
// rate that was asked for.
const least_seconds_per_cell = 5

pub type Problem =
  | ignition_off_the_grid(Spot)
  | ignition_on_a_firebreak(Spot)
  | too_fast(TooFast)
  | too_many_hours

// The fuel at `spot` would spread at `rate` in the strongest wind. Rates are in meters an hour.
pub data TooFast { spot: Spot, rate: Int, limit: Int }

Problem is Shown {
  fn text(self) -> Text {
    match self {
      :ignition_off_the_grid(spot) => "the ignition at {spot} is off the grid"
      :ignition_on_a_firebreak(spot) => "the ignition at {spot} is on a firebreak"
      :too_fast(fuel) => "the fuel at {fuel.spot} would spread at {fuel.rate} m/h, "
        + "and the limit for cells of this size is {fuel.limit} m/h"
      :too_many_hours => "there are more than {max_hours} hours of wind"
    }
  }
}

pub type Arrivals {
  pub readonly label: Text,
  pub readonly width: Side,
  pub readonly height: Side,
  // When each cell ignited, in seconds from the start, row by row from the north. It's none for a
  // cell that the fire didn't reach, or that can't burn.
  pub readonly seconds: List<u32?>,
} where seconds.size == width * height
  claim @label == label

// How long the fire took to reach a spot. Returns none if it never did, as for one off the grid.
pub fn Arrivals.at(self, spot: Spot) -> Duration? {
  if not (0 <= spot.x < @width and 0 <= spot.y < @height) { return none }
  Duration.from_seconds(try @seconds[spot.y * @width + spot.x])
}

pub type Illustration {
  pub readonly label: Text,
  pub readonly hours: Hour,
  pub readonly cell_meters: CellMeters,
  pub readonly arrivals: Arrivals,
}
  claim @label == label

pub type Hour = Int where 0 <= it <= max_hours

pub fn illustrate(land: Terrain, ignitions: [Spot], winds: [Wind]) -> Illustration fails Problem {
  hours = Hour.of(winds.size) else fail :too_many_hours
  check_ignitions(land, ignitions)
  check_rates(land, winds.max_by(wind => wind.kmh)?.kmh else 0)

  var blaze = Fire(land, ignitions)
  for wind in winds { blaze.burn_for_an_hour(wind) }

  var seconds = List<u32?>()
  for y in 0..land.height {
    for x in 0..land.width { seconds.push(blaze.arrival(x, y)) }
  }

  arrivals = Arrivals { label, width: land.width, height: land.height, seconds }
  Illustration { label, hours, cell_meters: land.cell_meters, arrivals }
}

fn check_ignitions(land: Terrain, ignitions: [Spot]) fails Problem {
  for spot in ignitions {
    ground = land.get(spot) else fail :ignition_off_the_grid(spot)
    if ground.cover is :firebreak { fail :ignition_on_a_firebreak(spot) }
  }
}

fn check_rates(land: Terrain, strongest_kmh: u8) fails Problem {
  limit = min(land.cell_meters * seconds_per_hour / least_seconds_per_cell, max_rate)
  for i, ground in land.cells {
    :fuel(fuel) = ground.cover else continue
    rate = Int(fuel.calm_rate) + Int(fuel.wind_gain) * strongest_kmh
    if rate > limit {
      fail :too_fast(TooFast { spot: Spot { x: i % land.width, y: i / land.width }, rate, limit })
    }
  }
}
