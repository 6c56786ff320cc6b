// How heat passes from a burning cell to a neighbor, all in integers.
//
// Each second, a burning cell passes each neighbor a share of its spread rate, which a slope then
// scales. The shares are chosen so that a straight front on level ground moves at the fuel's rate.

import ./model
import ./terrain { CellMeters, Elevation, Fuel, Grade, Ground, max_rate }
import ./wind { Compass }

pub const seconds_per_hour = 3600

// A share is a number of 256ths, and a slope factor is a number of 64ths.
const whole_share = 256
const level_factor = 64
const least_factor = level_factor / 2
const greatest_factor = level_factor * 8

// Where one of a cell's eight neighbors lies.
pub table Neighbor | dx: Int | dy: Int | point: Compass {
  north            | 0       | -1      | :n
  northeast        | 1       | -1      | :ne
  east             | 1       | 0       | :e
  southeast        | 1       | 1       | :se
  south            | 0       | 1       | :s
  southwest        | -1      | 1       | :sw
  west             | -1      | 0       | :w
  northwest        | -1      | -1      | :nw
}

pub fn Neighbor.is_corner(self) -> Bool { @dx != 0 and @dy != 0 }

pub fn Neighbor.opposite(self) -> Neighbor { Neighbor.all[(Int(self) + 4) % 8] }

// What a cell gathers of one neighbor's calm rate, and of the rate that the wind adds to it.
pub data Shares { calm: CalmShare, wind: WindShare }

pub spec fn Shares.are_of(self, neighbor: Neighbor, wind_from: Compass) -> Bool {
  @calm == model.calm_share(neighbor) and @wind == model.wind_share(neighbor, wind_from)
}

pub type CalmShare = u32 where it <= 106
pub type WindShare = u32 where it <= 170

// A straight front heats a cell from a side and two corners, so those shares add up to a whole. A
// corner's is a side's divided by √2, which makes a diagonal front just as fast.
pub fn shares(neighbor: Neighbor, wind_from: Compass) -> Shares {
  claim result.are_of(neighbor, wind_from)

  Shares {
    calm: if neighbor.is_corner() { 75 } else { 106 },
    wind: wind_share(neighbor.is_corner(), neighbor.point.steps_to(wind_from)),
  }
}

// These follow the cube of the cosine of the angle between the neighbor and the wind. With that
// power, the head of a fire runs straight downwind at the same speed from every compass point.
table wind_share(is_corner: Bool, steps_off_wind: Int) -> WindShare {
  false | 0 => 170
  false | 1 => 135
  false | 2 => 60
  false | 3 => 10
  true  | 0 => 121
  true  | 1 => 95
  true  | 2 => 43
  true  | 3 => 7
  _     | _ => 0
}

// One part of a cell's spread rate, in meters an hour.
pub type Flame = u32 where it <= max_rate

// The heat that passes from one cell to another in a second.
pub type Flow = u32 where it < 1 << 26

// An elevation, scaled so that each unit of rise from one cell to the next adds a 64th to the rate.
pub type Level = i32 where -64_000_000 <= it <= 64_000_000

// An F64 divides faster than an Int. The half keeps the quotient away from any whole number, so
// that rounding can't carry it past one.
inline fn rounded_down(dividend: Int, divisor: Int) -> Int {
  require -64_000_000 <= dividend <= 64_000_000, 1 <= divisor <= 1_000_000
  claim result * divisor <= dividend < (result + 1) * divisor

  ((F64(dividend) + 0.5) / F64(divisor)).floor().to_int_clamped(-64_000_000, 64_000_000)
}

pub inline fn level_of(
  elevation: Elevation,
  cell_meters: CellMeters,
  doubling_grade: Grade,
) -> Level {
  claim result == (64 * Int(elevation)).floor_div(cell_meters * doubling_grade)

  i32(rounded_down(elevation * level_factor, cell_meters * doubling_grade))
}

// The heat that passes in one second from a cell at the level `from` to its neighbor at `to`.
pub inline fn heat_passed(calm: Flame, wind: Flame, share: Shares, from: Level, to: Level) -> Flow {
  // A cell that isn't burning passes no heat.
  claim if calm == 0 and wind == 0 { result == 0 }

  slope = u32((level_factor + to - from).clamp(least_factor, greatest_factor))
  (calm * share.calm + wind * share.wind) * slope / level_factor
}

// The heat that ignites a cell, which is what a straight front passes in the time that it takes to
// cross one.
pub fn ignition_heat(cell_meters: CellMeters) -> u32 {
  u32(cell_meters * seconds_per_hour * whole_share)
}

pub type BurnSeconds = u32 where it <= 5 * 1000 * seconds_per_hour

// By default a cell burns for as long as a calm front takes to cross five. A lone cell needs 4.83
// of those to ignite the neighbor at its side, if that's far below it and there's no wind.
pub inline fn burn_seconds(fuel: Fuel, cell_meters: CellMeters) -> BurnSeconds {
  claim result == model.burn_time(Ground { cover: :fuel(fuel) }, cell_meters)

  by_default = rounded_down(5 * cell_meters * seconds_per_hour - 1, fuel.calm_rate) + 1
  if fuel.burn_minutes is some(minutes) { return u32(minutes) * 60 }
  u32(by_default)
}
