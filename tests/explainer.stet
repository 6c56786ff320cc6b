// The making of a wind-shift explainer, for the benchmark and the large test: one landscape of
// 1,000 by 1,000 cells, and four ways that two days of wind could go.

import wildfire { Fuel, Ground, Spot, Terrain, Wind }

const fuels = [
  Fuel { calm_rate: 20, wind_gain: 5 },
  Fuel { calm_rate: 30, wind_gain: 12, burn_minutes: 300 },
  Fuel { calm_rate: 45, wind_gain: 26 },
  Fuel { calm_rate: 55, wind_gain: 22, burn_minutes: 120 },
  Fuel { calm_rate: 70, wind_gain: 36, burn_minutes: 60 },
]

pub const ignitions = [Spot { x: 60, y: 140 }, Spot { x: 110, y: 470 }]

const hours = 48

// The hour at which the wind turns to the north. In the first story, it never does.
pub const shift_hours = [hours, 16, 24, 32]

fn ground_at(spot: Spot) -> Ground {
  (x, y) = (F64(spot.x), F64(spot.y))
  hills = (x / 47.0).sin() + (y / 61.0 + x / 190.0).cos()
  is_lake = hills < -1.93

  // The patches have wavy edges, and their fuels follow no pattern.
  column = (x + 12.0 * hills + 50.0).to_int_clamped(0, 2000) / 43
  row = (y - 9.0 * hills + 50.0).to_int_clamped(0, 2000) / 31
  fuel = fuels[(column * column * 7 + row * row * 13 + column * row * 5 + row) % 101 % 5]
  Ground {
    cover: if is_lake { :firebreak } else { :fuel(fuel) },
    elevation_cm: i32((hills * 9000.0).to_int_clamped(-18_000, 18_000)),
  }
}

pub fn landscape() -> Terrain {
  var land = Terrain(1000, 1000, 30, ground_at)
  land.cut_firebreak(Spot { x: 420, y: 60 }, Spot { x: 470, y: 230 })
  land.cut_firebreak(Spot { x: 640, y: 400 }, Spot { x: 600, y: 600 })
  land.cut_firebreak(Spot { x: 150, y: 760 }, Spot { x: 380, y: 790 })
  land
}

// From 10 to 40 km/h, rising and falling twice a day.
pub fn winds(shift_hour: Int) -> List<Wind> {
  List.filled_by(hours, hour => Wind {
    from: if hour < shift_hour { :w } else { :n },
    kmh: u8(10 + 5 * (hour % 12 - 6).abs()),
  })
}
