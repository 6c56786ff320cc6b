// A comparison for the benchmark and the large test: 1,000 by 1,000 level cells of one fuel, with
// one ignition and two days of wind that shifts once.

import wildfire { Fuel, Ground, NamedWinds, Place, Spot, Terrain, Wind }

pub fn land() -> Terrain {
  Terrain(1000, 1000, 30, _ => Ground {
    cover: :fuel(Fuel { calm_rate: 120, wind_gain: 20, burn_minutes: 600 }),
  })
}

pub const ignitions = [Spot { x: 200, y: 350 }]

const west = Wind { from: :w, kmh: 20 }
pub const holds = NamedWinds { name: "Holds", winds: List.filled(48, west) }

pub const turns = NamedWinds {
  name: "Turns",
  winds: List.filled_by(48, hour => if hour < 24 { west } else { Wind { ..west, from: :n } }),
}

pub const places = [
  Place { name: "Town", from: Spot { x: 400, y: 800 }, to: Spot { x: 440, y: 830 } },
  Place { name: "County", from: Spot { x: 999, y: 500 }, to: Spot { x: 0, y: 999 } },
]
