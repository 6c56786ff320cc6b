// README.md's example, under a wind that holds and one that turns, and helpers for writing
// other cases by hand.

import wildfire { Comparison, Fuel, Ground, NamedWinds, Place, Spot, Terrain, Wind, compare }

pub const label = "Illustration, not a forecast / Illustration, pas une prévision"

pub const grass = Fuel { calm_rate: 120, wind_gain: 20, burn_minutes: 60 }
pub const ignitions = [Spot { x: 2, y: 2 }]

pub const west = Wind { from: :w, kmh: 20 }
pub const holds = NamedWinds { name: "Holds", winds: [west, west, west] }
pub const turns = NamedWinds { name: "Turns", winds: [west, west, Wind { from: :n, kmh: 20 }] }

pub const rows_at_hour_3: List<Text> = [
  ".==========1111.#.......",
  "2===========111#........",
  "============11#.........",
  "2===========1#..........",
  "2===========#...........",
  "22=========#............",
  "222=======#.............",
  "222222222#..............",
  ".2222222#...............",
]

pub fn level_ground(
  width: Int,
  height: Int,
  cell_meters: Int = 100,
  fuel: Fuel = grass,
) -> Terrain {
  Terrain(width, height, cell_meters, _ => Ground { cover: :fuel(fuel) })
}

pub fn land(fuel: Fuel = grass) -> Terrain {
  var meadow = level_ground(24, 9, fuel: fuel)
  meadow.cut_firebreak(Spot { x: 16, y: 0 }, Spot { x: 8, y: 8 })
  meadow
}

pub fn compared(places: [Place] = []) -> Comparison {
  compare(land(), ignitions, holds, turns, places)
}

pub fn place(name: Str, from: (Int, Int), to: (Int, Int)) -> Place {
  Place { name, from: Spot { x: from.0, y: from.1 }, to: Spot { x: to.0, y: to.1 } }
}

// Cuts a closed firebreak along the sides of the rectangle with these opposite corners.
pub fn cut_ring(edit terrain: Terrain, from: (Int, Int), to: (Int, Int)) {
  corners = [from, (to.0, from.1), to, (from.0, to.1)].map(((x, y)) => Spot { x, y })
  for i, corner in corners { terrain.cut_firebreak(corner, corners[(i + 1) % 4]) }
}
