// A square of level grass that's lit in the middle, under the meadow's winds.

import wildfire { Comparison, Ground, Place, Spot, Terrain, compare }
import ./meadow { grass, holds, turns }

pub fn land() -> Terrain { Terrain(100, 100, 100, _ => Ground { cover: :fuel(grass) }) }

pub fn compared(places: [Place]) -> Comparison {
  compare(land(), [Spot { x: 50, y: 50 }], holds, turns, places)
}
