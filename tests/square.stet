// A square of level grass that's lit in the middle, under the meadow's winds.

import wildfire { CellMeters, Comparison, NamedWinds, Place, Spot, Terrain, compare }
import ./meadow { holds, level_ground, turns }

pub fn land(cell_meters: CellMeters = 100) -> Terrain { level_ground(100, 100, cell_meters) }

pub fn compared(places: [Place] = []) -> Comparison { compared_on(land(), places) }

// The same fire on another terrain.
pub fn compared_on(
  terrain: Terrain,
  places: [Place] = [],
  second: NamedWinds = turns,
) -> Comparison {
  compare(terrain, [Spot { x: terrain.width / 2, y: terrain.height / 2 }], holds, second, places)
}
