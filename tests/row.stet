// One level row of 10-meter cells, listed from the west.

import wildfire { Cover, Ground, Terrain }

pub fn land(covers: [Cover]) -> Terrain {
  Terrain(covers.size, 1, 10, spot => Ground { cover: covers[spot.x] })
}
