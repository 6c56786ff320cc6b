// A story of any size, for the benchmark and the large test: a square of rolling, patchy land,
// under a wind that veers every hour.

import wildfire { Compass, Fuel, Ground, Side, Spot, Terrain, Wind }

const fuels = [
  Fuel { calm_rate: 300, wind_gain: 100 },
  Fuel { calm_rate: 150, wind_gain: 60 },
  Fuel { calm_rate: 60, wind_gain: 20 },
]

fn ground_at(spot: Spot) -> Ground {
  is_rock = (spot.x * 7 + spot.y * spot.y) % 41 == 0
  hills = (F64(spot.x) / 23.0).sin() + (F64(spot.y) / 31.0).cos()
  Ground {
    cover: if is_rock { :firebreak } else { :fuel(fuels[(spot.x / 37 + spot.y / 23) % 3]) },
    elevation_cm: i32((hills * 8000.0).to_int_clamped(-16_000, 16_000)),
  }
}

pub fn terrain(side: Side) -> Terrain { Terrain(side, side, 30, ground_at) }

// There's one in every square of 200 cells, so that a large grid burns as fully as a small one.
pub fn ignitions(land: Terrain) -> List<Spot> {
  var spots = List<Spot>()
  for y in min(land.height / 2, 100)..land.height by 200 {
    for x in min(land.width / 2, 100)..land.width by 200 { spots.push(Spot { x, y }) }
  }

  spots.filter(spot => land.get(spot)?.cover != :firebreak)
}

pub fn winds(hours: Size) -> List<Wind> {
  List.filled_by(hours, hour => Wind { from: Compass.all[(10 + hour) % 16], kmh: 25 })
}
