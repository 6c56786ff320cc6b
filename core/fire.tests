import ./strip { index, not_yet }
import ./survey
import ./terrain { Fuel, Ground }
import ./wind { Compass }

// A calm front crosses one of these 10-meter cells in 100 seconds.
const grass = Fuel { calm_rate: 360, wind_gain: 36 }
const calm = Wind { from: :n, kmh: 0 }

// The second at which a cell ignited, if it has.
fn Fire.arrival(self, x: Size, y: Size) -> u32? {
  tile = try @tile(y / tile_height, x / tile_width)
  at = index(x % tile_width, y % tile_height)
  second = tile.times.arrivals[at]
  if second == not_yet or tile.times.burn_seconds[at] == 0 { none } else { second }
}

fn burned(land: Terrain, ignitions: [Spot], wind: Wind) -> Fire {
  var fire = Fire(
    land,
    survey.survey_of(land),
    ignitions,
    proof_only(Story { land, ignitions, winds: [wind] }),
  )
  fire.burn_for_an_hour(land, wind)
  fire
}

// The seconds that a front takes over its first cell, as it runs east up a slope.
fn seconds_to_cross(wind: Wind, rise_cm: i32) -> u32? {
  land =
    Terrain(2, 3, 10, spot => Ground { cover: :fuel(grass), elevation_cm: i32(spot.x) * rise_cm })
  burned(land, List.filled_by(3, y => Spot { x: 0, y }), wind).arrival(1, 1)
}

test "a straight front moves at the rate that the caller gave" {
  expect seconds_to_cross(calm, 0) == 100
  expect seconds_to_cross(Wind { from: :w, kmh: 30 }, 0) == 25
  expect seconds_to_cross(Wind { from: :e, kmh: 30 }, 0) == 100
  expect seconds_to_cross(calm, 200) == 50
  expect seconds_to_cross(Wind { from: :w, kmh: 40 }, 200) == 10
}

test "a wind drives the fire away from the point that it's named for" {
  land = Terrain(3, 3, 10, _ => Ground { cover: :fuel(grass) })
  upwind = each(Neighbor.all)
  fire = burned(land, [Spot { x: 1, y: 1 }], Wind { from: upwind.point, kmh: 40 })
  first =
    Neighbor.all.min_by(neighbor => fire.arrival(1 + neighbor.dx, 1 + neighbor.dy) else not_yet)
  expect first?.dx == -upwind.dx and first?.dy == -upwind.dy
}

test "fire passes a corner unless both of the cells that flank it are firebreaks" {
  start = Spot { x: each(0, 1), y: each(0, 1) }
  breaks = each(0..4)
  land = Terrain(2, 2, 10, spot => {
    flank = Int(spot.x != start.x) + 2 * Int(spot.y != start.y)
    Ground {
      cover: if flank is 1 | 2 and (breaks & flank) != 0 { :firebreak } else { :fuel(grass) },
    }
  })

  fire = burned(land, [start], Wind { from: each(Compass.ne, Compass.sw), kmh: 50 })
  expect (fire.arrival(1 - start.x, 1 - start.y) is none) == (breaks == 3)
}

test "a cell that uses up its fuel too soon passes nothing on" {
  // Alone, it has to burn for 242 seconds.
  minutes: u16 = each(4, 5)
  land = Terrain(2, 1, 10, _ => Ground { cover: :fuel(Fuel { ..grass, burn_minutes: minutes }) })
  expect burned(land, [Spot { x: 0, y: 0 }], calm).arrival(1, 0)
    == if minutes == 5 { 242 } else { none }
}

test "fire crosses from one vector to the next, and doesn't wrap around a row" {
  land = Terrain(32, 2, 10, _ => Ground { cover: :fuel(grass) })
  fire = burned(land, [Spot { x: 15, y: 0 }, Spot { x: 31, y: 0 }], calm)
  expect fire.arrival(14, 0) == 242 and fire.arrival(16, 0) == 242
  expect (fire.arrival(0, 1) else not_yet) > 1500
}

test "fire crosses from a tile to each one around it" {
  // The fuel is two cells that touch where four tiles meet.
  block = [(0, 0), (1, 0), (0, 1), (1, 1)].map(((x, y)) => {
    Spot { x: tile_width - 1 + x, y: tile_height - 1 + y }
  })

  (start, end) = (each(block), each(block))
  land = Terrain(tile_width + 1, tile_height + 1, 10, spot => {
    Ground { cover: if spot == start or spot == end { :fuel(grass) } else { :firebreak } }
  })

  steps = (start.x - end.x).abs() + (start.y - end.y).abs()
  expected: [u32?; 3] = [0, 242, none]
  expect burned(land, [start], calm).arrival(end.x, end.y) == expected[steps]
}

test "a cell ignites on time when an hour's heat wouldn't fit in 32 bits" {
  // At eight times 30 km/h, the front takes 15 seconds over a kilometer.
  fastest = Ground { cover: :fuel(Fuel { calm_rate: 30_000, burn_minutes: 600 }) }
  land = Terrain(2, 3, 1000, spot => Ground { ..fastest, elevation_cm: i32(spot.x) * 500_000 })
  expect burned(land, List.filled_by(3, y => Spot { x: 0, y }), calm).arrival(1, 1) == 15
}
