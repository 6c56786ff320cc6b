const grass = Ground { cover: :fuel(Fuel { calm_rate: 100 }), elevation_cm: 250 }

fn meadow(width: Side, height: Side) -> Terrain { Terrain(width, height, 30, _ => grass) }

fn Terrain.drawing(self) -> Text {
  marks = @cells.map(ground => if ground.cover is :firebreak { "#" } else { "." })
  marks.chunks(@width).map(row => row.join("")).join(" ")
}

test "each cell is the ground that was given for its spot" {
  land = Terrain(3, 2, 30, spot => Ground { ..grass, elevation_cm: i32(spot.x + 10 * spot.y) })
  expect land.cells.map(ground => Int(ground.elevation_cm)) == [0, 1, 2, 10, 11, 12]
  expect land.get(Spot { x: 2, y: 1 })?.elevation_cm == 12
  expect land.get(Spot { x: each(-1, 3), y: 0 }) is none
  expect land.get(Spot { x: 0, y: each(-1, 2) }) is none
}

test "a firebreak follows the line between its ends, and keeps the elevation" {
  var land = meadow(7, 3)
  land.cut_firebreak(Spot { x: 0, y: 0 }, Spot { x: 6, y: 2 })
  expect land.drawing() == "##..... ..###.. .....##"
  expect land.cells.all(ground => ground.elevation_cm == 250)
}

test "a firebreak can be one cell" {
  var land = meadow(3, 1)
  land.cut_firebreak(Spot { x: 1, y: 0 }, Spot { x: 1, y: 0 })
  expect land.drawing() == ".#."
}

test "a firebreak is the same from either end" {
  a = Spot { x: each(0..5), y: each(0..4) }
  b = Spot { x: each(0..5), y: each(0..4) }
  var forward = meadow(5, 4), backward = meadow(5, 4)
  forward.cut_firebreak(a, b)
  backward.cut_firebreak(b, a)
  expect forward.drawing() == backward.drawing()
}

test "a firebreak that leaves the grid clears nothing" {
  var land = meadow(2, 2)
  inside = Spot { x: 0, y: 0 }
  outside = Spot { x: 2, y: 1 }
  expect land.cut_firebreak(inside, outside) fails OffTheGrid { spot: Spot { x: 2, y: 1 } }
  expect land.cut_firebreak(outside, inside) fails OffTheGrid { spot: Spot { x: 2, y: 1 } }
  expect land.drawing() == ".. .."
}

test "a line of any length stays within half a cell of straight" (ends: [Side; 4]) {
  (from, to) = (Spot { x: ends[0] - 1, y: ends[1] - 1 }, Spot { x: ends[2] - 1, y: ends[3] - 1 })
  (dx, dy) = (to.x - from.x, to.y - from.y)
  expect line_between(from, to).all(spot => {
    2 * ((spot.x - from.x) * dy - (spot.y - from.y) * dx).abs() <= max(dx.abs(), dy.abs())
  })
}
