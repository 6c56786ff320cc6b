// The frames and areas of stories that are small enough to work out by hand.

import wildfire { Counts, Fuel, Ground, Illustration, Spot, Terrain, Wind, illustrate, to_json }

const label = "Illustration, not a forecast / Illustration, pas une prévision"

// A single row of 30-meter cells, where each takes 40 minutes to light the next.
fn fuse(burn_minutes: u16) -> Illustration {
  var land = Terrain(6, 1, 30, _ => Ground { cover: :fuel(Fuel { calm_rate: 109, burn_minutes }) })
  land.cut_firebreak(Spot { x: 4, y: 0 }, Spot { x: 4, y: 0 })
  illustrate(land, [Spot { x: 0, y: 0 }], List.filled(4, Wind { from: :n, kmh: 0 }))
}

test "there's a frame for the start and for the end of each hour" {
  frames = fuse(70).frames()
  expect frames.map(frame => frame.hour) == [0, 1, 2, 3, 4]
  expect frames.flat_map(frame => frame.rows())
    == ["*...#.", "**..#.", "xx**#.", "xxx*#.", "xxxx#."]
  expect frames[2].counts == Counts { unburned: 1, burning: 2, burned: 2 }
  expect frames[1].at(Spot { x: 1, y: 0 }) == :burning
  expect frames[1].at(Spot { x: 6, y: 0 }) is none
}

test "a spot past any edge of a frame has no state, and isn't read from another row" {
  land = Terrain(3, 3, 30, _ => Ground { cover: :firebreak })
  spot = Spot { x: each(-1..=3), y: each(-1..=3) }
  expect (illustrate(land, [], []).frame(0).at(spot) is none)
    == (spot.x is -1 | 3 or spot.y is -1 | 3)
}

test "a cell is burned from the second that its fuel runs out" {
  expect fuse(60).frame(1).rows() == ["x*..#."]
  expect fuse(61).frame(1).rows() == ["**..#."]
}

test "the burned area includes what's still burning" {
  areas = fuse(70).burned_areas()
  expect areas.map(area => area.square_meters) == [900, 1800, 3600, 3600, 3600]
  expect areas.map(area => area.still_burning_square_meters) == [900, 1800, 1800, 900, 0]
  expect areas[2].hour == 2 and areas[2].hectares() == 0.36
}

test "every result is labeled, even when it's printed" {
  story = fuse(70)
  expect story.label == label and story.arrivals.label == label
  expect story.frames().all(frame => frame.label == label)
  expect story.burned_areas().all(area => area.label == label)
  expect "{story.frame(2)}" == "{label}\nHour 2\nxx**#."
}

test "the JSON has every result, each with its label" {
  grass = Ground { cover: :fuel(Fuel { calm_rate: 109, burn_minutes: 50 }) }
  var land = Terrain(3, 2, 30, _ => grass)
  land.cut_firebreak(Spot { x: 0, y: 1 }, Spot { x: 2, y: 1 })
  story = illustrate(land, [Spot { x: 0, y: 0 }], [Wind { from: :n, kmh: 0 }])
  expect to_json(story).replace("\"{label}\"", "L")
    == [
      `{"label":L,"width":3,"height":2,"cell_meters":30,"burnable":3,"frames":[`,
      `{"label":L,"hour":0,"counts":{"unburned":2,"burning":1,"burned":0},"rows":["*..","###"]},`,
      `{"label":L,"hour":1,"counts":{"unburned":1,"burning":1,"burned":1},"rows":["x*.","###"]}],`,
      `"arrivals":{"label":L,"seconds":[0,2393,null,null,null,null]},"burned_areas":[`,
      `{"label":L,"hour":0,"square_meters":900,"still_burning_square_meters":900},`,
      `{"label":L,"hour":1,"square_meters":1800,"still_burning_square_meters":900}]}`,
    ].join("")
}
