// The rules on how a fire spreads, judged by its results alone.

import wildfire { Compass, Ground, State, Terrain, Wind, illustrate }
import ./stories { any_long_story, any_story }

test "a cell ignites only beside a burning one, and not between two firebreaks" (seed: u32) {
  story = any_story(seed)
  expect wrongly_lit(story, story.run().arrivals) is none
}

test "nor does it in a longer story, where four tiles meet" (seed: u32) {
  set_time_limit(120s)
  story = any_long_story(seed)
  expect wrongly_lit(story, story.run().arrivals) is none
}

test "no cell goes back, and the counts total the burnable cells" (seed: u32) {
  story = any_story(seed)
  frames = story.run().frames()
  burnable = spots_of(story.land).count(spot => fuel_at(story, spot) is not none)
  for hour, frame in frames {
    expect frame.counts.unburned + frame.counts.burning + frame.counts.burned == burnable
    for spot in spots_of(story.land) {
      expect (frame.at(spot) == :firebreak) == (fuel_at(story, spot) is none)
      before = frames[max(hour - 1, 0)].at(spot)
      if before == :burning { expect frame.at(spot) != :unburned }
      if before == :burned { expect frame.at(spot) == :burned }
    }
  }
}

test "a wind changes nothing before its own hour" (seed: u32, from: Compass) {
  story = any_story(seed)
  last = story.winds.size - 1
  var shifted = copy story
  shifted.winds[last] = Wind { from, kmh: story.winds[last].kmh / 2 }
  expect shifted.run().frames()[..=last] == story.run().frames()[..=last]
}

test "a story's later hours leave its earlier arrivals alone" (seed: u32, cut: u8) {
  set_time_limit(120s)
  story = any_long_story(seed)
  hours = Int(cut) % story.winds.size
  shorter = Story { ..story, winds: copy story.winds[..hours] }
  expect shorter.run().arrivals.seconds == story.run().arrivals.seconds.map(second => {
    if second is some(at) and at <= hours * 3600 { second } else { none }
  })
}

const grass = Ground { cover: :fuel(Fuel { calm_rate: 1500, wind_gain: 50 }) }

test "a ring of firebreaks that only touch at their corners holds in any wind" {
  // The ring straddles the edge between two vectors.
  center = Spot { x: 16, y: 5 }
  var land = Terrain(22, 11, 10, _ => grass)
  for dx in [-4, 4] {
    for dy in [-4, 4] {
      land.cut_firebreak(Spot { x: 16 + dx, y: 5 }, Spot { x: 16, y: 5 + dy })
    }
  }

  winds = [Wind { from: each(Compass.all), kmh: 100 }]
  inside = 25
  expect illustrate(land, [center], winds).frame(1).counts.burned == inside
  outside = illustrate(land, [Spot { x: 0, y: 0 }], winds).frame(1)
  expect outside.counts.unburned == inside and outside.at(center) == :unburned
}

test "a line that's cut from edge to edge holds at any angle" {
  var land = Terrain(9, 6, 10, _ => grass)
  land.cut_firebreak(Spot { x: each(1..8), y: 0 }, Spot { x: each(1..8), y: 5 })
  frame = illustrate(land, [Spot { x: 0, y: 3 }], [Wind { from: :w, kmh: 100 }]).frame(1)
  expect frame.rows().all(row => row.starts_with("x") and row.ends_with("."))
}

test "a wind shift turns a long flank into a wide head" {
  land = Terrain(60, 40, 100, _ => Ground { cover: :fuel(Fuel { calm_rate: 60, wind_gain: 40 }) })
  west = Wind { from: :w, kmh: 25 }
  start = [Spot { x: 3, y: 12 }]
  steady = illustrate(land, start, [west, west, west, west]).burned_areas()
  shifted = illustrate(land, start, [west, west, west, Wind { ..west, from: :n }]).burned_areas()
  before = steady[3].square_meters
  expect shifted[4].square_meters - before > (steady[4].square_meters - before) * 5 / 4
}
