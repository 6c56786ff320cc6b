// Tries grids that are too large for the ordinary tests.

import crc
import random
import wildfire { Fuel, Ground, Hour, Side, Spot, Terrain, Wind, illustrate, to_json }
import ../tests/explainer
import ../tests/hills
import ../tests/plain
import ../tests/plain_json
import ../tests/rules
import ../tests/stories

data Mismatch { what: Text }

fn check_against_plain(land: Terrain, ignitions: [Spot], winds: [Wind]) {
  story = illustrate(land, ignitions, winds)
  if not plain.run(land, ignitions, winds).matches(story) {
    fail Mismatch { what: "the plain version, on {land.width} by {land.height} cells" }
  }

  if to_json(story) != plain_json.to_json(story) {
    fail Mismatch { what: "the plain JSON, on {land.width} by {land.height} cells" }
  }
}

fn check_generated(count: Size, width: Side, height: Side, hours: Hour) {
  for seed in 0..count {
    var rng = random.new(u32(seed))
    story = stories.story_of_size(edit rng, width, height, hours)
    check_against_plain(story.land, story.ignitions, story.winds)
  }
}

// The plain version would be too slow for these, which have up to 25 tiles and last for days.
fn check_the_rules(count: Size, width: Side, height: Side, hours: Hour) {
  for seed in 0..count {
    var rng = random.new(u32(seed))
    story = stories.story_of_size(edit rng, width, height, hours)
    if rules.wrongly_lit(story, story.run().arrivals) is some(spot) {
      fail Mismatch { what: "the rules on igniting, at {spot} in story {seed} of {hours} hours" }
    }
  }
}

// Hundreds of tiles burn at once, so they don't keep their exposures from one round to the next.
fn check_a_crowd_of_tiles() {
  land = Terrain(2, 20_000, 10, spot => Ground {
    cover: :fuel(Fuel { calm_rate: u16(100 + spot.y * 7 % 200), wind_gain: 20 }),
  })

  ignitions = List.filled_by(400, i => Spot { x: i % 2, y: i * 50 })
  check_against_plain(land, ignitions, [Wind { from: :nnw, kmh: 20 }])
}

// The plain version would take most of an hour over these, so they're checked against the JSON of
// an earlier design, which stepped from one second to the next.
fn check_the_explainer() {
  land = explainer.landscape()
  checksums = explainer.shift_hours.map(shift_hour => {
    crc.crc32(0, to_json(illustrate(land, explainer.ignitions, explainer.winds(shift_hour))))
  })

  if checksums != [3748257056, 2567479642, 1075859177, 2358634749] {
    fail Mismatch { what: "the explainer's JSON, whose checksums are {checksums}" }
  }
}

// A million cells for a day, which is long enough for the fire to reach them all.
fn check_a_million_cells() {
  land = hills.terrain(1000)
  story = illustrate(land, hills.ignitions(land), hills.winds(24))
  burnable = land.cells.count(ground => ground.cover is :fuel(_))
  for frame in story.frames() {
    if frame.counts.unburned + frame.counts.burning + frame.counts.burned != burnable {
      fail Mismatch { what: "the burnable cells, at hour {frame.hour}" }
    }
  }

  if story.frame(24).counts.unburned != 0 {
    fail Mismatch { what: "a fire that reaches everywhere" }
  }
}

// A fire that creeps along a row for the longest story that's allowed. Each cell takes 8,694,340
// seconds to light the next.
fn check_a_million_hours() {
  land = Terrain(420, 1, 1000, _ => Ground { cover: :fuel(Fuel { calm_rate: 1 }) })
  story = illustrate(land, [Spot { x: 0, y: 0 }], List.filled(1_000_000, Wind { from: :n, kmh: 0 }))
  expected: List<u32?> = List.filled_by(420, x => if x <= 414 { u32(x * 8_694_340) } else { none })
  if story.arrivals.seconds != expected or story.frame(1_000_000).counts.burning != 3 {
    fail Mismatch { what: "a steady pace for a million hours" }
  }
}

fn main() {
  square = hills.terrain(100)
  check_against_plain(square, hills.ignitions(square), hills.winds(3))

  // Each has more than a vector's worth of vectors in one direction.
  grass = Ground { cover: :fuel(Fuel { calm_rate: 3000, wind_gain: 100 }) }
  gale = [Wind { from: :nw, kmh: 40 }]
  check_against_plain(Terrain(600, 3, 10, _ => grass), [Spot { x: 250, y: 0 }], gale)
  check_against_plain(Terrain(3, 600, 10, _ => grass), [Spot { x: 0, y: 250 }], gale)

  check_generated(12, 140, 70, 2)
  for hours in [253, 254, 255, 256, 300] { check_generated(6, 9, 2, hours) }

  check_the_rules(30, 530, 270, 48)
  check_the_rules(15, 270, 140, 300)

  check_a_crowd_of_tiles()
  check_a_million_cells()
  check_a_million_hours()
  check_the_explainer()
}
