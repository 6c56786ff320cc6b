// The vector code against the plain integer version.

import wildfire { Fuel, Ground, Spot, Terrain, Wind, to_json }
import ./plain
import ./plain_json
import ./stories { Story, any_story }

fn expect_agreement(story: Story) {
  expected = plain.run(story.land, story.ignitions, story.winds)
  actual = story.run()
  expect actual.arrivals.seconds == expected.arrivals
  expect actual.frames().map(frame => frame.counts) == expected.counts
  expect actual.frames().map(frame => frame.cells) == expected.frames
  expect actual.burned_areas().map(area => (area.square_meters, area.still_burning_square_meters))
    == expected.areas(story.land.cell_meters)
  expect to_json(actual) == plain_json.to_json(actual)
}

test "every result matches the plain version" (seed: u32) {
  set_time_limit(120s)
  expect_agreement(any_story(seed))
}

// The proofs only cover calls that return. These stories come nearest to a guard, with the most
// spells in an hour, the greatest flows and the longest burn time.
test "a story at all of the limits at once still runs" {
  set_time_limit(120s)
  cell_meters = each(1, 42, 1000)
  kmh: u8 = each(1, 255)
  limit = min(720 * cell_meters, 30_000)
  fuels = [
    Fuel { calm_rate: u16(limit), burn_minutes: 65_535 },
    Fuel { calm_rate: 1, wind_gain: u16((limit - 1) / kmh) },
  ]

  land = Terrain(
    4,
    3,
    cell_meters,
    spot => Ground {
      cover: :fuel(fuels[(spot.x + spot.y) % 2]),
      elevation_cm: if spot.x % 2 == 0 { -1_000_000 } else { 1_000_000 },
    },
    doubling_grade: each(1, 1000),
  )

  winds = [Wind { from: :w, kmh }, Wind { from: :se, kmh }]
  expect_agreement(Story { land, ignitions: [Spot { x: 0, y: 1 }], winds })
}

test "a fire is the same wherever it lies on the grid" (seed: u32, back_x: u8, back_y: u8) {
  set_time_limit(120s)
  story = any_story(seed)
  (width, height) = (story.land.width, story.land.height)

  // It lies across or against the lines where four tiles meet.
  corner = Spot { x: 128 - Int(back_x) % (width + 1), y: 64 - Int(back_y) % (height + 1) }
  here = story.run().arrivals
  there = story.moved_to(corner).run().arrivals
  for y in 0..height {
    for x in 0..width {
      expect there.at(Spot { x: corner.x + x, y: corner.y + y }) == here.at(Spot { x, y })
    }
  }
}
