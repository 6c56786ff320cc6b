// The vector code against the plain integer version.

import wildfire { Spot, to_json }
import ./plain
import ./plain_json
import ./stories { Story, any_story }

fn expect_agreement(story: Story) {
  expected = plain.run(story.land, story.ignitions, story.winds)
  actual = story.run()
  expect actual.arrivals.seconds == expected.arrivals
  expect actual.frames().map(frame => frame.counts) == expected.counts
  expect actual.frames().map(frame => frame.cells) == expected.frames
  expect actual.burned_areas().map(area => (area.square_meters, area.still_burning_square_meters))
    == expected.areas(story.land.cell_meters)
  expect to_json(actual) == plain_json.to_json(actual)
}

test "every result matches the plain version" (seed: u32) {
  set_time_limit(120s)
  expect_agreement(any_story(seed))
}

test "a fire is the same wherever it lies on the grid" (seed: u32, back_x: u8, back_y: u8) {
  set_time_limit(120s)
  story = any_story(seed)
  (width, height) = (story.land.width, story.land.height)

  // It lies across or against the lines where four tiles meet.
  corner = Spot { x: 128 - Int(back_x) % (width + 1), y: 64 - Int(back_y) % (height + 1) }
  here = story.run().arrivals
  there = story.moved_to(corner).run().arrivals
  for y in 0..height {
    for x in 0..width {
      expect there.at(Spot { x: corner.x + x, y: corner.y + y }) == here.at(Spot { x, y })
    }
  }
}
