// The vector code against the plain integer version.

import ./plain
import ./stories { Story, any_story }

fn expect_agreement(story: Story) {
  expected = plain.run(story.land, story.ignitions, story.winds)
  actual = story.run()
  expect actual.arrivals.seconds == expected.arrivals
  expect actual.frames().map(frame => frame.counts) == expected.counts
  expect actual.frames().map(frame => frame.cells) == expected.frames
}

test "arrivals, counts and frames match the plain version" (seed: u32) {
  set_time_limit(120s)
  expect_agreement(any_story(seed))
}
