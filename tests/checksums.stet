// Prints checksums of stories that are large enough to be shared among the cores. test/cores.sh
// compares what it prints on different numbers of them.

import crc
import random
import wildfire { comparison_to_json, illustrate, to_json }
import ./hills
import ./stories { Story }

fn print_checksums(story: Story) {
  drawn = story.run()
  var of_frames: u32 = 0
  for frame in drawn.frames() { of_frames = crc.crc32(of_frames, "{frame} {frame.counts}") }
  Console.print("JSON {crc.crc32(0, to_json(drawn))}, frames {of_frames}")

  compared = story.compared_with(story.turned_after(1), story.any_places(0, 3))
  var of_compared = crc.crc32(0, comparison_to_json(compared))
  for frame in compared.frames() {
    of_compared = crc.crc32(of_compared, "{frame} {frame.counts}")
  }

  Console.print("comparison {of_compared}")
}

fn main() {
  // In the larger of these, hundreds of tiles burn at once.
  for (side, hours) in [(700, 12), (2000, 3)] {
    land = hills.terrain(side)
    print_checksums(Story { ignitions: hills.ignitions(land), winds: hills.winds(hours), land })
  }

  // The longer of these keep their frames in another form.
  for seed in 0..8 {
    var rng = random.new(u32(seed))
    print_checksums(stories.story_of_size(edit rng, 400, 200, if seed < 6 { 30 } else { 260 }))
  }
}
