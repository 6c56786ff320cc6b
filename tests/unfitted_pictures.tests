// With no height given, pictures are byte for byte what they were before they could be given one.

import crc
import wildfire { Language, draw_comparison, draw_story }
import ./stories { any_story }

test "pictures with no height haven't changed" {
  var checksum: u32 = 0
  for seed in 0..24 {
    story = any_story(u32(seed))
    places = story.any_places(u32(seed), [0, 1, 3, 30][seed % 4])
    compared = story.compared_with(story.turned_after(0), places)
    language = Language.all[seed / 4 % 2]
    for hour in 0..=compared.hours {
      checksum = crc.crc32(checksum, draw_comparison(compared, hour, language))
      checksum = crc.crc32(checksum, draw_story(story.land, compared.first, hour, language, places))
    }
  }

  expect checksum == 2_998_891_004
}
