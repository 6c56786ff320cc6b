// Pins the bytes of pictures that are given no height, so that none changes by accident.

import crc
import wildfire { Language, draw_comparison, draw_story }
import ./stories { any_story }

fn checksum_of_pictures(place_counts: [Size]) -> u32 {
  var checksum: u32 = 0
  for seed in 0..24 {
    story = any_story(u32(seed))
    places = story.any_places(u32(seed), place_counts[seed % place_counts.size])
    compared = story.compared_with(story.turned_after(0), places)
    language = Language.all[seed / 4 % 2]
    for hour in 0..=compared.hours {
      checksum = crc.crc32(checksum, draw_comparison(compared, hour, language))
      checksum = crc.crc32(checksum, draw_story(story.land, compared.first, hour, language, places))
    }
  }

  checksum
}

test "pictures with no places haven't changed" { expect checksum_of_pictures([0]) == 1_924_528_584 }

test "pictures with places haven't changed" {
  expect checksum_of_pictures([0, 1, 3, 30]) == 2_559_555_081
}
