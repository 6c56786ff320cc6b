// Pins the bytes of pictures, so that none changes by accident.

import crc
import wildfire { Language, draw_comparison, draw_story }
import ../stories { any_story }

fn checksum_of_pictures(place_counts: [Size], height: Int? = none) -> u32 {
  var checksum: u32 = 0
  for seed in 0..24 {
    story = any_story(u32(seed))
    places = story.any_places(u32(seed), place_counts[seed % place_counts.size])
    compared = story.compared_with(story.turned_after(0), places)
    language = Language.all[seed / 4 % 2]
    for hour in 0..=compared.hours {
      checksum = crc.crc32(checksum, draw_comparison(compared, hour, language, height))
      alone = draw_story(story.land, compared.first, hour, language, places, height)
      checksum = crc.crc32(checksum, alone)
    }
  }

  checksum
}

test "pictures with no places haven't changed" { expect checksum_of_pictures([0]) == 1_924_528_584 }

test "pictures with places haven't changed" {
  expect checksum_of_pictures([0, 1, 3, 30]) == 2_559_555_081
}

test "pictures that are given a height haven't changed" {
  set_time_limit(120s)
  expect [340, 480].map(height => checksum_of_pictures([0, 1, 3, 30], height))
    == [2_447_346_269, 2_913_342_089]
}
