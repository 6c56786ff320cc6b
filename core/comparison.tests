import ../tests/stories { any_long_story, any_story }
import ./terrain { Fuel, Ground }

test "each hour's areas are those of its frame" (seed: u32) {
  story = each(any_story(seed), any_long_story(seed))
  compared = story.compared_with(story.turned_after(seed % 2))
  expect compared.areas_by_hour() == compared.frames().map(frame => frame.square_meters)
}

test "a cell that ignites exactly on the hour is in that hour's areas" {
  land = Terrain(3, 1, 65, _ => Ground { cover: :fuel(Fuel { calm_rate: 157 }) })
  calm = NamedWinds { name: "Calm", winds: List.filled(2, Wind { from: :n, kmh: 0 }) }
  compared = compare(land, [Spot { x: 0, y: 0 }], calm, calm, [])
  expect compared.first.arrivals.seconds[1] == 3600
  expect compared.areas_by_hour().map(areas => areas.both) == [65 * 65, 2 * 65 * 65, 3 * 65 * 65]
}
