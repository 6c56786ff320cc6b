// A story's pictures, read back.

import wildfire { Fuel, Ground, Language, Spot, Terrain, Wind, draw_story, illustrate }
import ../meadow
import ../stories { any_story }
import ./svg

test "any hour of any story shows every cell, and the label" (seed: u32) {
  story = any_story(seed)
  told = story.run()
  for frame in told.frames() {
    picture = svg.parse(draw_story(story.land, told, frame.hour, :english))
    expect picture.rows(frame.width, frame.height, :story) == frame.rows()
    expect picture.words("label") == [meadow.label]
  }
}

test "a compared story is drawn as it would be alone, with its own wind" {
  alone = illustrate(meadow.land(), meadow.ignitions, meadow.turns.winds)
  drawn = draw_story(meadow.land(), meadow.compared().second, 3, :english)
  expect drawn == draw_story(meadow.land(), alone, 3, :english)

  picture = svg.parse(drawn)
  expect picture.words("wind") == ["Wind from N, 20 km/h"] and picture.bearings() == [180.0]
  expect picture.words("scale") == ["500 m"]
  expect picture.in_part("legend", "text").map(line => line.text)
    == ["Unburned", "112 ha", "Burning, newest to oldest", "53 ha", "Burned", "42 ha", "Firebreak"]
}

test "flames fade with age, so the newest are the lightest" {
  story = meadow.compared().first
  frame = story.frame(3)
  colors = svg.parse(draw_story(meadow.land(), story, 3, :english)).cells(24, 9)
  burning = List.filled_by(colors.size, i => i).filter(i => frame.cells[i] is :burning)
  oldest_first = burning.sorted_by(i => story.arrivals.seconds[i] else 0)
  grays = oldest_first.map(i => svg.lightness(colors[i]))
  expect grays.is_sorted() and grays[grays.size - 1] - grays[0] > 25.0
}

test "one flame goes on fading for hours" {
  land = Terrain(1, 1, 10, _ => Ground { cover: :fuel(Fuel { calm_rate: 1, burn_minutes: 600 }) })
  story = illustrate(land, [Spot { x: 0, y: 0 }], List.filled(10, Wind { from: :n, kmh: 0 }))
  grays = [0, 1, 2, 8, 10].map(hour => {
    svg.lightness(svg.parse(draw_story(land, story, hour, :english)).cells(1, 1)[0])
  })

  for i in 1..5 { expect grays[i] < grays[i - 1] - 5.0 }
}

test "fuels that differ in any way are shaded differently, until the 133 shades run out" {
  count = each(2, 3, 8, 133, 134, 500)
  land = Terrain(count, 2, 100, spot => Ground {
    cover: :fuel(Fuel {
      calm_rate: u16(1 + spot.x / 4),
      wind_gain: u16(spot.x / 2 % 2),
      burn_minutes: if spot.x % 2 == 0 { none } else { 60 },
    }),
  })

  picture = svg.parse(draw_story(land, illustrate(land, [], []), 0, :english))
  colors = picture.cells(count, 2)
  expect Set.of(colors).size == min(count, 133) and colors[..count] == colors[count..]
  expect svg.lightness(colors[count - 1]) - svg.lightness(colors[0]) > 35.0
  expect picture.rows(count, 2, :story) == List.filled(2, ".".repeat(count))
}

test "a terrain with no fuel is drawn" {
  land = Terrain(2, 1, 100, _ => Ground { cover: :firebreak })
  picture = svg.parse(draw_story(land, illustrate(land, [], []), 0, each(Language.all)))
  expect picture.rows(2, 1, :story) == ["##"]
}
