// The pictures that are refused, and which fault is reported.

import wildfire {
  Ground, NoSuchHour, Place, Refusal, Terrain, TooShort, draw_comparison, draw_story, illustrate,
}
import ../meadow { place }
import ./svg

test "an hour past the end isn't drawn" {
  hour = each(4, -1, Int.max_value())
  expect draw_comparison(meadow.compared(), hour, :english) fails :no_such_hour(NoSuchHour {
    last: 3,
    ..,
  })
}

test "an hour past a story's end isn't drawn" {
  hour = each(4, -1, Int.max_value())
  expect draw_story(meadow.land(), meadow.compared().first, hour, :english) fails :no_such_hour(
    NoSuchHour { last: 3, .. }
  )
}

test "a story isn't drawn on a terrain of another size, or with other firebreaks" {
  grass = Ground { cover: :fuel(meadow.grass) }
  story = illustrate(Terrain(3, 2, 100, _ => grass), [], [])
  other = each(
    Terrain(2, 3, 100, _ => grass),
    Terrain(3, 3, 100, _ => grass),
    Terrain(3, 2, 50, _ => grass),
    Terrain(3, 2, 100, spot => if spot.y == 1 { Ground { cover: :firebreak } } else { grass }),
  )

  expect draw_story(other, story, 0, :english) fails :not_the_storys_terrain
}

test "a story's picture refuses a place that's off the grid" {
  camp = [place("Camp", (20, 4), (24, 6))]
  expect draw_story(
    meadow.land(),
    meadow.compared().first,
    3,
    :english,
    camp,
  ) fails :place_off_the_grid(Place { name: "Camp", .. })
}

test "a height with no room is refused at every hour, with the least that would do" {
  (height, hour) = (each(287, 100, 0, -5, Int.min_value()), each(0..=3))
  compared = meadow.compared()
  expect draw_comparison(compared, hour, :english, height) fails :too_short(short)
    and short == TooShort { height, least: 288 }
  expect svg.parse(draw_comparison(compared, hour, :english, 288)).size() == (360.0, 288.0)
}

test "a story's picture is refused a height too, but a bad hour is reported first" {
  story = meadow.compared().first
  expect draw_story(meadow.land(), story, 3, :english, height: 100) fails :too_short(TooShort {
    height: 100,
    least: 230,
  })

  expect draw_story(meadow.land(), story, 4, :english, height: 100) fails :no_such_hour(_)
  expect draw_comparison(meadow.compared(), 4, :english, 100) fails :no_such_hour(_)
}

test "a story's picture checks its hour, its terrain, its places and then its height" {
  (land, story) = (meadow.land(), meadow.compared().first)
  uncut = meadow.level_ground(24, 9)
  camp = [place("Camp", (20, 4), (24, 6))]
  expect draw_story(uncut, story, 4, :english, camp, 100) fails :no_such_hour(_)
  expect draw_story(uncut, story, 3, :english, camp, 100) fails :not_the_storys_terrain
  expect draw_story(land, story, 3, :english, camp, 100) fails :place_off_the_grid(refused)
    and refused == camp[0]
  expect draw_story(land, story, 3, :english, [], 100) fails :too_short(TooShort { least: 230, .. })
}

expect "{Refusal.too_short(TooShort { height: 100, least: 288 })}"
  == "a height of 100 is too short, since the picture needs 288 pixels"
