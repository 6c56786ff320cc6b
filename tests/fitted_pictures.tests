// Pictures that are given a height.

import wildfire {
  Compass, Ground, Language, NamedWinds, Refusal, Terrain, TooShort, Wind, compare, draw_comparison,
  draw_story, illustrate,
}
import ./meadow { holds, ignitions, place }
import ./svg { Picture }

fn meadow_at(hour: Int, height: Int?) -> Picture {
  svg.parse(draw_comparison(meadow.compared(), hour, :english, height))
}

test "spare room is left white at the foot, and nothing else changes" {
  today = draw_comparison(meadow.compared(), 3, :english)
  expect svg.parse(today).size() == (360.0, 407.5)
  height = each(408, 500, Int.max_value())
  expect draw_comparison(meadow.compared(), 3, :english, height)
    == today.replace("407.5", "{height}")

  picture = meadow_at(3, height)
  expect picture.size() == (360.0, F64(height))
  expect picture.named("rect")[0].get("height") == "{height}"
  expect picture.map_position() == (10.0, 112.0, 127.5 / 9.0)
  expect picture.rows(24, 9, ".12=#") == meadow.rows_at_hour_3
}

test "the map is as far down at hour 0, which still has no wind" {
  expect meadow_at(0, none).map_position().1 == 32.0
  expect meadow_at(each(0..=3), 500).map_position().1 == 112.0
  expect meadow_at(0, 500).elements.all(element => element.get("data-part") != "wind")
}

test "no wind takes more room than the last, however calm that is" {
  gale = Wind { from: each(Compass.all), kmh: 255 }
  story = illustrate(meadow.land(), [], [gale, Wind { from: :n, kmh: 0 }])
  picture = svg.parse(draw_story(meadow.land(), story, 1, each(Language.all), height: 500))
  expect picture.in_part("wind", "text").size == 1 and picture.map_position().1 == 54.0
}

test "with no winds at all, no room is kept for them" {
  still = NamedWinds { name: "Still", winds: [] }
  compared = compare(meadow.land(), ignitions, still, still)
  expect svg.parse(draw_comparison(compared, 0, :english, 500)).map_position().1 == 32.0
}

test "the legend and then the scale bar are left out from the bottom up, but never the label" {
  (height, entries, bars) = each(
    (400, 5, 1),
    (399, 4, 1),
    (382, 4, 1),
    (381, 3, 1),
    (328, 1, 1),
    (327, 0, 1),
    (306, 0, 1),
    (305, 0, 0),
    (288, 0, 0),
  )

  (picture, whole) = (meadow_at(3, height), meadow_at(3, none))
  expect picture.map_position() == (20.0, 112.0, 120.0 / 9.0)
  expect picture.words("legend") == whole.words("legend")[..entries]
  expect picture.swatches() == whole.swatches()[..entries]
  expect picture.words("scale").size == bars and picture.in_part("scale", "rect").size == bars
  expect picture.words("label") == [meadow.label]
  expect picture.named("desc")[0].text == whole.named("desc")[0].text
  expect picture.size() == (360.0, F64(height)) and picture.unreadable_line() is none
}

test "an entry of two lines goes whole, and so do the shorter ones below it" {
  long = NamedWinds { ..holds, name: "The wind turns to the north-northwest" }
  compared = compare(meadow.land(), ignitions, holds, long)
  (height, entries) = each((382, 3), (381, 2))
  picture = svg.parse(draw_comparison(compared, 3, :english, height))
  expect picture.words("legend")
    == svg.parse(draw_comparison(compared, 3, :english)).words("legend")[..entries]
}

test "listed names are left out next, and then rows of numbers with their leading lines" {
  compared = meadow.compared(List.filled_by(20, i => place("Shed {i}", (12, 4), (12, 4))))
  (height, numbers, names) =
    each((712, 20, 20), (711, 20, 19), (352, 20, 0), (351, 18, 0), (334, 18, 0), (333, 2, 0))
  picture = svg.parse(draw_comparison(compared, 3, :english, height))
  expect picture.words("key") == List.filled_by(names, i => "{i + 1}Shed {i}")
  expect picture.words("tag") == List.filled_by(numbers, i => "{i + 1}")
  expect picture.in_part("leader", "path").size == numbers - 2
  expect picture.words("scale") == [] and picture.words("label") == [meadow.label]
  expect picture.unreadable_line() is none
}

test "a height with no room is refused at every hour, with the least that would do" {
  (height, hour) = (each(287, 100, 0, -5, Int.min_value()), each(0..=3))
  compared = meadow.compared()
  expect draw_comparison(compared, hour, :english, height) fails :too_short(short)
    and short == TooShort { height, least: 288 }
  expect meadow_at(hour, 288).size() == (360.0, 288.0)
}

test "a story's picture is refused a height too, but a bad hour is reported first" {
  story = meadow.compared().first
  expect draw_story(meadow.land(), story, 3, :english, height: 100) fails :too_short(TooShort {
    height: 100,
    least: 230,
  })

  expect draw_story(meadow.land(), story, 4, :english, height: 100) fails :no_such_hour(_)
  expect draw_comparison(meadow.compared(), 4, :english, 100) fails :no_such_hour(_)
}

test "a story's picture checks its hour, its terrain, its places and then its height" {
  (land, story) = (meadow.land(), meadow.compared().first)
  uncut = Terrain(24, 9, 100, _ => Ground { cover: :fuel(meadow.grass) })
  camp = [place("Camp", (20, 4), (24, 6))]
  expect draw_story(uncut, story, 4, :english, camp, 100) fails :no_such_hour(_)
  expect draw_story(uncut, story, 3, :english, camp, 100) fails :not_the_storys_terrain
  expect draw_story(land, story, 3, :english, camp, 100) fails :place_off_the_grid(refused)
    and refused == camp[0]
  expect draw_story(land, story, 3, :english, [], 100) fails :too_short(TooShort { least: 230, .. })
}

expect "{Refusal.too_short(TooShort { height: 100, least: 288 })}"
  == "a height of 100 is too short, since the picture needs 288 pixels"
