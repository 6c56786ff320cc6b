// Maps that shrink to fit a height.

import wildfire {
  CellMeters, Comparison, Ground, NamedWinds, Place, Spot, Terrain, TooShort, compare,
  draw_comparison, draw_story,
}
import ./meadow { grass, holds, place, turns }
import ./svg

fn square(cell_meters: CellMeters = 100) -> Terrain {
  Terrain(100, 100, cell_meters, _ => Ground { cover: :fuel(grass) })
}

fn compared_on(land: Terrain, second: NamedWinds = turns, places: [Place] = []) -> Comparison {
  compare(land, [Spot { x: land.width / 2, y: land.height / 2 }], holds, second, places)
}

test "the map shrinks and its scale bar follows, but the text doesn't" {
  compared = compared_on(square())
  today = svg.parse(draw_comparison(compared, 3, :english))
  expect today.size() == (360.0, 620.0) and today.map_position() == (10.0, 112.0, 3.4)

  picture = svg.parse(draw_comparison(compared, 3, :english, 480))
  expect picture.size() == (360.0, 480.0) and picture.map_position() == (80.0, 112.0, 2.0)
  expect picture.words("scale") == ["5 km"]
  expect picture.in_part("scale", "rect")[0].number("width") == 100.0
  expect picture.named("text").all(line => line.number("font-size") == 13.0)
  expect picture.words("legend") == today.words("legend") and picture.unreadable_line() is none

  cells = picture.rows(100, 100, ".12=#").join("")
  expect [".", "=", "1", "2"].map(mark => cells.count(mark)) == [9844, 86, 29, 41]
}

test "a place follows a story's map" {
  story = compared_on(square()).second
  farm = [place("Ferme", (60, 70), (69, 79))]
  expect svg.parse(draw_story(square(), story, 3, :french, farm)).size() == (360.0, 590.0)

  picture = svg.parse(draw_story(square(), story, 3, :french, farm, 450))
  (left, top, cell) = picture.map_position()
  expect picture.size() == (360.0, 450.0) and cell == 2.0
  outline = picture.in_part("outlines", "rect")[1]
  expect ["x", "y", "width", "height"].map(side => outline.number(side))
    == [left + 120.0, top + 140.0, 20.0, 20.0]
  expect picture.words("tag") == ["Ferme"] and picture.unreadable_line() is none
}

test "every hour's map leaves room for the tallest legend" {
  compared = compared_on(square(30), NamedWinds { ..turns, name: "The wind turns to the north" })
  (hour, tall_today) = each((0, 540.0), (1, 620.0), (2, 620.0), (3, 638.0))
  today = svg.parse(draw_comparison(compared, hour, :english))
  expect today.size() == (360.0, tall_today)

  picture = svg.parse(draw_comparison(compared, hour, :english, 500))
  expect picture.size() == (360.0, 500.0) and picture.map_position() == (79.0, 112.0, 2.02)
  expect picture.words("legend") == today.words("legend") and picture.unreadable_line() is none
}

test "a picture that's given the height that it has already doesn't change" {
  (width, height) = each((100, 100), (7, 7), (3, 400), (34, 11), (17, 3), (1, 1))
  compared = compared_on(Terrain(width, height, 100, _ => Ground { cover: :fuel(grass) }))
  today = draw_comparison(compared, 3, :english)
  expect draw_comparison(compared, 3, :english, svg.parse(today).size().1.to_int()) == today
}

test "a map that's under 120 tall keeps its size" {
  compared = compared_on(Terrain(34, 5, 100, _ => Ground { cover: :fuel(grass) }))
  expect svg.parse(draw_comparison(compared, 3, :english, each(218, 329, 900))).map_position()
    == (10.0, 112.0, 10.0)
  expect draw_comparison(compared, 3, :english, 217) fails :too_short(TooShort { least: 218, .. })
}

test "when a smaller map has no room for the names, it shrinks again for their list" {
  camps = List.filled_by(4, i => place("Camp {i}", (20 + 20 * i, 50), (20 + 20 * i, 50)))
  compared = compared_on(square(), turns, camps + [place("Lake", (50, 60), (50, 60))])
  expect svg.parse(draw_comparison(compared, 3, :english)).words("key") == []

  picture = svg.parse(draw_comparison(compared, 3, :english, 530))
  expect picture.words("key").size == 5 and picture.words("legend").size == 5
  expect picture.map_position().2 == 1.28 and picture.unreadable_line() is none
}
