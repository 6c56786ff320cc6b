// Pictures that are given a height: the room that's spare, what's left out, and maps that shrink.

import random
import wildfire {
  Compass, Language, NamedWinds, Place, Refusal, Terrain, TooShort, Wind, compare, draw_comparison,
  draw_story, illustrate,
}
import ../meadow { holds, ignitions, level_ground, place, turns }
import ../square
import ../stories { any_story }
import ./series { Series, any_series }
import ./svg { Picture }

fn meadow_at(hour: Int, height: Int?) -> Picture {
  svg.parse(draw_comparison(meadow.compared(), hour, :english, height))
}

test "spare room is left white at the foot, and nothing else changes" {
  no_height = draw_comparison(meadow.compared(), 3, :english)
  expect svg.parse(no_height).size() == (360.0, 407.5)
  height = each(408, 500, Int.max_value())
  expect draw_comparison(meadow.compared(), 3, :english, height)
    == no_height.replace("407.5", "{height}")

  picture = meadow_at(3, height)
  expect picture.size() == (360.0, F64(height))
  expect picture.named("rect")[0].get("height") == "{height}"
  expect picture.map_position() == (10.0, 112.0, 127.5 / 9.0)
  expect picture.rows(24, 9, :comparison) == meadow.rows_at_hour_3
}

test "the map is as far down at hour 0, which still has no wind" {
  expect meadow_at(0, none).map_position().1 == 32.0
  expect meadow_at(each(0..=3), 500).map_position().1 == 112.0
  expect meadow_at(0, 500).elements.all(element => element.get("data-part") != "wind")
}

test "no wind takes more room than the last, however calm that is" {
  gale = Wind { from: each(Compass.all), kmh: 255 }
  story = illustrate(meadow.land(), [], [gale, Wind { from: :n, kmh: 0 }])
  picture = svg.parse(draw_story(meadow.land(), story, 1, each(Language.all), height: 500))
  expect picture.in_part("wind", "text").size == 1 and picture.map_position().1 == 54.0
}

test "with no winds at all, no room is kept for them" {
  still = NamedWinds { name: "Still", winds: [] }
  compared = compare(meadow.land(), ignitions, still, still)
  expect svg.parse(draw_comparison(compared, 0, :english, 500)).map_position().1 == 32.0
}

test "the legend and then the scale bar are left out from the bottom up, but never the label" {
  (height, entries, bars) = each(
    (400, 5, 1),
    (399, 4, 1),
    (382, 4, 1),
    (381, 3, 1),
    (328, 1, 1),
    (327, 0, 1),
    (306, 0, 1),
    (305, 0, 0),
    (288, 0, 0),
  )

  (picture, whole) = (meadow_at(3, height), meadow_at(3, none))
  expect picture.map_position() == (20.0, 112.0, 120.0 / 9.0)
  expect picture.words("legend") == whole.words("legend")[..entries]
  expect picture.swatches() == whole.swatches()[..entries]
  expect picture.words("scale").size == bars and picture.in_part("scale", "rect").size == bars
  expect picture.words("label") == [meadow.label]
  expect picture.named("desc")[0].text == whole.named("desc")[0].text
  expect picture.size() == (360.0, F64(height)) and picture.unreadable_line() is none
}

test "an entry of two lines goes whole, and so do the shorter ones below it" {
  long = NamedWinds { ..holds, name: "The wind turns to the north-northwest" }
  compared = compare(meadow.land(), ignitions, holds, long)
  (height, entries) = each((382, 3), (381, 2))
  picture = svg.parse(draw_comparison(compared, 3, :english, height))
  expect picture.words("legend")
    == svg.parse(draw_comparison(compared, 3, :english)).words("legend")[..entries]
}

test "listed names are left out next, and then rows of numbers with their leading lines" {
  compared = meadow.compared(List.filled_by(20, i => place("Shed {i}", (12, 4), (12, 4))))
  (height, numbers, names) =
    each((712, 20, 20), (711, 20, 19), (352, 20, 0), (351, 18, 0), (334, 18, 0), (333, 2, 0))
  picture = svg.parse(draw_comparison(compared, 3, :english, height))
  expect picture.words("key") == List.filled_by(names, i => "{i + 1}Shed {i}")
  expect picture.words("tag") == List.filled_by(numbers, i => "{i + 1}")
  expect picture.in_part("leader", "path").size == numbers - 2
  expect picture.words("scale") == [] and picture.words("label") == [meadow.label]
  expect picture.unreadable_line() is none
}

test "the map shrinks and its scale bar follows, but the text doesn't" {
  compared = square.compared()
  no_height = svg.parse(draw_comparison(compared, 3, :english))
  expect no_height.size() == (360.0, 620.0) and no_height.map_position() == (10.0, 112.0, 3.4)

  picture = svg.parse(draw_comparison(compared, 3, :english, 480))
  expect picture.size() == (360.0, 480.0) and picture.map_position() == (80.0, 112.0, 2.0)
  expect picture.words("scale") == ["5 km"]
  expect picture.in_part("scale", "rect")[0].number("width") == 100.0
  expect picture.named("text").all(line => line.number("font-size") == 13.0)
  expect picture.words("legend") == no_height.words("legend") and picture.unreadable_line() is none

  cells = picture.rows(100, 100, :comparison).join("")
  expect [".", "=", "1", "2"].map(mark => cells.count(mark)) == [9844, 86, 29, 41]
}

test "a place follows a story's map" {
  story = square.compared().second
  farm = [place("Ferme", (60, 70), (69, 79))]
  expect svg.parse(draw_story(square.land(), story, 3, :french, farm)).size() == (360.0, 590.0)

  picture = svg.parse(draw_story(square.land(), story, 3, :french, farm, 450))
  (left, top, cell) = picture.map_position()
  expect picture.size() == (360.0, 450.0) and cell == 2.0
  outline = picture.in_part("outlines", "rect")[1]
  expect ["x", "y", "width", "height"].map(side => outline.number(side))
    == [left + 120.0, top + 140.0, 20.0, 20.0]
  expect picture.words("tag") == ["Ferme"] and picture.unreadable_line() is none
}

test "every hour's map leaves room for the tallest legend" {
  long = NamedWinds { ..turns, name: "The wind turns to the north" }
  compared = square.compared_on(square.land(30), second: long)
  (hour, own_height) = each((0, 540.0), (1, 620.0), (2, 620.0), (3, 638.0))
  no_height = svg.parse(draw_comparison(compared, hour, :english))
  expect no_height.size() == (360.0, own_height)

  picture = svg.parse(draw_comparison(compared, hour, :english, 500))
  expect picture.size() == (360.0, 500.0) and picture.map_position() == (79.0, 112.0, 2.02)
  expect picture.words("legend") == no_height.words("legend") and picture.unreadable_line() is none
}

test "a picture that's given the height that it has already doesn't change" {
  (width, height) = each((100, 100), (7, 7), (3, 400), (34, 11), (17, 3), (1, 1))
  compared = square.compared_on(level_ground(width, height))
  no_height = draw_comparison(compared, 3, :english)
  expect draw_comparison(compared, 3, :english, svg.parse(no_height).size().1.to_int()) == no_height
}

test "a map that's under 120 tall keeps its size" {
  compared = square.compared_on(level_ground(34, 5))
  expect svg.parse(draw_comparison(compared, 3, :english, each(218, 329, 900))).map_position()
    == (10.0, 112.0, 10.0)
  expect draw_comparison(compared, 3, :english, 217) fails :too_short(TooShort { least: 218, .. })
}

test "when a smaller map has no room for the names, it shrinks again for their list" {
  camps = List.filled_by(4, i => place("Camp {i}", (20 + 20 * i, 50), (20 + 20 * i, 50)))
  compared = square.compared(camps + [place("Lake", (50, 60), (50, 60))])
  expect svg.parse(draw_comparison(compared, 3, :english)).words("key") == []

  picture = svg.parse(draw_comparison(compared, 3, :english, 530))
  expect picture.words("key").size == 5 and picture.words("legend").size == 5
  expect picture.map_position().2 == 1.28 and picture.unreadable_line() is none
}

// The rest are for made-up stories, names and places. Each picture is judged by reading it back,
// beside the one that's given no height.

fn least_height(series: Series) -> Int {
  _ = series.with_height(0).draw(0) catch Refusal(refusal) {
    if refusal is :too_short(short) { return short.least }
  }

  panic("a height of 0 is too short")
}

fn any_name(edit rng: random.Rng, most_words: Int) -> Text {
  words = List.filled_by(rng.below(most_words + 1), _ => {
    ["to", "the", "wind", "turns", "l’été", "WWWWWWWWWWWWWWW", "山火事"][rng.below(7)]
  })

  words.join(" ")
}

// Its names may take several lines, which moves the map down and makes the legend taller.
fn any_wordy_series(edit rng: random.Rng) -> Series {
  seed = u32(rng.below(1 << 32))
  story = if rng.below(2) == 0 {
    any_story(seed)
  } else {
    stories.story_of_size(edit rng, 1 + rng.below(16), 1 + rng.below(24), rng.below(4))
  }

  first = NamedWinds { name: any_name(edit rng, 8), winds: story.winds }
  second = NamedWinds { name: any_name(edit rng, 8), winds: story.turned_after(0).winds }
  spots = story.any_places(seed, [0, 1, 3, 6, 14][rng.below(5)])
  most_words = [1, 2, 9][rng.below(3)]
  places = spots.map(place => Place { ..place, name: any_name(edit rng, most_words) })
  any_series(edit rng, story.land, compare(story.land, story.ignitions, first, second, places))
}

fn map_height(picture: Picture, land: Terrain) -> F64 {
  (picture.map_position().2 * F64(land.height)).round_to(6)
}

// From the top down.
fn items_below_the_map(picture: Picture) -> List<Text> {
  picture.words("key") + picture.words("scale").map(_ => "scale") + picture.words("legend")
}

fn is_whole(picture: Picture) -> Bool {
  picture.words("legend").last() is some("Firebreak" | "Coupe-feu")
}

// From the label's last baseline to the foot, beyond the 13 pixels that every picture has.
fn spare_room(picture: Picture) -> F64 {
  picture.size().1 - picture.in_part("label", "text")[1].number("y") - 13.0
}

// The lowest point of any rectangle or leading line.
fn lowest_shape(picture: Picture) -> F64 {
  feet = picture.named("rect")[1..].map(rect => rect.number("y") + rect.number("height"))
  ends = picture.in_part("leader", "path").map(line => line.numbers("d")[3])
  (feet + ends).max_by(y => y) else panic("a map has a border")
}

test "a picture is exactly as tall as it's told, nothing is cut off, and its map stays put" (
  seed: u32,
) {
  set_time_limit(120s)
  var rng = random.new(seed)
  series = any_wordy_series(edit rng)
  (land, least) = (series.land, least_height(series))
  height = least + rng.below([1, 150, 700][rng.below(3)])
  pictures = series.with_height(height).pictures()
  for hour, no_height in series.with_height(none).pictures() {
    expect series.with_height(least - 1).draw(hour) fails :too_short(short) and short.least == least

    picture = pictures[hour]
    expect picture.size() == (360.0, F64(height))
    expect picture.unreadable_line() is none and spare_room(picture) >= 0.0
    expect lowest_shape(picture) <= picture.in_part("label", "text")[0].number("y") - 13.0
    expect picture.map_position() == pictures[0].map_position()

    expect picture.cells(land.width, land.height) == no_height.cells(land.width, land.height)
    expect picture.words("label") == [meadow.label]
    for part in ["hour", "wind"] { expect picture.words(part) == no_height.words(part) }
    for name in ["title", "desc"] {
      expect picture.named(name)[0].text == no_height.named(name)[0].text
    }
  }
}

test "a map shrinks only as far as it must, and items go only then, from the bottom up" (
  seed: u32,
) {
  set_time_limit(120s)
  var rng = random.new(seed)
  series = any_wordy_series(edit rng)
  height = least_height(series) + rng.below(500)
  pictures = series.with_height(height).pictures()
  with_no_height = series.with_height(none).pictures()
  fitted = map_height(pictures[0], series.land)
  full = map_height(with_no_height[0], series.land)
  expect min(full, 120.0) <= fitted <= full

  // Given a height, hour 0 keeps room for the winds too.
  lowest_top = with_no_height[with_no_height.size - 1].map_position().1
  if with_no_height.all(it => it.size().1 - it.map_position().1 + lowest_top <= F64(height)) {
    expect fitted == full
  }

  if not pictures.all(is_whole) { expect fitted == min(full, 120.0) }
  if fitted < full and series.compared.places.is_empty() and pictures.all(is_whole) {
    expect pictures.any(picture => spare_room(picture) == 0.0)
  }

  for hour, picture in pictures {
    names = series.places().map(it => it.name)
    is_named = picture.words("tag") == names
    keys = List.filled_by(if is_named { 0 } else { names.size }, i => "{i + 1}{names[i]}")
    kept = items_below_the_map(picture)
    expect kept == (keys + ["scale"] + with_no_height[hour].words("legend")).first_items(kept.size)
  }
}
