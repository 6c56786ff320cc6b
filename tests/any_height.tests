// The rules on heights, for made-up stories, names and places. Each picture is judged by reading it
// back, beside the one that's given no height.

import random
import wildfire {
  Comparison, Language, NamedWinds, Place, Refusal, Terrain, compare, draw_comparison, draw_story,
}
import ./meadow
import ./stories { any_story }
import ./svg { Picture }

// The pictures of a comparison, or of its second story.
data Series { land: Terrain, compared: Comparison, is_story: Bool, language: Language }

fn Series.draw(self, hour: Int, height: Int?) -> Text {
  if not @is_story { return draw_comparison(@compared, hour, @language, height) }
  places = @compared.places.map(report => report.place)
  draw_story(@land, @compared.second, hour, @language, places, height)
}

fn Series.pictures(self, height: Int?) -> List<Picture> {
  List.filled_by(@compared.hours + 1, hour => svg.parse(@draw(hour, height)))
}

fn Series.least_height(self) -> Int {
  _ = @draw(0, 0) catch Refusal(refusal) {
    if refusal is :too_short(short) { return short.least }
  }

  panic("a height of 0 is too short")
}

fn any_name(edit rng: random.Rng, most_words: Int) -> Text {
  words = List.filled_by(rng.below(most_words + 1), _ => {
    ["to", "the", "wind", "turns", "l’été", "WWWWWWWWWWWWWWW", "山火事"][rng.below(7)]
  })

  words.join(" ")
}

fn any_series(edit rng: random.Rng) -> Series {
  seed = u32(rng.below(1 << 32))
  story = if rng.below(2) == 0 {
    any_story(seed)
  } else {
    stories.story_of_size(edit rng, 1 + rng.below(16), 1 + rng.below(24), rng.below(4))
  }

  first = NamedWinds { name: any_name(edit rng, 8), winds: story.winds }
  second = NamedWinds { name: any_name(edit rng, 8), winds: story.turned_after(0).winds }
  spots = story.any_places(seed, [0, 1, 3, 6, 14][rng.below(5)])
  most_words = [1, 2, 9][rng.below(3)]
  places = spots.map(place => Place { ..place, name: any_name(edit rng, most_words) })
  Series {
    land: story.land,
    compared: compare(story.land, story.ignitions, first, second, places),
    is_story: rng.below(2) == 0,
    language: Language.all[rng.below(2)],
  }
}

fn map_height(picture: Picture, land: Terrain) -> F64 {
  (picture.map_position().2 * F64(land.height)).round_to(6)
}

// From the top down.
fn items_below_the_map(picture: Picture) -> List<Text> {
  picture.words("key") + picture.words("scale").map(_ => "scale") + picture.words("legend")
}

fn is_whole(picture: Picture) -> Bool {
  picture.words("legend").last() is some("Firebreak" | "Coupe-feu")
}

// From the label's last baseline to the foot, beyond the 13 pixels that every picture has.
fn spare_room(picture: Picture) -> F64 {
  picture.size().1 - picture.in_part("label", "text")[1].number("y") - 13.0
}

// The lowest point of any rectangle or leading line.
fn lowest_shape(picture: Picture) -> F64 {
  feet = picture.named("rect")[1..].map(rect => rect.number("y") + rect.number("height"))
  ends = picture.in_part("leader", "path").map(line => line.numbers("d")[3])
  (feet + ends).max_by(y => y) else panic("a map has a border")
}

test "a picture is exactly as tall as it's told, nothing is cut off, and its map stays put" (
  seed: u32,
) {
  set_time_limit(120s)
  var rng = random.new(seed)
  series = any_series(edit rng)
  (land, least) = (series.land, series.least_height())
  height = least + rng.below([1, 150, 700][rng.below(3)])
  pictures = series.pictures(height)
  for hour, today in series.pictures(none) {
    expect series.draw(hour, least - 1) fails :too_short(short) and short.least == least

    picture = pictures[hour]
    expect picture.size() == (360.0, F64(height))
    expect picture.unreadable_line() is none and spare_room(picture) >= 0.0
    expect lowest_shape(picture) <= picture.in_part("label", "text")[0].number("y") - 13.0
    expect picture.map_position() == pictures[0].map_position()

    expect picture.cells(land.width, land.height) == today.cells(land.width, land.height)
    expect picture.words("label") == [meadow.label]
    for part in ["hour", "wind"] { expect picture.words(part) == today.words(part) }
    for name in ["title", "desc"] {
      expect picture.named(name)[0].text == today.named(name)[0].text
    }
  }
}

test "a map shrinks only as far as it must, and items go only then, from the bottom up" (
  seed: u32,
) {
  set_time_limit(120s)
  var rng = random.new(seed)
  series = any_series(edit rng)
  height = series.least_height() + rng.below(500)
  (pictures, todays) = (series.pictures(height), series.pictures(none))
  (fitted, full) = (map_height(pictures[0], series.land), map_height(todays[0], series.land))
  expect min(full, 120.0) <= fitted <= full

  // Given a height, hour 0 keeps room for the winds too.
  lowest_top = todays[todays.size - 1].map_position().1
  if todays.all(today => today.size().1 - today.map_position().1 + lowest_top <= F64(height)) {
    expect fitted == full
  }

  if not pictures.all(is_whole) { expect fitted == min(full, 120.0) }
  if fitted < full and series.compared.places.is_empty() and pictures.all(is_whole) {
    expect pictures.any(picture => spare_room(picture) == 0.0)
  }

  for hour, picture in pictures {
    names = series.compared.places.map(report => report.place.name)
    is_named = picture.words("tag") == names
    keys = List.filled_by(if is_named { 0 } else { names.size }, i => "{i + 1}{names[i]}")
    kept = items_below_the_map(picture)
    expect kept == (keys + ["scale"] + todays[hour].words("legend")).first_items(kept.size)
  }
}
