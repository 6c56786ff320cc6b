// Places and names in pictures.

import wildfire {
  Ground, Language, NamedWinds, Place, Spot, Terrain, Wind, compare, draw_comparison, draw_story,
}
import ./meadow { holds, ignitions, place, turns }
import ./stories { Story }
import ./svg { Picture }

// The edges of each place's outline, in cells: west, north, east and south.
fn outlines(picture: Picture) -> List<List<F64>> {
  (left, top, cell) = picture.map_position()
  dark = picture.in_part("outlines", "rect").filter(rect => rect.get("stroke") != "#fff")
  dark.map(rect => {
    (x, y) = (rect.number("x") - left, rect.number("y") - top)
    edges: List<F64> = [x, y, x + rect.number("width"), y + rect.number("height")]
    edges.map(edge => (edge / cell).round_to(2))
  })
}

test "a place is outlined and named exactly, on either kind of picture" {
  name = `Rang <3> & "L'Anse"`
  places = [place(name, (5, 7), (3, 8))]
  compared = meadow.compared(places)
  drawn = each(
    draw_comparison(compared, 3, :french),
    draw_story(meadow.land(), compared.first, 3, :french, places),
  )
  picture = svg.parse(drawn)
  expect picture.words("tag") == [name] and picture.words("key") == []
  expect outlines(picture) == [[3.0, 7.0, 6.0, 9.0]]
  expect picture.words("label") == [meadow.label]
  expect picture.unreadable_line() is none
}

test "a name is just outside the map if its place is at the edge, and otherwise just above it" {
  places = [place("Shore", (3, 8), (5, 8)), place("Camp", (20, 4), (22, 6))]
  picture = svg.parse(draw_comparison(meadow.compared(places), 3, :english))
  (left, top, cell) = picture.map_position()
  spots = picture.in_part("tag", "text").map(tag => {
    (((tag.number("x") - left) / cell).floor(), ((tag.number("y") - top) / cell).floor())
  })

  expect spots == [(4.0, 10.0), (21.0, 3.0)]
}

test "when a name is too long for the map, the places are numbered and listed" {
  long = "Saint-Louis-du-Ha! Ha! et  Sainte-Madeleine-de-la-Rivière-Madeleine"
  places = [place("Camp", (20, 4), (22, 6)), place(long, (0, 0), (0, 0))]
  picture = svg.parse(draw_comparison(meadow.compared(places), 3, :english))
  expect picture.words("tag") == ["1", "2"] and picture.words("key") == ["1Camp", "2{long}"]
  expect outlines(picture) == [[20.0, 4.0, 23.0, 7.0], [0.0, 0.0, 1.0, 1.0]]
  expect picture.rows(24, 9, ".12=#") == meadow.rows_at_hour_3
}

test "a crowd of places on one spot all have their numbers, with lines that lead to them" {
  places = List.filled_by(40, i => place("Shed {i}", (12, 4), (12, 4)))
  picture = svg.parse(draw_comparison(meadow.compared(places), 3, :english))
  expect picture.words("tag") == List.filled_by(40, i => "{i + 1}")
  expect picture.words("key").size == 40 and picture.in_part("leader", "path").size >= 36
  expect picture.unreadable_line() is none
}

test "any name is plain text" (start: Text) {
  name = "{start}</text><script>&amp;]]>"
  drawable = name.chars
    .map(c => match c {
      '\t' | '\n' | '\r' => "{c}"
      '\u{0}'..='\u{1f}' | '\u{fffe}' | '\u{ffff}' => "\u{fffd}"
      '\u{85}' | '\u{2028}' | '\u{2029}' => " "
      else => "{c}"
    })
    .join("")

  places = [place(name, (1, 1), (2, 2))]
  compared = compare(meadow.land(), ignitions, NamedWinds { ..holds, name }, turns, places)
  picture = svg.parse(draw_comparison(compared, 3, :english))
  expect picture.words("key") == ["1{drawable}"]
  expect picture.words("wind")[0] == "{drawable}Wind from W, 20 km/h"
  expect picture.words("legend")[1] == "Only in: {drawable}10 ha"
  expect picture.named("script").is_empty()
}

test "text is inside the picture and readable, whatever the grid's shape and the names" {
  set_time_limit(120s)
  (width, height) = each((1, 1), (400, 3), (3, 400), (30, 30))
  name = each("", "Œuf d’été", "W".repeat(90), "@ mm ".repeat(30), "ᐃᖃᓗᐃᑦ 山火事 🔥 ﷽".repeat(9))
  language = each(Language.all)
  land = Terrain(width, height, 1000, _ => Ground { cover: :fuel(meadow.grass) })
  named = NamedWinds { name, winds: [Wind { from: :wnw, kmh: 255 }] }
  scattered = Story { land, ignitions: [], winds: [] }.any_places(1, each(0, 1, 12))
  places = scattered.map(scatter => Place { ..scatter, name })
  compared = compare(land, [Spot { x: 0, y: 0 }], named, named, places)
  for drawn in [
    draw_comparison(compared, 1, language),
    draw_story(land, compared.first, 1, language, places),
  ] {
    picture = svg.parse(drawn)
    expect picture.unreadable_line() is none
    expect picture.words("tag").size == places.size and outlines(picture).size == places.size

    (left, top, cell) = picture.map_position()
    expect left >= 0.0 and left + cell * F64(width) <= 360.0
    expect top + cell * F64(height) <= picture.in_part("scale", "rect")[0].number("y")
  }
}

test "a picture has nothing that reaches outside it, or could clash with another" {
  places = [place("Camp", (20, 4), (22, 6))]
  compared = meadow.compared(places)
  drawn = each(
    draw_comparison(compared, 3, :english),
    draw_story(meadow.land(), compared.first, 3, :english, places),
  )
  expect not drawn.contains("url(") and not drawn.contains("href")
  for element in svg.parse(drawn).elements {
    expect element.name is "svg" | "title" | "desc" | "g" | "rect" | "path" | "text"
    expect ["id", "class", "style"].all(name => not element.attributes.has(name))
  }
}

test "a story's picture refuses a place that's off the grid" {
  camp = [place("Camp", (20, 4), (24, 6))]
  expect draw_story(
    meadow.land(),
    meadow.compared().first,
    3,
    :english,
    camp,
  ) fails :place_off_the_grid(Place { name: "Camp", .. })
}
