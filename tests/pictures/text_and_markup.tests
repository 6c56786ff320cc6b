// Any name stays plain, readable text, and a picture is safe to put in a page.

import wildfire { Language, NamedWinds, Place, Spot, Wind, compare, draw_comparison, draw_story }
import ../meadow { holds, ignitions, place, turns }
import ../stories { Story }
import ./svg

test "any name is plain text" (start: Text) {
  name = "{start}</text><script>&amp;]]>"
  drawable = name.chars
    .map(c => match c {
      '\t' | '\n' | '\r' => "{c}"
      '\u{0}'..='\u{1f}' | '\u{fffe}' | '\u{ffff}' => "\u{fffd}"
      '\u{85}' | '\u{2028}' | '\u{2029}' => " "
      else => "{c}"
    })
    .join("")

  places = [place(name, (1, 1), (2, 2))]
  compared = compare(meadow.land(), ignitions, NamedWinds { ..holds, name }, turns, places)
  picture = svg.parse(draw_comparison(compared, 3, :english))
  expect picture.words("key") == ["1{drawable}"]
  expect picture.words("wind")[0] == "{drawable}Wind from W, 20 km/h"
  expect picture.words("legend")[1] == "Only in: {drawable}10 ha"
  expect picture.named("script").is_empty()
}

test "text is inside the picture and readable, whatever the grid's shape and the names" {
  set_time_limit(120s)
  (width, height) = each((1, 1), (400, 3), (3, 400), (30, 30))
  name = each("", "Œuf d’été", "W".repeat(90), "@ mm ".repeat(30), "ᐃᖃᓗᐃᑦ 山火事 🔥 ﷽".repeat(9))
  language = each(Language.all)
  land = meadow.level_ground(width, height, 1000)
  named = NamedWinds { name, winds: [Wind { from: :wnw, kmh: 255 }] }
  scattered = Story { land, ignitions: [], winds: [] }.any_places(1, each(0, 1, 12))
  places = scattered.map(scatter => Place { ..scatter, name })
  compared = compare(land, [Spot { x: 0, y: 0 }], named, named, places)
  for drawn in [
    draw_comparison(compared, 1, language),
    draw_story(land, compared.first, 1, language, places),
  ] {
    picture = svg.parse(drawn)
    expect picture.unreadable_line() is none
    expect picture.words("tag").size == places.size and picture.outlines().size == places.size

    (left, top, cell) = picture.map_position()
    expect left >= 0.0 and left + cell * F64(width) <= 360.0
    expect top + cell * F64(height) <= picture.in_part("scale", "rect")[0].number("y")
  }
}

test "a picture has nothing that reaches outside it, or could clash with another" {
  places = [place("Camp", (20, 4), (22, 6))]
  compared = meadow.compared(places)
  drawn = each(
    draw_comparison(compared, 3, :english),
    draw_story(meadow.land(), compared.first, 3, :english, places),
  )
  expect not drawn.contains("url(") and not drawn.contains("href")
  for element in svg.parse(drawn).elements {
    expect element.name is "svg" | "title" | "desc" | "g" | "rect" | "path" | "text"
    expect ["id", "class", "style"].all(name => not element.attributes.has(name))
  }
}
