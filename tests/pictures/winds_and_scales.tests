// What a picture says of the wind, and of its scale.

import wildfire { Compass, Ground, Language, NamedWinds, Terrain, Wind, compare, draw_comparison }
import ../meadow { holds, ignitions, west }
import ./svg { Picture }

fn wind_lines(picture: Picture) -> List<Text> {
  picture.in_part("wind", "text").map(line => line.text)
}

test "both winds are shown by name, with arrows that point where they blow" {
  picture = svg.parse(draw_comparison(meadow.compared(), 3, :french))
  expect wind_lines(picture)
    == ["Holds", "Vent de secteur O, 20 km/h", "Turns", "Vent de secteur N, 20 km/h"]
  expect picture.bearings() == [90.0, 180.0]
  expect picture.named("desc")[0].text.contains("Turns. Vent de secteur N, 20 km/h.")
}

test "the wind is that of the hour just ended, and hour 0 has none" {
  expect svg.parse(draw_comparison(meadow.compared(), 2, :english)).bearings() == [90.0, 90.0]
  expect svg.parse(draw_comparison(meadow.compared(), 0, :english)).elements
    .all(element => element.get("data-part") != "wind")
}

fn against(wind: Wind, language: Language) -> Picture {
  other = NamedWinds { name: "Other", winds: [wind, west, west] }
  svg.parse(draw_comparison(compare(meadow.land(), ignitions, holds, other), 1, language))
}

const english_points = "N NNE NE ENE E ESE SE SSE S SSW SW WSW W WNW NW NNW"
const french_points = "N NNE NE ENE E ESE SE SSE S SSO SO OSO O ONO NO NNO"

test "every compass point has its name in both languages, and its arrow" {
  i = each(0..16)
  wind = Wind { from: Compass.all[i], kmh: 7 }
  english = against(wind, :english)
  expect wind_lines(english)[3] == "Wind from {english_points.words().list()[i]}, 7 km/h"
  expect wind_lines(against(wind, :french))[3]
    == "Vent de secteur {french_points.words().list()[i]}, 7 km/h"
  expect english.bearings() == [90.0, F64((i + 8) % 16) * 22.5]
}

test "calm has no arrow" {
  calm = Wind { from: :n, kmh: 0 }
  expect wind_lines(against(calm, :english))[3] == "Calm, 0 km/h"
  expect wind_lines(against(calm, :french))[3] == "Vent calme, 0 km/h"
  expect against(calm, :english).bearings() == [90.0]
}

test "the scale bar is a round length, and as long as the cells that it stands for" {
  (width, height) = each((24, 9), (1, 1), (2, 1), (400, 3), (3, 400), (65_535, 1))
  cell_meters = each(1, 7, 100, 1000)
  land = Terrain(width, height, cell_meters, _ => Ground { cover: :firebreak })
  still = NamedWinds { name: "", winds: [] }
  picture = svg.parse(draw_comparison(compare(land, [], still, still), 0, :english))

  (number, unit) = picture.words("scale")[0].cut(' ')
  digits = number.replace(",", "")
  expect digits.trim_end_chars("0") is "1" | "2" | "5"
  meters = (digits.to_float() else 0.0) * match unit {
    "m" => 1.0
    "km" => 1000.0
    else => 0.0
  }

  length = picture.in_part("scale", "rect")[0].number("width")
  expect (length - meters / F64(cell_meters) * picture.map_position().2).abs() < 0.001
  expect 45.0 < length <= 120.0
}
