// Tries comparisons and pictures that are too large for the ordinary tests.

import wildfire {
  Fuel, Ground, NamedWinds, Place, Spot, Terrain, Wind, compare, comparison_to_json,
  draw_comparison, draw_story,
}
import ../tests/pictures/svg
import ../tests/plain_json
import ../tests/prairie

data Mismatch { what: Text }

// Every picture of a million cells is small, and those of one hour are read back.
fn check_the_prairie() {
  land = prairie.land()
  compared = compare(land, prairie.ignitions, prairie.holds, prairie.turns, prairie.places)
  if comparison_to_json(compared) != plain_json.comparison_to_json(compared) {
    fail Mismatch { what: "the plain JSON of the prairie's comparison" }
  }

  for hour in 0..=48 {
    both = draw_comparison(compared, hour, :english)
    turned = draw_story(land, compared.second, hour, :french, prairie.places)
    steady = draw_story(land, compared.first, hour, :french)
    if [both.size, turned.size, steady.size].any(size => size >= 500_000) {
      fail Mismatch { what: "pictures of under 500 KB, at hour {hour}" }
    }

    if hour == 40
        and (svg.parse(both).rows(1000, 1000, :comparison) != compared.frame(hour).rows()
          or svg.parse(turned).rows(1000, 1000, :story) != compared.second.frame(hour).rows()) {
      fail Mismatch { what: "the cells in the prairie's pictures" }
    }
  }
}

// Given a height, every hour has that height, the whole legend and the map in one position.
fn check_the_prairie_in_a_slot() {
  land = prairie.land()
  compared = compare(land, prairie.ignitions, prairie.holds, prairie.turns, prairie.places)
  positions = List.filled_by(49, hour => {
    both = svg.parse(draw_comparison(compared, hour, :english, 540))
    turned = svg.parse(draw_story(land, compared.second, hour, :french, prairie.places, 540))
    if [both, turned].any(it => it.size() != (360.0, 540.0) or it.unreadable_line() is not none)
        or (both.words("legend").size, turned.words("legend").size) != (5, 4) {
      fail Mismatch { what: "the prairie's pictures in a slot, at hour {hour}" }
    }

    (both.map_position(), turned.map_position())
  })

  if positions.any(it => it != positions[0]) { fail Mismatch { what: "maps that stay put" } }
}

// The longest stories that are allowed, which part ways at the very end. The last cell that the
// fire reaches in calm air is the 415th.
fn check_a_comparison_of_a_million_hours() {
  land = Terrain(420, 1, 1000, _ => Ground { cover: :fuel(Fuel { calm_rate: 1, wind_gain: 1000 }) })
  calm = NamedWinds { name: "Calm", winds: List.filled(1_000_000, Wind { from: :w, kmh: 0 }) }
  var gust = copy calm
  gust.winds[999_999].kmh = 29
  end = Place { name: "End", from: Spot { x: 419, y: 0 }, to: Spot { x: 419, y: 0 } }
  compared = compare(land, [Spot { x: 0, y: 0 }], calm, gust, [end])
  picture = svg.parse(draw_comparison(compared, 1_000_000, :french))
  if picture.rows(420, 1, :comparison) != ["=".repeat(415) + "22222"]
      or picture.unreadable_line() is not none
      or compared.frame(999_999).counts.second_only != 0
      or compared.places[0].in_first is not none
      or (compared.places[0].in_second else 0s) <= 1h * 999_999 {
    fail Mismatch { what: "a gust in the millionth hour" }
  }

  fitted = [0, 1_000_000].map(hour => svg.parse(draw_comparison(compared, hour, :french, 300)))
  if fitted[0].map_position() != fitted[1].map_position()
      or fitted[1].unreadable_line() is not none {
    fail Mismatch { what: "the first and the millionth hours in a slot" }
  }
}

fn main() {
  check_the_prairie()
  check_the_prairie_in_a_slot()
  check_a_comparison_of_a_million_hours()
}
