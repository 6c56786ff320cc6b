// A comparison as JSON.

import json
import wildfire { NamedWinds, compare, comparison_to_json }
import ./meadow { holds, ignitions, place, turns }
import ./plain_json
import ./stories { any_story }

test "the meadow's JSON has its winds, cells, counts, areas and places" {
  places = [place("East", (12, 1), (11, 2)), place("South", (3, 8), (5, 8))]
  written = comparison_to_json(meadow.compared(places)).replace("\"{meadow.label}\"", "L")
  expect written.starts_with(
    `{"label":L,"width":24,"height":9,"cell_meters":100,"burnable":207,"first":{"label":L,"name":"Holds",`
  )

  expect written.contains(`{"from":"w","kmh":20},{"from":"n","kmh":20}],"story":{"label":L,`)
  expect written.ends_with(
    [
      `{"label":L,"hour":3,"counts":{"neither":102,"both":71,"first_only":10,"second_only":24},`,
      `"square_meters":{"neither":1020000,"both":710000,"first_only":100000,"second_only":240000},`,
      "\"rows\":{json.encode(meadow.rows_at_hour_3)}}],\"places\":[",
      `{"label":L,"name":"East","from":{"x":12,"y":1},"to":{"x":11,"y":2},`,
      `"seconds":{"in_first":7277,"in_second":7412,"sooner_by":-135}},`,
      `{"label":L,"name":"South","from":{"x":3,"y":8},"to":{"x":5,"y":8},`,
      `"seconds":{"in_first":null,"in_second":8548,"sooner_by":null}}]}`,
    ].join("")
  )
}

test "any comparison is written as the standard encoder would" (seed: u32) {
  story = any_story(seed)
  compared = story.compared_with(story.turned_after(0), story.any_places(seed, Int(seed % 4)))
  expect comparison_to_json(compared) == plain_json.comparison_to_json(compared)
}

test "any name reads back, and can't close a script element" (start: Text) {
  name = "{start}</script>\"\\"
  named = NamedWinds { ..turns, name }
  places = [place(name, (0, 0), (0, 0))]
  written = comparison_to_json(compare(meadow.land(), ignitions, holds, named, places))
  expect not written.has('<')
  parsed = json.parse(written)
  expect parsed.at("second").at("name").text() == name
  expect parsed.at("places").item(0).at("name").text() == name
}
