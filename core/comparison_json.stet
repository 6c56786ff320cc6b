// Writes a comparison as JSON for a page's scripts.

import json
import ./compared_frame { ComparedFrame, Totals }
import ./comparison { Comparison }
import ./illustration { Illustration }
import ./place { PlaceReport }
import ./shared_json { add_grid, labeled }
import ./story_json
import ./terrain { Spot }

pub fn to_json(compared: Comparison) -> Text {
  var out = labeled(compared.label)
  add_grid(edit out, compared.first)
  out.add(",\"first\":")
  add_story(edit out, compared.first_name, compared.first)
  out.add(",\"second\":")
  add_story(edit out, compared.second_name, compared.second)

  out.add(",\"frames\":[")
  for hour in 0..=compared.hours {
    if hour > 0 { out.add(",") }
    add_frame(edit out, compared.frame_at(hour))
  }

  out.add("],\"places\":[{compared.places.map(report_json).join(",")}]}")
  out
}

// A name has no bare <, so that it can't close a script element that holds the JSON.
fn name_json(name: Str) -> Text { json.quote(name).replace("<", "\\u003c") }

fn add_story(edit out: Text, name: Str, story: Illustration) {
  winds = story.winds.map(wind => "\{\"from\":\"{wind.from.name}\",\"kmh\":{wind.kmh}}")
  out.add("{labeled(story.label)},\"name\":{name_json(name)},\"winds\":[{winds.join(",")}],")
  out.add("\"story\":")
  out.add(story_json.to_json(story))
  out.add("}")
}

fn add_frame(edit out: Text, frame: ComparedFrame) {
  out.add("{labeled(frame.label)},\"hour\":{frame.hour},\"counts\":{totals_json(frame.counts)},")
  out.add("\"square_meters\":{totals_json(frame.square_meters)},\"rows\":[")
  for y, row in frame.rows() {
    out.add(if y == 0 { "\"{row}\"" } else { ",\"{row}\"" })
  }

  out.add("]}")
}

fn totals_json(totals: Totals) -> Text {
  "\{\"neither\":{totals.neither},\"both\":{totals.both},"
    + "\"first_only\":{totals.first_only},\"second_only\":{totals.second_only}}"
}

fn report_json(report: PlaceReport) -> Text {
  "{labeled(report.label)},\"name\":{name_json(report.place.name)},"
    + "\"from\":{spot_json(report.place.from)},\"to\":{spot_json(report.place.to)},"
    + "\"seconds\":\{\"in_first\":{seconds_json(report.in_first)},"
    + "\"in_second\":{seconds_json(report.in_second)},"
    + "\"sooner_by\":{seconds_json(report.sooner_by())}}}"
}

fn spot_json(spot: Spot) -> Text { "\{\"x\":{spot.x},\"y\":{spot.y}}" }

fn seconds_json(time: Duration?) -> Text {
  if time is some(known) { "{known.seconds()}" } else { "null" }
}
