// Prints a web page that explains why a wind shift matters, by burning one valley twice.

import markup
import wildfire {
  Comparison, Compass, Fuel, Ground, Illustration, NamedWinds, Place, Spot, Terrain, Wind, compare,
  draw_comparison, draw_story,
}

// These rates are made up, like the valley.
const spruce = Fuel { calm_rate: 45, wind_gain: 26 }
const aspen = Fuel { calm_rate: 30, wind_gain: 9 }
const grass = Fuel { calm_rate: 70, wind_gain: 36, burn_minutes: 60 }

const start = Spot { x: 20, y: 44 }
const village = Place { name: "Village", from: Spot { x: 58, y: 83 }, to: Spot { x: 67, y: 89 } }
const hours = 8
const shift_hour = 5

fn ground_at(spot: Spot) -> Ground {
  (x, y) = (F64(spot.x), F64(spot.y))
  ripple = (x / 9.0 + 2.0 * (y / 13.0).sin()).sin() + (y / 7.0 + 1.5 * (x / 17.0).cos()).cos()
  is_lake = ((x - 34.0) / 15.0).powi(2) + ((y - 92.0) / 8.0).powi(2) + 0.25 * ripple < 1.0
  fuel = if ripple > 1.15 { aspen } else if y + 4.0 * ripple > 84.0 { grass } else { spruce }
  hills_cm = 1500.0 * ((x / 19.0).sin() + (y / 15.0).cos())
  Ground {
    cover: if is_lake { :firebreak } else { :fuel(fuel) },
    elevation_cm: i32(hills_cm.to_int(-3000, 3000) else panic("the hills are 30 meters at most")),
  }
}

fn open_valley() -> Terrain { Terrain(140, 124, 40, ground_at) }

// Crews have cut a line ahead of the fire, which is right for a west wind.
const crews_line = [Spot { x: 84, y: 4 }, Spot { x: 118, y: 44 }, Spot { x: 84, y: 84 }]

fn valley() -> Terrain {
  var land = open_valley()
  for i in 1..crews_line.size { land.cut_firebreak(crews_line[i - 1], crews_line[i]) }
  land
}

// A west wind, which comes from `later` once `shift_hour` hours have passed.
fn winds(name: Str, later: Compass) -> NamedWinds {
  NamedWinds {
    name,
    winds: List.filled_by(hours, hour => Wind {
      from: if hour < shift_hour { :w } else { later },
      kmh: 25,
    }),
  }
}

fn compare_winds(land: Terrain) -> Comparison {
  compare(land, [start], winds("The wind holds", :w), winds("The wind turns", :n), [village])
}

fn outcome(story: Illustration, at_village: Duration?) -> Text {
  size = "{story.burned_areas()[hours].hectares().to_fixed(0)} hectares burn"
  arrival = at_village else return "{size}, and the fire doesn't reach the village."
  minutes = arrival.seconds() / 60
  "{size}, and the fire reaches the village after {minutes / 60} h {minutes % 60} min."
}

// The package escapes all of a picture's words, so it can go in a page as it is.
fn figure(svg: Str) -> Html {
  "<figure style='margin: 0; flex: 1 1 360px; max-width: 560px'>{markup.any_html(svg)}</figure>"
}

fn page() -> Html {
  land = valley()
  compared = compare_winds(land)
  last = compared.frame(hours).square_meters
  hours_apart = List.filled_by(
    hours - shift_hour,
    i => figure(draw_comparison(compared, shift_hour + i, :english)),
  )

  var pairs = List<Html>()
  for hour in shift_hour + 1..=hours {
    steady = figure(draw_story(land, compared.first, hour, :english, [village]))
    shifted = figure(draw_story(land, compared.second, hour, :english, [village]))
    pairs.push("<div style='display: flex; flex-wrap: wrap; gap: 1em'>{steady}{shifted}</div>")
  }

  """
    <!doctype html><html lang="en"><meta charset="utf-8"><meta name="viewport" content="width=device-width">
    <title>Why a wind shift matters</title>
    <body style="font: 16px/1.4 system-ui; max-width: 72em; margin: 2em auto; padding: 0 1em">
    <h1>Why a wind shift matters</h1>
    <p><b>{compared.label}</b></p>
    <p>Here is one fire, twice. Crews have cut a line that holds it in a west wind. If the wind turns
    to the north after {shift_hour} hours, the fire takes {(F64(last.second_only) / 10_000.0).to_fixed(0)}
    hectares that it would have spared.</p>
    {figure(draw_comparison(compared, hours, :english))}
    <p><b>{compared.first_name}:</b> {outcome(compared.first, compared.places[0].in_first)}</p>
    <p><b>{compared.second_name}:</b> {outcome(compared.second, compared.places[0].in_second)}</p>
    <h2>How the two drew apart</h2>
    <div style="display: flex; flex-wrap: wrap; gap: 1em">{hours_apart}</div>
    <h2>Where the flames are</h2>
    <p>A steady wind stretches a fire into a long shape, with a small, fast head and slow sides.
    When the wind turns, one whole side becomes the head. Each hour is shown with the wind holding,
    and then with it turning.</p>
    {pairs}
    </body></html>
    """
}

fn main() { Console.print(page().text()) }
