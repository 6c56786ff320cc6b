// Prints a web page that explains why a wind shift matters, by burning one valley twice.

import markup
import wildfire { Compass, Fuel, Ground, Illustration, Spot, Terrain, Wind, illustrate }
import ./picture

// These rates are made up, like the valley.
const spruce = Fuel { calm_rate: 45, wind_gain: 26 }
const aspen = Fuel { calm_rate: 30, wind_gain: 9 }
const grass = Fuel { calm_rate: 70, wind_gain: 36, burn_minutes: 60 }

const start = Spot { x: 14, y: 24 }
const village = Spot { x: 68, y: 76 }
const hours = 8
const shift_hour = 5

fn ground_at(spot: Spot) -> Ground {
  (x, y) = (F64(spot.x), F64(spot.y))
  ripple = (x / 9.0 + 2.0 * (y / 13.0).sin()).sin() + (y / 7.0 + 1.5 * (x / 17.0).cos()).cos()
  is_lake = ((x - 34.0) / 15.0).powi(2) + ((y - 68.0) / 8.0).powi(2) + 0.25 * ripple < 1.0
  fuel = if ripple > 1.15 { aspen } else if y + 4.0 * ripple > 62.0 { grass } else { spruce }
  hills_cm = 1500.0 * ((x / 19.0).sin() + (y / 15.0).cos())
  Ground {
    cover: if is_lake { :firebreak } else { :fuel(fuel) },
    elevation_cm: i32(hills_cm.to_int(-3000, 3000) else panic("the hills are 30 meters at most")),
  }
}

fn valley() -> Terrain {
  var land = Terrain(150, 96, 40, ground_at)

  // Crews have cut a line ahead of the fire, which is right for a west wind.
  land.cut_firebreak(Spot { x: 104, y: 2 }, Spot { x: 120, y: 24 })
  land.cut_firebreak(Spot { x: 120, y: 24 }, Spot { x: 104, y: 50 })
  land
}

// A west wind, which comes from `later` once `shift_hour` hours have passed.
fn winds(later: Compass) -> List<Wind> {
  List.filled_by(hours, hour => Wind { from: if hour < shift_hour { :w } else { later }, kmh: 25 })
}

fn outcome(story: Illustration) -> Text {
  size = "{story.burned_areas()[hours].hectares().to_fixed(0)} hectares burn"
  arrival = story.arrivals.at(village) else return "{size}, and the fire doesn't reach the village."
  minutes = arrival.seconds() / 60
  "{size}, and the fire reaches the village after {minutes / 60} h {minutes % 60} min."
}

fn figure(land: Terrain, story: Illustration, hour: Int, wind: Wind) -> Html {
  hectares = story.burned_areas()[hour].hectares().to_fixed(0)
  """
    <figure style="margin: 0">{picture.draw(land, story.frame(hour), story.arrivals, wind, village)}
    <figcaption><b>Hour {hour}.</b> Wind from {wind.from.name.upper_ascii()} at {wind.kmh} km/h. {hectares} ha.</figcaption></figure>
    """
}

fn main() {
  land = valley()
  steady_winds = winds(:w)
  shifting_winds = winds(:n)
  steady = illustrate(land, [start], steady_winds)
  shifted = illustrate(land, [start], shifting_winds)

  var figures = List<Html>()
  for hour in 1..=hours {
    figures.push(figure(land, steady, hour, steady_winds[hour - 1]))
    figures.push(figure(land, shifted, hour, shifting_winds[hour - 1]))
  }

  page: Html = """
    <!doctype html><html lang="en"><meta charset="utf-8"><meta name="viewport" content="width=device-width">
    <title>Why a wind shift matters</title>
    <body style="font: 16px/1.4 system-ui; max-width: 70em; margin: 2em auto; padding: 0 1em">
    <h1>Why a wind shift matters</h1>
    <p><b>{steady.label}</b></p>
    <p>A steady wind stretches a fire into a long shape, with a small, fast head and slow sides.
    When the wind turns, one whole side becomes the head. The newest flames are yellow, burned ground is dark,
    firebreaks are blue, the arrow is the wind, and the white square is a village.</p>
    <div style="display: grid; grid-template-columns: 1fr 1fr; gap: 1em">
    <div><h2>The wind holds</h2><p>{outcome(steady)}</p></div>
    <div><h2>The wind turns after {shift_hour} hours</h2><p>{outcome(shifted)}</p></div>
    {figures}
    </div></body></html>
    """

  Console.print(page.text())
}
