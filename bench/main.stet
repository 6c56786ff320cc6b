// Times a fire on a square of rolling, patchy land, under a wind that veers every hour.
//
//     bench SIDE HOURS          times the package
//     bench SIDE HOURS plain    also times the plain version, and compares their answers

import wildfire { Compass, Fuel, Ground, Spot, Terrain, Wind, illustrate }
import ../tests/plain

const fuels = [
  Fuel { calm_rate: 300, wind_gain: 100 },
  Fuel { calm_rate: 150, wind_gain: 60 },
  Fuel { calm_rate: 60, wind_gain: 20 },
]

fn ground_at(spot: Spot) -> Ground {
  is_rock = (spot.x * 7 + spot.y * spot.y) % 41 == 0
  hills = (F64(spot.x) / 23.0).sin() + (F64(spot.y) / 31.0).cos()
  Ground {
    cover: if is_rock { :firebreak } else { :fuel(fuels[(spot.x / 37 + spot.y / 23) % 3]) },
    elevation_cm: i32((hills * 8000.0).to_int_clamped(-16_000, 16_000)),
  }
}

fn main() -> u8 {
  args = Env.args()
  side = args.get(0)?.to_int() else 1000
  hours = args.get(1)?.to_int() else 24

  // There's a start in every square of 200 cells, so that a large grid burns as fully as a small
  // one.
  land = Terrain(side, side, 30, ground_at)
  var starts = List<Spot>()
  for y in min(side / 2, 100)..side by 200 {
    for x in min(side / 2, 100)..side by 200 { starts.push(Spot { x, y }) }
  }

  starts.retain(spot => land.get(spot)?.cover != :firebreak)
  winds = List.filled_by(hours, hour => Wind { from: Compass.all[(10 + hour) % 16], kmh: 25 })

  began = Clock.monotonic()
  story = illustrate(land, starts, winds)
  spread = Clock.monotonic()
  frames = story.frames()
  drawn = Clock.monotonic()
  reached = story.burnable - frames[hours].counts.unburned
  Console.print("{reached} of {story.burnable} cells ignited in {hours} hours")
  Console.print("spreading: {(spread - began).ms()} ms, frames: {(drawn - spread).ms()} ms")
  if args.size < 3 { return 0 }

  expected = plain.run(land, starts, winds)
  Console.print("plain version: {(Clock.monotonic() - drawn).ms()} ms")
  is_same = story.arrivals.seconds == expected.arrivals
    and frames.map(frame => frame.cells) == expected.frames
    and frames.map(frame => frame.counts) == expected.counts
  Console.print(if is_same { "the answers match" } else { "THE ANSWERS DIFFER" })
  if is_same { 0 } else { 1 }
}
