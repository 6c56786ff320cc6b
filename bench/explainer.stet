// Times the making of a wind-shift explainer, as a caller would write it.
//
//     explainer ROUNDS
//
// It prints a sample of the answers, so that two builds can be compared, and logs the times.

import wildfire { illustrate, to_json }
import ../tests/explainer
import ./stopwatch { Stopwatch }

fn main() -> u8 {
  rounds = Env.args().get(0)?.to_int() else 0
  if rounds < 1 {
    Log.line("usage: explainer ROUNDS")
    return 2
  }

  var watch = Stopwatch { last: Clock.monotonic() }
  for round in 0..rounds {
    land = explainer.landscape()
    watch.lap("terrain")
    for shift_hour in explainer.shift_hours {
      story = illustrate(land, explainer.ignitions, explainer.winds(shift_hour))
      watch.lap("illustrate")
      frames = story.frames()
      burning = frames.sum(frame => frame.counts.burning)
      watch.lap("frames")
      latest = story.arrivals.seconds.sum(second => Int(second else 0))
      watch.lap("arrivals")
      hectares = story.burned_areas()[story.hours].hectares()
      watch.lap("areas")
      json = to_json(story)
      watch.lap("json")
      if round == 0 {
        Console.print("{hectares} ha, {burning} burning, {latest} s, {json.size} bytes of JSON")
      }
    }
  }

  watch.log(rounds)
  0
}
