// Times a fire on a square grid.
//
//     bench SIDE HOURS          times the package
//     bench SIDE HOURS plain    also times the plain version, and compares their answers

import wildfire { Hour, Side, illustrate }
import ../tests/hills
import ../tests/plain
import ./stopwatch { Stopwatch }

fn main() -> u8 {
  args = Env.args()
  side = Side.of(args.get(0)?.to_int() else return usage()) else return usage()
  hours = Hour.of(args.get(1)?.to_int() else return usage()) else return usage()
  land = hills.terrain(side)
  starts = hills.ignitions(land)
  winds = hills.winds(hours)

  var watch = Stopwatch { last: Clock.monotonic() }
  story = illustrate(land, starts, winds)
  watch.lap("spreading")
  frames = story.frames()
  watch.lap("frames")
  reached = story.burnable - frames[hours].counts.unburned
  Console.print("{reached} of {story.burnable} cells ignited in {hours} hours")

  var is_same = true
  if args.size >= 3 {
    expected = plain.run(land, starts, winds)
    watch.lap("plain version")
    is_same = expected.matches(story)
    Console.print(if is_same { "the answers match" } else { "THE ANSWERS DIFFER" })
  }

  watch.log(rounds: 1)
  if is_same { 0 } else { 1 }
}

fn usage() -> u8 {
  Log.line("usage: bench SIDE HOURS [plain]")
  2
}
