// Times a fire on a square grid.
//
//     bench SIDE HOURS          times the package
//     bench SIDE HOURS plain    also times the plain version, and compares their answers

import wildfire { Compass, Fuel, Ground, Spot, Terrain, Wind, illustrate }
import wildfire { Hour, Side, illustrate }
import ../tests/hills
import ../tests/plain

fn main() -> u8 {
  args = Env.args()
  side = Side.of(args.get(0)?.to_int() else return usage()) else return usage()
  hours = Hour.of(args.get(1)?.to_int() else return usage()) else return usage()
  land = hills.terrain(side)
  starts = hills.ignitions(land)
  winds = hills.winds(hours)

  began = Clock.monotonic()
  story = illustrate(land, starts, winds)
  spread = Clock.monotonic()
  frames = story.frames()
  drawn = Clock.monotonic()
  reached = story.burnable - frames[hours].counts.unburned
  Console.print("{reached} of {story.burnable} cells ignited in {hours} hours")
  Console.print("spreading: {(spread - began).ms()} ms, frames: {(drawn - spread).ms()} ms")
  if args.size < 3 { return 0 }

  expected = plain.run(land, starts, winds)
  Console.print("plain version: {(Clock.monotonic() - drawn).ms()} ms")
  is_same = expected.matches(story)
  Console.print(if is_same { "the answers match" } else { "THE ANSWERS DIFFER" })
  if is_same { 0 } else { 1 }
}

fn usage() -> u8 {
  Log.line("usage: bench SIDE HOURS [plain]")
  2
}
