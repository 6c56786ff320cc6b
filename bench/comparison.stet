// Times a comparison of a million cells for two days, beside its two stories told alone.
//
//     comparison ROUNDS

import wildfire { compare, comparison_to_json, draw_comparison, draw_story, illustrate }
import ../tests/prairie { holds, ignitions, places, turns }
import ./stopwatch { Stopwatch }

fn main() -> u8 {
  rounds = Env.args().get(0)?.to_int() else 0
  if rounds < 1 {
    Log.line("usage: comparison ROUNDS")
    return 2
  }

  land = prairie.land()
  var watch = Stopwatch { last: Clock.monotonic() }
  for round in 0..rounds {
    stories = [holds, turns].map(named => illustrate(land, ignitions, named.winds))
    watch.lap("two stories")
    burning = stories.sum(story => story.frames().sum(frame => frame.counts.burning))
    watch.lap("their frames")
    compared = compare(land, ignitions, holds, turns, places)
    watch.lap("compare")
    in_both = compared.frames().sum(frame => frame.counts.both)
    watch.lap("its frames")
    json = comparison_to_json(compared).size
    watch.lap("its JSON")
    picture = draw_comparison(compared, 48, :english).size
    watch.lap("its picture")
    story_picture = draw_story(land, compared.second, 48, :english, places).size
    watch.lap("a story's picture")
    fitted = draw_comparison(compared, 48, :english, 500).size
    watch.lap("its picture, given a height")
    fitted_story = draw_story(land, compared.second, 48, :english, places, 500).size
    watch.lap("a story's picture, given a height")
    if round == 0 {
      Console.print("{burning} burning, {in_both} in both, {json} bytes of JSON")
      Console.print("pictures of {picture} and {story_picture} bytes")
      Console.print("given a height, {fitted} and {fitted_story} bytes")
    }
  }

  watch.log(rounds)
  0
}
