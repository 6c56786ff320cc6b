// The spec's rules, proved of what `illustrate` returns for any terrain, ignitions and winds.

import ./core/heat { Neighbor }
import ./core/illustration { Illustration }
import ./core/model { Story }
import ./core/terrain { Spot, Terrain }
import ./core/wind { Wind }
import ./wildfire

// Whether a cell was burning in the second before `second`.
spec fn was_burning(land: Terrain, story: Illustration, x: Int, y: Int, second: Int) -> Bool {
  land.has_fuel_at(x, y)
    and story.arrivals.second(x, y) is some(lit)
    and lit < second <= lit + model.burn_time(land.cells[y * land.width + x], land.cell_meters)
}

// Just the caller's ignitions are alight at the start, and a firebreak never burns.
pub proof fn fire_starts_at_the_ignitions(
  land: Terrain,
  ignitions: [Spot],
  winds: [Wind],
  spot: Spot,
) {
  claim if wildfire.illustrate(land, ignitions, winds) returns story {
    (story.arrivals.second(spot.x, spot.y) == 0) == ignitions.has(spot)
      and (story.arrivals.second(spot.x, spot.y) is none or land.has_fuel_at(spot.x, spot.y))
  }

  model.fire_comes_from_a_neighbor(Story { land, ignitions, winds }, spot.x, spot.y)
}

// Any other cell ignites only beside a burning one. If that's at its corner, the two cells that
// flank the corner aren't both firebreaks.
pub proof fn fire_spreads_from_a_burning_neighbor(
  land: Terrain,
  ignitions: [Spot],
  winds: [Wind],
  x: Int,
  y: Int,
) {
  claim if wildfire.illustrate(land, ignitions, winds) returns story
      and story.arrivals.second(x, y) is some(second)
      and second > 0 {
    any near_y in y - 1..y + 2 {
      any near_x in x - 1..x + 2 {
        was_burning(land, story, near_x, near_y, second)
          and (land.has_fuel_at(near_x, y) or land.has_fuel_at(x, near_y))
      }
    }
  }

  asked = Story { land, ignitions, winds }
  model.fire_comes_from_a_neighbor(asked, x, y)
  if wildfire.illustrate(land, ignitions, winds) returns story
      and story.arrivals.second(x, y) is some(second) {
    prove every from in Neighbor.all {
      story.arrivals.second(x + from.dx, y + from.dy) == asked.arrival(x + from.dx, y + from.dy)
    }
  }
}

// Two stories have the same arrivals until their winds differ. So no later hour moves or repeats an
// arrival from an earlier one, or adds one to it.
pub proof fn later_hours_leave_arrivals_alone(
  land: Terrain,
  ignitions: [Spot],
  winds: [Wind],
  other_winds: [Wind],
  hours: Size,
  x: Int,
  y: Int,
) {
  require hours <= winds.size, hours <= other_winds.size, winds[..hours] == other_winds[..hours]
  claim if wildfire.illustrate(land, ignitions, winds) returns story
      and wildfire.illustrate(land, ignitions, other_winds) returns other {
    if story.arrivals.second(x, y) is some(second) and second <= hours * 3600 {
      other.arrivals.second(x, y) == second
    }
  }

  (a, b) = (Story { land, ignitions, winds }, Story { land, ignitions, winds: other_winds })
  model.later_winds_change_nothing(a, b, hours, x, y, hours * 3600)
  model.arrivals_stay(a, x, y, hours * 3600, a.end())
  model.arrivals_stay(b, x, y, hours * 3600, b.end())
}

// Each frame shows a cell as its arrival time and its fuel say.
pub proof fn frames_follow_the_arrivals(
  land: Terrain,
  ignitions: [Spot],
  winds: [Wind],
  hour: illustration.Hour,
  i: Size,
) {
  require hour <= winds.size, i < land.cells.size
  claim if wildfire.illustrate(land, ignitions, winds) returns story {
    burn_time = model.burn_time(land.cells[i], land.cell_meters)
    story.frame(hour).cells[i]
      == model.Life { arrival: story.arrivals.seconds[i], burn_time }.state(hour)
  }
}

// At every hour, a comparison agrees with its two stories' frames, cell by cell, and its four
// counts total the terrain's burnable cells.
pub proof fn a_comparison_agrees_with_its_stories(
  land: Terrain,
  ignitions: [Spot],
  first: wildfire.NamedWinds,
  second: wildfire.NamedWinds,
  places: [wildfire.Place],
  hour: illustration.Hour,
  i: Size,
) {
  require hour <= first.winds.size, i < land.cells.size
  claim if wildfire.compare(land, ignitions, first, second, places) returns compared {
    compared.frame(hour) returns drawn
      and drawn.cells[i].is_of(
        compared.first.frame(hour).cells[i],
        compared.second.frame(hour).cells[i],
      )
      and drawn.counts.sum() == land.cells.count(ground => ground.cover is :fuel(_))
  }
}

// Nothing is in one story only until the winds have differed.
pub proof fn stories_agree_until_their_winds_differ(
  land: Terrain,
  ignitions: [Spot],
  first: wildfire.NamedWinds,
  second: wildfire.NamedWinds,
  places: [wildfire.Place],
  hour: illustration.Hour,
) {
  require hour <= first.winds.size, hour <= second.winds.size
  require first.winds[..hour] == second.winds[..hour]
  claim if wildfire.compare(land, ignitions, first, second, places) returns compared
      and compared.frame(hour) returns drawn {
    drawn.counts.first_only == 0 and drawn.counts.second_only == 0
  }

  a = Story { land, ignitions, winds: first.winds }
  b = Story { land, ignitions, winds: second.winds }
  prove every i in 0..land.cells.size { a.lives()[i].state(hour) == b.lives()[i].state(hour) } by {
    (x, y) = (i % land.width, i / land.width)
    model.life_at(a, x, y)
    model.life_at(b, x, y)
    model.later_winds_change_nothing(a, b, hour, x, y, hour * 3600)
    model.arrivals_stay(a, x, y, hour * 3600, a.end())
    model.arrivals_stay(b, x, y, hour * 3600, b.end())
  }

  if wildfire.compare(land, ignitions, first, second, places) returns compared
      and compared.frame(hour) returns drawn {
    prove every reached in drawn.cells { reached is not :first_only | :second_only }
  }
}

// The height that a refusal names is the least that would do, at every hour of the comparison.
pub proof fn the_least_height_would_do(
  compared: wildfire.Comparison,
  language: wildfire.Language,
  hour: Int,
  height: Int,
  other_hour: Int,
  other_height: Int,
) {
  claim if wildfire.draw_comparison(compared, hour, language, height) fails :too_short(short)
      and wildfire.draw_comparison(compared, other_hour, language, other_height) returns _ {
    other_height >= short.least
  }

  claim if wildfire.draw_comparison(compared, hour, language, height) fails :too_short(short)
      and wildfire.draw_comparison(compared, other_hour, language, other_height) fails :too_short(
        other
      ) {
    other_height < short.least and other.least == short.least
  }
}
