// The rules on igniting, checked on the arrival times alone, with no model of heat.

import wildfire { Arrivals, Fuel, Spot }
import ./stories { Story, spots_of }

const around = [(-1, -1), (0, -1), (1, -1), (-1, 0), (1, 0), (-1, 1), (0, 1), (1, 1)]

// The first spot whose arrival breaks a rule. Just the ignitions are alight at the start, only fuel
// ignites, and it does so beside a burning cell that two firebreaks don't cut off.
pub fn wrongly_lit(story: Story, arrivals: Arrivals) -> Spot? {
  spots_of(story.land).first_where(spot => {
    if (arrivals.at(spot) == 0s) != story.ignitions.has(spot) { return true }
    ignited = arrivals.at(spot) else return false
    if fuel_at(story, spot) is none { return true }
    ignited != 0s and not around.any(((dx, dy)) => {
      source = Spot { x: spot.x + dx, y: spot.y + dy }
      fuel = fuel_at(story, source) else return false
      lit = arrivals.at(source) else return false
      flanks = [Spot { x: source.x, y: spot.y }, Spot { x: spot.x, y: source.y }]
      lit < ignited <= lit + burn_time(story, fuel)
        and flanks.any(flank => fuel_at(story, flank) is not none)
    })
  })
}

fn fuel_at(story: Story, spot: Spot) -> Fuel? {
  if story.land.get(spot)?.cover is some(:fuel(fuel)) { fuel } else { none }
}

fn burn_time(story: Story, fuel: Fuel) -> Duration {
  if fuel.burn_minutes is some(minutes) { return 1m * Int(minutes) }
  1s * (5 * 3600 * story.land.cell_meters).ceil_div(fuel.calm_rate)
}
