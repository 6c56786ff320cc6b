// What the rules say a fire does, in words that only claims use. None of this is ever run.

import ./terrain { Ground }

// How many seconds a cell burns for once it's lit, which is 0 for a firebreak.
pub spec fn burn_time(ground: Ground, cell_meters: Int) -> Int {
  :fuel(fuel) = ground.cover else return 0
  minutes = fuel.burn_minutes else return (5 * 3600 * cell_meters).ceil_div(Int(fuel.calm_rate))
  60 * Int(minutes)
}
