// How heat passes from one cell to the next, in a calm hour.

import wildfire { Fuel, Spot, Wind, illustrate }
import ./row

const fast = Fuel { calm_rate: 360 }
const slow = Fuel { calm_rate: 90 }

fn arrivals(fuels: [Fuel], lit: [Int]) -> List<u32?> {
  land = row.land(fuels.map(fuel => :fuel(fuel)))
  illustrate(land, lit.map(x => Spot { x, y: 0 }), [Wind { from: :n, kmh: 0 }]).arrivals.seconds
}

test "a change of fuel is felt one cell late" {
  expect arrivals([fast, fast, slow, slow], lit: [0]) == [0, 242, 484, 1451]
}

test "a cell never cools" {
  fuels = [Fuel { ..fast, burn_minutes: 3 }, fast, fast, slow, slow]
  expect arrivals(fuels, lit: [0]) == [0, none, none, none, none]

  // The second cell keeps 180 seconds of the first's heat, so it needs just 62 of the third's.
  expect arrivals(fuels, lit: [0, 4]) == [0, 1996, 1934, 967, 0]
}
