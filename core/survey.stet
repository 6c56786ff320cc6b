// One pass over all of a terrain's cells, shared among the cores.

import parallel
import ./jobs { cells_per_job }
import ./terrain { Ground, Terrain }

// The two greatest numbers may be of different fuels.
pub data Survey { burnable: Size = 0, greatest_calm_rate: u16 = 0, greatest_wind_gain: u16 = 0 }

pub spec fn Survey.bounds(self, cells: [Ground]) -> Bool {
  every ground in cells {
    if ground.cover is :fuel(fuel) {
      fuel.calm_rate <= @greatest_calm_rate and fuel.wind_gain <= @greatest_wind_gain
    }
  }
}

pub fn survey_of(land: Terrain) -> Survey {
  claim result.bounds(land.cells)
  claim result.burnable == land.cells.count(ground => ground.cover is :fuel(_))

  parts = parallel.filled_by(land.cells.size.ceil_div(cells_per_job), job => {
    survey_part(land.cells.chunk_up_to(job, cells_per_job))
  })

  var all = Survey {}
  for job, part in parts {
    spec done = land.cells[..min(job * cells_per_job, land.cells.size)]

    invariant all.burnable == done.count(ground => ground.cover is :fuel(_)), all.bounds(done)

    all.burnable += part.burnable
    all.greatest_calm_rate = max(all.greatest_calm_rate, part.greatest_calm_rate)
    all.greatest_wind_gain = max(all.greatest_wind_gain, part.greatest_wind_gain)
  }

  all
}

fn survey_part(cells: [Ground]) -> Survey {
  claim result.bounds(cells)
  claim result.burnable == cells.count(ground => ground.cover is :fuel(_))

  var part = Survey {}
  for ground in cells {
    :fuel(fuel) = ground.cover else continue
    part.burnable += 1
    part.greatest_calm_rate = max(part.greatest_calm_rate, fuel.calm_rate)
    part.greatest_wind_gain = max(part.greatest_wind_gain, fuel.wind_gain)
  }

  part
}

// No fuel spreads faster than this on level ground, in meters an hour.
pub fn Survey.top_rate(self, wind_kmh: u8) -> Int {
  Int(@greatest_calm_rate) + Int(@greatest_wind_gain) * wind_kmh
}
