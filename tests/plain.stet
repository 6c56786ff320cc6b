// The plain integer version: every cell, every second, one at a time. It takes the package's inputs
// but calls none of its rules, so that one slip can't be in both.

import wildfire { Counts, Fuel, Illustration, Spot, State, Terrain, Wind }

pub data Outcome {
  arrivals: List<u32?>,
  // For the start, and for the end of each hour.
  frames: List<List<State>> = [],
  counts: List<Counts> = [],
}

type Cell { state: State, heat: Int = 0, fuel_left: Int = 0 }

// The ways that heat can go, as steps east and south. The first comes from the north, as a north
// wind does, and each of the others from 45 degrees further clockwise.
const ways = [(0, 1), (-1, 1), (-1, 0), (-1, -1), (0, -1), (1, -1), (1, 0), (1, 1)]

// In 256ths, by the number of compass points between a way and the wind.
const side_wind_shares = [170, 135, 60, 10, 0, 0, 0, 0, 0, 0, 0, 0, 0, 10, 60, 135]
const corner_wind_shares = [121, 95, 43, 7, 0, 0, 0, 0, 0, 0, 0, 0, 0, 7, 43, 95]

pub fn run(land: Terrain, ignitions: [Spot], winds: [Wind]) -> Outcome {
  var cells = land.cells.map(ground => match ground.cover {
    :fuel(fuel) => Cell { state: :unburned, fuel_left: seconds_of(fuel, land.cell_meters) }
    :firebreak => Cell { state: :firebreak }
  })

  var outcome = Outcome { arrivals: List.filled(cells.size, none) }, now: u32 = 0
  for spot in ignitions {
    cells[spot.y * land.width + spot.x].state = :burning
    outcome.arrivals[spot.y * land.width + spot.x] = 0
  }

  outcome.record(cells)
  for wind in winds {
    for _ in 0..3600 {
      for i in 0..cells.size {
        if cells[i].state is :burning { heat_neighbors(edit cells, land, i, wind) }
      }

      now += 1
      for i, edit cell in cells {
        if cell.state is :burning {
          cell.fuel_left -= 1
          if cell.fuel_left == 0 { cell.state = :burned }
        } else if cell.state is :unburned and cell.heat >= land.cell_meters * 3600 * 256 {
          cell.state = :burning
          outcome.arrivals[i] = now
        }
      }
    }

    outcome.record(cells)
  }

  outcome
}

fn seconds_of(fuel: Fuel, cell_meters: Int) -> Int {
  minutes = fuel.burn_minutes else return (5 * 3600 * cell_meters).ceil_div(fuel.calm_rate)
  60 * Int(minutes)
}

fn heat_neighbors(edit cells: [Cell], land: Terrain, source: Int, wind: Wind) {
  :fuel(fuel) = land.cells[source].cover else panic("a firebreak is burning")
  (x, y) = (source % land.width, source / land.width)
  for way, (dx, dy) in ways {
    if not (0 <= x + dx < land.width and 0 <= y + dy < land.height) { continue }
    target = source + dy * land.width + dx
    if cells[target].state is not :unburned { continue }

    is_diagonal = dx != 0 and dy != 0
    is_pinched = cells[source + dx].state is :firebreak and cells[target - dx].state is :firebreak
    if is_diagonal and is_pinched { continue }

    off_wind = (2 * way - Int(wind.from)).floor_mod(16)
    calm_share = if is_diagonal { 75 } else { 106 }
    wind_share = if is_diagonal { corner_wind_shares[off_wind] } else { side_wind_shares[off_wind] }
    rate = Int(fuel.calm_rate) * calm_share + Int(fuel.wind_gain) * Int(wind.kmh) * wind_share
    slope = (64 + level(land, target) - level(land, source)).clamp(32, 512)
    cells[target].heat += rate * slope / 64
  }
}

fn level(land: Terrain, i: Int) -> Int {
  (64 * Int(land.cells[i].elevation_cm)).floor_div(land.cell_meters * land.doubling_grade)
}

fn Outcome.record(edit self, cells: [Cell]) {
  @frames.push(cells.map(cell => cell.state))
  @counts.push(Counts {
    unburned: cells.count(cell => cell.state is :unburned),
    burning: cells.count(cell => cell.state is :burning),
    burned: cells.count(cell => cell.state is :burned),
  })
}

// For each frame, the square meters that the fire has reached and those that are still burning.
pub fn Outcome.areas(self, cell_meters: Int) -> List<(Int, Int)> {
  cell = cell_meters * cell_meters
  @counts.map(counts => ((counts.burning + counts.burned) * cell, counts.burning * cell))
}

pub fn Outcome.matches(self, story: Illustration) -> Bool {
  drawn = story.frames()
  story.arrivals.seconds == @arrivals
    and drawn.map(frame => frame.cells) == @frames
    and drawn.map(frame => frame.counts) == @counts
    and story.burned_areas().map(area => (area.square_meters, area.still_burning_square_meters))
      == @areas(story.cell_meters)
}
