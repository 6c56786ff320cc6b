// The plain integer version: every cell, every second, one at a time. It takes the package's inputs
// but calls none of its rules, so that one slip can't be in both. Only its claims name the model.

part proofs/plain

import wildfire { Counts, Fuel, Illustration, Spot, State, Terrain, Wind }
import ../core/heat { Neighbor }
import ../core/model { Story }

pub data Outcome {
  arrivals: List<u32?>,
  // For the start, and for the end of each hour.
  frames: List<List<State>> = [],
  counts: List<Counts> = [],
}

type Cell { state: State, heat: Int = 0, fuel_left: Int = 0 }

// The ways that heat can go, as steps east and south. The first comes from the north, as a north
// wind does, and each of the others from 45 degrees further clockwise.
const ways = [(0, 1), (-1, 1), (-1, 0), (-1, -1), (0, -1), (1, -1), (1, 0), (1, 1)]

// In 256ths, by the number of compass points between a way and the wind.
const side_wind_shares = [170, 135, 60, 10, 0, 0, 0, 0, 0, 0, 0, 0, 0, 10, 60, 135]
const corner_wind_shares = [121, 95, 43, 7, 0, 0, 0, 0, 0, 0, 0, 0, 0, 7, 43, 95]

pub fn run(land: Terrain, ignitions: [Spot], winds: [Wind]) -> Outcome {
  spec story = Story { land, ignitions, winds }
  require every spot in ignitions { land.get(spot)?.cover is some(:fuel(_)) }
  claim result.is_of(story, winds.size, story.end())

  var cells = land.cells.map(ground => match ground.cover {
    :fuel(fuel) => Cell { state: :unburned, fuel_left: seconds_of(fuel, land.cell_meters) }
    :firebreak => Cell { state: :firebreak }
  })

  var outcome = Outcome { arrivals: List.filled(cells.size, none) }, now: u32 = 0
  for done, spot in ignitions {
    invariant are_lit(cells, outcome.arrivals, story, ignitions[..done])

    proof one_more_ignition(story, done)
    cells[spot.y * land.width + spot.x].state = :burning
    outcome.arrivals[spot.y * land.width + spot.x] = 0
  }

  proof at_the_start(cells, outcome.arrivals, story)
  proof a_frame_is_true(cells, story, 0)
  outcome.record(cells)
  for hour, wind in winds {
    invariant now == hour * 3600, are_at(cells, story, now), outcome.is_of(story, hour, now)

    for second in 0..3600 {
      invariant now == hour * 3600 + second,
        are_at(cells, story, now),
        outcome.is_of(story, hour, now)

      gather_heat(edit cells, land, wind, proof_only(Second { story, now, wind }))
      now += 1
      burn(edit cells, edit outcome.arrivals, land, now, proof_only(story))
    }

    proof a_frame_is_true(cells, story, hour + 1)
    outcome.record(cells)
  }

  outcome
}

fn gather_heat(edit cells: [Cell], land: Terrain, wind: Wind, during: ProofOnly<Second>) {
  proved require during.is_of(land, wind), are_at(cells, during.story, during.now)
  claim are_heated(cells, during.story, during.now + 1)

  proof none_gathered(cells, during)
  for i in 0..cells.size {
    // Each unburned cell has had this second's heat from the cells before this one.
    invariant during.has_gathered(cells, i, 0)

    if cells[i].state is :burning { heat_neighbors(edit cells, land, i, wind, during) }
    proof on_to_the_next_cell(cells, during, i)
  }

  proof all_gathered(cells, during)
}

// Ends the second before `now`.
fn burn(
  edit cells: [Cell],
  edit arrivals: [u32?],
  land: Terrain,
  now: u32,
  story: ProofOnly<Story>,
) {
  proved require story.land == land,
    now > 0,
    are_heated(cells, story, now),
    are_arrivals(arrivals, story, now - 1)
  claim are_at(cells, story, now), are_arrivals(arrivals, story, now)

  for i, edit cell in cells {
    if cell.state is :burning {
      cell.fuel_left -= 1
      if cell.fuel_left == 0 { cell.state = :burned }
    } else if cell.state is :unburned and cell.heat >= land.cell_meters * 3600 * 256 {
      cell.state = :burning
      arrivals[i] = now
    }
  }
}

fn seconds_of(fuel: Fuel, cell_meters: Int) -> Int {
  minutes = fuel.burn_minutes else return (5 * 3600 * cell_meters).ceil_div(fuel.calm_rate)
  60 * Int(minutes)
}

fn heat_neighbors(
  edit cells: [Cell],
  land: Terrain,
  source: Int,
  wind: Wind,
  during: ProofOnly<Second>,
) {
  proved require during.is_of(land, wind),
    during.has_gathered(cells, source, 0),
    0 <= source < cells.size,
    cells[source].state is :burning
  claim during.has_gathered(cells, source, 8), cells[source].state is :burning

  :fuel(fuel) = land.cells[source].cover else panic("a firebreak is burning")
  (x, y) = (source % land.width, source / land.width)
  for way, (dx, dy) in ways {
    proof one_more_way(cells, during, source, way)
    if not (0 <= x + dx < land.width and 0 <= y + dy < land.height) { continue }
    target = source + dy * land.width + dx
    if cells[target].state is not :unburned { continue }

    is_diagonal = dx != 0 and dy != 0
    is_pinched = cells[source + dx].state is :firebreak and cells[target - dx].state is :firebreak
    if is_diagonal and is_pinched { continue }

    off_wind = (2 * way - Int(wind.from)).floor_mod(16)
    calm_share = if is_diagonal { 75 } else { 106 }
    wind_share = if is_diagonal { corner_wind_shares[off_wind] } else { side_wind_shares[off_wind] }
    rate = Int(fuel.calm_rate) * calm_share + Int(fuel.wind_gain) * Int(wind.kmh) * wind_share
    slope = (64 + level(land, target) - level(land, source)).clamp(32, 512)
    prove rate * slope / 64 == during.flow(source, way) by { shares_agree(wind, way) }

    cells[target].heat += rate * slope / 64
  }
}

fn level(land: Terrain, i: Int) -> Int {
  (64 * Int(land.cells[i].elevation_cm)).floor_div(land.cell_meters * land.doubling_grade)
}

fn Outcome.record(edit self, cells: [Cell]) {
  @frames.push(cells.map(cell => cell.state))
  @counts.push(Counts {
    unburned: cells.count(cell => cell.state is :unburned),
    burning: cells.count(cell => cell.state is :burning),
    burned: cells.count(cell => cell.state is :burned),
  })
}

// For each frame, the square meters that the fire has reached and those that are still burning.
pub fn Outcome.areas(self, cell_meters: Int) -> List<(Int, Int)> {
  cell = cell_meters * cell_meters
  @counts.map(counts => ((counts.burning + counts.burned) * cell, counts.burning * cell))
}

pub fn Outcome.matches(self, story: Illustration) -> Bool {
  drawn = story.frames()
  story.arrivals.seconds == @arrivals
    and drawn.map(frame => frame.cells) == @frames
    and drawn.map(frame => frame.counts) == @counts
    and story.burned_areas().map(area => (area.square_meters, area.still_burning_square_meters))
      == @areas(story.cell_meters)
}
