// Checks a caller's story, runs its fire, and holds what happened.

import parallel
import ./fire { Fire }
import ./frame { BurnedArea, Frame, State, burned_area_of, frame_of }
import ./heat { seconds_per_hour }
import ./jobs { cells_per_job }
import ./label { notice }
import ./model { Life, Story }
import ./survey { Survey, survey_of }
import ./terrain { CellMeters, Side, Spot, Terrain, max_rate }
import ./timeline { Timeline, record }
import ./wind { Wind }

// Times are seconds in 32 bits.
const max_hours = 1_000_000

// Crossing a cell takes a whole number of seconds, so a faster fire would fall well short of the
// rate that was asked for.
const least_seconds_per_cell = 5

pub type Problem =
  | ignition_off_the_grid(Spot)
  | ignition_on_a_firebreak(Spot)
  | too_fast(TooFast)
  | too_many_hours

// The fuel at `spot` would spread at `rate` in the strongest wind. Rates are in meters an hour.
pub data TooFast { spot: Spot, rate: Int, limit: Int }

Problem is Shown {
  fn text(self) -> Text {
    match self {
      :ignition_off_the_grid(spot) => "the ignition at {spot} is off the grid"
      :ignition_on_a_firebreak(spot) => "the ignition at {spot} is on a firebreak"
      :too_fast(fuel) => "the fuel at {fuel.spot} would spread at {fuel.rate} m/h, "
        + "and the limit for cells of this size is {fuel.limit} m/h"
      :too_many_hours => "there are more than {max_hours} hours of wind"
    }
  }
}

pub type Arrivals {
  pub readonly label: Text,
  pub readonly width: Side,
  pub readonly height: Side,
  // When each cell ignited, in seconds from the start, row by row from the north. It's none for a
  // cell that the fire didn't reach, or that can't burn.
  pub readonly seconds: List<u32?>,
} where seconds.size == width * height
  claim @label == notice

// The second at which a cell ignited, for claims.
pub spec fn Arrivals.second(self, x: Int, y: Int) -> Int? {
  if 0 <= x < @width and 0 <= y < @height and @seconds[y * @width + x] is some(second) {
    Int(second)
  } else {
    none
  }
}

// How long the fire took to reach a spot. Returns none if it never did, as for one off the grid.
pub fn Arrivals.at(self, spot: Spot) -> Duration? {
  claim result
    == if @second(spot.x, spot.y) is some(second) { Duration.from_seconds(second) } else { none }

  if not (0 <= spot.x < @width and 0 <= spot.y < @height) { return none }
  Duration.from_seconds(try @seconds[spot.y * @width + spot.x])
}

// It keeps a few numbers for each cell, and draws a frame from them when it's asked for one.
pub type Illustration {
  pub readonly label: Text,
  pub readonly hours: Hour,
  // One for each hour.
  pub readonly winds: List<Wind>,
  pub readonly cell_meters: CellMeters,
  // The number of cells that aren't firebreaks.
  pub readonly burnable: Size,
  pub readonly arrivals: Arrivals,
  internal readonly timeline: Timeline,
  // What happened to each cell, for claims.
  internal readonly lives: ProofOnly<List<Life>>,
}
  where timeline.cell_count() == arrivals.seconds.size
    and timeline.counts.size == hours + 1
    and winds.size == hours
  claim @label == notice
  // The arrival times, the cells and the counts are kept apart, and all tell of the same lives.
  claim @timeline.is_of(@arrivals.seconds, @lives)
  claim @burnable == @lives.count(life => life.burn_time > 0)

// Whether the cell at this index has fuel.
pub spec fn Illustration.can_burn(self, i: Int) -> Bool {
  @lives.get(i) is some(life) and life.burn_time > 0
}

// What the frame for `hour` shows at this index.
pub spec fn Illustration.state(self, i: Int, hour: Int) -> State {
  if @lives.get(i) is some(life) { life.state(hour) } else { :firebreak }
}

pub type Hour = Int where 0 <= it <= max_hours

pub fn illustrate(land: Terrain, ignitions: [Spot], winds: [Wind]) -> Illustration fails Problem {
  spec story = Story { land, ignitions, winds }

  // Every result is that of the model, which steps through each second in plain integers.
  claim if succeeds { result.lives == story.lives() }
  claim if succeeds {
    every y in 0..land.height {
      every x in 0..land.width { result.arrivals.second(x, y) == story.arrival(x, y) }
    }
  }

  // It refuses these stories, and no others.
  claim fails
    == (winds.size > 1_000_000 or has_a_bad_ignition(land, ignitions) or is_too_fast(land, winds))

  // A refusal names something that's really wrong.
  claim if fails Problem(problem) { problem.is_true_of(land, ignitions, winds) }

  claim if succeeds {
    result.hours == winds.size
      and result.winds == winds
      and result.cell_meters == land.cell_meters
      and result.arrivals.width == land.width
      and result.arrivals.height == land.height
  }

  claim if succeeds {
    result.burnable == land.cells.count(ground => ground.cover is :fuel(_))
  }

  claim if succeeds {
    every i, ground in land.cells { result.can_burn(i) == (ground.cover is :fuel(_)) }
  }

  hours = Hour.of(winds.size) else fail :too_many_hours
  check_ignitions(land, ignitions)
  surveyed = survey_of(land)
  check_rates(land, surveyed, winds.max_by(wind => wind.kmh)?.kmh else 0)

  var blaze = Fire(land, surveyed, ignitions, proof_only(story))
  for hour, wind in winds {
    invariant blaze.story == story, blaze.has_burned(hour)

    blaze.burn_for_an_hour(land, wind)
  }

  proof fire.a_fire_has_its_storys_lives(blaze)
  lives: ProofOnly<List<Life>> = proof_only(story.lives())
  (seconds, timeline) = record(blaze, land, surveyed.burnable, hours, lives)
  arrivals = Arrivals { label: notice, width: land.width, height: land.height, seconds }
  prove every y in 0..land.height {
    every x in 0..land.width { arrivals.second(x, y) == story.arrival(x, y) }
  }

  Illustration {
    label: notice,
    hours,
    winds,
    cell_meters: land.cell_meters,
    burnable: surveyed.burnable,
    arrivals,
    timeline,
    lives,
  }
}

internal spec fn Problem.is_true_of(self, land: Terrain, ignitions: [Spot], winds: [Wind]) -> Bool {
  match self {
    :ignition_off_the_grid(spot) => ignitions.has(spot) and not land.has(spot)
    :ignition_on_a_firebreak(spot) => ignitions.has(spot) and land.get(spot)?.cover == :firebreak
    :too_fast(named) => named.is_true_of(land, 0)
      or any wind in winds { named.is_true_of(land, wind.kmh) }
    :too_many_hours => winds.size > 1_000_000
  }
}

spec fn TooFast.is_true_of(self, land: Terrain, kmh: Int) -> Bool {
  land.get(@spot)?.cover is some(:fuel(fuel))
    and @rate == fuel.calm_rate + fuel.wind_gain * kmh
    and @limit == min(30_000, land.cell_meters * 720)
    and @rate > @limit
}

spec fn has_a_bad_ignition(land: Terrain, ignitions: [Spot]) -> Bool {
  any spot in ignitions { not land.has_fuel_at(spot.x, spot.y) }
}

// Whether a fuel would go over 30 km/h, or cross a cell in under five seconds.
spec fn is_too_fast_at(land: Terrain, kmh: Int) -> Bool {
  any ground in land.cells {
    ground.cover is :fuel(fuel)
      and fuel.calm_rate + fuel.wind_gain * kmh > min(30_000, land.cell_meters * 720)
  }
}

spec fn is_too_fast(land: Terrain, winds: [Wind]) -> Bool {
  is_too_fast_at(land, 0) or any wind in winds { is_too_fast_at(land, wind.kmh) }
}

fn check_ignitions(land: Terrain, ignitions: [Spot]) fails Problem {
  claim fails == has_a_bad_ignition(land, ignitions)
  claim if fails Problem(problem) {
    problem is :ignition_off_the_grid(_) | :ignition_on_a_firebreak(_)
      and problem.is_true_of(land, ignitions, [])
  }

  for done, spot in ignitions {
    invariant not has_a_bad_ignition(land, ignitions[..done])

    ground = land.get(spot) else fail :ignition_off_the_grid(spot)
    if ground.cover is :firebreak { fail :ignition_on_a_firebreak(spot) }
  }
}

fn check_rates(land: Terrain, surveyed: Survey, strongest_kmh: u8) fails Problem {
  proved require surveyed.bounds(land.cells)
  claim fails == is_too_fast_at(land, strongest_kmh)
  claim if fails {
    fails :too_fast(named) and named.is_true_of(land, strongest_kmh)
  }

  limit = min(land.cell_meters * seconds_per_hour / least_seconds_per_cell, max_rate)
  if surveyed.top_rate(strongest_kmh) <= limit { return }

  // That's only a bound, so it may be that no fuel is over the limit.
  for i, ground in land.cells {
    :fuel(fuel) = ground.cover else continue
    rate = Int(fuel.calm_rate) + Int(fuel.wind_gain) * strongest_kmh
    if rate > limit {
      fail :too_fast(TooFast { spot: Spot { x: i % land.width, y: i / land.width }, rate, limit })
    }
  }
}

// The grid after `hour` hours, from 0 to `hours`.
pub fn Illustration.frame(self, hour: Hour) -> Frame {
  require hour <= @hours
  claim result.hour == hour
    and result.width == @arrivals.width
    and result.height == @arrivals.height
  claim result.counts.are_of(result.cells)
  claim result.counts.unburned + result.counts.burning + result.counts.burned == @burnable
  claim every i, state in result.cells { (state is :firebreak) == (not @can_burn(i)) }

  // Each cell is shown as its arrival time says.
  claim every i, state in result.cells {
    state == Life { arrival: @arrivals.seconds[i], burn_time: @lives[i].burn_time }.state(hour)
  }

  claim every i, state in result.cells { state == @state(i, hour) }

  cells = @timeline.states(@arrivals.seconds, hour)
  proof model.counts_of_states(@timeline.counts[hour], @lives, hour, cells)
  frame_of(hour, @arrivals.width, @arrivals.height, cells, @timeline.counts[hour])
}

// A frame for the start, and one for the end of each hour.
pub fn Illustration.frames(self) -> List<Frame> {
  claim result.size == @hours + 1
  claim every hour, drawn in result { identical(drawn, @frame(hour)) }

  if @is_small() { return List.filled_by(@hours + 1, hour => @frame(hour)) }
  parallel.filled_by(@hours + 1, hour => @frame(hour))
}

// Whether drawing all its frames is too little work to share among the cores.
internal fn Illustration.is_small(self) -> Bool {
  @arrivals.seconds.size * (@hours + 1) <= 64 * cells_per_job
}

// The area that goes with each frame.
pub fn Illustration.burned_areas(self) -> List<BurnedArea> {
  spec cell_area = @cell_meters * @cell_meters
  claim result.size == @hours + 1, every hour, area in result { area.hour == hour }
  claim every hour, area in result {
    area.square_meters == @frame(hour).cells.count(state => state is :burning | :burned) * cell_area
  }

  claim every hour, area in result {
    area.still_burning_square_meters
      == @frame(hour).cells.count(state => state is :burning) * cell_area
  }

  List.filled_by(@hours + 1, hour => burned_area_of(hour, @timeline.counts[hour], @cell_meters))
}

// No cell ignites twice, since from one frame to any later one, none goes back.
pub proof fn cells_never_go_back(story: Illustration, earlier: Hour, later: Hour, i: Size) {
  require earlier <= later <= story.hours, i < story.arrivals.seconds.size

  spec before = story.frame(earlier).cells[i]
  spec after = story.frame(later).cells[i]

  claim if before is :burning { after is :burning | :burned }
  claim if before is :burned { after is :burned }
}
