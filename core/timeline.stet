// What's kept of a fire once it has run: enough to draw any hour's frame, and each frame's counts.

part proofs/timeline

import parallel
import cpu/simd512
import ./fire { Fire }
import ./frame { Counts, State, mark_of, state_at }
import ./heat { seconds_per_hour }
import ./jobs { cells_per_job }
import ./model { Life, are_counts_of, burn_time }
import ./strip { Row, Times, index, not_yet, tile_height, tile_width }
import ./terrain { Ground, Terrain }

// In a story of up to this many hours, an hour fits in a byte, with room for the two marks below.
const brief_hours = 253
const never_lit: u8 = 254
const no_fuel: u8 = 255

// The first frames that show each cell lit and burned out. Either may be past the story's end.
data CellHours { lit: List<u8>, out: List<u8> } where lit.size == out.size

// A long story's frames are drawn from its arrival times, and how long each cell burns once it's
// lit, which is 0 for a firebreak.
type Cells = brief(CellHours) | long(List<u32>)

pub type Timeline {
  cells: Cells,
  // For the start, and for the end of each hour.
  pub readonly counts: List<Counts>,
} where cells is :long(_) or counts.size <= brief_hours + 1

pub fn Timeline.cell_count(self) -> Size {
  match @cells {
    :brief(hours) => hours.lit.size
    :long(burn_seconds) => burn_seconds.size
  }
}

// Whether it and `arrivals` are a true record of these lives.
pub spec fn Timeline.is_of(self, arrivals: [u32?], lives: [Life]) -> Bool {
  lives.size == arrivals.size
    and lives.size == @cell_count()
    and (every i, life in lives { arrivals[i] == life.arrival })
    and (every hour, counts in @counts { are_counts_of(counts, lives, hour) })
    and match @cells {
      :brief(hours) => every i, life in lives { are_hours_of(hours.lit[i], hours.out[i], life) }
      :long(burn_seconds) => every i, life in lives { burn_seconds[i] == life.burn_time }
    }
}

// The state that it keeps for one cell.
pub spec fn Timeline.state(self, arrivals: [u32?], hour: Size, i: Size) -> State {
  require arrivals.size == @cell_count(), hour < @counts.size, i < arrivals.size

  match @cells {
    :brief(hours) => state_in_hour(u8(hour), hours.lit[i], hours.out[i])
    :long(burn_seconds) => Life { arrival: arrivals[i], burn_time: burn_seconds[i] }.state(hour)
  }
}

pub proof fn states_are_true(timeline: Timeline, arrivals: [u32?], lives: [Life], hour: Size) {
  require timeline.is_of(arrivals, lives), hour < timeline.counts.size
  claim every i, life in lives { timeline.state(arrivals, hour, i) == life.state(hour) }
}

// Each cell's state after `hour` hours. `arrivals` are those that were recorded with the timeline.
pub simd fn Timeline.states(self, arrivals: [u32?], hour: Size) -> List<State> {
  require arrivals.size == @cell_count(), hour < @counts.size
  claim result.size == arrivals.size
  claim every i, state in result { state == @state(arrivals, hour, i) }

  simd512.enable()
  match @cells {
    :brief(hours) => {
      now = u8(hour)
      List.filled_by(hours.lit.size, i => state_in_hour(now, hours.lit[i], hours.out[i]))
    }
    :long(burn_seconds) => {
      now = hour * seconds_per_hour
      List.filled_by(burn_seconds.size, i => state_at(now, arrivals[i], burn_seconds[i]))
    }
  }
}

// Writes the marks of those states, for the cells from the one at `first`.
pub inline fn Timeline.write_marks(
  self,
  arrivals: [u32?],
  hour: Size,
  first: Size,
  edit marks: [Ascii],
) {
  require arrivals.size == @cell_count(), hour < @counts.size, first + marks.size <= arrivals.size
  claim every i, mark in marks { mark == mark_of(@state(arrivals, hour, first + i)) }

  match @cells {
    :brief(hours) => {
      now = u8(hour)
      (lit, out) = (hours.lit[first..][..marks.size], hours.out[first..][..marks.size])
      for i in 0..marks.size { marks[i] = mark_of(state_in_hour(now, lit[i], out[i])) }
    }
    :long(burn_seconds) => {
      now = hour * seconds_per_hour
      for i in 0..marks.size {
        marks[i] = mark_of(state_at(now, arrivals[first + i], burn_seconds[first + i]))
      }
    }
  }
}

inline fn state_in_hour(hour: u8, lit: u8, out: u8) -> State {
  if lit == no_fuel { return :firebreak }
  if hour < lit { :unburned } else if hour < out { :burning } else { :burned }
}

// How many cells each frame is the first to show lit, and burned out. The last of each list is for
// what happens after the story's end.
type Tally { lit: List<Size>, out: List<Size> }

// Returns each cell's arrival time and the timeline, for a fire that has burned `land` for `hours`.
pub fn record(
  fire: Fire,
  land: Terrain,
  burnable: Size,
  hours: Size,
  lives: ProofOnly<List<Life>>,
) -> (List<u32?>, Timeline) {
  proved require fire.has_lives(land, lives)
  proved require burnable == land.cells.count(ground => ground.cover is :fuel(_))
  claim result.1.is_of(result.0, lives)

  size = land.cells.size
  var arrivals = List<u32?>.filled(size, none)
  var lit = List<u8>.filled(size, 0), out = List<u8>.filled(size, 0)

  // Each job has its own tally, so a long story has fewer jobs.
  rows_per_job = max(cells_per_job, 16 * hours).ceil_div(land.width)
  job_size = rows_per_job * land.width
  empty = Tally { lit: List.filled(hours + 2, 0), out: List.filled(hours + 2, 0) }
  var tallies = List.filled(size.ceil_div(job_size), empty)
  prove every tally in tallies { tally.is_of([], hours) }

  parallel.each_index(tallies.size, job => {
    spec done = min(job * job_size, size)

    invariant arrivals.size == size and lit.size == size and out.size == size
    invariant tallies.size == size.ceil_div(job_size)
    invariant every i in 0..done {
      arrivals[i] == lives[i].arrival and are_hours_of(lit[i], out[i], lives[i])
    }

    invariant every i in done..size { arrivals[i] is none }
    invariant every j in 0..job { tallies[j].is_of(share_of(lives, j, job_size), hours) }
    invariant every j in job..tallies.size { tallies[j].is_of([], hours) }

    prove tallies[job].is_of([], hours)
    proof a_share_is_whole_rows(lives, fire, land, job, rows_per_job)
    record_rows(
      fire,
      land,
      job * rows_per_job,
      edit arrivals.chunk_up_to(job, job_size),
      edit lit.chunk_up_to(job, job_size),
      edit out.chunk_up_to(job, job_size),
      edit tallies[job],
      lives_of_job(lives, job, job_size),
    )
  })

  cells: Cells = if hours <= brief_hours {
    :brief(CellHours { lit, out })
  } else {
    :long(land.cells.map(ground => match ground.cover {
      :fuel(fuel) => heat.burn_seconds(fuel, land.cell_meters)
      :firebreak => 0
    }))
  }

  proof tallies_add_up(tallies, lives, job_size, hours, tallies.size)
  prove burnable == lives.count(life => life.burn_time > 0)
  (arrivals, Timeline { cells, counts: counts_of(tallies, burnable, hours, lives) })
}

// Fills in some whole rows, from the one at `top`.
simd fn record_rows(
  fire: Fire,
  land: Terrain,
  top: Size,
  edit arrivals: [u32?],
  edit lit: [u8],
  edit out: [u8],
  edit tally: Tally,
  lives: ProofOnly<List<Life>>,
) {
  spec hours = old tally.lit.size - 2
  proved require arrivals.size == lives.size, lit.size == lives.size, out.size == lives.size
  proved require are_rows_of(lives, fire, land, top)
  proved require tally.is_of([], hours)
  claim is_recorded_up_to(lives.size, old arrivals, arrivals, lit, out, lives)
  claim tally.is_of(lives, hours)

  simd512.enable()
  for row in 0..arrivals.size / land.width {
    y = top + row
    for column in 0..land.width.ceil_div(tile_width) {
      spec done = row * land.width + min(column * tile_width, land.width)

      invariant is_recorded_up_to(done, old arrivals, arrivals, lit, out, lives)
      invariant tally.is_of(lives[..done], hours)

      x = column * tile_width
      from = row * land.width + x
      to = from + min(land.width - x, tile_width)
      if fire.tile(y / tile_height, column) is some(tile) {
        record_reached(
          tile.times.value,
          y % tile_height,
          edit arrivals[from..to],
          edit lit[from..to],
          edit out[from..to],
          edit tally,
          proof_only(lives[..from]),
          proof_only(lives[from..to]),
        )
      } else {
        record_unreached(land.cells[y * land.width + x..][..to - from], edit lit[from..to])
        proof unlit_lives_add_nothing(tally, lives[..from], lives[from..to], hours)
      }
    }
  }
}

// Fills in the part of a tile's row that's on the grid.
inline fn record_reached(
  times: Times,
  y: Row,
  edit arrivals: [u32?],
  edit lit: [u8],
  edit out: [u8],
  edit tally: Tally,
  tallied: ProofOnly<List<Life>>,
  lives: ProofOnly<List<Life>>,
) {
  require arrivals.size <= tile_width, lit.size == arrivals.size, out.size == arrivals.size
  spec hours = old tally.lit.size - 2
  proved require lives.size == arrivals.size, every x, life in lives { life == times.life(x, y) }
  proved require tally.is_of(tallied, hours)
  claim is_recorded_up_to(lives.size, old arrivals, arrivals, lit, out, lives)
  claim tally.is_of(tallied + lives, hours)

  seconds = times.arrivals[index(0, y)..][..tile_width]
  burn_seconds = times.burn_seconds[index(0, y)..][..tile_width]
  var lit_hours = [u32(0); tile_width], out_hours = [u32(0); tile_width]
  for x in 0..tile_width {
    lit_hours[x] = first_frame(seconds[x], 0)
    out_hours[x] = first_frame(seconds[x], burn_seconds[x])
  }

  for x in 0..lit.size {
    lit[x] = if burn_seconds[x] == 0 { no_fuel } else { u8(min(lit_hours[x], never_lit)) }
    out[x] = u8(min(out_hours[x], never_lit))
  }

  edit lit_tally = tally.lit[..]
  edit out_tally = tally.out[..]
  for x in 0..arrivals.size {
    invariant is_tally_of(lit_tally, out_tally, tallied + lives[..x], hours)

    if seconds[x] == not_yet or burn_seconds[x] == 0 { continue }
    arrivals[x] = seconds[x]
    lit_tally[lit_hours[x]] += 1
    out_tally[min(out_hours[x], out_tally.size - 1)] += 1
  }
}

inline fn record_unreached(cells: [Ground], edit lit: [u8]) {
  require lit.size == cells.size
  claim every x, ground in cells {
    lit[x] == if ground.cover is :firebreak { no_fuel } else { never_lit }
  }

  for x, ground in cells {
    lit[x] = if ground.cover is :firebreak { no_fuel } else { never_lit }
  }
}

// The first frame to show what happens some seconds after an arrival. Vectors can't divide
// integers, but an F64 holds this quotient closely enough, since the half keeps it away from a
// whole number.
inline fn first_frame(arrival: u32, later: u32) -> u32 {
  claim result == frame_at(arrival + later)

  rounded_up = F64(arrival) + F64(later) + (F64(seconds_per_hour) - 0.5)
  u32((rounded_up / F64(seconds_per_hour)).to_int_clamped(0, i32.max_value()))
}

fn counts_of(
  tallies: [Tally],
  burnable: Size,
  hours: Size,
  lives: ProofOnly<List<Life>>,
) -> List<Counts> {
  proved require are_tallies_of(tallies, lives, hours)
  proved require burnable == lives.count(life => life.burn_time > 0)
  claim result.size == hours + 1,
    every hour, counts in result { are_counts_of(counts, lives, hour) }

  var all = List<Counts>(), lit = 0, out = 0
  for hour in 0..hours + 1 {
    invariant all.size == hour,
      every earlier, counts in all { are_counts_of(counts, lives, earlier) }
    invariant lit == lit_before(lives, hour), out == out_before(lives, hour)

    proof counts_by_frame(lives, hour)
    lit += tallies.sum(tally => tally.lit[hour])
    out += tallies.sum(tally => tally.out[hour])
    all.push(Counts { unburned: burnable - lit, burning: lit - out, burned: out })
  }

  all
}
