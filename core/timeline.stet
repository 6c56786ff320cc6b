// What's kept of a fire once it has run: enough to draw any hour's frame, and each frame's counts.

import parallel
import cpu/simd512
import ./fire { Fire }
import ./frame { Counts, State, mark_of, state_at }
import ./heat { seconds_per_hour }
import ./strip { Row, Times, index, not_yet, tile_height, tile_width }
import ./survey { cells_per_job }
import ./terrain { Ground, Terrain }

// In a story of up to this many hours, an hour fits in a byte, with room for the two marks below.
const brief_hours = 253
const never_lit: u8 = 254
const no_fuel: u8 = 255

// The first frames that show each cell lit and burned out. Either may be past the story's end.
data CellHours { lit: List<u8>, out: List<u8> } where lit.size == out.size

// A long story's frames are drawn from its arrival times, and how long each cell burns once it's
// lit, which is 0 for a firebreak.
type Cells = brief(CellHours) | long(List<u32>)

pub type Timeline {
  cells: Cells,
  // For the start, and for the end of each hour.
  pub readonly counts: List<Counts>,
} where cells is :long(_) or counts.size <= brief_hours + 1

pub fn Timeline.cell_count(self) -> Size {
  match @cells {
    :brief(hours) => hours.lit.size
    :long(burn_seconds) => burn_seconds.size
  }
}

// Whether the cell at this index has fuel.
pub spec fn Timeline.can_burn(self, i: Int) -> Bool {
  match @cells {
    :brief(hours) => (hours.lit.get(i) else no_fuel) != no_fuel
    :long(burn_seconds) => (burn_seconds.get(i) else 0) > 0
  }
}

// Each cell's state after `hour` hours. `arrivals` are those that were recorded with the timeline.
pub simd fn Timeline.states(self, arrivals: [u32?], hour: Size) -> List<State> {
  require arrivals.size == @cell_count(), hour < @counts.size
  claim result.size == arrivals.size

  simd512.enable()
  match @cells {
    :brief(hours) => {
      now = u8(hour)
      List.filled_by(hours.lit.size, i => state_in_hour(now, hours.lit[i], hours.out[i]))
    }
    :long(burn_seconds) => {
      now = hour * seconds_per_hour
      List.filled_by(burn_seconds.size, i => state_at(now, arrivals[i], burn_seconds[i]))
    }
  }
}

// Writes the marks of those states, for the cells from the one at `first`.
pub inline fn Timeline.write_marks(
  self,
  arrivals: [u32?],
  hour: Size,
  first: Size,
  edit marks: [Ascii],
) {
  match @cells {
    :brief(hours) => {
      now = u8(hour)
      (lit, out) = (hours.lit[first..][..marks.size], hours.out[first..][..marks.size])
      for i in 0..marks.size { marks[i] = mark_of(state_in_hour(now, lit[i], out[i])) }
    }
    :long(burn_seconds) => {
      now = hour * seconds_per_hour
      for i in 0..marks.size {
        marks[i] = mark_of(state_at(now, arrivals[first + i], burn_seconds[first + i]))
      }
    }
  }
}

inline fn state_in_hour(hour: u8, lit: u8, out: u8) -> State {
  if lit == no_fuel { return :firebreak }
  if hour < lit { :unburned } else if hour < out { :burning } else { :burned }
}

// How many cells each frame is the first to show lit, and burned out. The last of each list is for
// what happens after the story's end.
type Tally { lit: List<Size>, out: List<Size> }

// Returns each cell's arrival time and the timeline, for a fire that has burned `land` for `hours`.
pub fn record(fire: Fire, land: Terrain, burnable: Size, hours: Size) -> (List<u32?>, Timeline) {
  size = land.cells.size
  var arrivals = List<u32?>.filled(size, none)
  var lit = List<u8>.filled(size, 0), out = List<u8>.filled(size, 0)

  // Each job has its own tally, so a long story has fewer jobs.
  rows_per_job = max(cells_per_job, 16 * hours).ceil_div(land.width)
  job_size = rows_per_job * land.width
  empty = Tally { lit: List.filled(hours + 2, 0), out: List.filled(hours + 2, 0) }
  var tallies = List.filled(size.ceil_div(job_size), empty)
  parallel.each_index(tallies.size, job => {
    record_rows(
      fire,
      land,
      job * rows_per_job,
      edit arrivals.chunk_up_to(job, job_size),
      edit lit.chunk_up_to(job, job_size),
      edit out.chunk_up_to(job, job_size),
      edit tallies[job],
    )
  })

  cells: Cells = if hours <= brief_hours {
    :brief(CellHours { lit, out })
  } else {
    :long(land.cells.map(ground => match ground.cover {
      :fuel(fuel) => heat.burn_seconds(fuel, land.cell_meters)
      :firebreak => 0
    }))
  }

  (arrivals, Timeline { cells, counts: counts_of(tallies, burnable, hours) })
}

// Fills in some whole rows, from the one at `top`.
simd fn record_rows(
  fire: Fire,
  land: Terrain,
  top: Size,
  edit arrivals: [u32?],
  edit lit: [u8],
  edit out: [u8],
  edit tally: Tally,
) {
  simd512.enable()
  for row in 0..arrivals.size / land.width {
    y = top + row
    for x in 0..land.width by tile_width {
      from = row * land.width + x
      to = from + min(land.width - x, tile_width)
      if fire.tile(y / tile_height, x / tile_width) is some(tile) {
        record_reached(
          tile.times.value,
          y % tile_height,
          edit arrivals[from..to],
          edit lit[from..to],
          edit out[from..to],
          edit tally,
        )
      } else {
        record_unreached(land.cells[y * land.width + x..][..to - from], edit lit[from..to])
      }
    }
  }
}

// Fills in the part of a tile's row that's on the grid.
inline fn record_reached(
  times: Times,
  y: Row,
  edit arrivals: [u32?],
  edit lit: [u8],
  edit out: [u8],
  edit tally: Tally,
) {
  require arrivals.size <= tile_width, lit.size == arrivals.size, out.size == arrivals.size

  seconds = times.arrivals[index(0, y)..][..tile_width]
  burn_seconds = times.burn_seconds[index(0, y)..][..tile_width]
  var lit_hours = [u32(0); tile_width], out_hours = [u32(0); tile_width]
  for x in 0..tile_width {
    lit_hours[x] = first_frame(F64(seconds[x]))
    out_hours[x] = first_frame(F64(seconds[x]) + F64(burn_seconds[x]))
  }

  for x in 0..lit.size {
    lit[x] = if burn_seconds[x] == 0 { no_fuel } else { u8(min(lit_hours[x], never_lit)) }
    out[x] = u8(min(out_hours[x], never_lit))
  }

  edit lit_tally = tally.lit[..]
  edit out_tally = tally.out[..]
  for x in 0..arrivals.size {
    if seconds[x] == not_yet or burn_seconds[x] == 0 { continue }
    arrivals[x] = seconds[x]
    lit_tally[lit_hours[x]] += 1
    out_tally[min(out_hours[x], out_tally.size - 1)] += 1
  }
}

inline fn record_unreached(cells: [Ground], edit lit: [u8]) {
  require lit.size == cells.size

  for x, ground in cells {
    lit[x] = if ground.cover is :firebreak { no_fuel } else { never_lit }
  }
}

// The first frame to show what happens at this second. Vectors can't divide integers, but an F64
// holds this quotient closely enough to round it up.
inline fn first_frame(second: F64) -> u32 {
  u32((second / F64(seconds_per_hour)).ceil().to_int_clamped(0, i32.max_value()))
}

fn counts_of(tallies: [Tally], burnable: Size, hours: Size) -> List<Counts> {
  var lit = 0, out = 0
  List.filled_by(hours + 1, hour => {
    lit += tallies.sum(tally => tally.lit[hour])
    out += tallies.sum(tally => tally.out[hour])
    Counts { unburned: burnable - lit, burning: lit - out, burned: out }
  })
}
