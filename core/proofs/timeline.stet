// Why the bytes and the tallies of a timeline are true to the cells' lives.

part of timeline

spec fn frame_at(second: Int) -> Int { (second + 3599) / 3600 }

// Whether the frame for `hour` is the first to show a life's start, and its end.
spec fn is_lit_in(life: Life, hour: Int) -> Bool {
  life.burn_time > 0 and life.arrival is some(at) and frame_at(at) == hour
}

spec fn is_out_in(life: Life, hour: Int) -> Bool {
  life.burn_time > 0 and life.arrival is some(at) and frame_at(at + life.burn_time) == hour
}

spec fn are_hours_of(lit: u8, out: u8, life: Life) -> Bool {
  if life.burn_time <= 0 { return lit == no_fuel }
  at = life.arrival else return lit == never_lit
  lit == min(frame_at(at), never_lit) and out == min(frame_at(at + life.burn_time), never_lit)
}

// The arrivals started out as `blank`, and one is only written if its cell ignited.
spec fn is_recorded_up_to(
  done: Int,
  blank: [u32?],
  arrivals: [u32?],
  lit: [u8],
  out: [u8],
  lives: [Life],
) -> Bool {
  0 <= done <= lives.size
    and blank.size == lives.size
    and arrivals.size == lives.size
    and lit.size == lives.size
    and out.size == lives.size
    and (every i in 0..done { are_hours_of(lit[i], out[i], lives[i]) })
    and every i, arrival in arrivals {
      arrival == if i < done and lives[i].arrival is not none { lives[i].arrival } else { blank[i] }
    }
}

// Whether these are the lives of some whole rows, from the one at `top`.
spec fn are_rows_of(lives: [Life], fire: Fire, land: Terrain, top: Size) -> Bool {
  lives.size % land.width == 0
    and top * land.width + lives.size <= land.cells.size
    and (every i, life in lives {
      life.burn_time == burn_time(land.cells[top * land.width + i], land.cell_meters)
    })
    and every row in 0..lives.size / land.width {
      every x in 0..land.width { fire.has_life(x, top + row, lives[row * land.width + x]) }
    }
}

// The lives that one job records.
spec fn share_of(lives: [Life], job: Int, job_size: Int) -> [Life] {
  require job >= 0, job_size > 0

  lives[min(job * job_size, lives.size)..min((job + 1) * job_size, lives.size)]
}

proof fn a_share_is_whole_rows(
  lives: [Life],
  fire: Fire,
  land: Terrain,
  job: Size,
  rows_per_job: Size,
) {
  spec job_size = rows_per_job * land.width

  require fire.has_lives(land, lives), rows_per_job > 0, job * job_size < lives.size

  claim are_rows_of(share_of(lives, job, job_size), fire, land, job * rows_per_job)

  top = job * rows_per_job
  prove top < land.height
}

fn lives_of_job(lives: ProofOnly<List<Life>>, job: Size, job_size: Size) -> ProofOnly<List<Life>> {
  proved require job_size > 0

  proof_only(share_of(lives, job, job_size))
}

spec fn is_tally_of(lit: [Size], out: [Size], lives: [Life], hours: Int) -> Bool {
  lit.size == hours + 2
    and out.size == hours + 2
    and (every hour in 0..hours + 1 { lit[hour] == lives.count(life => is_lit_in(life, hour)) })
    and every hour in 0..hours + 1 { out[hour] == lives.count(life => is_out_in(life, hour)) }
}

spec fn Tally.is_of(self, lives: [Life], hours: Int) -> Bool {
  is_tally_of(@lit, @out, lives, hours)
}

proof fn unlit_lives_add_nothing(tally: Tally, tallied: [Life], unlit: [Life], hours: Int) {
  require tally.is_of(tallied, hours), every life in unlit { life.arrival is none }
  claim tally.is_of(tallied + unlit, hours)
}

spec fn are_tallies_of(tallies: [Tally], lives: [Life], hours: Int) -> Bool {
  every hour in 0..hours + 1 {
    tallies.sum(tally => tally.lit.get(hour) else 0) == lives.count(life => is_lit_in(life, hour))
      and tallies.sum(tally => tally.out.get(hour) else 0)
        == lives.count(life => is_out_in(life, hour))
  }
}

proof fn tallies_add_up(tallies: [Tally], lives: [Life], job_size: Int, hours: Int, jobs: Int) {
  require job_size > 0, 0 <= jobs <= tallies.size
  require every job, tally in tallies { tally.is_of(share_of(lives, job, job_size), hours) }
  decreases jobs
  claim are_tallies_of(tallies[..jobs], lives[..min(jobs * job_size, lives.size)], hours)

  if jobs > 0 { tallies_add_up(tallies, lives, job_size, hours, jobs - 1) }
}

// How many lives the frames before the one for `hour` show as begun, and as ended.
spec fn lit_before(lives: [Life], hour: Int) -> Int {
  lives.count(life => life.state(hour - 1) is :burning | :burned)
}

spec fn out_before(lives: [Life], hour: Int) -> Int {
  lives.count(life => life.state(hour - 1) is :burned)
}

proof fn counts_by_frame(lives: [Life], hour: Int) {
  require hour >= 0
  claim lit_before(lives, hour + 1)
    == lit_before(lives, hour) + lives.count(life => is_lit_in(life, hour))
  claim out_before(lives, hour + 1)
    == out_before(lives, hour) + lives.count(life => is_out_in(life, hour))
  claim lives.count(life => life.state(hour) is :unburned)
    == lives.count(life => life.burn_time > 0) - lit_before(lives, hour + 1)
  claim lives.count(life => life.state(hour) is :burning)
    == lit_before(lives, hour + 1) - out_before(lives, hour + 1)
}
