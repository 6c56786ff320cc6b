// How a tile's cells stand to the model, and what one pass does to that.
//
// A tile *knows* a cell once it has the model's arrival for it, and until then it has a later one.
// A cell is *informed* once the tile knows each neighbor that's lit before it. If a pass leaves an
// informed cell alone, then the tile knows that cell too.

part of tile

pub spec fn is_own(x: Int, y: Int) -> Bool { 0 <= x < tile_width and 0 <= y < tile_height }

pub spec fn is_bordered(x: Int, y: Int) -> Bool { -1 <= x <= tile_width and -1 <= y <= tile_height }

pub spec fn arrival_in(times: Times, x: Int, y: Int) -> Int {
  if is_bordered(x, y) { Int(times.arrivals[index(x, y)]) } else { -1 }
}

pub spec fn knows(times: Times, plot: Plot, x: Int, y: Int) -> Bool {
  arrival_in(times, x, y) == plot.arrival(x, y)
}

// An arrival is never too early, and never in a spell that's still to come.
pub spec fn is_fair_guess(guess: Int, arrival: Int, end: Int) -> Bool {
  guess == not_yet or arrival <= guess <= end
}

pub spec fn has_fuel(times: Times, plot: Plot) -> Bool {
  every y in -1..tile_height + 1 {
    every x in -1..tile_width + 1 { times.burn_seconds[index(x, y)] == plot.burn_time(x, y) }
  }
}

spec fn has_ground(bed: Bed, plot: Plot) -> Bool {
  every y in -1..tile_height + 1 {
    every x in -1..tile_width + 1 {
      bed.levels[index(x, y)] == plot.level(x, y)
        and bed.calm_rates[index(x, y)] == plot.calm_rate(x, y)
        and bed.wind_gains[index(x, y)] == plot.wind_gain(x, y)
    }
  }
}

pub spec fn has_fair_guesses(times: Times, plot: Plot, end: Int) -> Bool {
  every y in -1..tile_height + 1 {
    every x in -1..tile_width + 1 {
      is_fair_guess(arrival_in(times, x, y), plot.arrival(x, y), end)
        and (plot.burn_time(x, y) > 0 or knows(times, plot, x, y))
    }
  }
}

// Whether it knows each neighbor that's lit before this cell, up to `now`.
pub spec fn is_informed(times: Times, plot: Plot, x: Int, y: Int, now: Int) -> Bool {
  every near_y in y - 1..y + 2 {
    every near_x in x - 1..x + 2 {
      lit = plot.arrival(near_x, near_y)
      if lit < plot.arrival(x, y) and lit <= now { knows(times, plot, near_x, near_y) }
    }
  }
}

// Whether it knows all that has happened by `now` to its own cells, and around those that are
// unlit.
pub spec fn knows_the_past(times: Times, plot: Plot, now: Int) -> Bool {
  every y in 0..tile_height {
    every x in 0..tile_width {
      if plot.arrival(x, y) <= now {
        knows(times, plot, x, y)
      } else {
        is_informed(times, plot, x, y, now)
      }
    }
  }
}

spec fn is_sound(times: Times, plot: Plot, start: Int, end: Int) -> Bool {
  has_fuel(times, plot)
    and has_fair_guesses(times, plot, end)
    and knows_the_past(times, plot, start)
}

// Any arrival may change to another fair guess, unless it's known.
pub spec fn has_advanced(was: Times, times: Times, plot: Plot, end: Int) -> Bool {
  times.burn_seconds == was.burn_seconds and every y in -1..tile_height + 1 {
    every x in -1..tile_width + 1 {
      arrival_in(times, x, y) == arrival_in(was, x, y)
        or (not knows(was, plot, x, y)
          and is_fair_guess(arrival_in(times, x, y), plot.arrival(x, y), end))
    }
  }
}

proof fn stays_sound(was: Times, times: Times, plot: Plot, start: Int, end: Int) {
  require is_sound(was, plot, start, end), has_advanced(was, times, plot, end)
  claim is_sound(times, plot, start, end)
}

// Whether the tile has just come to know a cell that's lit before the one at `x` and `y`.
pub spec fn hastens(
  was: Times,
  times: Times,
  plot: Plot,
  near_x: Int,
  near_y: Int,
  x: Int,
  y: Int,
) -> Bool {
  -1 <= near_x - x <= 1
    and -1 <= near_y - y <= 1
    and plot.arrival(near_x, near_y) < plot.arrival(x, y)
    and knows(times, plot, near_x, near_y)
    and not knows(was, plot, near_x, near_y)
}

spec fn needed_at(bed: Bed, x: OwnX, y: Row) -> Int { bed.heat[x / lanes][y].needed[x % lanes] }

spec fn gathered_at(bed: Bed, x: OwnX, y: Row) -> Int { bed.heat[x / lanes][y].gathered[x % lanes] }

// Whether `needed` is what a cell needs at `now`.
spec fn is_needed(needed: Int, plot: Plot, x: Int, y: Int, now: Int) -> Bool {
  0 < needed and (plot.arrival(x, y) <= now or needed == plot.needed(x, y, now))
}

spec fn has_needs(bed: Bed, plot: Plot, start: Int) -> Bool {
  every y in 0..tile_height {
    every x in 0..tile_width {
      needed_at(bed, x, y) < 1 << 30 and is_needed(needed_at(bed, x, y), plot, x, y, start)
    }
  }
}

// What's true of a cell once a pass that saw `seen` has left it alone.
spec fn is_worked_out(
  seen: Times,
  times: Times,
  bed: Bed,
  plot: Plot,
  x: OwnX,
  y: Row,
  end: Int,
) -> Bool {
  left = needed_at(bed, x, y) - gathered_at(bed, x, y)
  left > 0
    and if is_informed(seen, plot, x, y, end) {
      if plot.arrival(x, y) <= end {
        knows(times, plot, x, y)
      } else {
        left == plot.needed(x, y, end)
      }
    }
}

spec fn can_pass(times: Times, bed: Bed, plot: Plot, spell: Spell) -> Bool {
  has_spell(plot.story, spell)
    and is_sound(times, plot, spell.start, spell.end)
    and has_ground(bed, plot)
    and has_needs(bed, plot, spell.start)
}

spec fn is_true_exposure(
  exposure: Exposure,
  plot: Plot,
  column: Column,
  y: Row,
  spell: Spell,
) -> Bool {
  opaque

  every k in 0..lanes {
    (every n in 0..8 {
      exposure.flow(n, k) == plot.flow(column * lanes + k, y, n, spell)
    })
      and is_wrapped(
        exposure.heat_before(k),
        heat_between(plot.sources(column * lanes + k, y, spell), 0, spell.start),
      )
  }
}

proof fn an_exposure_is_true(
  exposure: Exposure,
  times: Times,
  bed: Bed,
  plot: Plot,
  column: Column,
  y: Row,
  spell: Spell,
) {
  require can_pass(times, bed, plot, spell), exposure.has_flows_of(times, bed, column, y, spell)
  require every k in 0..lanes { exposure.has_heat_before(times, column, y, k, spell.start) }
  claim is_true_exposure(exposure, plot, column, y, spell)

  prove every k in 0..lanes {
    every n in 0..8 {
      exposure.flow(n, k) == plot.flow(column * lanes + k, y, n, spell)
    }
  } by {
    flows_are_true(times, bed, plot, column * lanes + k, y, spell)
  }

  prove every k in 0..lanes {
    is_wrapped(
      exposure.heat_before(k),
      heat_between(plot.sources(column * lanes + k, y, spell), 0, spell.start),
    )
  } by {
    sources_lag(exposure, times, plot, column, y, k, spell)
    same_heat(
      exposure.sources(times, column, y, k),
      plot.sources(column * lanes + k, y, spell),
      0,
      spell.start,
      spell.start,
    )
  }
}

proof fn flows_are_true(times: Times, bed: Bed, plot: Plot, x: OwnX, y: Row, spell: Spell) {
  require can_pass(times, bed, plot, spell)
  claim every n in 0..8 {
    strip.flow_into(times, bed, x, y, n, spell) == plot.flow(x, y, n, spell)
  } by {
    a_flow_is_true(times, bed, plot, x, y, n, spell)
  }
}

proof fn a_flow_is_true(
  times: Times,
  bed: Bed,
  plot: Plot,
  x: OwnX,
  y: Row,
  n: Direction,
  spell: Spell,
) {
  require can_pass(times, bed, plot, spell)
  claim strip.flow_into(times, bed, x, y, n, spell) == plot.flow(x, y, n, spell)

  prove (times.arrivals[index(x, y)] <= spell.start) == (plot.arrival(x, y) <= spell.start)

  if plot.arrival(x, y) > spell.start { flow_by_parts(plot, x, y, n, spell) }
}

// Whether `guesses` are the true sources but for later arrivals, and exact for those up to `now`.
spec fn lag_behind(guesses: [Source], sources: [Source], now: Int) -> Bool {
  guesses.size == sources.size and every n, guess in guesses {
    guess.flow == sources[n].flow
      and guess.flow >= 0
      and guess.burn_time == sources[n].burn_time
      and guess.lit >= sources[n].lit
      and (guess.flow == 0 or sources[n].lit > now or guess.lit == sources[n].lit)
  }
}

proof fn sources_lag(
  exposure: Exposure,
  times: Times,
  plot: Plot,
  column: Column,
  y: Row,
  k: masks.Lane16,
  spell: Spell,
) {
  spec x = column * lanes + k
  spec (guesses, sources) = (exposure.sources(times, column, y, k), plot.sources(x, y, spell))

  require is_sound(times, plot, spell.start, spell.end),
    every n in 0..8 { exposure.flow(n, k) == plot.flow(x, y, n, spell) }

  claim lag_behind(guesses, sources, spell.start)
  claim if is_informed(times, plot, x, y, spell.end) {
    lag_behind(guesses, sources, min(plot.arrival(x, y) - 1, spell.end))
  }

  prove every n in 0..8 {
    guesses[n].lit == arrival_in(times, x + dx(n), y + dy(n))
      and guesses[n].burn_time == plot.burn_time(x + dx(n), y + dy(n))
      and sources[n].lit == plot.arrival(x + dx(n), y + dy(n))
  }
}

proof fn same_heat(guesses: [Source], sources: [Source], from: Int, to: Int, now: Int) {
  require lag_behind(guesses, sources, now), to <= now + 1
  claim heat_between(guesses, from, to) == heat_between(sources, from, to)
}

proof fn no_more_heat(guesses: [Source], sources: [Source], start: Int, to: Int, later: Int) {
  require lag_behind(guesses, sources, start), to <= later
  decreases guesses.size
  claim heat_between(guesses, start, to) <= heat_between(sources, start, later)

  if guesses.size > 0 { no_more_heat(guesses[1..], sources[1..], start, to, later) }
}

// What a pass does to one cell, by the model.
proof fn a_cell_is_passed(
  cell: strip.Cell,
  plot: Plot,
  x: Int,
  y: Int,
  arrival: Int,
  gathered: Int,
) {
  spec (spell, truth, sources) = (cell.spell, plot.arrival(x, y), plot.sources(x, y, cell.spell))

  require has_spell(plot.story, spell),
    cell.is_passed(arrival, gathered),
    lag_behind(cell.sources, sources, spell.start)
  require is_needed(cell.needed, plot, x, y, spell.start),
    is_fair_guess(cell.arrival, truth, spell.end)
  require truth > spell.start or cell.arrival == truth

  claim arrival == cell.arrival
    or (truth <= arrival < cell.arrival and spell.start < arrival <= spell.end)
  claim if arrival == cell.arrival { gathered < cell.needed }
  claim if arrival == cell.arrival
      and lag_behind(cell.sources, sources, min(truth - 1, spell.end)) {
    if truth <= spell.end {
      arrival == truth
    } else {
      cell.needed - gathered == plot.needed(x, y, spell.end)
    }
  }

  if arrival != cell.arrival and truth > spell.start {
    no_more_heat(cell.sources, sources, spell.start, arrival, arrival)
    heat_decides(plot, x, y, spell, arrival)
  }

  if truth > spell.start and lag_behind(cell.sources, sources, min(truth - 1, spell.end)) {
    last = min(truth, spell.end)
    same_heat(cell.sources, sources, spell.start, last, min(truth - 1, spell.end))
    heat_decides(plot, x, y, spell, last)
    if last <= cell.trial() {
      no_more_heat(cell.sources, cell.sources, spell.start, last, cell.trial())
    }
  }
}

spec fn is_in_strip(x: Int, y: Int, column: Int, row: Int) -> Bool {
  y == row and column * lanes <= x < (column + 1) * lanes
}

// Whether the changes of a pass over this column point from a cell to its neighbor.
spec fn points(changes: Changes, column: Int, near_y: Int, x: Int, y: Int) -> Bool {
  changes.any
    and (y >= near_y or changes.north)
    and (y <= near_y or changes.south)
    and (x >= column * lanes or changes.west)
    and (x < (column + 1) * lanes or changes.east)
}

// What a pass does to a tile, by the model.
spec fn is_true_pass(
  was: Times,
  had: Bed,
  times: Times,
  bed: Bed,
  plot: Plot,
  column: Column,
  row: Row,
  spell: Spell,
  changes: Changes,
) -> Bool {
  can_pass(times, bed, plot, spell)
    and has_advanced(was, times, plot, spell.end)
    and (every y in -1..tile_height + 1 {
      every x in -1..tile_width + 1 {
        arrival_in(times, x, y) == arrival_in(was, x, y) or is_in_strip(x, y, column, row)
      }
    })
    and (every c in 0..columns {
      every y in 0..tile_height {
        (c == column and y == row) or bed.heat[c][y] == had.heat[c][y]
      }
    })
    and (every near_x in column * lanes..(column + 1) * lanes {
      every y in row - 1..row + 2 {
        every x in near_x - 1..near_x + 2 {
          if hastens(was, times, plot, near_x, row, x, y) { points(changes, column, row, x, y) }
        }
      }
    })
    and (changes.any or every x in column * lanes..(column + 1) * lanes {
      arrival_in(times, x, row) == arrival_in(was, x, row)
        and is_worked_out(was, times, bed, plot, x, row, spell.end)
    })
}

proof fn a_pass_is_ready(
  exposure: Exposure,
  times: Times,
  bed: Bed,
  plot: Plot,
  column: Column,
  y: Row,
  spell: Spell,
  is_fierce: Bool,
) {
  require can_pass(times, bed, plot, spell),
    is_true_exposure(exposure, plot, column, y, spell),
    is_fierce or exposure.is_mild()
  claim exposure.is_ready(times, bed.heat[column][y], column, y, spell, is_fierce)

  prove every k in 0..lanes { exposure.has_heat_before(times, column, y, k, spell.start) } by {
    sources_lag(exposure, times, plot, column, y, k, spell)
    same_heat(
      exposure.sources(times, column, y, k),
      plot.sources(column * lanes + k, y, spell),
      0,
      spell.start,
      spell.start,
    )
  }

  prove every k in 0..lanes {
    if times.arrivals[index(column * lanes + k, y)] <= spell.start {
      plot.arrival(column * lanes + k, y) <= spell.start
    }
  }
}

proof fn a_lane_is_true(
  exposure: Exposure,
  was: Times,
  had: Bed,
  times: Times,
  bed: Bed,
  plot: Plot,
  x: OwnX,
  y: Row,
  spell: Spell,
) {
  spec (column, k) = (x / lanes, x % lanes)

  require can_pass(was, had, plot, spell), is_true_exposure(exposure, plot, column, y, spell)
  require exposure.has_passed(was, times, bed.heat[column][y], column, y, spell),
    needed_at(bed, x, y) == needed_at(had, x, y)

  claim if arrival_in(times, x, y) == arrival_in(was, x, y) {
    is_worked_out(was, times, bed, plot, x, y, spell.end)
  } else {
    plot.arrival(x, y) <= arrival_in(times, x, y) < arrival_in(was, x, y)
      and arrival_in(times, x, y) <= spell.end
  }

  prove column * lanes + k == x
  sources_lag(exposure, was, plot, column, y, k, spell)
  a_cell_is_passed(
    exposure.cell(was, bed.heat[column][y], column, y, k, spell),
    plot,
    x,
    y,
    arrival_in(times, x, y),
    gathered_at(bed, x, y),
  )
}

proof fn changes_point(
  was: Times,
  times: Times,
  plot: Plot,
  column: Column,
  row: Row,
  end: Int,
  changes: Changes,
  near_x: Int,
) {
  require changes.are_of(was, times, column, row),
    has_fair_guesses(was, plot, end),
    is_in_strip(near_x, row, column, row)
  claim changes.any or arrival_in(times, near_x, row) == arrival_in(was, near_x, row)
  claim every y in row - 1..row + 2 {
    every x in near_x - 1..near_x + 2 {
      if hastens(was, times, plot, near_x, row, x, y) { points(changes, column, row, x, y) }
    }
  }
}

proof fn a_pass_is_true(
  exposure: Exposure,
  was: Times,
  had: Bed,
  times: Times,
  bed: Bed,
  plot: Plot,
  column: Column,
  row: Row,
  spell: Spell,
  is_fierce: Bool,
  changes: Changes,
) {
  require can_pass(was, had, plot, spell),
    is_true_exposure(exposure, plot, column, row, spell),
    is_fierce or exposure.is_mild()
  require strip.changes_only_a_strip(was, times, had, bed, column, row)
  require if exposure.is_ready(was, had.heat[column][row], column, row, spell, is_fierce) {
    exposure.has_passed(was, times, bed.heat[column][row], column, row, spell)
      and changes.are_of(was, times, column, row)
  }

  claim is_true_pass(was, had, times, bed, plot, column, row, spell, changes)

  a_pass_is_ready(exposure, was, had, plot, column, row, spell, is_fierce)

  prove every y in 0..tile_height {
    every x in 0..tile_width { needed_at(bed, x, y) == needed_at(had, x, y) }
  }

  prove every x in column * lanes..(column + 1) * lanes {
    if arrival_in(times, x, row) == arrival_in(was, x, row) {
      is_worked_out(was, times, bed, plot, x, row, spell.end)
    } else {
      plot.arrival(x, row) <= arrival_in(times, x, row) < arrival_in(was, x, row)
        and arrival_in(times, x, row) <= spell.end
    }
  } by {
    a_lane_is_true(exposure, was, had, times, bed, plot, x, row, spell)
  }

  stays_sound(was, times, plot, spell.start, spell.end)
  prove every near_x in column * lanes..(column + 1) * lanes {
    (changes.any or arrival_in(times, near_x, row) == arrival_in(was, near_x, row))
      and every y in row - 1..row + 2 {
        every x in near_x - 1..near_x + 2 {
          if hastens(was, times, plot, near_x, row, x, y) { points(changes, column, row, x, y) }
        }
      }
  } by {
    changes_point(was, times, plot, column, row, spell.end, changes, near_x)
  }
}
