// Why a tile may skip the strips that are asleep: each of their cells is already as a pass would
// leave it.

part of tile

type Awake = [Rows; columns + 2]

pub spec fn Tile.arrival(self, x: Int, y: Int) -> Int { arrival_in(@times.value, x, y) }

spec fn is_awake(awake: Awake, x: OwnX, y: Row) -> Bool { has_bit(awake[x / lanes + 1], y) }

spec fn wakes_more(was: Awake, awake: Awake) -> Bool {
  every c in 0..columns + 2 {
    every y in 0..tile_height {
      if has_bit(was[c], y) { has_bit(awake[c], y) }
    }
  }
}

// A strip is hot if it has had a pass in this spell. It's cooling if it had one in the last spell,
// and the heat from that is still to be kept.
spec type Warmth = cold | cooling | hot

// Whether no neighbor that the tile knows of can heat a cell in this spell. One that was already
// burning only counts once the strip has cooled, since that's when it's looked for.
spec fn is_untouched(
  times: Times,
  plot: Plot,
  x: Int,
  y: Int,
  start: Int,
  is_cooling: Bool,
) -> Bool {
  plot.arrival(x, y) <= start or every near_y in y - 1..y + 2 {
    every near_x in x - 1..x + 2 {
      lit = plot.arrival(near_x, near_y)
      if lit < plot.arrival(x, y) and knows(times, plot, near_x, near_y) {
        lit <= start and (is_cooling or lit + plot.burn_time(near_x, near_y) <= start)
      }
    }
  }
}

// What's always true of a cell, and what's true of it while its strip is asleep.
spec fn is_kept(
  times: Times,
  bed: Bed,
  plot: Plot,
  unlit: [Rows; columns],
  x: OwnX,
  y: Row,
  start: Int,
  warmth: Warmth,
) -> Bool {
  needed_at(bed, x, y) < 1 << 30
    and is_needed(
      needed_at(bed, x, y) - (if warmth is :cooling { gathered_at(bed, x, y) } else { 0 }),
      plot,
      x,
      y,
      start,
    )
    and if plot.arrival(x, y) > start {
      has_bit(unlit[x / lanes], y) and (warmth is :hot or arrival_in(times, x, y) == not_yet)
    }
}

spec fn may_sleep(
  times: Times,
  bed: Bed,
  plot: Plot,
  x: OwnX,
  y: Row,
  start: Int,
  end: Int,
  warmth: Warmth,
) -> Bool {
  if warmth is :hot { return is_worked_out(times, times, bed, plot, x, y, end) }
  is_untouched(times, plot, x, y, start, warmth is :cooling)
}

spec fn Tile.warmth(self, x: OwnX, y: Row, start: Int) -> Warmth {
  if not has_bit(@heated[x / lanes], y) {
    :cold
  } else if @spell_start == start {
    :hot
  } else {
    :cooling
  }
}

pub spec fn Tile.is_cold(self) -> Bool {
  every c in 0..columns { @heated[c] == 0 }
}

pub spec fn Tile.is_warm(self, spell: Spell) -> Bool {
  not @is_cold() and @spell_start == spell.start
}

spec fn Tile.is_valid_at(self, x: OwnX, y: Row, start: Int, end: Int) -> Bool {
  bed = @bed else return @plot.arrival(x, y) <= start
  warmth = @warmth(x, y, start)
  is_kept(@times.value, bed.value, @plot, @unlit, x, y, start, warmth)
    and (is_awake(@awake, x, y)
      or may_sleep(@times.value, bed.value, @plot, x, y, start, end, warmth))
}

spec fn Tile.is_valid(self, start: Int, end: Int) -> Bool {
  @spell_start <= start
    and is_sound(@times.value, @plot, start, end)
    and (if @bed is some(bed) { has_ground(bed.value, @plot) } else { @is_cold() })
    and every y in 0..tile_height {
      every x in 0..tile_width { @is_valid_at(x, y, start, end) }
    }
}

spec fn Tile.has_exposure(self, column: Column, y: Row, spell: Spell) -> Bool {
  slot = @slots[column][y]
  slot < @exposure_count
    and slot < @exposures.size
    and is_true_exposure(@exposures[slot], @plot, column, y, spell)
    and (@is_fierce or @exposures[slot].is_mild())
}

spec fn Tile.has_exposures(self, exposed: [Rows; columns], spell: Spell) -> Bool {
  every column in 0..columns {
    every y in 0..tile_height {
      if has_bit(exposed[column], y) { @has_exposure(column, y, spell) }
    }
  }
}

// What's true of a tile throughout a spell, whether or not it has started on it.
pub spec fn Tile.is_in(self, spell: Spell) -> Bool {
  opaque

  claim if result {
    has_fuel(@times.value, @plot) and has_fair_guesses(@times.value, @plot, spell.end)
  }

  has_spell(@plot.story, spell)
    and @is_valid(spell.start, spell.end)
    and (@spell_start != spell.start or @has_exposures(@exposed, spell))
}

// Whether it has nothing left to do in this spell, unless there's news.
pub spec fn Tile.is_asleep(self, spell: Spell) -> Bool {
  (@spell_start == spell.start or @is_cold())
    and (@bed is none or every c in 1..columns + 1 { @awake[c] == 0 })
}

// Whether it has nothing to do in the next spell either.
pub spec fn Tile.is_idle(self) -> Bool {
  @is_cold() and (@bed is none or every c in 1..columns + 1 { @awake[c] == 0 })
}

// What's true of it between spells.
pub spec fn Tile.is_at(self, now: Int) -> Bool {
  opaque

  claim if result { is_sound(@times.value, @plot, now, now) }

  @is_valid(now, now) and (@spell_start < now or (@is_cold() and @exposed == [0; columns]))
}

proof fn is_still_in(was: Tile, tile: Tile, spell: Spell) {
  require was.is_in(spell),
    tile == Tile { ..was, awake: tile.awake },
    every c in 1..columns + 1 { tile.awake[c] == was.awake[c] }
  claim tile.is_in(spell)
}

pub spec fn Tile.has_forgotten(self, was: Tile) -> Bool {
  self == Tile {
    ..was,
    exposed: [0; columns],
    exposures: @exposures,
    exposure_count: 0,
    is_fierce: false,
  }
}

pub proof fn forgetting_is_harmless(was: Tile, tile: Tile, spell: Spell) {
  require was.is_in(spell), tile.has_forgotten(was)
  claim tile.is_in(spell)
}

// Making passes over a column.

spec fn Tile.can_pass(self, spell: Spell) -> Bool {
  @bed is some(bed) and can_pass(@times.value, bed.value, @plot, spell)
}

spec fn Tile.has_more_exposures(self, was: Tile) -> Bool {
  @exposure_count >= was.exposure_count
    and self == Tile {
      ..was,
      exposed: @exposed,
      slots: @slots,
      exposures: @exposures,
      exposure_count: @exposure_count,
      is_fierce: @is_fierce,
    }
}

// No odd row has a pass until all the even ones have.
spec fn are_left(rows: Rows, left: Rows, evens: Rows) -> Bool {
  every y in 0..tile_height {
    (has_bit(rows, y) or not has_bit(left, y))
      and has_bit(evens, y) == (has_bit(left, y) and y % 2 == 0)
  }
}

spec fn is_next(left: Rows, row: Int) -> Bool {
  has_bit(left, row)
    and (row % 2 == 0 or every y in 0..tile_height { y % 2 == 1 or not has_bit(left, y) })
}

spec fn Stirred.changes(self, y: Int) -> Changes {
  Changes {
    any: has_bit(@changed, y),
    north: has_bit(@north, y),
    east: has_bit(@east, y),
    south: has_bit(@south, y),
    west: has_bit(@west, y),
  }
}

spec fn Stirred.has_added(self, was: Stirred, row: Row, changes: Changes) -> Bool {
  every y in 0..tile_height {
    has_bit(@changed, y) == (has_bit(was.changed, y) or (y == row and changes.any))
      and has_bit(@north, y) == (has_bit(was.north, y) or (y == row and changes.north))
      and has_bit(@east, y) == (has_bit(was.east, y) or (y == row and changes.east))
      and has_bit(@south, y) == (has_bit(was.south, y) or (y == row and changes.south))
      and has_bit(@west, y) == (has_bit(was.west, y) or (y == row and changes.west))
  }
}

// A tile before and after some passes over a column.
spec data Passes {
  was: Times,
  had: Bed,
  times: Times,
  bed: Bed,
  plot: Plot,
  column: Column,
  spell: Spell,
}

spec fn is_done(rows: Rows, left: Rows, y: Int) -> Bool {
  has_bit(rows, y) and not has_bit(left, y)
}

spec fn Passes.keep_to(self, rows: Rows, left: Rows) -> Bool {
  can_pass(@times, @bed, @plot, @spell)
    and has_advanced(@was, @times, @plot, @spell.end)
    and (every y in -1..tile_height + 1 {
      every x in -1..tile_width + 1 {
        arrival_in(@times, x, y) == arrival_in(@was, x, y)
          or (is_in_strip(x, y, @column, y) and is_done(rows, left, y))
      }
    })
    and every c in 0..columns {
      every y in 0..tile_height {
        (c == @column and is_done(rows, left, y)) or @bed.heat[c][y] == @had.heat[c][y]
      }
    }
}

spec fn Passes.are_noted(self, stirred: Stirred) -> Bool {
  every near_y in 0..tile_height {
    every near_x in @column * lanes..(@column + 1) * lanes {
      every y in near_y - 1..near_y + 2 {
        every x in near_x - 1..near_x + 2 {
          if hastens(@was, @times, @plot, near_x, near_y, x, y) {
            points(stirred.changes(near_y), @column, near_y, x, y)
          }
        }
      }
    }
  }
}

// An even row's pass saw at least what was there at first, and an odd row's saw all that's there
// now.
spec fn Passes.work_out(self, rows: Rows, left: Rows, stirred: Stirred) -> Bool {
  every y in 0..tile_height {
    every x in @column * lanes..(@column + 1) * lanes {
      if is_done(rows, left, y) and not has_bit(stirred.changed, y) {
        is_worked_out(if y % 2 == 0 { @was } else { @times }, @times, @bed, @plot, x, y, @spell.end)
      }
    }
  }
}

spec fn Passes.are_done(self, rows: Rows, left: Rows, stirred: Stirred) -> Bool {
  @keep_to(rows, left)
    and @are_noted(stirred)
    and @work_out(rows, left, stirred)
    and every odd in 0..tile_height {
      every even in 0..tile_height {
        if odd % 2 == 1 and even % 2 == 0 and is_done(rows, left, odd) { not has_bit(left, even) }
      }
    }
}

proof fn one_more_pass(
  passes: Passes,
  times: Times,
  bed: Bed,
  rows: Rows,
  undone: Rows,
  left: Rows,
  so_far: Stirred,
  stirred: Stirred,
  row: Row,
  changes: Changes,
) {
  spec next = Passes { ..passes, times, bed }
  spec (plot, column, end) = (passes.plot, passes.column, passes.spell.end)

  require passes.are_done(rows, undone, so_far),
    is_next(undone, row),
    has_bit(rows, row),
    stirred.has_added(so_far, row, changes)
  require every y in 0..tile_height { has_bit(left, y) == (has_bit(undone, y) and y != row) }
  require is_true_pass(
    passes.times, passes.bed, times, bed, plot, column, row, passes.spell, changes,
  )

  claim next.are_done(rows, left, stirred)

  prove next.are_noted(stirred)
  prove every y in 0..tile_height {
    every x in column * lanes..(column + 1) * lanes {
      if is_done(rows, left, y) and not has_bit(stirred.changed, y) {
        is_worked_out(if y % 2 == 0 { passes.was } else { times }, times, bed, plot, x, y, end)
      }
    }
  } by {
    if is_done(rows, left, y) and not has_bit(stirred.changed, y) {
      if y % 2 == 1 {
        prove if is_informed(times, plot, x, y, end) { is_informed(passes.times, plot, x, y, end) }
      }
    }
  }
}

spec fn Tile.has_passed_over(
  self,
  was: Tile,
  column: Column,
  rows: Rows,
  stirred: Stirred,
  spell: Spell,
) -> Bool {
  had = was.bed else return false
  bed = @bed else return false
  self == Tile { ..was, times: @times, bed: @bed }
    and Passes {
      was: was.times.value,
      had: had.value,
      times: @times.value,
      bed: bed.value,
      plot: @plot,
      column,
      spell,
    }.are_done(rows, 0, stirred)
}

spec fn is_beside(rows: Rows, y: Int) -> Bool {
  has_bit(rows, y - 1) or has_bit(rows, y) or has_bit(rows, y + 1)
}

spec fn are_woken(was: Awake, awake: Awake, column: Column, rows: Rows, stirred: Stirred) -> Bool {
  (every c in 0..columns + 2 { column <= c <= column + 2 or awake[c] == was[c] })
    and (stirred.west != 0 or awake[column] == was[column])
    and (stirred.east != 0 or awake[column + 2] == was[column + 2])
    and every y in 0..tile_height {
      is_crossed = has_bit(stirred.north, y + 1) or has_bit(stirred.south, y - 1)
      has_bit(awake[column + 1], y)
          == (has_bit(stirred.changed, y) or (is_crossed and not (has_bit(rows, y) and y % 2 == 1)))
        and has_bit(awake[column], y) == (has_bit(was[column], y) or is_beside(stirred.west, y))
        and has_bit(awake[column + 2], y)
          == (has_bit(was[column + 2], y) or is_beside(stirred.east, y))
    }
}

// A cell that's left alone may go on sleeping, unless a neighbor hastens it.
proof fn sleeps_on(
  was: Times,
  had: Bed,
  times: Times,
  bed: Bed,
  plot: Plot,
  x: OwnX,
  y: Row,
  start: Int,
  end: Int,
  warmth: Warmth,
) {
  require may_sleep(was, had, plot, x, y, start, end, warmth),
    arrival_in(times, x, y) == arrival_in(was, x, y)
  require bed.heat[x / lanes][y] == had.heat[x / lanes][y], is_unhastened(was, times, plot, x, y)
  claim may_sleep(times, bed, plot, x, y, start, end, warmth)
}

pub spec fn is_unhastened(was: Times, times: Times, plot: Plot, x: Int, y: Int) -> Bool {
  every near_y in y - 1..y + 2 {
    every near_x in x - 1..x + 2 { not hastens(was, times, plot, near_x, near_y, x, y) }
  }
}

proof fn a_sleeper_is_unhastened(
  passes: Passes,
  was: Awake,
  awake: Awake,
  stirred: Stirred,
  x: OwnX,
  y: Row,
) {
  spec (column, rows) = (passes.column, was[passes.column + 1])

  require passes.keep_to(rows, 0),
    passes.are_noted(stirred),
    are_woken(was, awake, column, rows, stirred),
    not is_awake(awake, x, y)
  require x / lanes != column or y % 2 == 0 or not has_bit(rows, y)

  claim is_unhastened(passes.was, passes.times, passes.plot, x, y)

  prove every near_y in y - 1..y + 2 {
    every near_x in x - 1..x + 2 {
      not hastens(passes.was, passes.times, passes.plot, near_x, near_y, x, y)
    }
  } by {
    if hastens(passes.was, passes.times, passes.plot, near_x, near_y, x, y) {
      prove points(stirred.changes(near_y), column, near_y, x, y)
    }
  }
}

spec fn Tile.is_swept_by(
  self,
  was: Tile,
  exposed: Tile,
  passed: Tile,
  column: Column,
  stirred: Stirred,
  spell: Spell,
) -> Bool {
  due = was.awake[column + 1]
  was.spell_start == spell.start
    and Tile { ..exposed, heated: was.heated }.has_more_exposures(was)
    and (every c in 0..columns {
      every y in 0..tile_height {
        has_bit(exposed.heated[c], y)
          == (has_bit(was.heated[c], y) or (c == column and has_bit(due, y)))
      }
    })
    and passed.has_passed_over(exposed, column, due, stirred, spell)
    and self == Tile { ..passed, awake: @awake }
    and are_woken(was.awake, @awake, column, due, stirred)
}

proof fn a_swept_cell_is_valid(
  was: Tile,
  exposed: Tile,
  passed: Tile,
  tile: Tile,
  column: Column,
  stirred: Stirred,
  spell: Spell,
  x: OwnX,
  y: Row,
) {
  require tile.is_swept_by(was, exposed, passed, column, stirred, spell),
    was.is_valid_at(x, y, spell.start, spell.end)
  claim tile.is_valid_at(x, y, spell.start, spell.end)

  if was.bed is some(had) and tile.bed is some(bed) {
    (plot, times, due) = (tile.plot, tile.times.value, was.awake[column + 1])
    passes = Passes {
      was: was.times.value,
      had: had.value,
      times,
      bed: bed.value,
      plot,
      column,
      spell,
    }

    prove passes.are_done(due, 0, stirred)
    if x / lanes == column and has_bit(due, y) {
      prove tile.warmth(x, y, spell.start) is :hot
      if not is_awake(tile.awake, x, y) {
        if y % 2 == 0 {
          a_sleeper_is_unhastened(passes, was.awake, tile.awake, stirred, x, y)
          prove if is_informed(times, plot, x, y, spell.end) {
            is_informed(passes.was, plot, x, y, spell.end)
          }
        }
      }
    } else {
      warmth = was.warmth(x, y, spell.start)
      prove arrival_in(times, x, y) == arrival_in(passes.was, x, y)
        and bed.heat[x / lanes][y] == had.heat[x / lanes][y]
      if not is_awake(tile.awake, x, y) {
        a_sleeper_is_unhastened(passes, was.awake, tile.awake, stirred, x, y)
        sleeps_on(
          passes.was, had.value, times, bed.value, plot, x, y, spell.start, spell.end, warmth,
        )
      }
    }
  }
}

proof fn a_sweep_keeps_it_valid(
  was: Tile,
  exposed: Tile,
  passed: Tile,
  tile: Tile,
  column: Column,
  stirred: Stirred,
  spell: Spell,
) {
  require was.is_in(spell),
    tile.is_swept_by(was, exposed, passed, column, stirred, spell),
    exposed.has_exposures(exposed.exposed, spell)
  claim tile.is_in(spell)

  prove every y in 0..tile_height {
    every x in 0..tile_width { tile.is_valid_at(x, y, spell.start, spell.end) }
  } by {
    a_swept_cell_is_valid(was, exposed, passed, tile, column, stirred, spell, x, y)
  }
}

// Sweeping until it settles.

pub spec fn has_same_border(was: Times, times: Times) -> Bool {
  every y in -1..tile_height + 1 {
    every x in -1..tile_width + 1 {
      is_own(x, y) or arrival_in(times, x, y) == arrival_in(was, x, y)
    }
  }
}

spec fn Tile.has_swept(self, was: Tile, told: Beyond, beyond: Beyond, spell: Spell) -> Bool {
  @is_in(spell)
    and @spell_start == spell.start
    and @plot == was.plot
    and has_advanced(was.times.value, @times.value, @plot, spell.end)
    and has_same_border(was.times.value, @times.value)
    and @outside(beyond).has_all(was.outside(told))
    and @outside(beyond).is_woken_by(was.times.value, @times.value, @plot)
    and @exposure_count >= was.exposure_count
    and (@heated == was.heated or @exposure_count > 0)
}

spec fn Tile.has_woken(self, was: Tile, column: Column, bits: u64) -> Bool {
  bits < 8
    and (@bed is none) == (was.bed is none)
    and (@bed is none or every c in 1..columns + 1 {
      @awake[c] == 0 or has_bit(bits, c - column) or (c != column + 1 and @awake[c] == was.awake[c])
    })
}

spec fn Tile.is_settling(
  self,
  first: Times,
  plot: Plot,
  spell: Spell,
  beyond: Beyond,
  was_cold: Bool,
) -> Bool {
  @is_in(spell)
    and @spell_start == spell.start
    and @plot == plot
    and has_advanced(first, @times.value, plot, spell.end)
    and has_same_border(first, @times.value)
    and @outside(beyond).is_woken_by(first, @times.value, plot)
    and (not was_cold or @is_cold() or @exposure_count > 0)
}

proof fn still_settling(
  first: Times,
  was: Tile,
  told: Beyond,
  tile: Tile,
  beyond: Beyond,
  spell: Spell,
  was_cold: Bool,
) {
  require was.is_settling(first, was.plot, spell, told, was_cold),
    tile.has_swept(was, told, beyond, spell)
  claim tile.is_settling(first, was.plot, spell, beyond, was_cold)
}

spec fn Tile.is_waiting(self, waiting: u64) -> Bool {
  @bed is none or every c in 1..columns + 1 { @awake[c] == 0 or has_bit(waiting, c) }
}

// Going from one spell to the next.

// A tile that's starting a spell, with the strips that were heated in the last one.
spec data Restart { times: Times, plot: Plot, heated: [Rows; columns], spell: Spell }

spec fn Restart.is_valid_at(
  self,
  x: OwnX,
  y: Row,
  is_done: Bool,
  bed: Bed,
  awake: Awake,
  unlit: [Rows; columns],
) -> Bool {
  warmth: Warmth = if has_bit(@heated[x / lanes], y) and not is_done { :cooling } else { :cold }
  is_kept(@times, bed, @plot, unlit, x, y, @spell.start, warmth)
    and (is_awake(awake, x, y)
      or is_untouched(@times, @plot, x, y, @spell.start, warmth is :cooling))
}

// The strips before this one have cooled.
spec fn Restart.is_at(
  self,
  column: Int,
  row: Int,
  bed: Bed,
  awake: Awake,
  unlit: [Rows; columns],
) -> Bool {
  has_ground(bed, @plot) and every y in 0..tile_height {
    every x in 0..tile_width {
      @is_valid_at(x, y, x / lanes < column or (x / lanes == column and y < row), bed, awake, unlit)
    }
  }
}

spec fn Restart.has_cooled(
  self,
  column: Column,
  row: Row,
  had: Bed,
  was_awake: Awake,
  was_unlit: [Rows; columns],
  bed: Bed,
  awake: Awake,
  unlit: [Rows; columns],
) -> Bool {
  bed.levels == had.levels
    and bed.calm_rates == had.calm_rates
    and bed.wind_gains == had.wind_gains
    and wakes_more(was_awake, awake)
    and (every c in 0..columns {
      every y in 0..tile_height {
        (c == column and y == row)
          or (bed.heat[c][y] == had.heat[c][y] and has_bit(unlit[c], y) == has_bit(was_unlit[c], y))
      }
    })
    and every k in 0..lanes {
      bed.heat[column][row].needed[k]
          == had.heat[column][row].needed[k] - had.heat[column][row].gathered[k]
        and if @times.arrivals[index(column * lanes + k, row)] == not_yet {
          has_bit(unlit[column], row) == has_bit(was_unlit[column], row) and every n in 0..8 {
            if @times.has_flames(column * lanes + k, row, n, @spell.start) {
              has_bit(awake[column + 1], row)
            }
          }
        }
    }
}

proof fn one_more_strip(
  restart: Restart,
  column: Column,
  row: Row,
  had: Bed,
  was_awake: Awake,
  was_unlit: [Rows; columns],
  bed: Bed,
  awake: Awake,
  unlit: [Rows; columns],
) {
  require restart.is_at(column, row, had, was_awake, was_unlit),
    has_bit(restart.heated[column], row),
    has_fuel(restart.times, restart.plot)
  require restart.has_cooled(column, row, had, was_awake, was_unlit, bed, awake, unlit)
  claim restart.is_at(column, row + 1, bed, awake, unlit)

  (times, plot, start) = (restart.times, restart.plot, restart.spell.start)
  prove every y in 0..tile_height {
    every x in 0..tile_width {
      restart.is_valid_at(
        x,
        y,
        x / lanes < column or (x / lanes == column and y <= row),
        bed,
        awake,
        unlit,
      )
    }
  } by {
    prove restart.is_valid_at(
      x,
      y,
      x / lanes < column or (x / lanes == column and y < row),
      had,
      was_awake,
      was_unlit,
    )
    if x / lanes == column and y == row {
      if plot.arrival(x, y) > start and not is_awake(awake, x, y) {
        no_flames_around(times, plot, x, y, start)
      }
    }
  }
}

proof fn no_flames_around(times: Times, plot: Plot, x: OwnX, y: Row, start: Int) {
  require has_fuel(times, plot),
    is_untouched(times, plot, x, y, start, true),
    every n in 0..8 { not times.has_flames(x, y, n, start) }
  claim is_untouched(times, plot, x, y, start, false)
}

pub proof fn a_spell_starts(tile: Tile, spell: Spell) {
  require tile.is_at(spell.start), has_spell(tile.plot.story, spell)
  claim tile.is_in(spell), not tile.is_warm(spell)
}

// A sleeping tile knows each cell that's informed.
pub proof fn a_sleeper_knows(tile: Tile, spell: Spell, x: OwnX, y: Row) {
  require tile.is_in(spell),
    tile.is_asleep(spell),
    is_informed(tile.times.value, tile.plot, x, y, spell.end)
  claim if tile.plot.arrival(x, y) <= spell.end { knows(tile.times.value, tile.plot, x, y) }
  claim if tile.plot.arrival(x, y) > spell.end and tile.warmth(x, y, spell.start) is :cold {
    tile.plot.needed(x, y, spell.end) == tile.plot.needed(x, y, spell.start)
  }

  prove tile.is_valid_at(x, y, spell.start, spell.end)

  if tile.plot.arrival(x, y) > spell.start and tile.warmth(x, y, spell.start) is not :hot {
    nothing_without_flames(tile.plot, x, y, spell)
  }
}

pub proof fn a_spell_ends(tile: Tile, spell: Spell) {
  spec (times, plot, end) = (tile.times.value, tile.plot, spell.end)

  require tile.is_in(spell), tile.is_asleep(spell)
  require every y in 0..tile_height {
    every x in 0..tile_width { is_informed(times, plot, x, y, end) }
  }

  claim tile.is_at(end)

  prove every y in 0..tile_height {
    every x in 0..tile_width {
      tile.is_valid_at(x, y, end, end) and if plot.arrival(x, y) <= end { knows(times, plot, x, y) }
    }
  } by {
    a_sleeper_knows(tile, spell, x, y)
    a_cell_ends_a_spell(tile, spell, x, y)
  }
}

proof fn a_cell_ends_a_spell(tile: Tile, spell: Spell, x: OwnX, y: Row) {
  spec (times, plot, end) = (tile.times.value, tile.plot, spell.end)

  require tile.is_valid_at(x, y, spell.start, end),
    tile.is_asleep(spell),
    tile.spell_start <= spell.start
  require has_fair_guesses(times, plot, end), is_informed(times, plot, x, y, end)
  require if plot.arrival(x, y) > end and tile.warmth(x, y, spell.start) is :cold {
    plot.needed(x, y, end) == plot.needed(x, y, spell.start)
  }

  claim tile.is_valid_at(x, y, end, end)
}

// A new tile.

pub spec fn blank_arrival(plot: Plot, x: Int, y: Int) -> Int {
  if plot.burn_time(x, y) > 0 { not_yet } else { 0 }
}

// Whether a cell has its plot's ground with nothing lit, or else is still blank.
spec fn is_laid_if(
  is_done: Bool,
  times: Times,
  bed: Bed,
  plot: Plot,
  x: BorderedX,
  y: BorderedY,
) -> Bool {
  at = index(x, y)
  if is_done {
    times.arrivals[at] == (if plot.burn_time(x, y) > 0 { not_yet } else { 0 })
      and times.burn_seconds[at] == plot.burn_time(x, y)
      and bed.levels[at] == plot.level(x, y)
      and bed.calm_rates[at] == plot.calm_rate(x, y)
      and bed.wind_gains[at] == plot.wind_gain(x, y)
  } else {
    times.arrivals[at] == 0
      and times.burn_seconds[at] == 0
      and bed.levels[at] == 0
      and bed.calm_rates[at] == 0
      and bed.wind_gains[at] == 0
  }
}

// Whether the strips before this one need all of their heat, and are marked if they have fuel.
spec fn is_stocked(bed: Bed, unlit: [Rows; columns], plot: Plot, row: Int, column: Int) -> Bool {
  has_ground(bed, plot) and every y in 0..tile_height {
    every x in 0..tile_width {
      if y < row or (y == row and x / lanes < column) {
        needed_at(bed, x, y) == plot.story.ignition_heat()
          and (plot.burn_time(x, y) == 0 or has_bit(unlit[x / lanes], y))
      }
    }
  }
}

spec fn is_woken_around(awake: Awake, near_x: Int, near_y: Int, row: Int, beside: Int) -> Bool {
  every y in max(near_y - 1, 0)..min(near_y + 2, tile_height) {
    every x in max(near_x - 1, 0)..min(near_x + 2, tile_width) {
      if y < row or (y == row and x < beside) { is_awake(awake, x, y) }
    }
  }
}

// Whether it's as it was set up, apart from ignitions, which have woken the strips around them.
pub spec fn Tile.is_new(self) -> Bool {
  bed = @bed else return false
  has_fuel(@times.value, @plot)
    and is_stocked(bed.value, @unlit, @plot, tile_height, 0)
    and @is_cold()
    and @exposed == [0; columns]
    and @spell_start == 0
    and every y in -1..tile_height + 1 {
      every x in -1..tile_width + 1 {
        @arrival(x, y) == blank_arrival(@plot, x, y)
          or (@arrival(x, y) == 0
            and @plot.arrival(x, y) == 0
            and is_woken_around(@awake, x, y, tile_height, 0))
      }
    }
}

// Whether nothing has happened by `now` to the fuel of a tile's own cells, or to any beside that.
pub spec fn is_unreached(plot: Plot, now: Int) -> Bool {
  every y in 0..tile_height {
    every x in 0..tile_width {
      if plot.burn_time(x, y) > 0 {
        plot.needed(x, y, now) == plot.story.ignition_heat() and every near_y in y - 1..y + 2 {
          every near_x in x - 1..x + 2 {
            plot.burn_time(near_x, near_y) == 0 or plot.arrival(near_x, near_y) > now
          }
        }
      }
    }
  }
}

pub spec fn Tile.is_blank(self) -> Bool {
  every y in -1..tile_height + 1 {
    every x in -1..tile_width + 1 { @arrival(x, y) == blank_arrival(@plot, x, y) }
  }
}

pub proof fn a_blank_tile_is_at(tile: Tile, now: Size) {
  require tile.is_new(), tile.is_blank(), is_unreached(tile.plot, now)
  claim tile.is_at(now)
}

pub proof fn a_lit_tile_is_at_the_start(tile: Tile) {
  require tile.is_new()
  require every y in -1..tile_height + 1 {
    every x in -1..tile_width + 1 {
      if tile.plot.arrival(x, y) == 0 { tile.arrival(x, y) == 0 }
    }
  }

  claim tile.is_at(0)

  prove is_sound(tile.times.value, tile.plot, 0, 0)
  prove every y in 0..tile_height {
    every x in 0..tile_width { tile.is_valid_at(x, y, 0, 0) }
  } by {
    prove is_awake(tile.awake, x, y) or is_untouched(tile.times.value, tile.plot, x, y, 0, false)
  }
}
