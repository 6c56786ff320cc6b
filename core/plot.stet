// A story as one tile sees it, for claims. Each x and y here counts from the tile's first cell.

import ./heat { Neighbor }
import ./model { Source, Story, heat_between }
import ./strip { Direction, Spell, dx, dy, last_second, not_yet }
import ./terrain { Ground }

pub spec data Plot { story: Story, x: Int, y: Int }

pub spec fn Plot.ground(self, x: Int, y: Int) -> Ground { @story.ground(@x + x, @y + y) }

pub spec fn Plot.burn_time(self, x: Int, y: Int) -> Int {
  opaque

  claim 0 <= result <= 18_000_000

  model.burn_time(@ground(x, y), @story.land.cell_meters)
}

pub spec fn Plot.level(self, x: Int, y: Int) -> Int {
  opaque
  model.level(@ground(x, y), @story.land)
}

pub spec fn Plot.calm_rate(self, x: Int, y: Int) -> Int {
  opaque
  if @ground(x, y).cover is :fuel(fuel) { Int(fuel.calm_rate) } else { 0 }
}

pub spec fn Plot.wind_gain(self, x: Int, y: Int) -> Int {
  opaque
  if @ground(x, y).cover is :fuel(fuel) { Int(fuel.wind_gain) } else { 0 }
}

// The model's arrival, as a tile would keep it.
pub spec fn Plot.arrival(self, x: Int, y: Int) -> Int {
  opaque

  claim 0 <= result <= not_yet, if @burn_time(x, y) == 0 { result == 0 }

  if @burn_time(x, y) == 0 { return 0 }
  min(@story.arrival(@x + x, @y + y) else Int(not_yet), not_yet)
}

// The heat that a cell still needs after `now` seconds.
pub spec fn Plot.needed(self, x: Int, y: Int, now: Int) -> Int {
  opaque

  @story.ignition_heat() - @story.heat(@x + x, @y + y, now)
}

// Whether a spell is part of one of the story's hours, and has that hour's wind.
pub spec fn has_spell(story: Story, spell: Spell) -> Bool {
  opaque

  wind = story.winds.get(spell.start / 3600) else return false
  (spell.end - 1) / 3600 == spell.start / 3600
    and spell.wind_kmh == wind.kmh
    and every n in 0..8 { spell.shares[n].are_of(Neighbor.all[n], wind.from) }
}

// The flow into a cell from a neighbor, which no longer matters once the cell is lit.
pub spec fn Plot.flow(self, x: Int, y: Int, n: Direction, spell: Spell) -> Int {
  opaque

  claim result >= 0, if @arrival(x, y) <= spell.start { result == 0 }

  wind = @story.winds.get(spell.start / 3600) else return 0
  if @arrival(x, y) <= spell.start { 0 } else { @story.flow(@x + x, @y + y, Neighbor.all[n], wind) }
}

pub spec fn Plot.source(self, x: Int, y: Int, n: Direction, spell: Spell) -> Source {
  Source {
    flow: @flow(x, y, n, spell),
    lit: @arrival(x + dx(n), y + dy(n)),
    burn_time: @burn_time(x + dx(n), y + dy(n)),
  }
}

pub spec fn Plot.sources(self, x: Int, y: Int, spell: Spell) -> [Source] {
  opaque

  claim result.size == 8, every n, source in result { source == @source(x, y, n, spell) }

  range_list(0, 8).map(n => @source(x, y, n, spell))
}

// The heat that a cell gathers in a spell, up to `now`.
pub spec fn Plot.heat(self, x: Int, y: Int, spell: Spell, now: Int) -> Int {
  heat_between(@sources(x, y, spell), spell.start, now)
}

pub proof fn flow_by_parts(plot: Plot, x: Int, y: Int, n: Direction, spell: Spell) {
  spec (from_x, from_y) = (x + dx(n), y + dy(n))
  spec is_pinched =
    dx(n) != 0 and dy(n) != 0 and plot.burn_time(from_x, y) == 0 and plot.burn_time(x, from_y) == 0
  spec rate = plot.calm_rate(from_x, from_y) * spell.shares[n].calm
    + plot.wind_gain(from_x, from_y) * spell.wind_kmh * spell.shares[n].wind
  spec slope = min(max(64 + plot.level(x, y) - plot.level(from_x, from_y), 32), 512)

  require has_spell(plot.story, spell), plot.arrival(x, y) > spell.start

  claim plot.flow(x, y, n, spell) == if is_pinched { 0 } else { rate * slope / 64 }

  unfold plot.wind_gain(from_x, from_y)
}

proof fn is_lit_by(plot: Plot, x: Int, y: Int, now: Int) {
  require 0 <= now <= plot.story.end(), now <= last_second
  claim plot.story.arrival_by(plot.x + x, plot.y + y, now)
    == if plot.burn_time(x, y) > 0 and plot.arrival(x, y) <= now {
      plot.arrival(x, y)
    } else {
      none
    }

  claim plot.burn_time(x, y) == plot.story.burn_time(plot.x + x, plot.y + y)

  model.arrivals_stay(plot.story, plot.x + x, plot.y + y, now, plot.story.end())
}

// Adding up a spell a neighbor at a time gives what stepping through its seconds does.
pub proof fn heat_in_a_spell(plot: Plot, x: Int, y: Int, spell: Spell, now: Int) {
  require has_spell(plot.story, spell),
    spell.start <= now <= spell.end,
    plot.arrival(x, y) > spell.start
  decreases now
  claim plot.needed(x, y, now) == plot.needed(x, y, spell.start) - plot.heat(x, y, spell, now)

  if now > spell.start {
    heat_in_a_spell(plot, x, y, spell, now - 1)
    heat_in_a_second(plot, x, y, spell, now)
    prove every source in plot.sources(x, y, spell) {
      source.heat_between(spell.start, now)
        == source.heat_between(spell.start, now - 1) + source.heat_between(now - 1, now)
    }
  }
}

proof fn heat_in_a_second(plot: Plot, x: Int, y: Int, spell: Spell, now: Int) {
  require has_spell(plot.story, spell),
    spell.start < now <= spell.end,
    plot.arrival(x, y) > spell.start
  claim plot.needed(x, y, now)
    == plot.needed(x, y, now - 1) - heat_between(plot.sources(x, y, spell), now - 1, now)

  (story, at_x, at_y) = (plot.story, plot.x + x, plot.y + y)
  wind = story.winds[spell.start / 3600]
  prove story.winds.get((now - 1) / 3600) == wind
  prove every n in 0..8 {
    plot.source(x, y, n, spell).heat_between(now - 1, now)
      == story.heat_from(at_x, at_y, Neighbor.all[n], wind, now - 1)
  } by {
    is_lit_by(plot, x + dx(n), y + dy(n), now - 1)
  }

  prove plot.sources(x, y, spell).map(source => source.heat_between(now - 1, now))
    == Neighbor.all.map(from => story.heat_from(at_x, at_y, from, wind, now - 1))
  unfold plot.needed(x, y, now)
  unfold plot.needed(x, y, now - 1)
  unfold story.heat(at_x, at_y, now)
}

// A cell that's unlit when a spell starts is lit just when it has the heat that it needed.
pub proof fn heat_decides(plot: Plot, x: Int, y: Int, spell: Spell, now: Int) {
  require has_spell(plot.story, spell),
    spell.start <= now <= spell.end,
    plot.arrival(x, y) > spell.start
  claim (plot.arrival(x, y) <= now)
    == (plot.heat(x, y, spell, now) >= plot.needed(x, y, spell.start))
  claim plot.needed(x, y, now) == plot.needed(x, y, spell.start) - plot.heat(x, y, spell, now)

  heat_in_a_spell(plot, x, y, spell, now)
  is_lit_by(plot, x, y, now)
  is_lit_by(plot, x, y, 0)
  model.lit_by_heat(plot.story, plot.x + x, plot.y + y, now)
}

// With no neighbor burning, a cell gathers nothing, and so isn't lit.
pub proof fn nothing_without_flames(plot: Plot, x: Int, y: Int, spell: Spell) {
  spec last = min(plot.arrival(x, y), spell.end)

  require has_spell(plot.story, spell), plot.arrival(x, y) > spell.start
  require every near_y in y - 1..y + 2 {
    every near_x in x - 1..x + 2 {
      plot.arrival(near_x, near_y) >= last
        or plot.arrival(near_x, near_y) + plot.burn_time(near_x, near_y) <= spell.start
    }
  }

  claim plot.arrival(x, y) > spell.end,
    plot.needed(x, y, spell.end) == plot.needed(x, y, spell.start)

  prove every source in plot.sources(x, y, spell) { source.seconds_between(spell.start, last) == 0 }
  prove every source in plot.sources(x, y, spell) {
    source.heat_between(spell.start, last) == 0
      and source.heat_between(spell.start, spell.start) == 0
  }

  heat_decides(plot, x, y, spell, last)
  heat_decides(plot, x, y, spell, spell.start)
}

pub proof fn at_the_start(plot: Plot, x: Int, y: Int) {
  claim plot.needed(x, y, 0) == plot.story.ignition_heat()
  claim (plot.arrival(x, y) == 0)
    == (plot.burn_time(x, y) == 0 or plot.story.is_ignition(plot.x + x, plot.y + y))

  is_lit_by(plot, x, y, 0)
}
