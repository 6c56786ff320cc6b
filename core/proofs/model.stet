// What follows from the model's rules.

part of model

// Once a cell has an arrival, it keeps it.
pub proof fn arrivals_stay(story: Story, x: Int, y: Int, now: Int, later: Int) {
  require 0 <= now <= later
  decreases later - now
  claim story.arrival_by(x, y, now)
    == if story.arrival_by(x, y, later) is some(second) and second <= now { second } else { none }

  if now < later { arrivals_stay(story, x, y, now, later - 1) }
}

pub proof fn heat_grows(story: Story, x: Int, y: Int, now: Int) {
  require now > 0
  claim story.heat(x, y, now) >= story.heat(x, y, now - 1)
  claim if story.heat(x, y, now) > story.heat(x, y, now - 1) {
    any from in Neighbor.all {
      story.is_burning(x + from.dx, y + from.dy, now - 1) and not story.is_pinched(x, y, from)
    }
  }
}

// Apart from the ignitions, fuel is lit just when it has enough heat.
pub proof fn lit_by_heat(story: Story, x: Int, y: Int, now: Int) {
  require now >= 0, not story.is_firebreak(x, y)
  decreases now
  claim (story.arrival_by(x, y, now) is not none)
    == (story.is_ignition(x, y) or story.heat(x, y, now) >= story.ignition_heat())

  if now > 0 { lit_by_heat(story, x, y, now - 1) }
}

pub proof fn fire_comes_from_a_neighbor(story: Story, x: Int, y: Int) {
  claim (story.arrival(x, y) == 0) == (story.is_ignition(x, y) and not story.is_firebreak(x, y))
  claim if story.arrival(x, y) is some(second) and second > 0 {
    any from in Neighbor.all {
      story.arrival(x + from.dx, y + from.dy) is some(lit)
        and lit < second <= lit + story.burn_time(x + from.dx, y + from.dy)
        and not story.is_pinched(x, y, from)
    }
  }

  arrivals_stay(story, x, y, 0, story.end())
  if story.arrival(x, y) is some(second) and second > 0 {
    arrivals_stay(story, x, y, second, story.end())
    heat_grows(story, x, y, second)
    prove every from in Neighbor.all {
      if story.arrival_by(x + from.dx, y + from.dy, second - 1) is some(lit) {
        story.arrival(x + from.dx, y + from.dy) == lit
      }
    } by {
      arrivals_stay(story, x + from.dx, y + from.dy, second - 1, story.end())
    }
  }
}

// Two stories are the same until their winds differ.
pub proof fn later_winds_change_nothing(a: Story, b: Story, hours: Int, x: Int, y: Int, now: Int) {
  require a.land == b.land, a.ignitions == b.ignitions, 0 <= now <= hours * 3600
  require hours <= a.winds.size, hours <= b.winds.size, a.winds[..hours] == b.winds[..hours]
  decreases now
  claim a.heat(x, y, now) == b.heat(x, y, now), a.arrival_by(x, y, now) == b.arrival_by(x, y, now)

  unfold a.heat(x, y, now)
  unfold b.heat(x, y, now)
  if now > 0 {
    later_winds_change_nothing(a, b, hours, x, y, now - 1)
    wind = a.winds[(now - 1) / 3600]
    prove wind == b.winds[(now - 1) / 3600]
    prove every from in Neighbor.all {
      a.is_burning(x + from.dx, y + from.dy, now - 1)
        == b.is_burning(x + from.dx, y + from.dy, now - 1)
    } by {
      later_winds_change_nothing(a, b, hours, x + from.dx, y + from.dy, now - 1)
    }

    prove every from in Neighbor.all { a.flow(x, y, from, wind) == b.flow(x, y, from, wind) }
  }
}

pub proof fn life_at(story: Story, x: Size, y: Size) {
  require x < story.land.width, y < story.land.height
  claim story.lives()[y * story.land.width + x] == story.life(x, y)
}
