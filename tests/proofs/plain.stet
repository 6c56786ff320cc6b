// Why the plain version gives the model's answers, and so the package's.

part of plain

// Whatever the package returns, the plain version does too.
pub proof fn the_package_matches(
  land: Terrain,
  ignitions: [Spot],
  winds: [Wind],
  hour: wildfire.Hour,
) {
  require hour <= winds.size
  claim if wildfire.illustrate(land, ignitions, winds) returns story
      and run(land, ignitions, winds) returns outcome {
    story.arrivals.seconds == outcome.arrivals
      and story.frame(hour).cells == outcome.frames[hour]
      and story.frame(hour).counts == outcome.counts[hour]
  }

  asked = Story { land, ignitions, winds }
  unfold asked.lives()
}

spec fn arrival_at(story: Story, i: Int, now: Int) -> u32? {
  second = story.arrival_by(i % story.land.width, i / story.land.width, now) else return none
  u32.of(second)
}

spec fn are_arrivals(arrivals: [u32?], story: Story, now: Int) -> Bool {
  arrivals.size == story.land.cells.size
    and every i, arrival in arrivals { arrival == arrival_at(story, i, now) }
}

// Whether it has the frames up to `hours`, and the arrivals up to `now`.
pub spec fn Outcome.is_of(self, story: Story, hours: Int, now: Int) -> Bool {
  are_arrivals(@arrivals, story, now)
    and @frames.size == hours + 1
    and @counts.size == hours + 1
    and every hour, cells in @frames {
      cells == story.lives().map(life => life.state(hour)) and @counts[hour].are_of(cells)
    }
}

// Whether a cell is as it should be after `now` seconds, apart from its heat.
spec fn Cell.has_state_at(self, story: Story, i: Int, now: Int) -> Bool {
  (x, y) = (i % story.land.width, i / story.land.width)
  if story.is_firebreak(x, y) { return @state is :firebreak }
  lit = story.arrival_by(x, y, now)
    else return @state is :unburned and @fuel_left == story.burn_time(x, y)
  left = lit + story.burn_time(x, y) - now
  if left > 0 { @state is :burning and @fuel_left == left } else { @state is :burned }
}

spec fn heat_at(story: Story, i: Int, now: Int) -> Int {
  story.heat(i % story.land.width, i / story.land.width, now)
}

spec fn Cell.is_at(self, story: Story, i: Int, now: Int) -> Bool {
  @has_state_at(story, i, now) and if @state is :unburned { @heat == heat_at(story, i, now) }
}

spec fn are_at(cells: [Cell], story: Story, now: Int) -> Bool {
  cells.size == story.land.cells.size and every i, cell in cells { cell.is_at(story, i, now) }
}

// Whether the cells have the heat of the second before `now`, and nothing has come of it yet.
spec fn are_heated(cells: [Cell], story: Story, now: Int) -> Bool {
  cells.size == story.land.cells.size and every i, cell in cells {
    cell.has_state_at(story, i, now - 1)
      and if cell.state is :unburned { cell.heat == heat_at(story, i, now) }
  }
}

proof fn where_it_is(story: Story, i: Int) {
  spec (x, y) = (i % story.land.width, i / story.land.width)

  require 0 <= i < story.land.cells.size

  claim 0 <= x < story.land.width,
    0 <= y < story.land.height,
    story.ground(x, y) == story.land.cells[i]
}

proof fn which_it_is(land: Terrain, x: Int, y: Int) {
  spec i = y * land.width + x

  require 0 <= x < land.width, 0 <= y < land.height

  claim 0 <= i < land.cells.size, i % land.width == x, i / land.width == y
}

spec fn are_lit(cells: [Cell], arrivals: [u32?], story: Story, spots: [Spot]) -> Bool {
  land = story.land
  cells.size == land.cells.size and arrivals.size == cells.size and every i, cell in cells {
    is_lit = spots.any(spot => spot.x == i % land.width and spot.y == i / land.width)
    cell.heat == 0
      and cell.fuel_left == model.burn_time(land.cells[i], land.cell_meters)
      and if is_lit {
        cell.state is :burning and cell.fuel_left > 0 and arrivals[i] == 0
      } else {
        arrivals[i] is none
          and cell.state == if cell.fuel_left > 0 { :unburned } else { :firebreak }
      }
  }
}

proof fn one_more_ignition(story: Story, done: Size) {
  spec (spot, width) = (story.ignitions[done], story.land.width)

  require done < story.ignitions.size, story.land.has_fuel_at(spot.x, spot.y)

  claim every i in 0..story.land.cells.size {
    (spot.x == i % width and spot.y == i / width) == (i == spot.y * width + spot.x)
  }

  claim story.ignitions[..done + 1] == story.ignitions[..done] + [spot]
}

proof fn at_the_start(cells: [Cell], arrivals: [u32?], story: Story) {
  require are_lit(cells, arrivals, story, story.ignitions)
  claim are_at(cells, story, 0), are_arrivals(arrivals, story, 0)
}

proof fn a_frame_is_true(cells: [Cell], story: Story, hour: Int) {
  require are_at(cells, story, hour * 3600), 0 <= hour <= story.winds.size, hour * 3600 < 1 << 32
  claim cells.map(cell => cell.state) == story.lives().map(life => life.state(hour))

  prove every i, cell in cells { cell.state == story.lives()[i].state(hour) } by {
    (x, y) = (i % story.land.width, i / story.land.width)
    model.arrivals_stay(story, x, y, hour * 3600, story.end())
  }
}

// The plain version hands out each burning cell's heat in turn, where the model gathers it.

// The second that starts at `now`.
spec data Second { story: Story, now: Int, wind: Wind }

spec fn Second.is_of(self, land: Terrain, wind: Wind) -> Bool {
  @story.land == land and @wind == wind and @now >= 0 and @story.winds.get(@now / 3600) == wind
}

// The heat that a cell has had from its neighbor `n`, once `source` has `gone` some of its ways.
spec fn Second.share(self, i: Int, n: Int, source: Int, gone: Int) -> Int {
  if not (0 <= n < 8) { return 0 }
  (width, from) = (@story.land.width, Neighbor.all[n])
  neighbor = i + from.dy * width + from.dx
  is_done = neighbor < source or (neighbor == source and n < gone)
  if is_done { @story.heat_from(i % width, i / width, from, @wind, @now) } else { 0 }
}

spec fn Second.gathered(self, i: Int, source: Int, gone: Int) -> Int {
  opaque

  heat_at(@story, i, @now) + range_list(0, 8).sum(n => @share(i, n, source, gone))
}

spec fn Second.has_gathered(self, cells: [Cell], source: Int, gone: Int) -> Bool {
  cells.size == @story.land.cells.size and every i, cell in cells {
    cell.has_state_at(@story, i, @now)
      and if cell.state is :unburned { cell.heat == @gathered(i, source, gone) }
  }
}

// Only a neighbor that's on the grid can give heat.
proof fn heat_comes_from_the_grid(second: Second, i: Int, n: Int) {
  spec (land, from) = (second.story.land, Neighbor.all[n])
  spec (x, y, neighbor) = (i % land.width, i / land.width, i + from.dy * land.width + from.dx)

  require 0 <= n < 8, 0 <= i < land.cells.size

  claim if second.story.is_burning(x + from.dx, y + from.dy, second.now) {
    0 <= neighbor < land.cells.size
      and neighbor % land.width == x + from.dx
      and neighbor / land.width == y + from.dy
  }
}

proof fn none_gathered(cells: [Cell], second: Second) {
  require are_at(cells, second.story, second.now)
  claim second.has_gathered(cells, 0, 0)

  prove every i in 0..cells.size {
    second.gathered(i, 0, 0) == heat_at(second.story, i, second.now)
  } by {
    prove every n in 0..8 { second.share(i, n, 0, 0) == 0 } by {
      heat_comes_from_the_grid(second, i, n)
    }
  }
}

proof fn all_gathered(cells: [Cell], second: Second) {
  spec (story, width) = (second.story, second.story.land.width)

  require second.is_of(story.land, second.wind), second.has_gathered(cells, cells.size, 0)

  claim are_heated(cells, story, second.now + 1)

  prove every i in 0..cells.size {
    second.gathered(i, cells.size, 0) == heat_at(story, i, second.now + 1)
  } by {
    prove every n in 0..8 {
      second.share(i, n, cells.size, 0)
        == story.heat_from(i % width, i / width, Neighbor.all[n], second.wind, second.now)
    } by {
      heat_comes_from_the_grid(second, i, n)
    }

    prove range_list(0, 8).map(n => second.share(i, n, cells.size, 0)) == Neighbor.all.map(
      from => story.heat_from(i % width, i / width, from, second.wind, second.now)
    )
    unfold second.gathered(i, cells.size, 0)
    unfold story.heat(i % width, i / width, second.now + 1)
  }
}

proof fn on_to_the_next_cell(cells: [Cell], second: Second, source: Size) {
  spec gone = if cells[source].state is :burning { 8 } else { 0 }

  require source < cells.size, second.has_gathered(cells, source, gone)

  claim second.has_gathered(cells, source + 1, 0)

  prove every i in 0..cells.size {
    second.gathered(i, source + 1, 0) == second.gathered(i, source, gone)
  } by {
    prove every n in 0..8 {
      second.share(i, n, source + 1, 0) == second.share(i, n, source, gone)
    } by {
      heat_comes_from_the_grid(second, i, n)
    }
  }
}

// The flow from a cell to the one that's this way from it.
spec fn Second.flow(self, source: Int, way: Int) -> Int {
  if not (0 <= way < 8) { return 0 }
  (width, from) = (@story.land.width, Neighbor.all[way])
  @story.flow(source % width - from.dx, source / width - from.dy, from, @wind)
}

proof fn one_more_way(cells: [Cell], second: Second, source: Size, way: Size) {
  spec (story, land) = (second.story, second.story.land)
  spec (dx, dy) = (ways[way].0, ways[way].1)
  spec (x, y, target) = (source % land.width, source / land.width, source + dy * land.width + dx)
  spec is_on_grid = 0 <= x + dx < land.width and 0 <= y + dy < land.height

  require way < 8,
    source < cells.size,
    second.has_gathered(cells, source, way),
    cells[source].state is :burning

  claim every i in 0..cells.size {
    second.gathered(i, source, way + 1)
      == second.gathered(i, source, way)
        + if is_on_grid and i == target { second.flow(source, way) } else { 0 }
  }

  claim if is_on_grid {
    0 <= target < cells.size
      and 0 <= source + dx < cells.size
      and 0 <= target - dx < cells.size
      and story.ground(x + dx, y + dy) == land.cells[target]
      and story.is_pinched(x + dx, y + dy, Neighbor.all[way])
        == (dx != 0
          and dy != 0
          and cells[source + dx].state is :firebreak
          and cells[target - dx].state is :firebreak)
  }

  claim story.ground(x, y) == land.cells[source],
    Neighbor.all[way].dx == -dx,
    Neighbor.all[way].dy == -dy

  where_it_is(story, source)
  prove Neighbor.all[way].dx == -dx and Neighbor.all[way].dy == -dy
  if is_on_grid {
    which_it_is(land, x + dx, y + dy)
    which_it_is(land, x + dx, y)
  }

  prove every i in 0..cells.size {
    second.gathered(i, source, way + 1)
      == second.gathered(i, source, way)
        + if is_on_grid and i == target { second.flow(source, way) } else { 0 }
  } by {
    heat_comes_from_the_grid(second, i, way)
    where_it_is(story, i)
    prove second.share(i, way, source, way + 1)
      == second.share(i, way, source, way)
        + if is_on_grid and i == target { second.flow(source, way) } else { 0 }
    sum_differs_at(
      range_list(0, 8),
      way,
      n => second.share(i, n, source, way + 1),
      n => second.share(i, n, source, way),
    )
  }
}

proof fn shares_agree(wind: Wind, way: Size) {
  spec from = Neighbor.all[way]
  spec off_wind = (2 * way - Int(wind.from)).floor_mod(16)

  require way < 8

  claim model.wind_share(from, wind.from)
    == if from.dx != 0 and from.dy != 0 {
      corner_wind_shares[off_wind]
    } else {
      side_wind_shares[off_wind]
    }
}
