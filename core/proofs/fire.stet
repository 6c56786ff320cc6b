// Why a fire's tiles, taken together, hold the model's arrivals.
//
// Each tile knows every cell that it's informed of, once it's asleep. What one tile knows of its
// edge is known by the next too, or is in the news on its way there. So when there's no news left,
// the cell that's lit first is known, and then the one after it, and so on to the end of the spell.

part of fire

// Where the tiles lie.

spec fn tiles_across(land: Terrain) -> Int { land.width.ceil_div(tile_width) }

spec fn tiles_down(land: Terrain) -> Int { land.height.ceil_div(tile_height) }

spec fn tile_count(land: Terrain) -> Int { tiles_across(land) * tiles_down(land) }

spec fn plot_at(story: Story, place: Int) -> Plot {
  across = tiles_across(story.land)
  Plot { story, x: place % across * tile_width, y: place / across * tile_height }
}

proof fn the_place_of(story: Story, row: Int, column: Int) {
  spec place = row * tiles_across(story.land) + column

  require 0 <= row < tiles_down(story.land), 0 <= column < tiles_across(story.land)

  claim 0 <= place < tile_count(story.land)
  claim plot_at(story, place) == Plot { story, x: column * tile_width, y: row * tile_height }
  claim place % tiles_across(story.land) == column, place / tiles_across(story.land) == row
}

spec fn opposite(n: Direction) -> Direction { (n + 4) % 8 }

// The place of the tile that's that way, unless that's off the grid.
spec fn next_place(story: Story, place: Int, n: Direction) -> Int? {
  opaque

  claim if result is some(next) { 0 <= next < tile_count(story.land) }

  across = tiles_across(story.land)
  (column, row) = (place % across + Neighbor.all[n].dx, place / across + Neighbor.all[n].dy)
  if 0 <= column < across and 0 <= row < tiles_down(story.land) {
    row * across + column
  } else {
    none
  }
}

proof fn the_next_place(story: Story, place: Int, n: Direction) {
  spec (across, way) = (tiles_across(story.land), Neighbor.all[n])
  spec target = place + way.dy * across + way.dx

  require 0 <= place < tile_count(story.land)

  claim next_place(story, place, n)
    == if 0 <= place % across + way.dx < across and 0 <= target < tile_count(story.land) {
      target
    } else {
      none
    }

  claim every other in 0..tile_count(story.land) {
    (next_place(story, other, opposite(n)) == place) == (next_place(story, place, n) == other)
  }
}

proof fn a_next_place(story: Story, place: Int, n: Direction) {
  spec (plot, way) = (plot_at(story, place), Neighbor.all[n])

  require 0 <= place < tile_count(story.land)

  claim if next_place(story, place, n) is some(next) {
    next_place(story, next, opposite(n)) == place and is_next_to(plot, plot_at(story, next), way)
  } else {
    every y in -1..tile_height + 1 {
      every x in -1..tile_width + 1 {
        if lies(x, y, way) { plot.burn_time(x, y) == 0 }
      }
    }
  }
}

// Whether `there` is the plot that's that way from `here`.
spec fn is_next_to(here: Plot, there: Plot, way: Neighbor) -> Bool {
  every y in -1..tile_height + 1 {
    every x in -1..tile_width + 1 {
      here.arrival(x, y) == there.arrival(x - way.dx * tile_width, y - way.dy * tile_height)
    }
  }
}

// What's at each place. Where there's no tile yet, it's as if there were a blank one.

spec data Chart { plot: Plot, tile: Tile? }

spec fn Chart.arrival(self, x: Int, y: Int) -> Int {
  if @tile is some(tile) { tile.arrival(x, y) } else { blank_arrival(@plot, x, y) }
}

spec fn Chart.knows(self, x: Int, y: Int) -> Bool { @arrival(x, y) == @plot.arrival(x, y) }

spec fn Chart.is_in(self, spell: Spell) -> Bool {
  if @tile is some(tile) {
    tile.plot == @plot and tile.is_in(spell)
  } else {
    is_unreached(@plot, spell.start)
  }
}

spec fn Chart.is_at(self, now: Int) -> Bool {
  if @tile is some(tile) {
    tile.plot == @plot and tile.is_at(now)
  } else {
    is_unreached(@plot, now)
  }
}

spec fn Chart.is_asleep(self, spell: Spell) -> Bool {
  if @tile is some(tile) { tile.is_asleep(spell) }
}

spec fn Chart.is_warm(self, spell: Spell) -> Bool { @tile is some(tile) and tile.is_warm(spell) }

// The arrival that the tile which is that way has, for a cell of this one's border.
spec fn Chart.edge(self, way: Neighbor, x: Int, y: Int) -> Int {
  @arrival(x - way.dx * tile_width, y - way.dy * tile_height)
}

// A tile is never ahead of the one that's that way, and only behind it if it doesn't matter, or the
// news will bring it up to date.
spec fn is_linked(here: Chart, there: Chart, way: Neighbor, news: News?, end: Int) -> Bool {
  opaque

  (every y in -1..tile_height + 1 {
    every x in -1..tile_width + 1 {
      if lies(x, y, way) {
        (not here.knows(x, y) or there.edge(way, x, y) == here.plot.arrival(x, y))
          and if news is some(told) and told.brings(way, x, y) {
            told.arrival(way, x, y) == there.edge(way, x, y)
              and is_fair_guess(there.edge(way, x, y), here.plot.arrival(x, y), end)
          }
      }
    }
  })
    and every y in 0..tile_height {
      every x in 0..tile_width {
        every near_y in y - 1..y + 2 {
          every near_x in x - 1..x + 2 {
            lit = here.plot.arrival(near_x, near_y)
            if lies(near_x, near_y, way)
                and lit < here.plot.arrival(x, y)
                and there.edge(way, near_x, near_y) == lit
                and not here.knows(near_x, near_y) {
              news is some(told) and told.brings(way, near_x, near_y) and told.wakes_cell(way, x, y)
            }
          }
        }
      }
    }
}

spec fn is_caught_up(here: Chart, there: Chart, way: Neighbor) -> Bool {
  is_linked(here, there, way, none, 0)
}

spec fn awaits(
  here: Chart,
  there: Chart,
  way: Neighbor,
  source: u32?,
  heard: [News],
  end: Int,
) -> Bool {
  number = source else return is_caught_up(here, there, way)
  number < heard.size and is_linked(here, there, way, heard[number], end)
}

spec data Board { story: Story, tiles: List<Tile?> }

spec fn Board.chart(self, place: Int) -> Chart {
  Chart {
    plot: plot_at(@story, place),
    tile: if 0 <= place < @tiles.size { @tiles[place] } else { none },
  }
}

// Whether a chart at this place is as far on as the tile that's that way, but for the news from it.
spec fn Board.awaits(
  self,
  place: Int,
  here: Chart,
  n: Direction,
  source: u32?,
  heard: [News],
  end: Int,
) -> Bool {
  next = next_place(@story, place, n) else return source is none
  awaits(here, @chart(next), Neighbor.all[n], source, heard, end)
}

spec fn Board.is_caught_up(self, place: Int, here: Chart) -> Bool {
  every n in 0..8 {
    if next_place(@story, place, n) is some(next) {
      is_caught_up(here, @chart(next), Neighbor.all[n])
    }
  }
}

// One job.

spec fn unboxed(tile: Box<Tile>?) -> Tile? {
  if tile is some(boxed) { boxed.value } else { none }
}

spec fn Job.is_due(self, board: Board, heard: [News], spell: Spell) -> Bool {
  chart = board.chart(@place)
  @place < tile_count(board.story.land)
    and has_spell(board.story, spell)
    and @plot == chart.plot
    and unboxed(@tile) == chart.tile
    and chart.is_in(spell)
    and every n in 0..8 {
      board.awaits(@place, chart, n, @sources[n], heard, spell.end)
    }
}

spec fn has_same_cells(a: Chart, b: Chart) -> Bool {
  every y in 0..tile_height {
    every x in 0..tile_width { a.arrival(x, y) == b.arrival(x, y) }
  }
}

// Whether `tile` is the job's, once it has heard from `done` of its neighbors.
spec fn Job.has_heard(
  self,
  done: Int,
  tile: Tile,
  board: Board,
  heard: [News],
  spell: Spell,
) -> Bool {
  (was, chart) = (board.chart(@place), Chart { plot: @plot, tile })
  chart.is_in(spell)
    and has_same_cells(was, chart)
    and chart.is_warm(spell) == was.is_warm(spell)
    and every n in 0..8 {
      board.awaits(@place, chart, n, if n < done { none } else { @sources[n] }, heard, spell.end)
    }
}

proof fn stays_linked(
  was: Chart,
  here: Chart,
  there: Chart,
  way: Neighbor,
  source: u32?,
  heard: [News],
  end: Int,
) {
  require awaits(was, there, way, source, heard, end), here.plot == was.plot
  require every y in -1..tile_height + 1 {
    every x in -1..tile_width + 1 {
      if lies(x, y, way) { here.arrival(x, y) == was.arrival(x, y) }
    }
  }

  claim awaits(here, there, way, source, heard, end)
}

proof fn a_job_starts(job: Job, ready: Tile, board: Board, heard: [News], spell: Spell) {
  require job.is_due(board, heard, spell)
  require if job.tile is some(boxed) {
    ready == boxed.value
  } else {
    ready.is_new() and ready.is_blank() and ready.plot == job.plot
  }

  claim job.has_heard(0, ready, board, heard, spell)

  (was, chart) = (board.chart(job.place), Chart { plot: job.plot, tile: ready })
  if job.tile is none {
    tile.a_blank_tile_is_at(ready, spell.start)
    tile.a_spell_starts(ready, spell)
    prove every n in 0..8 {
      board.awaits(job.place, chart, n, job.sources[n], heard, spell.end)
    } by {
      if next_place(board.story, job.place, n) is some(next) {
        stays_linked(
          was,
          chart,
          board.chart(next),
          Neighbor.all[n],
          job.sources[n],
          heard,
          spell.end,
        )
      }
    }
  }
}

proof fn hearing_catches_up(
  was: Tile,
  now: Tile,
  there: Chart,
  way: Neighbor,
  news: News,
  spell: Spell,
) {
  spec (before, after) = (Chart { plot: was.plot, tile: was }, Chart { plot: was.plot, tile: now })

  require was.is_in(spell),
    now.has_heard(was, way, news),
    is_linked(before, there, way, news, spell.end)

  claim now.is_in(spell), is_caught_up(after, there, way)

  unfold is_linked(before, there, way, news, spell.end)
  unfold is_linked(after, there, way, none, 0)

  tile.hearing_is_harmless(was, now, way, news, spell)
}

proof fn one_more_heard(
  job: Job,
  n: Direction,
  was: Tile,
  now: Tile,
  board: Board,
  heard: [News],
  spell: Spell,
) {
  require job.has_heard(n, was, board, heard, spell)
  require if job.sources[n] is some(number) {
    number < heard.size and now.has_heard(was, Neighbor.all[n], heard[number])
  } else {
    now == was
  }

  claim job.has_heard(n + 1, now, board, heard, spell)

  (before, after) = (Chart { plot: job.plot, tile: was }, Chart { plot: job.plot, tile: now })
  if job.sources[n] is some(number) and next_place(board.story, job.place, n) is some(sender) {
    hearing_catches_up(was, now, board.chart(sender), Neighbor.all[n], heard[number], spell)
    prove has_same_cells(before, after)
    prove every m in 0..8 {
      board.awaits(
        job.place,
        after,
        m,
        if m <= n { none } else { job.sources[m] },
        heard,
        spell.end,
      )
    } by {
      if m != n and next_place(board.story, job.place, m) is some(next) {
        stays_linked(
          before,
          after,
          board.chart(next),
          Neighbor.all[m],
          if m < n { none } else { job.sources[m] },
          heard,
          spell.end,
        )
      }
    }
  }
}

// What a tile tells the one that has it as its neighbor that way, having gone from `was` to `now`.
spec fn has_told(news: News, was: Chart, now: Chart, way: Neighbor, end: Int) -> Bool {
  opaque

  (east, south) = (way.dx * tile_width, way.dy * tile_height)
  (every y in 0..tile_height {
    every x in 0..tile_width {
      is_fair_guess(now.arrival(x, y), now.plot.arrival(x, y), end)
        and (now.knows(x, y) or not was.knows(x, y))
    }
  })
    and (every y in -1..tile_height + 1 {
      every x in -1..tile_width + 1 {
        if news.comes(way) and news.brings(way, x, y) {
          news.arrival(way, x, y) == now.edge(way, x, y)
        }
      }
    })
    and every y in 0..tile_height {
      every x in 0..tile_width {
        every near_y in y - 1..y + 2 {
          every near_x in x - 1..x + 2 {
            lit = now.plot.arrival(near_x - east, near_y - south)
            if lies(near_x, near_y, way)
                and lit < now.plot.arrival(x - east, y - south)
                and now.edge(way, near_x, near_y) == lit
                and was.edge(way, near_x, near_y) != lit {
              news.comes(way) and news.brings(way, near_x, near_y) and news.wakes_cell(way, x, y)
            }
          }
        }
      }
    }
}

spec fn Board.has_run(self, place: Int, now: Tile, news: News, spell: Spell) -> Bool {
  opaque

  (was, chart) = (@chart(place), Chart { plot: plot_at(@story, place), tile: now })
  chart.is_in(spell)
    and chart.is_asleep(spell)
    and @is_caught_up(place, chart)
    and (not chart.is_warm(spell) or news.has_warmed or was.is_warm(spell))
    and every n in 0..8 { has_told(news, was, chart, Neighbor.all[n], spell.end) }
}

spec fn Job.has_run(self, place: Int, board: Board, news: News, spell: Spell) -> Bool {
  @place == place and @tile is some(boxed) and board.has_run(place, boxed.value, news, spell)
}

proof fn settling_tells(
  was: Chart,
  informed: Tile,
  now: Tile,
  news: News,
  way: Neighbor,
  spell: Spell,
) {
  spec chart = Chart { plot: was.plot, tile: now }

  require has_same_cells(was, Chart { plot: was.plot, tile: informed }), chart.is_in(spell)
  require tile.has_advanced(informed.times.value, now.times.value, was.plot, spell.end)
  require news.tells(informed.times.value, now.times.value, was.plot)

  claim has_told(news, was, chart, way, spell.end)
}

proof fn a_job_ends(
  job: Job,
  informed: Tile,
  settled: Tile,
  now: Tile,
  board: Board,
  heard: [News],
  news: News,
  spell: Spell,
) {
  spec (from, to) = (informed.times.value, settled.times.value)

  require job.has_heard(8, informed, board, heard, spell),
    job.plot == plot_at(board.story, job.place)
  require settled.is_in(spell), settled.is_asleep(spell), settled.plot == job.plot
  require tile.has_advanced(from, to, job.plot, spell.end),
    tile.has_same_border(from, to),
    news.tells(from, to, job.plot)
  require settled.is_cold() or news.has_warmed or informed.is_warm(spell)
  require now == settled or now.has_forgotten(settled)

  claim board.has_run(job.place, now, news, spell)

  (was, chart) = (board.chart(job.place), Chart { plot: job.plot, tile: now })
  if now != settled { tile.forgetting_is_harmless(settled, now, spell) }
  prove every n in 0..8 { has_told(news, was, chart, Neighbor.all[n], spell.end) } by {
    settling_tells(was, informed, now, news, Neighbor.all[n], spell)
  }

  prove every n in 0..8 {
    if next_place(board.story, job.place, n) is some(next) {
      is_caught_up(chart, board.chart(next), Neighbor.all[n])
    }
  } by {
    if next_place(board.story, job.place, n) is some(next) {
      stays_linked(
        Chart { plot: job.plot, tile: informed },
        chart,
        board.chart(next),
        Neighbor.all[n],
        none,
        heard,
        spell.end,
      )
    }
  }
}

// The rounds.

spec fn are_numbered(jobs: [Job], numbers: [u32?]) -> Bool {
  (every k, job in jobs { job.place < numbers.size and numbers[job.place] == k })
    and every place, number in numbers {
      if number is some(k) { k < jobs.size and jobs[k].place == place }
    }
}

spec fn Fire.is_tidy(self) -> Bool {
  @tiles_per_row == tiles_across(@story.land)
    and @tiles.size == tile_count(@story.land)
    and @job_numbers.size == @tiles.size
    and are_numbered(@jobs, @job_numbers)
    and every job in @jobs { job.plot == plot_at(@story, job.place) }
}

spec fn Fire.job_number(self, place: Int) -> u32? {
  if 0 <= place < @job_numbers.size { @job_numbers[place] } else { none }
}

spec fn Fire.has_job(self, place: Int) -> Bool { @job_number(place) is not none }

pub spec fn Fire.tile_at(self, place: Int) -> Tile? {
  if @job_number(place) is some(k) {
    return if k < @jobs.size { unboxed(@jobs[k].tile) } else { none }
  }

  if 0 <= place < @tiles.size { unboxed(@tiles[place]) } else { none }
}

spec fn Fire.source(self, place: Int, n: Direction) -> u32? {
  if @job_number(place) is some(k) and k < @jobs.size { @jobs[k].sources[n] } else { none }
}

spec fn Fire.board(self) -> Board {
  opaque

  claim result.story == @story, result.tiles.size == @tiles.size
  claim every place, kept in result.tiles { kept == @tile_at(place) }

  Board { story: @story, tiles: range_list(0, @tiles.size).map(place => @tile_at(place)) }
}

// Whether it's the same fire, though it may have more jobs.
spec fn Fire.keeps_to(self, was: Fire) -> Bool {
  @is_tidy()
    and @story == was.story
    and @now == was.now
    and @news == was.news
    and @board() == was.board()
    and every place in 0..@tiles.size { @has_job(place) or not was.has_job(place) }
}

spec fn Fire.has_no_news(self) -> Bool {
  every place in 0..@tiles.size {
    every n in 0..8 { @source(place, n) is none }
  }
}

spec fn Fire.is_at(self, now: Int) -> Bool {
  board = @board()
  @is_tidy() and @has_no_news() and every place in 0..@tiles.size {
    chart = board.chart(place)
    chart.is_at(now)
      and board.is_caught_up(place, chart)
      and (@has_job(place) or if chart.tile is some(kept) { kept.is_idle() })
  }
}

spec fn Fire.is_in_at(self, place: Int, spell: Spell, warm: [Size]) -> Bool {
  chart = @board().chart(place)
  chart.is_in(spell)
    and (@has_job(place) or chart.is_asleep(spell))
    and (not chart.is_warm(spell) or warm.has(place))
    and every n in 0..8 {
      @board().awaits(place, chart, n, @source(place, n), @news, spell.end)
    }
}

spec fn Fire.is_in(self, spell: Spell, warm: [Size]) -> Bool {
  @is_tidy()
    and has_spell(@story, spell)
    and every place in 0..@tiles.size { @is_in_at(place, spell, warm) }
}

proof fn rounds_start(fire: Fire, spell: Spell) {
  require fire.is_at(spell.start), has_spell(fire.story, spell)
  claim fire.is_in(spell, [])

  prove every place in 0..fire.tiles.size { fire.is_in_at(place, spell, []) } by {
    if fire.board().chart(place).tile is some(kept) { tile.a_spell_starts(kept, spell) }
  }
}

proof fn jobs_are_due(fire: Fire, spell: Spell, warm: [Size]) {
  require fire.is_in(spell, warm)
  claim every job in fire.jobs { job.is_due(fire.board(), fire.news, spell) }
}

// Whether the first `done` of these jobs have given back their tiles.
spec fn Fire.has_put_back(
  self,
  was: Fire,
  jobs: [Job],
  done: Int,
  was_warm: [Size],
  warm: [Size],
) -> Bool {
  @tiles.size == was.tiles.size
    and @job_numbers.size == @tiles.size
    and 0 <= done <= jobs.size
    and done <= @news.size
    and (every place in was_warm { warm.has(place) })
    and (every k in 0..done {
      if @news[k].has_warmed { warm.has(jobs[k].place) }
    })
    and every place in 0..@tiles.size {
      if was.job_number(place) is some(k) and k < done {
        @job_numbers[place] is none and @tiles[place] == jobs[k].tile
      } else {
        @job_numbers[place] == was.job_number(place) and @tiles[place] == was.tiles[place]
      }
    }
}

// Whether the news from one job has been passed on, in the first `done` directions.
spec fn Fire.has_told(self, was: Fire, number: u32, sender: Int, done: Int) -> Bool {
  number < @news.size and every place in 0..@tiles.size {
    every n in 0..8 {
      is_told = next_place(@story, place, n) == sender
        and opposite(n) < done
        and @news[number].comes(Neighbor.all[n])
      @source(place, n) == if is_told { number } else { was.source(place, n) }
    }
  }
}

// Which of the jobs that `was` had has news for a place from that way, among the first `done`.
spec fn Fire.sender(self, was: Fire, place: Int, n: Direction, done: Int) -> u32? {
  next = next_place(@story, place, n) else return none
  number = was.job_number(next) else return none
  if number < done and number < @news.size and @news[number].comes(Neighbor.all[n]) {
    number
  } else {
    none
  }
}

spec fn Fire.has_passed_on(self, was: Fire, done: Int) -> Bool {
  every place in 0..@tiles.size {
    every n in 0..8 { @source(place, n) == @sender(was, place, n, done) }
  }
}

proof fn news_links(here: Chart, was: Chart, now: Chart, way: Neighbor, news: News, end: Int) {
  require is_caught_up(here, was, way),
    has_told(news, was, now, way, end),
    now.plot == was.plot,
    is_next_to(here.plot, now.plot, way)
  claim if news.comes(way) {
    is_linked(here, now, way, news, end)
  } else {
    is_caught_up(here, now, way)
  }

  unfold is_linked(here, now, way, none, 0)
  prove every y in -1..tile_height + 1 {
    every x in -1..tile_width + 1 {
      if lies(x, y, way) { is_own(x - way.dx * tile_width, y - way.dy * tile_height) }
    }
  }
}

// Whether each place that had a job has run it, and the rest are as they were.
spec fn Fire.has_run(self, was: Fire, place: Int, spell: Spell) -> Bool {
  number = was.job_number(place) else return @board().chart(place) == was.board().chart(place)
  number < @news.size
    and number < was.jobs.size
    and @board().chart(place).tile is some(now)
    and was.board().has_run(place, now, @news[number], spell)
}

proof fn a_place_ends_a_round(
  was: Fire,
  was_warm: [Size],
  fire: Fire,
  warm: [Size],
  spell: Spell,
  place: Size,
) {
  require was.is_in(spell, was_warm),
    fire.is_tidy(),
    fire.story == was.story,
    place < fire.tiles.size
  require fire.has_passed_on(was, was.jobs.size),
    every other in 0..fire.tiles.size { fire.has_run(was, other, spell) }
  require every other in was_warm { warm.has(other) }
  require if was.job_number(place) is some(k) and k < fire.news.size and fire.news[k].has_warmed {
    warm.has(place)
  }

  claim fire.is_in_at(place, spell, warm)

  (before, board) = (was.board(), fire.board())
  chart = board.chart(place)
  prove was.is_in_at(place, spell, was_warm) and fire.has_run(was, place, spell)

  prove chart.is_in(spell) and chart.is_asleep(spell) and before.is_caught_up(place, chart)
  prove every n in 0..8 {
    board.awaits(place, chart, n, fire.source(place, n), fire.news, spell.end)
  } by {
    prove fire.source(place, n) == fire.sender(was, place, n, was.jobs.size)
    if next_place(fire.story, place, n) is some(next) {
      prove fire.has_run(was, next, spell)
      if was.job_number(next) is some(number) and board.chart(next).tile is some(sender) {
        a_next_place(fire.story, place, n)
        news_links(
          chart,
          before.chart(next),
          board.chart(next),
          Neighbor.all[n],
          fire.news[number],
          spell.end,
        )
      }
    }
  }
}

proof fn a_round_ends(
  was: Fire,
  was_warm: [Size],
  ran: [Job],
  rested: Fire,
  fire: Fire,
  warm: [Size],
  spell: Spell,
) {
  require was.is_in(spell, was_warm),
    ran.size == was.jobs.size,
    rested.has_put_back(was, ran, ran.size, was_warm, warm)
  require every k, job in ran {
    job.has_run(was.jobs[k].place, was.board(), rested.news[k], spell)
  }

  require rested.story == was.story, fire.keeps_to(rested), fire.has_passed_on(was, ran.size)
  claim fire.is_in(spell, warm)

  prove every place in 0..fire.tiles.size { rested.has_run(was, place, spell) }
  prove every place in 0..fire.tiles.size { fire.is_in_at(place, spell, warm) } by {
    a_place_ends_a_round(was, was_warm, fire, warm, spell, place)
  }
}

// The end of a spell.

spec fn Board.is_settled(self, spell: Spell) -> Bool {
  has_spell(@story, spell) and every place in 0..tile_count(@story.land) {
    @chart(place).is_in(spell)
      and @chart(place).is_asleep(spell)
      and @is_caught_up(place, @chart(place))
  }
}

spec fn Board.knows_up_to(self, now: Int) -> Bool {
  every place in 0..tile_count(@story.land) {
    every y in 0..tile_height {
      every x in 0..tile_width {
        if @chart(place).plot.arrival(x, y) <= now { @chart(place).knows(x, y) }
      }
    }
  }
}

spec fn Chart.is_informed(self, x: Int, y: Int, now: Int) -> Bool {
  every near_y in y - 1..y + 2 {
    every near_x in x - 1..x + 2 {
      lit = @plot.arrival(near_x, near_y)
      if lit < @plot.arrival(x, y) and lit <= now { @knows(near_x, near_y) }
    }
  }
}

proof fn a_neighbor_is_known(
  board: Board,
  spell: Spell,
  now: Int,
  place: Size,
  x: OwnX,
  y: Row,
  near_x: Int,
  near_y: Int,
) {
  spec (chart, lit) = (board.chart(place), board.chart(place).plot.arrival(near_x, near_y))

  require board.is_settled(spell), board.knows_up_to(now), place < tile_count(board.story.land)
  require -1 <= near_x - x <= 1, -1 <= near_y - y <= 1, lit < chart.plot.arrival(x, y), lit <= now

  claim chart.knows(near_x, near_y)

  if not is_own(near_x, near_y) {
    n = strip.direction_of(
      if near_x < 0 { -1 } else { Int(near_x >= tile_width) },
      if near_y < 0 { -1 } else { Int(near_y >= tile_height) },
    )
    way = Neighbor.all[n]
    prove lies(near_x, near_y, way)
    prove chart.is_in(spell) and board.is_caught_up(place, chart)
    if next_place(board.story, place, n) is some(next) {
      (there_x, there_y) = (near_x - way.dx * tile_width, near_y - way.dy * tile_height)
      prove is_own(there_x, there_y) and board.chart(next).plot.arrival(there_x, there_y) == lit
      prove board.chart(next).knows(there_x, there_y)
      unfold is_linked(chart, board.chart(next), way, none, 0)
    }
  }
}

proof fn a_cell_is_informed(board: Board, spell: Spell, now: Int, place: Size, x: OwnX, y: Row) {
  spec chart = board.chart(place)

  require board.is_settled(spell), board.knows_up_to(now), place < tile_count(board.story.land)
  require now == spell.end or chart.plot.arrival(x, y) <= now + 1

  claim chart.is_informed(x, y, spell.end)

  prove every near_y in y - 1..y + 2 {
    every near_x in x - 1..x + 2 {
      if chart.plot.arrival(near_x, near_y) < chart.plot.arrival(x, y)
          and chart.plot.arrival(near_x, near_y) <= now {
        chart.knows(near_x, near_y)
      }
    }
  } by {
    if chart.plot.arrival(near_x, near_y) < chart.plot.arrival(x, y)
        and chart.plot.arrival(near_x, near_y) <= now {
      a_neighbor_is_known(board, spell, now, place, x, y, near_x, near_y)
    }
  }
}

proof fn an_informed_cell_is_known(chart: Chart, spell: Spell, x: OwnX, y: Row) {
  require has_spell(chart.plot.story, spell),
    chart.is_in(spell),
    chart.is_asleep(spell),
    chart.is_informed(x, y, spell.end)
  claim if chart.plot.arrival(x, y) <= spell.end { chart.knows(x, y) }
  claim if chart.tile is none and chart.plot.burn_time(x, y) > 0 {
    chart.plot.arrival(x, y) > spell.end
      and chart.plot.needed(x, y, spell.end) == chart.plot.story.ignition_heat()
  }

  if chart.tile is some(kept) {
    tile.a_sleeper_knows(kept, spell, x, y)
  } else if chart.plot.burn_time(x, y) > 0 {
    nothing_without_flames(chart.plot, x, y, spell)
  }
}

proof fn all_is_known(board: Board, spell: Spell, now: Int) {
  require board.is_settled(spell), -1 <= now <= spell.end
  decreases now + 1
  claim board.knows_up_to(now)

  if now >= 0 {
    all_is_known(board, spell, now - 1)
    prove every place in 0..tile_count(board.story.land) {
      every y in 0..tile_height {
        every x in 0..tile_width {
          if board.chart(place).plot.arrival(x, y) <= now { board.chart(place).knows(x, y) }
        }
      }
    } by {
      if board.chart(place).plot.arrival(x, y) <= now {
        a_cell_is_informed(board, spell, now - 1, place, x, y)
        an_informed_cell_is_known(board.chart(place), spell, x, y)
      }
    }
  }
}

proof fn a_chart_ends_a_spell(board: Board, spell: Spell, place: Size) {
  spec chart = board.chart(place)

  require board.is_settled(spell), place < tile_count(board.story.land)

  claim chart.is_at(spell.end)

  all_is_known(board, spell, spell.end)
  prove every y in 0..tile_height {
    every x in 0..tile_width { chart.is_informed(x, y, spell.end) }
  } by {
    a_cell_is_informed(board, spell, spell.end, place, x, y)
  }

  informed_to_the_end(chart, spell)
}

proof fn informed_to_the_end(chart: Chart, spell: Spell) {
  require has_spell(chart.plot.story, spell), chart.is_in(spell), chart.is_asleep(spell)
  require every y in 0..tile_height {
    every x in 0..tile_width { chart.is_informed(x, y, spell.end) }
  }

  claim chart.is_at(spell.end)

  if chart.tile is some(kept) {
    tile.a_spell_ends(kept, spell)
  } else {
    prove every y in 0..tile_height {
      every x in 0..tile_width {
        if chart.plot.burn_time(x, y) > 0 {
          chart.plot.arrival(x, y) > spell.end
            and chart.plot.needed(x, y, spell.end) == chart.plot.story.ignition_heat()
        }
      }
    }
  }
}

proof fn rounds_end(settled: Fire, fire: Fire, warm: [Size], spell: Spell) {
  require settled.is_in(spell, warm), settled.jobs.is_empty()
  require fire.keeps_to(settled), fire.has_no_news(), every place in warm { fire.has_job(place) }
  claim fire.is_at(spell.end)

  board = settled.board()
  prove every place in 0..tile_count(board.story.land) {
    board.chart(place).is_in(spell)
      and board.chart(place).is_asleep(spell)
      and board.is_caught_up(place, board.chart(place))
  } by {
    prove settled.is_in_at(place, spell, warm) and not settled.has_job(place)
  }

  prove every place in 0..fire.tiles.size {
    board.chart(place).is_at(spell.end)
      and (fire.has_job(place) or if board.chart(place).tile is some(kept) { kept.is_idle() })
  } by {
    a_chart_ends_a_spell(board, spell, place)
  }
}

proof fn a_cell_has_its_life(fire: Fire, x: Size, y: Size) {
  spec story = fire.story

  require fire.is_at(story.end()),
    story.end() <= last_second,
    x < story.land.width,
    y < story.land.height

  claim fire.has_life(x, y, story.life(x, y))

  the_place_of(story, y / tile_height, x / tile_width)
  chart = fire.board().chart(y / tile_height * fire.tiles_per_row + x / tile_width)
  (own_x, own_y) = (x % tile_width, y % tile_height)
  prove chart.is_at(story.end()) and chart.plot.x + own_x == x and chart.plot.y + own_y == y
  prove chart.plot.arrival(own_x, own_y) <= story.end()
    or chart.plot.arrival(own_x, own_y) == not_yet
  prove chart.knows(own_x, own_y)
}

// The start of a fire.

spec fn Fire.is_starting(self) -> Bool {
  @is_tidy() and @has_no_news() and every place in 0..@tiles.size {
    if @tile_at(place) is some(kept) {
      kept.is_new() and kept.plot == plot_at(@story, place) and @has_job(place)
    }
  }
}

spec fn Board.has_lit_more(self, was: Board) -> Bool {
  @story == was.story and every place in 0..tile_count(@story.land) {
    every y in -1..tile_height + 1 {
      every x in -1..tile_width + 1 {
        if was.chart(place).arrival(x, y) == 0 { @chart(place).arrival(x, y) == 0 }
      }
    }
  }
}

spec fn Fire.has_lit_more(self, was: Fire) -> Bool {
  @is_starting() and @now == was.now and @board().has_lit_more(was.board())
}

spec fn Chart.has_lit(self, spot: Spot) -> Bool {
  (x, y) = (spot.x - @plot.x, spot.y - @plot.y)
  if is_bordered(x, y) { @arrival(x, y) == 0 }
}

// Whether a spot is lit in each of the tiles before the one at this row and column.
spec fn Board.has_lit_up_to(self, spot: Spot, row: Int, column: Int) -> Bool {
  every place in 0..tile_count(@story.land) {
    plot = plot_at(@story, place)
    if plot.y < row * tile_height
        or (plot.y == row * tile_height and plot.x < column * tile_width) {
      @chart(place).has_lit(spot)
    }
  }
}

spec fn Board.has_lit(self, spots: [Spot]) -> Bool {
  every spot in spots {
    every place in 0..tile_count(@story.land) { @chart(place).has_lit(spot) }
  }
}

// Whether just the ignitions are lit.
spec fn Chart.is_lit(self) -> Bool {
  every y in -1..tile_height + 1 {
    every x in -1..tile_width + 1 {
      @arrival(x, y) == if @plot.arrival(x, y) == 0 { 0 } else { not_yet }
    }
  }
}

proof fn a_chart_starts(fire: Fire, place: Size) {
  spec chart = fire.board().chart(place)

  require fire.is_starting(), fire.board().has_lit(fire.story.ignitions), place < fire.tiles.size

  claim chart.is_lit(), chart.is_at(0)

  prove every y in -1..tile_height + 1 {
    every x in -1..tile_width + 1 {
      chart.plot.needed(x, y, 0) == fire.story.ignition_heat()
        and if chart.plot.arrival(x, y) == 0 { chart.arrival(x, y) == 0 }
    }
  } by {
    at_the_start(chart.plot, x, y)
  }

  if chart.tile is some(kept) { tile.a_lit_tile_is_at_the_start(kept) }
}

proof fn lit_charts_are_caught_up(here: Chart, there: Chart, way: Neighbor) {
  require here.is_lit(), there.is_lit(), is_next_to(here.plot, there.plot, way)
  claim is_caught_up(here, there, way)
}

proof fn a_fire_starts(fire: Fire) {
  require fire.is_starting(), fire.board().has_lit(fire.story.ignitions)
  claim fire.is_at(0)

  board = fire.board()
  prove every place in 0..fire.tiles.size {
    board.chart(place).is_lit() and board.chart(place).is_at(0)
  } by {
    a_chart_starts(fire, place)
  }

  prove every place in 0..fire.tiles.size {
    every n in 0..8 {
      if next_place(fire.story, place, n) is some(next) {
        is_caught_up(board.chart(place), board.chart(next), Neighbor.all[n])
      }
    }
  } by {
    a_next_place(fire.story, place, n)
    if next_place(fire.story, place, n) is some(next) {
      lit_charts_are_caught_up(board.chart(place), board.chart(next), Neighbor.all[n])
    }
  }
}
