// Moves a fire across the grid, which is cut into tiles that are set up as the fire reaches them.
//
// A spell is worked out in rounds. In each, the tiles that have something to do settle on all the
// cores, and leave news of their edges for the next. The spell is over when there's no news.

part proofs/fire

import parallel
import ./heat { Neighbor, Shares, seconds_per_hour }
import ./model { Life, Story, burn_time }
import ./plot { Plot, at_the_start, has_spell, nothing_without_flames }
import ./strip { Direction, OwnX, Row, Spell, last_second, not_yet, tile_height, tile_width }
import ./survey { Survey }
import ./terrain { Spot, Terrain }
import ./tile { News, Tile, blank_arrival, is_bordered, is_fair_guess, is_own, is_unreached, lies }
import ./wind { Wind }

// The further a fire runs in a spell, the more often its early guesses have to be corrected. So an
// hour in which a front could cross more cells than this is cut into several spells.
const cells_per_spell = 80

// A round with no more tiles than this isn't worth sharing out.
const tiles_for_one_core = 2

// In a round with more tiles than this, what they keep for their next passes wouldn't stay in the
// processor's cache, so it's no slower to work that out again.
const tiles_in_cache = 256

pub type Fire {
  survey: Survey,
  tiles_per_row: Size,
  // Row by row. A tile is taken out of here while it has a job.
  tiles: List<Box<Tile>?>,
  // The next round's jobs, and for each place in `tiles`, which is its job.
  jobs: List<Job> = [],
  job_numbers: List<u32?>,
  // What each job of the last round had to tell, and room for what those of the next will.
  news: List<News> = [],
  next_news: List<News> = [],
  // In seconds since the start.
  now: u32 = 0,
  // What it was asked for, including the winds that are still to come, for claims.
  pub readonly story: ProofOnly<Story>,
}

type Job {
  // Where the tile belongs in the fire's tiles.
  place: Size,
  tile: Box<Tile>?,
  // For each Neighbor that has news for it, which of the last round's jobs that was.
  sources: [u32?; 8] = [none; 8],
  plot: ProofOnly<Plot>,
}

// Starts a fire at spots that have fuel.
pub fn Fire.new(land: Terrain, survey: Survey, ignitions: [Spot], story: ProofOnly<Story>) -> Fire {
  proved require story.land == land,
    story.ignitions == ignitions,
    every spot in ignitions { land.has(spot) }
  claim result.story == story, result.has_burned(0)

  tiles_per_row = land.width.ceil_div(tile_width)
  count = tiles_per_row * land.height.ceil_div(tile_height)
  var fire = Fire {
    survey,
    tiles_per_row,
    tiles: List.filled_by(count, _ => none),
    job_numbers: List.filled(count, none),
    story,
  }

  for done, spot in ignitions {
    invariant fire.story == story,
      fire.now == 0,
      fire.is_starting(),
      fire.board().has_lit(ignitions[..done])

    fire.light(land, spot)
  }

  proof a_fire_starts(fire)
  fire
}

// A spot at the edge of a tile is in the borders of others.
fn Fire.light(edit self, land: Terrain, spot: Spot) {
  proved require @is_starting(),
    @story.land == land,
    land.has(spot),
    @story.is_ignition(spot.x, spot.y)
  claim @has_lit_more(old self), @board().has_lit_up_to(spot, land.height, 0)

  (west, east) = (max(spot.x - 1, 0), min(spot.x + 1, land.width - 1))
  (north, south) = (max(spot.y - 1, 0), min(spot.y + 1, land.height - 1))
  for row in north / tile_height..south / tile_height + 1 {
    invariant @has_lit_more(old self), @board().has_lit_up_to(spot, row, 0)

    for column in west / tile_width..east / tile_width + 1 {
      invariant @has_lit_more(old self), @board().has_lit_up_to(spot, row, column)

      proof the_place_of(@story, row, column)
      (x, y) = (spot.x - column * tile_width, spot.y - row * tile_height)
      @light_in(land, row * @tiles_per_row + column, x, y)
    }
  }
}

fn Fire.light_in(edit self, land: Terrain, place: Size, x: Int, y: Int) {
  spec plot = plot_at(old @story, place)
  proved require @is_starting(), @story.land == land, @story.is_ignition(plot.x + x, plot.y + y)
  claim @has_lit_more(old self), @board().chart(place).arrival(x, y) == 0

  proof at_the_start(plot, x, y)
  number = @job_at(place)
  spec was = self
  @jobs[number].tile_on(land).light(x, y)
  prove every other in 0..@tiles.size { other == place or @tile_at(other) == was.tile_at(other) }
}

// The tile at a place, if the fire has reached it.
pub fn Fire.tile(self, row: Size, column: Size) -> read Tile? {
  place = row * @tiles_per_row + column
  if @job_numbers[place] is some(number) { return (try @jobs[number].tile).value }
  (try @tiles[place]).value
}

// Whether it has burned for this many of its story's hours, and has the model's arrivals for them.
pub spec fn Fire.has_burned(self, hours: Int) -> Bool {
  @now == hours * seconds_per_hour and @is_at(@now)
}

pub proof fn a_fire_has_its_storys_lives(fire: Fire) {
  spec (story, land) = (fire.story, fire.story.land)

  require fire.has_burned(story.winds.size), story.end() <= last_second

  claim fire.has_lives(land, story.lives())

  prove every y in 0..land.height {
    every x in 0..land.width { fire.has_life(x, y, story.lives()[y * land.width + x]) }
  } by {
    a_cell_has_its_life(fire, x, y)
  }
}

// Whether these are what has happened to the cells of `land`, row by row.
pub spec fn Fire.has_lives(self, land: Terrain, lives: [Life]) -> Bool {
  lives.size == land.cells.size
    and (every i, life in lives { life.burn_time == burn_time(land.cells[i], land.cell_meters) })
    and every y in 0..land.height {
      every x in 0..land.width { @has_life(x, y, lives[y * land.width + x]) }
    }
}

pub spec fn Fire.has_life(self, x: Size, y: Size, life: Life) -> Bool {
  tile =
    @tile_at(y / tile_height * @tiles_per_row + x / tile_width) else return life.arrival is none
  life == tile.times.life(x % tile_width, y % tile_height)
}

// `land` is the one that the fire started on. No fuel's rate in this wind may be over
// terrain.max_rate.
pub fn Fire.burn_for_an_hour(edit self, land: Terrain, wind: Wind) {
  spec hour = old @now / seconds_per_hour
  proved require @has_burned(hour), @story.land == land, @story.winds.get(hour) == wind
  claim @has_burned(hour + 1), @story == old @story

  var shares = [Shares { calm: 0, wind: 0 }; 8]
  for n, neighbor in Neighbor.all { shares[n] = heat.shares(neighbor, wind.from) }

  spells = max(@survey.top_rate(wind.kmh).ceil_div(land.cell_meters * cells_per_spell), 1)
  for spell in 0..spells {
    invariant @is_at(@now + spell * seconds_per_hour / spells),
      @story == old @story,
      @now == old @now

    start = @now + u32(spell * seconds_per_hour / spells)
    end = @now + u32((spell + 1) * seconds_per_hour / spells)
    prove end <= @now + seconds_per_hour
    @burn(land, Spell { start, end, wind_kmh: wind.kmh, shares })
  }

  spec burned = self
  @now += seconds_per_hour
  prove @board() == burned.board()
}

// Runs a spell's rounds, and leaves a job for each tile that was heated, to start the next spell.
fn Fire.burn(edit self, land: Terrain, spell: Spell) {
  proved require @is_at(spell.start), @story.land == land, has_spell(@story, spell)
  claim @is_at(spell.end), @story == old @story, @now == old @now

  var warm = List<Size>(), round = List<Job>()
  proof rounds_start(self, spell)
  while not @jobs.is_empty() {
    invariant @is_in(spell, warm), round.is_empty(), @story == old @story, @now == old @now

    spec (was, was_warm) = (self, warm)
    swap(edit round, edit @jobs)
    @next_news.grow_to(round.size, News())
    proof jobs_are_due(was, spell, warm)
    run_round(edit round, @news, edit @next_news, land, spell, proof_only(was.board()))
    swap(edit @news, edit @next_news)

    spec ran = round
    @put_back(edit round, edit warm)
    spec rested = self
    for number, job in round {
      invariant @keeps_to(rested), @has_passed_on(was, number)

      @pass_on_news(u32(number), job.place)
    }

    proof a_round_ends(was, was_warm, ran, rested, self, warm, spell)
    round.clear()
  }

  spec settled = self
  for done, place in warm {
    invariant @keeps_to(settled),
      @has_no_news(),
      every earlier in warm[..done] { @has_job(earlier) }

    _ = @job_at(place)
  }

  proof rounds_end(settled, self, warm, spell)
}

fn run_round(
  edit jobs: [Job],
  heard: [News],
  edit told: [News],
  land: Terrain,
  spell: Spell,
  board: ProofOnly<Board>,
) {
  proved require board.story.land == land,
    told.size >= jobs.size,
    every job in jobs { job.is_due(board, heard, spell) }
  claim every k, job in jobs { job.has_run((old jobs)[k].place, board, told[k], spell) }

  if jobs.size <= tiles_for_one_core {
    for k in 0..jobs.size {
      jobs[k].run(heard, edit told[k], land, spell, is_crowded: false, board)
    }
  } else {
    is_crowded = jobs.size > tiles_in_cache
    parallel.each_index(
      jobs.size,
      k => jobs[k].run(heard, edit told[k], land, spell, is_crowded, board),
    )
  }
}

// Takes the tiles back from a round's jobs, and notes those that have warmed.
fn Fire.put_back(edit self, edit round: [Job], edit warm: List<Size>) {
  proved require @job_numbers.size == @tiles.size,
    are_numbered(round, @job_numbers),
    @news.size >= round.size
  claim self == Fire { ..old self, tiles: @tiles, job_numbers: @job_numbers }
  claim @has_put_back(old self, old round, round.size, old warm, warm)
  claim every k, job in round { job.place == (old round)[k].place }

  for number, edit job in round {
    @tiles[job.place] = job.tile.take()
    @job_numbers[job.place] = none
    if @news[number].has_warmed { warm.push(job.place) }
  }
}

// Gives a job to each tile that the job with this number has news for.
fn Fire.pass_on_news(edit self, number: u32, place: Size) {
  proved require @is_tidy(), place < @tiles.size, number < @news.size
  claim @keeps_to(old self), @has_told(old self, number, place, 8)

  for n, neighbor in Neighbor.all {
    invariant @keeps_to(old self), @has_told(old self, number, place, n)

    if not @news[number].is_for(neighbor) { continue }
    column = place % @tiles_per_row + neighbor.dx
    target = place + neighbor.dy * @tiles_per_row + neighbor.dx
    proof the_next_place(@story, place, n)
    if 0 <= column < @tiles_per_row and 0 <= target < @tiles.size {
      @add_source(target, Int(neighbor.opposite()), number)
    }
  }
}

// Tells the job for a place which of the last round's has news for it from its neighbor `n`.
fn Fire.add_source(edit self, place: Size, n: Direction, number: u32) {
  proved require @is_tidy()
  claim @keeps_to(old self)
  claim every other in 0..@tiles.size {
    every m in 0..8 {
      @source(other, m)
        == if other == place and m == n { number } else { (old self).source(other, m) }
    }
  }

  job = @job_at(place)
  @jobs[job].sources[n] = number
}

// The number of the next round's job for a place, which is added if it has none.
fn Fire.job_at(edit self, place: Size) -> Size {
  proved require @is_tidy()
  claim @keeps_to(old self), place < @tiles.size, @job_numbers[place] == result
  claim every other in 0..@tiles.size {
    every n in 0..8 { @source(other, n) == (old self).source(other, n) }
  }

  number = @job_numbers[place] else u32(@jobs.size)
  if number == @jobs.size {
    @job_numbers[place] = number
    @jobs.push(Job { place, tile: @tiles[place].take(), plot: proof_only(plot_at(@story, place)) })
  }

  number
}

// `board` is all the tiles as they were when the round started.
fn Job.run(
  edit self,
  heard: [News],
  edit told: News,
  land: Terrain,
  spell: Spell,
  is_crowded: Bool,
  board: ProofOnly<Board>,
) {
  proved require @is_due(board, heard, spell), board.story.land == land
  claim @has_run(old @place, board, told, spell)

  sources = @sources
  edit tile = @tile_on(land)
  proof a_job_starts(old self, tile, board, heard, spell)
  for n, neighbor in Neighbor.all {
    // It has caught up with each neighbor that it has heard from.
    invariant (old self).has_heard(n, tile, board, heard, spell)

    spec was = tile
    if sources[n] is some(number) { tile.hear(neighbor, heard[number]) }
    proof one_more_heard(old self, n, was, tile, board, heard, spell)
  }

  spec informed = tile
  tile.settle(spell, edit told)
  spec settled = tile
  if is_crowded { tile.save_memory() }
  proof a_job_ends(old self, informed, settled, tile, board, heard, told, spell)
}

// Its tile, which is set up if the fire has only now reached it.
fn Job.tile_on(edit self, land: Terrain) -> edit Tile {
  if @tile is none {
    tiles_per_row = land.width.ceil_div(tile_width)
    corner = Spot {
      x: @place % tiles_per_row * tile_width,
      y: @place / tiles_per_row * tile_height,
    }

    @tile = Box.of(Tile(land, corner, @plot))
  }

  edit tile = @tile else panic("the tile was just set up")
  tile.value
}
