// Moves a fire across the grid, which is cut into tiles that are set up as the fire reaches them.
//
// A spell is worked out in rounds. In each, the tiles that have something to do settle on all the
// cores, and leave news of their edges for the next. The spell is over when there's no news.

part proofs/fire

import parallel
import ./heat { Neighbor, Shares, seconds_per_hour }
import ./model { Life, Story, burn_time }
import ./plot { Plot }
import ./strip { Spell, tile_height, tile_width }
import ./survey { Survey }
import ./terrain { Spot, Terrain }
import ./tile { News, Tile }
import ./wind { Wind }

// The further a fire runs in a spell, the more often its early guesses have to be corrected. So an
// hour in which a front could cross more cells than this is cut into several spells.
const cells_per_spell = 80

// A round with no more tiles than this isn't worth sharing out.
const tiles_for_one_core = 2

// In a round with more tiles than this, what they keep for their next passes wouldn't stay in the
// processor's cache, so it's no slower to work that out again.
const tiles_in_cache = 256

pub type Fire {
  survey: Survey,
  tiles_per_row: Size,
  // Row by row. A tile is taken out of here while it has a job.
  tiles: List<Box<Tile>?>,
  // The next round's jobs, and for each place in `tiles`, which is its job.
  jobs: List<Job> = [],
  job_numbers: List<u32?>,
  // What each job of the last round had to tell, and room for what those of the next will.
  news: List<News> = [],
  next_news: List<News> = [],
  // In seconds since the start.
  now: u32 = 0,
  pub readonly story: ProofOnly<Story>,
}

type Job {
  // Where the tile belongs in the fire's tiles.
  place: Size,
  tile: Box<Tile>?,
  // For each Neighbor that has news for it, which of the last round's jobs that was.
  sources: [u32?; 8] = [none; 8],
  plot: ProofOnly<Plot>,
}

// Starts a fire at spots that have fuel.
pub fn Fire.new(land: Terrain, survey: Survey, ignitions: [Spot], story: ProofOnly<Story>) -> Fire {
  proved require story.land == land, every spot in ignitions { land.has(spot) }
  claim result.story == story, result.is_valid()

  tiles_per_row = land.width.ceil_div(tile_width)
  count = tiles_per_row * land.height.ceil_div(tile_height)
  var fire = Fire {
    survey,
    tiles_per_row,
    tiles: List.filled_by(count, _ => none),
    job_numbers: List.filled(count, none),
    story,
  }

  // A spot at the edge of a tile is in the borders of others.
  for spot in ignitions {
    for row in max(spot.y - 1, 0) / tile_height..=min(spot.y + 1, land.height - 1) / tile_height {
      for column in max(spot.x - 1, 0) / tile_width..=min(spot.x + 1, land.width - 1) / tile_width {
        number = fire.job_at(row * tiles_per_row + column)
        edit tile = fire.jobs[number].tile_on(land)
        tile.light(spot.x - column * tile_width, spot.y - row * tile_height)
      }
    }
  }

  fire
}

// The tile at a place, if the fire has reached it.
pub fn Fire.tile(self, row: Size, column: Size) -> read Tile? {
  place = row * @tiles_per_row + column
  if @job_numbers[place] is some(number) { return (try @jobs[number].tile).value }
  (try @tiles[place]).value
}

// What has happened to each cell so far.
pub spec fn Fire.lives(self) -> [Life] {
  land = @story.land
  range_list(0, land.cells.size).map(i => @life(i % land.width, i / land.width))
}

spec fn Fire.life(self, x: Int, y: Int) -> Life {
  unreached = Life {
    arrival: none,
    burn_time: burn_time(@story.ground(x, y), @story.land.cell_meters),
  }

  if not (0 <= x < 65_535 and 0 <= y < 65_535) { return unreached }
  tile = @tile(y / tile_height, x / tile_width) else return unreached
  tile.times.life(x % tile_width, y % tile_height)
}

pub proof fn lives_are_true(fire: Fire) {
  require fire.is_valid()
  claim fire.has_lives(fire.story.land, fire.lives())

  land = fire.story.land
  prove every y in 0..land.height {
    every x in 0..land.width {
      fire.lives()[y * land.width + x] == fire.life(x, y) and fire.has_life(x, y, fire.life(x, y))
    }
  }

  prove every i, life in fire.lives() {
    life.burn_time == burn_time(land.cells[i], land.cell_meters)
  } by {
    burn_time_is_true(fire, i % land.width, i / land.width)
  }
}

proof fn burn_time_is_true(fire: Fire, x: Size, y: Size) {
  spec land = fire.story.land

  require fire.is_valid(), x < land.width, y < land.height

  claim fire.life(x, y).burn_time == burn_time(land.cells[y * land.width + x], land.cell_meters)

  place = y / tile_height * fire.tiles_per_row + x / tile_width
  plot = plot_at(fire.story, place)
  prove plot.x == x / tile_width * tile_width and plot.y == y / tile_height * tile_height
  unfold plot.burn_time(x % tile_width, y % tile_height)
}

// Whether these are what has happened to the cells of `land`, row by row.
pub spec fn Fire.has_lives(self, land: Terrain, lives: [Life]) -> Bool {
  lives.size == land.cells.size
    and (every i, life in lives { life.burn_time == burn_time(land.cells[i], land.cell_meters) })
    and every y in 0..land.height {
      every x in 0..land.width { @has_life(x, y, lives[y * land.width + x]) }
    }
}

pub spec fn Fire.has_life(self, x: Size, y: Size, life: Life) -> Bool {
  tile = @tile(y / tile_height, x / tile_width) else return life.arrival is none
  life == tile.times.life(x % tile_width, y % tile_height)
}

// `land` is the one that the fire started on. No fuel's rate in this wind may be over
// terrain.max_rate.
pub fn Fire.burn_for_an_hour(edit self, land: Terrain, wind: Wind) {
  proved require @is_valid(), @story.land == land
  claim @is_valid(), @story == old @story

  var shares = [Shares { calm: 0, wind: 0 }; 8]
  for neighbor in Neighbor.all { shares[Int(neighbor)] = heat.shares(neighbor, wind.from) }

  spells = max(@survey.top_rate(wind.kmh).ceil_div(land.cell_meters * cells_per_spell), 1)
  for spell in 0..spells {
    start = @now + u32(spell * seconds_per_hour / spells)
    end = @now + u32((spell + 1) * seconds_per_hour / spells)
    @burn(land, Spell { start, end, wind_kmh: wind.kmh, shares })
  }

  @now += seconds_per_hour
}

// Runs a spell's rounds, and leaves a job for each tile that was heated, to start the next spell.
fn Fire.burn(edit self, land: Terrain, spell: Spell) {
  proved require @is_valid(), @story.land == land
  claim @is_valid(), @story == old @story

  var warm = List<Size>(), round = List<Job>()
  while not @jobs.is_empty() {
    invariant @is_valid(), round.is_empty()

    swap(edit round, edit @jobs)
    @next_news.grow_to(round.size, News())
    run_round(edit round, @news, edit @next_news, land, spell)
    swap(edit @news, edit @next_news)

    spec finished = round
    for number, edit job in round {
      invariant @has_places(), round.size == finished.size
      invariant every k in 0..round.size { round[k].place == finished[k].place }
      invariant every k in number..round.size { round[k] == finished[k] }
      invariant every place, job_number in @job_numbers {
        if job_number is some(k) { number <= k < round.size and finished[k].place == place }
      }

      @tiles[job.place] = job.tile.take()
      @job_numbers[job.place] = none
      if @news[number].has_warmed { warm.push(job.place) }
    }

    for number, job in round { @pass_on_news(u32(number), job.place) }
    round.clear()
  }

  for place in warm { _ = @job_at(place) }
}

fn run_round(edit jobs: [Job], heard: [News], edit told: [News], land: Terrain, spell: Spell) {
  proved require every job in jobs { job.is_on(land) }
  claim every k, job in jobs {
    job.is_on(land) and job.place == (old jobs)[k].place and job.plot == (old jobs)[k].plot
  }

  if jobs.size <= tiles_for_one_core {
    for k in 0..jobs.size { jobs[k].run(heard, edit told[k], land, spell) }
  } else {
    is_crowded = jobs.size > tiles_in_cache
    parallel.each_index(jobs.size, k => {
      jobs[k].run(heard, edit told[k], land, spell)
      if is_crowded { jobs[k].tile_on(land).save_memory() }
    })
  }
}

// Gives a job to each tile that the job with this number has news for.
fn Fire.pass_on_news(edit self, number: u32, place: Size) {
  proved require @is_valid()
  claim @is_valid(), @story == old @story

  for neighbor in Neighbor.all {
    if not @news[number].is_for(neighbor) { continue }
    column = place % @tiles_per_row + neighbor.dx
    target = place + neighbor.dy * @tiles_per_row + neighbor.dx
    if 0 <= column < @tiles_per_row and 0 <= target < @tiles.size {
      job = @job_at(target)
      @jobs[job].sources[Int(neighbor.opposite())] = number
    }
  }
}

// The number of the next round's job for a place, which is added if it has none.
fn Fire.job_at(edit self, place: Size) -> Size {
  proved require @is_valid()
  claim @is_valid(), @story == old @story

  number = @job_numbers[place] else u32(@jobs.size)
  if number == @jobs.size {
    @job_numbers[place] = number
    @jobs.push(Job { place, tile: @tiles[place].take(), plot: proof_only(plot_at(@story, place)) })
  }

  number
}

fn Job.run(edit self, heard: [News], edit told: News, land: Terrain, spell: Spell) {
  proved require @is_on(land)
  claim @is_on(land), @place == old @place, @plot == old @plot

  sources = @sources
  edit tile = @tile_on(land)
  for n, neighbor in Neighbor.all {
    if sources[n] is some(number) { tile.hear(neighbor, heard[number]) }
  }

  tile.settle(spell, edit told)
}

// Its tile, which is set up if the fire has only now reached it.
fn Job.tile_on(edit self, land: Terrain) -> edit Tile {
  if @tile is none {
    tiles_per_row = land.width.ceil_div(tile_width)
    corner = Spot {
      x: @place % tiles_per_row * tile_width,
      y: @place / tiles_per_row * tile_height,
    }

    @tile = Box.of(Tile(land, corner, @plot))
  }

  edit tile = @tile else panic("the tile was just set up")
  tile.value
}
