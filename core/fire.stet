// Moves a fire across the grid, which is cut into tiles that are set up as the fire reaches them.
//
// A spell is worked out in rounds. In each, the tiles that have something to do settle on all the
// cores, and leave news of their edges for the next. The spell is over when there's no news.

import parallel
import ./heat { Neighbor, Shares, seconds_per_hour }
import ./strip { Spell, tile_height, tile_width }
import ./survey { Survey }
import ./terrain { Spot, Terrain }
import ./tile { News, Tile }
import ./wind { Wind }

// The further a fire runs in a spell, the more often its early guesses have to be corrected. So an
// hour in which a front could cross more cells than this is cut into several spells.
const cells_per_spell = 80

// A round with no more tiles than this isn't worth sharing out.
const tiles_for_one_core = 2

// In a round with more tiles than this, what they keep for their next passes wouldn't stay in the
// processor's cache, so it's no slower to work that out again.
const tiles_in_cache = 256

pub type Fire {
  survey: Survey,
  tiles_per_row: Size,
  // Row by row. A tile is taken out of here while it has a job.
  tiles: List<Box<Tile>?>,
  // The next round's jobs, and for each place in `tiles`, which is its job.
  jobs: List<Job> = [],
  job_numbers: List<u32?>,
  // What each job of the last round had to tell, and room for what those of the next will.
  news: List<News> = [],
  next_news: List<News> = [],
  // In seconds since the start.
  now: u32 = 0,
}

type Job {
  // Where the tile belongs in the fire's tiles.
  place: Size,
  tile: Box<Tile>?,
  // For each Neighbor that has news for it, which of the last round's jobs that was.
  sources: [u32?; 8] = [none; 8],
}

// Starts a fire at spots that have fuel.
pub fn Fire.new(land: Terrain, survey: Survey, ignitions: [Spot]) -> Fire {
  tiles_per_row = land.width.ceil_div(tile_width)
  count = tiles_per_row * land.height.ceil_div(tile_height)
  var fire = Fire {
    survey,
    tiles_per_row,
    tiles: List.filled_by(count, _ => none),
    job_numbers: List.filled(count, none),
  }

  // A spot at the edge of a tile is in the borders of others.
  for spot in ignitions {
    for row in max(spot.y - 1, 0) / tile_height..=min(spot.y + 1, land.height - 1) / tile_height {
      for column in max(spot.x - 1, 0) / tile_width..=min(spot.x + 1, land.width - 1) / tile_width {
        edit tile = fire.job_at(row * tiles_per_row + column).tile_on(land)
        tile.light(spot.x - column * tile_width, spot.y - row * tile_height)
      }
    }
  }

  fire
}

// The tile at a place, if the fire has reached it.
pub fn Fire.tile(self, row: Size, column: Size) -> read Tile? {
  place = row * @tiles_per_row + column
  if @job_numbers[place] is some(number) { return (try @jobs[number].tile).value }
  (try @tiles[place]).value
}

// `land` is the one that the fire started on. No fuel's rate in this wind may be over
// terrain.max_rate.
pub fn Fire.burn_for_an_hour(edit self, land: Terrain, wind: Wind) {
  var shares = [Shares { calm: 0, wind: 0 }; 8]
  for neighbor in Neighbor.all { shares[Int(neighbor)] = heat.shares(neighbor, wind.from) }

  spells = max(@survey.top_rate(wind.kmh).ceil_div(land.cell_meters * cells_per_spell), 1)
  for spell in 0..spells {
    start = @now + u32(spell * seconds_per_hour / spells)
    end = @now + u32((spell + 1) * seconds_per_hour / spells)
    @burn(land, Spell { start, end, wind_kmh: wind.kmh, shares })
  }

  @now += seconds_per_hour
}

// Runs a spell's rounds, and leaves a job for each tile that was heated, to start the next spell.
fn Fire.burn(edit self, land: Terrain, spell: Spell) {
  var warm = List<Size>(), round = List<Job>()
  while not @jobs.is_empty() {
    swap(edit round, edit @jobs)
    @next_news.grow_to(round.size, News())
    run_round(edit round, @news, edit @next_news, land, spell)
    swap(edit @news, edit @next_news)

    for number, edit job in round {
      @tiles[job.place] = job.tile.take()
      @job_numbers[job.place] = none
      if @news[number].has_warmed { warm.push(job.place) }
    }

    for number, job in round { @pass_on_news(u32(number), job.place) }
    round.clear()
  }

  for place in warm { _ = @job_at(place) }
}

fn run_round(edit jobs: [Job], heard: [News], edit told: [News], land: Terrain, spell: Spell) {
  if jobs.size <= tiles_for_one_core {
    for k in 0..jobs.size { jobs[k].run(heard, edit told[k], land, spell) }
  } else {
    is_crowded = jobs.size > tiles_in_cache
    parallel.each_index(jobs.size, k => {
      jobs[k].run(heard, edit told[k], land, spell)
      if is_crowded { jobs[k].tile_on(land).save_memory() }
    })
  }
}

// Gives a job to each tile that the job with this number has news for.
fn Fire.pass_on_news(edit self, number: u32, place: Size) {
  for neighbor in Neighbor.all {
    if not @news[number].is_for(neighbor) { continue }
    column = place % @tiles_per_row + neighbor.dx
    target = place + neighbor.dy * @tiles_per_row + neighbor.dx
    if 0 <= column < @tiles_per_row and 0 <= target < @tiles.size {
      @job_at(target).sources[Int(neighbor.opposite())] = number
    }
  }
}

// The next round's job for a place, which is added if it has none.
fn Fire.job_at(edit self, place: Size) -> edit Job {
  number = @job_numbers[place] else u32(@jobs.size)
  if number == @jobs.size {
    @job_numbers[place] = number
    @jobs.push(Job { place, tile: @tiles[place].take() })
  }

  @jobs[number]
}

fn Job.run(edit self, heard: [News], edit told: News, land: Terrain, spell: Spell) {
  sources = @sources
  edit tile = @tile_on(land)
  for n, neighbor in Neighbor.all {
    if sources[n] is some(number) { tile.hear(neighbor, heard[number]) }
  }

  tile.settle(spell, edit told)
}

// Its tile, which is set up if the fire has only now reached it.
fn Job.tile_on(edit self, land: Terrain) -> edit Tile {
  if @tile is none {
    tiles_per_row = land.width.ceil_div(tile_width)
    corner = Spot {
      x: @place % tiles_per_row * tile_width,
      y: @place / tiles_per_row * tile_height,
    }

    @tile = Box.of(Tile(land, corner))
  }

  edit tile = @tile else panic("the tile was just set up")
  tile.value
}
