// Why a fire's tiles, taken together, hold the model's arrivals.

part of fire

spec fn tiles_across(land: Terrain) -> Int { land.width.ceil_div(tile_width) }

spec fn tile_count(land: Terrain) -> Int { tiles_across(land) * land.height.ceil_div(tile_height) }

spec fn plot_at(story: Story, place: Int) -> Plot {
  across = tiles_across(story.land)
  Plot { story, x: place % across * tile_width, y: place / across * tile_height }
}

spec fn Job.is_on(self, land: Terrain) -> Bool {
  @plot.story.land == land
    and @place < tile_count(land)
    and @plot == plot_at(@plot.story, @place)
    and if @tile is some(tile) { tile.is_of(@plot) }
}

spec fn Fire.has_places(self) -> Bool {
  @tiles_per_row == tiles_across(@story.land)
    and @tiles.size == tile_count(@story.land)
    and @job_numbers.size == @tiles.size
    and every place, kept in @tiles {
      if kept is some(tile) { tile.is_of(plot_at(@story, place)) }
    }
}

pub spec fn Fire.is_valid(self) -> Bool {
  @has_places()
    and (every job in @jobs { job.plot.story == @story and job.is_on(@story.land) })
    and every place, number in @job_numbers {
      if number is some(k) { k < @jobs.size and @jobs[k].place == place }
    }
}
