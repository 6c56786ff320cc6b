// Why a tile's arrivals are those of the model.

part of tile

pub spec fn Tile.is_of(self, plot: Plot) -> Bool {
  @plot == plot and every y in -1..tile_height + 1 {
    every x in -1..tile_width + 1 { @times.burn_seconds[index(x, y)] == plot.burn_time(x, y) }
  }
}

// Whether a cell has its plot's ground with nothing lit, or else is still blank.
spec fn is_laid_if(
  is_done: Bool,
  times: Times,
  bed: Bed,
  plot: Plot,
  x: BorderedX,
  y: BorderedY,
) -> Bool {
  at = index(x, y)
  if is_done {
    times.arrivals[at] == (if plot.burn_time(x, y) > 0 { not_yet } else { 0 })
      and times.burn_seconds[at] == plot.burn_time(x, y)
      and bed.levels[at] == plot.level(x, y)
      and bed.calm_rates[at] == plot.calm_rate(x, y)
      and bed.wind_gains[at] == plot.wind_gain(x, y)
  } else {
    times.arrivals[at] == 0
      and times.burn_seconds[at] == 0
      and bed.levels[at] == 0
      and bed.calm_rates[at] == 0
      and bed.wind_gains[at] == 0
  }
}
