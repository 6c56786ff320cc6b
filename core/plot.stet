// A story as one tile sees it, for claims. Each x and y here counts from the tile's first cell.

import ./model { Story }
import ./terrain { Ground }

pub spec data Plot { story: Story, x: Int, y: Int }

pub spec fn Plot.ground(self, x: Int, y: Int) -> Ground { @story.ground(@x + x, @y + y) }

pub spec fn Plot.burn_time(self, x: Int, y: Int) -> Int {
  opaque

  claim 0 <= result <= 18_000_000

  model.burn_time(@ground(x, y), @story.land.cell_meters)
}

pub spec fn Plot.level(self, x: Int, y: Int) -> Int {
  opaque
  model.level(@ground(x, y), @story.land)
}

pub spec fn Plot.calm_rate(self, x: Int, y: Int) -> Int {
  opaque
  if @ground(x, y).cover is :fuel(fuel) { Int(fuel.calm_rate) } else { 0 }
}

pub spec fn Plot.wind_gain(self, x: Int, y: Int) -> Int {
  opaque
  if @ground(x, y).cover is :fuel(fuel) { Int(fuel.wind_gain) } else { 0 }
}
