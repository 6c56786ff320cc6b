// Tries grids that are too large for the ordinary tests.

import wildfire { Fuel, Ground, Spot, Terrain, Wind, illustrate }
import ../tests/hills
import ../tests/plain

data Mismatch { what: Text }

fn check_against_plain(land: Terrain, ignitions: [Spot], winds: [Wind]) {
  if not plain.run(land, ignitions, winds).matches(illustrate(land, ignitions, winds)) {
    fail Mismatch { what: "the plain version, on {land.width} by {land.height} cells" }
  }
}

// A million cells for a day, which is long enough for the fire to reach them all.
fn check_a_million_cells() {
  land = hills.terrain(1000)
  story = illustrate(land, hills.ignitions(land), hills.winds(24))
  burnable = land.cells.count(ground => ground.cover is :fuel(_))
  for frame in story.frames() {
    if frame.counts.unburned + frame.counts.burning + frame.counts.burned != burnable {
      fail Mismatch { what: "the burnable cells, at hour {frame.hour}" }
    }
  }

  if story.frame(24).counts.unburned != 0 {
    fail Mismatch { what: "a fire that reaches everywhere" }
  }
}

fn main() {
  square = hills.terrain(100)
  check_against_plain(square, hills.ignitions(square), hills.winds(3))

  // Each has more than a vector's worth of vectors in one direction.
  grass = Ground { cover: :fuel(Fuel { calm_rate: 3000, wind_gain: 100 }) }
  gale = [Wind { from: :nw, kmh: 40 }]
  check_against_plain(Terrain(600, 3, 10, _ => grass), [Spot { x: 250, y: 0 }], gale)
  check_against_plain(Terrain(3, 600, 10, _ => grass), [Spot { x: 0, y: 250 }], gale)

  check_a_million_cells()
}
