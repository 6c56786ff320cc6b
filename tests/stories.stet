// Makes up stories for other tests.

import random
import wildfire {
  Comparison, Compass, Fuel, Ground, Hour, Illustration, NamedWinds, Place, Side, Spot, Terrain,
  Wind, compare, illustrate,
}

pub data Story { land: Terrain, ignitions: List<Spot>, winds: List<Wind> }

pub fn Story.run(self) -> Illustration { illustrate(@land, @ignitions, @winds) }

// The same story, with each wind turned by a right angle once `hours` have passed.
pub fn Story.turned_after(self, hours: Size) -> Story {
  var turned = copy self
  for edit wind in turned.winds[hours..] { wind.from = Compass.all[(Int(wind.from) + 4) % 16] }
  turned
}

pub fn Story.compared_with(self, other: Story, places: [Place] = []) -> Comparison {
  first = NamedWinds { name: "Holds", winds: @winds }
  compare(@land, @ignitions, first, NamedWinds { name: "Turns", winds: other.winds }, places)
}

// Places of any size on this story's grid, with their corners in any order.
pub fn Story.any_places(self, seed: u32, count: Size) -> List<Place> {
  var rng = random.new(seed)
  List.filled_by(count, i => {
    from = Spot { x: rng.below(@land.width), y: rng.below(@land.height) }
    to = Spot { x: rng.below(@land.width), y: rng.below(@land.height) }
    Place { name: "Place {i}", from, to: pick(edit rng, [from, to]) }
  })
}

// The same story, with firebreak added to its north and west until its corner is at `corner`.
pub fn Story.moved_to(self, corner: Spot) -> Story {
  land = Terrain(
    corner.x + @land.width,
    corner.y + @land.height,
    @land.cell_meters,
    spot => @land.get(Spot { x: spot.x - corner.x, y: spot.y - corner.y })
      else Ground { cover: :firebreak },
    doubling_grade: @land.doubling_grade,
  )

  ignitions = @ignitions.map(spot => Spot { x: spot.x + corner.x, y: spot.y + corner.y })
  Story { land, ignitions, winds: @winds }
}

// Row by row, from the north.
pub fn spots_of(land: Terrain) -> List<Spot> {
  List.filled_by(land.cells.size, i => Spot { x: i % land.width, y: i / land.width })
}

// A small story, whose rows end on either side of a vector's edge.
pub fn any_story(seed: u32) -> Story {
  var rng = random.new(seed)
  width = pick(edit rng, [1, 2, 7, 15, 16, 17, 31, 32, 33, 40])
  height = 1 + rng.below(min(200 / width, 14))
  story_of_size(edit rng, width, height, 1 + rng.below(3))
}

// A story of up to a day, on ground that lies across the lines where four tiles meet.
pub fn any_long_story(seed: u32) -> Story {
  var rng = random.new(seed)
  story = story_of_size(edit rng, 36, 20, 4 + rng.below(21))
  story.moved_to(Spot { x: 127 - rng.below(35), y: 63 - rng.below(19) })
}

// Its fuels run from a crawl up to the limit.
pub fn story_of_size(edit rng: random.Rng, width: Side, height: Side, hours: Hour) -> Story {
  cell_meters = pick(edit rng, [1, 5, 10, 30, 100, 1000])
  gale = pick(edit rng, [0, 10, 60, 255])
  fuels = List.filled_by(3, _ => any_fuel(edit rng, cell_meters, gale))
  percent_firebreak = pick(edit rng, [0, 10, 30, 50])
  relief_cm = pick(edit rng, [0, 10 * cell_meters, 200 * cell_meters, 1_000_000])

  land = Terrain(
    width,
    height,
    cell_meters,
    _ => Ground {
      cover: if rng.below(100) < percent_firebreak {
        :firebreak
      } else {
        :fuel(pick(edit rng, fuels))
      },
      elevation_cm: i32(rng.below(2 * relief_cm + 1) - relief_cm),
    },
    doubling_grade: 1 + rng.below(50),
  )

  spots = List.filled_by(1 + rng.below(3), _ => Spot { x: rng.below(width), y: rng.below(height) })
  winds = List.filled_by(hours, _ => Wind {
    from: pick(edit rng, Compass.all),
    kmh: u8(pick(edit rng, [gale, gale / 2, gale / 5, 0])),
  })

  Story { land, ignitions: spots.filter(spot => land.get(spot)?.cover != :firebreak), winds }
}

fn any_fuel(edit rng: random.Rng, cell_meters: Int, gale: Int) -> Fuel {
  top_rate = min(720 * cell_meters, 30_000) / pick(edit rng, [1, 4, 20, 100])
  calm_rate = 1 + rng.below(top_rate)
  Fuel {
    calm_rate: u16(calm_rate),
    wind_gain: u16(if gale == 0 { 65_535 } else { (top_rate - calm_rate) / gale }),
    burn_minutes: pick<u16?>(edit rng, [none, none, 1, 7, 60, 65_535]),
  }
}

fn pick<T: Owned + Copy>(edit rng: random.Rng, choices: [T]) -> T {
  choices[rng.below(choices.size)]
}
