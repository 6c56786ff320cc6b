// Where a place's name or number goes.

import wildfire { Place, draw_comparison }
import ./meadow { place }
import ./square
import ./svg { Extent, Picture }

fn on_the_square(places: [Place], height: Int? = none, hour: Int = 3) -> Picture {
  svg.parse(draw_comparison(square.compared(places), hour, :english, height))
}

fn outline(picture: Picture, of: Place) -> Extent {
  picture.extent_of_cells((of.from.x, of.from.y), (of.to.x, of.to.y))
}

const town = place("Town", (44, 58), (62, 65))
const farm = place("Farm", (51, 66), (55, 70))

test "a farm's name isn't in the outline of the town beside it" {
  picture = on_the_square([town, farm])
  expect picture.words("tag") == ["Town", "Farm"]
  expect not picture.tags()[1].meets(outline(picture, town))
}

test "each of nine touching blocks has its number in or beside its own box, and in no other" {
  blocks = List.filled_by(9, i => {
    (x, y) = (40 + 6 * (i % 3), 60 + 6 * (i / 3))
    place("Block {i + 1}", (x, y), (x + 5, y + 5))
  })

  picture = on_the_square(blocks)
  expect picture.words("tag") == List.filled_by(9, i => "{i + 1}")
  for i, tag in picture.tags() {
    expect blocks.all(block => block == blocks[i] or not tag.meets(outline(picture, block)))
    expect tag.grown(5.0, 5.0).meets(outline(picture, blocks[i]))
  }
}

test "a place that's within another is named within it" {
  county = place("County", (5, 5), (94, 94))
  picture = on_the_square([county, farm])
  expect picture.words("tag") == ["County", "Farm"]
  expect outline(picture, county).holds(picture.tags()[1])
}

test "houses 1 and 2 don't read as house 12" {
  far = List.filled_by(10, i => place("House {i + 3}", (5 + 9 * i, 15), (6 + 9 * i, 16)))
  near = [place("House 1", (52, 59), (53, 60)), place("House 2", (55, 59), (56, 60))]
  picture = on_the_square(near + far, each(820, none))
  expect picture.words("tag") == List.filled_by(12, i => "{i + 1}")
  expect not picture.tags()[0].grown(8.0, 0.0).meets(picture.tags()[1])
}
