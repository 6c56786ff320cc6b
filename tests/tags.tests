// Where a place's name or number goes.

import wildfire { Place, draw_comparison, draw_story }
import ./meadow { place }
import ./square
import ./svg { Extent, Picture }

fn on_the_square(places: [Place], height: Int? = none, hour: Int = 3) -> Picture {
  svg.parse(draw_comparison(square.compared(places), hour, :english, height))
}

fn outline(picture: Picture, of: Place) -> Extent {
  picture.extent_of_cells((of.from.x, of.from.y), (of.to.x, of.to.y))
}

// Whether any name, with its white edge, is over a cell that has one of the `marks` of fire.
fn hides_fire(picture: Picture, legend: Str = ".12=#", marks: Str = "12=") -> Bool {
  cells = picture.rows(100, 100, legend).join("")
  picture.tags().any(tag => {
    picture.cells_under(tag.grown(1.5, 0.0), 100, 100).any(i => marks.bytes.has(cells[i]))
  })
}

const town = place("Town", (44, 58), (62, 65))
const farm = place("Farm", (51, 66), (55, 70))

test "a farm's name isn't in the outline of the town beside it" {
  picture = on_the_square([town, farm])
  expect picture.words("tag") == ["Town", "Farm"]
  expect not picture.tags()[1].meets(outline(picture, town))
}

test "each of nine touching blocks has its number in or beside its own box, and in no other" {
  blocks = List.filled_by(9, i => {
    (x, y) = (40 + 6 * (i % 3), 60 + 6 * (i / 3))
    place("Block {i + 1}", (x, y), (x + 5, y + 5))
  })

  picture = on_the_square(blocks)
  expect picture.words("tag") == List.filled_by(9, i => "{i + 1}")
  for i, tag in picture.tags() {
    expect blocks.all(block => block == blocks[i] or not tag.meets(outline(picture, block)))
    expect tag.grown(5.0, 5.0).meets(outline(picture, blocks[i]))
  }
}

test "a place that's within another is named within it" {
  county = place("County", (5, 5), (94, 94))
  picture = on_the_square([county, farm])
  expect picture.words("tag") == ["County", "Farm"]
  expect outline(picture, county).holds(picture.tags()[1])
}

test "houses 1 and 2 don't read as house 12" {
  far = List.filled_by(10, i => place("House {i + 3}", (5 + 9 * i, 15), (6 + 9 * i, 16)))
  near = [place("House 1", (52, 59), (53, 60)), place("House 2", (55, 59), (56, 60))]
  picture = on_the_square(near + far, each(820, none))
  expect picture.words("tag") == List.filled_by(12, i => "{i + 1}")
  expect not picture.tags()[0].grown(8.0, 0.0).meets(picture.tags()[1])
}

test "neither the town's name nor the farm's is on the fire" {
  expect not hides_fire(on_the_square([town, farm]))
}

test "a town's name hides none of the fire, whether that's to its north or its south" {
  north = each(60, 37)
  fort = [place("Fort McMurray", (50, north), (59, north + 7))]
  height = each(none, 480, 428)
  compared = on_the_square(fort, height)
  expect compared.words("tag") == ["Fort McMurray"] and not hides_fire(compared)

  turns = square.compared([]).second
  alone = svg.parse(draw_story(square.land(), turns, 3, :french, fort, height))
  expect alone.words("tag") == ["Fort McMurray"] and not hides_fire(alone, ".*x#", "*x")
}

test "a name stays put from hour to hour, even with fire on every side" {
  (named, height) = each(
    (place("Fort McMurray", (50, 60), (59, 67)), 480),
    (place("Camp", (52, 49), (54, 51)), 540),
  )

  last = on_the_square([named], height)
  expect last.words("tag") == [named.name] and last.in_part("outlines", "rect").size == 2
  expect on_the_square([named], height, each(0..3)).tags() == last.tags()
}

fn is_above(tag: Extent, own: Extent) -> Bool { tag.bottom <= own.top }
fn is_below(tag: Extent, own: Extent) -> Bool { tag.top >= own.bottom }

test "a story that's drawn alone moves a name for its own fire only" {
  camp = place("Camp", (48, 63), (57, 70))
  compared = square.compared([camp])
  both = on_the_square([camp])
  holds = svg.parse(draw_story(square.land(), compared.first, 3, :english, [camp]))
  turns = svg.parse(draw_story(square.land(), compared.second, 3, :english, [camp]))
  expect [both, holds, turns].all(picture => picture.words("tag") == ["Camp"])
  expect is_below(both.tags()[0], outline(both, camp))
  expect is_below(turns.tags()[0], outline(turns, camp))
  expect is_above(holds.tags()[0], outline(holds, camp))
}

test "two places with one rectangle are both named, the first above it and the second below" {
  places = [place("Camp", (10, 10), (19, 19)), place("Mill", (10, 10), (19, 19))]
  picture = on_the_square(places)
  expect picture.words("tag") == ["Camp", "Mill"]
  expect is_above(picture.tags()[0], outline(picture, places[0]))
  expect is_below(picture.tags()[1], outline(picture, places[1]))
}
