// How places are outlined, and where their names or numbers go.

import random
import wildfire { Fuel, Place, Spot, Terrain, compare, draw_comparison, draw_story }
import ../meadow { holds, level_ground, place, turns }
import ../square
import ./series { Series, any_series }
import ./svg { Extent, Kind, Picture }

test "a place is outlined and named exactly, on either kind of picture" {
  name = `Rang <3> & "L'Anse"`
  places = [place(name, (5, 7), (3, 8))]
  compared = meadow.compared(places)
  drawn = each(
    draw_comparison(compared, 3, :french),
    draw_story(meadow.land(), compared.first, 3, :french, places),
  )
  picture = svg.parse(drawn)
  expect picture.words("tag") == [name] and picture.words("key") == []
  expect picture.outlines() == [[3.0, 7.0, 6.0, 9.0]]
  expect picture.words("label") == [meadow.label]
  expect picture.unreadable_line() is none
}

test "a name is just outside the map if its place is at the edge, and otherwise just above it" {
  places = [place("Shore", (3, 8), (5, 8)), place("Camp", (20, 4), (22, 6))]
  picture = svg.parse(draw_comparison(meadow.compared(places), 3, :english))
  (left, top, cell) = picture.map_position()
  spots = picture.in_part("tag", "text").map(tag => {
    (((tag.number("x") - left) / cell).floor(), ((tag.number("y") - top) / cell).floor())
  })

  expect spots == [(4.0, 10.0), (21.0, 3.0)]
}

test "when a name is too long for the map, the places are numbered and listed" {
  long = "Saint-Louis-du-Ha! Ha! et  Sainte-Madeleine-de-la-Rivière-Madeleine"
  places = [place("Camp", (20, 4), (22, 6)), place(long, (0, 0), (0, 0))]
  picture = svg.parse(draw_comparison(meadow.compared(places), 3, :english))
  expect picture.words("tag") == ["1", "2"] and picture.words("key") == ["1Camp", "2{long}"]
  expect picture.outlines() == [[20.0, 4.0, 23.0, 7.0], [0.0, 0.0, 1.0, 1.0]]
  expect picture.rows(24, 9, :comparison) == meadow.rows_at_hour_3
}

test "a crowd of places on one spot all have their numbers, with lines that lead to them" {
  places = List.filled_by(40, i => place("Shed {i}", (12, 4), (12, 4)))
  picture = svg.parse(draw_comparison(meadow.compared(places), 3, :english))
  expect picture.words("tag") == List.filled_by(40, i => "{i + 1}")
  expect picture.words("key").size == 40 and picture.in_part("leader", "path").size >= 36
  expect picture.unreadable_line() is none
}

fn on_the_square(places: [Place], height: Int? = none, hour: Int = 3) -> Picture {
  svg.parse(draw_comparison(square.compared(places), hour, :english, height))
}

// Whether any name on the square, with its white edge, is over a cell that the fire has reached.
fn hides_fire(picture: Picture, kind: Kind) -> Bool {
  cells = picture.rows(100, 100, kind).join("")
  picture.tags().any(tag => {
    picture.cells_under(tag.grown(1.5, 0.0), 100, 100).any(i => cells[i] is not '.' | '#')
  })
}

const town = place("Town", (44, 58), (62, 65))
const farm = place("Farm", (51, 66), (55, 70))

test "a farm's name isn't in the outline of the town beside it" {
  picture = on_the_square([town, farm])
  expect picture.words("tag") == ["Town", "Farm"]
  expect not picture.tags()[1].meets(picture.extent_of_place(town))
}

test "each of nine touching blocks has its number in or beside its own box, and in no other" {
  blocks = List.filled_by(9, i => {
    (x, y) = (40 + 6 * (i % 3), 60 + 6 * (i / 3))
    place("Block {i + 1}", (x, y), (x + 5, y + 5))
  })

  picture = on_the_square(blocks)
  expect picture.words("tag") == List.filled_by(9, i => "{i + 1}")
  for i, tag in picture.tags() {
    expect blocks.all(block => block == blocks[i] or not tag.meets(picture.extent_of_place(block)))
    expect tag.grown(5.0, 5.0).meets(picture.extent_of_place(blocks[i]))
  }
}

test "a place that's within another is named within it" {
  county = place("County", (5, 5), (94, 94))
  picture = on_the_square([county, farm])
  expect picture.words("tag") == ["County", "Farm"]
  expect picture.extent_of_place(county).holds(picture.tags()[1])
}

test "houses 1 and 2 don't read as house 12" {
  far = List.filled_by(10, i => place("House {i + 3}", (5 + 9 * i, 15), (6 + 9 * i, 16)))
  near = [place("House 1", (52, 59), (53, 60)), place("House 2", (55, 59), (56, 60))]
  picture = on_the_square(near + far, each(820, none))
  expect picture.words("tag") == List.filled_by(12, i => "{i + 1}")
  expect not picture.tags()[0].grown(8.0, 0.0).meets(picture.tags()[1])
}

test "neither the town's name nor the farm's is on the fire" {
  expect not hides_fire(on_the_square([town, farm]), :comparison)
}

test "a town's name hides none of the fire, whether that's to its north or its south" {
  north = each(60, 37)
  fort = [place("Fort McMurray", (50, north), (59, north + 7))]
  height = each(none, 480, 428)
  compared = on_the_square(fort, height)
  expect compared.words("tag") == ["Fort McMurray"] and not hides_fire(compared, :comparison)

  story = square.compared().second
  alone = svg.parse(draw_story(square.land(), story, 3, :french, fort, height))
  expect alone.words("tag") == ["Fort McMurray"] and not hides_fire(alone, :story)
}

test "a name stays put from hour to hour, even with fire on every side" {
  (named, height) = each(
    (place("Fort McMurray", (50, 60), (59, 67)), 480),
    (place("Camp", (52, 49), (54, 51)), 540),
  )

  last = on_the_square([named], height)
  expect last.words("tag") == [named.name] and last.in_part("outlines", "rect").size == 2
  expect on_the_square([named], height, each(0..3)).tags() == last.tags()
}

fn is_above(tag: Extent, own: Extent) -> Bool { tag.bottom <= own.top }
fn is_below(tag: Extent, own: Extent) -> Bool { tag.top >= own.bottom }

test "a story that's drawn alone moves a name for its own fire only" {
  camp = place("Camp", (48, 63), (57, 70))
  compared = square.compared([camp])
  both = on_the_square([camp])
  first = svg.parse(draw_story(square.land(), compared.first, 3, :english, [camp]))
  second = svg.parse(draw_story(square.land(), compared.second, 3, :english, [camp]))
  expect [both, first, second].all(picture => picture.words("tag") == ["Camp"])
  expect is_below(both.tags()[0], both.extent_of_place(camp))
  expect is_below(second.tags()[0], second.extent_of_place(camp))
  expect is_above(first.tags()[0], first.extent_of_place(camp))
}

test "two places with one rectangle are both named, the first above it and the second below" {
  places = [place("Camp", (10, 10), (19, 19)), place("Mill", (10, 10), (19, 19))]
  picture = on_the_square(places)
  expect picture.words("tag") == ["Camp", "Mill"]
  expect is_above(picture.tags()[0], picture.extent_of_place(places[0]))
  expect is_below(picture.tags()[1], picture.extent_of_place(places[1]))
}

// The rest are for made-up fires and places.

// A picture gives its positions to a thousandth of a pixel.
const rounding = 0.002

// They're close together, so that many touch, overlap or lie within others. Their names have only
// letters whose widths the package and the tests' reader agree on.
fn any_places(edit rng: random.Rng, land: Terrain) -> List<Place> {
  (west, north) = (rng.below(land.width), rng.below(land.height))
  List.filled_by([1, 2, 3, 5, 14][rng.below(5)], _ => {
    (x, y) = ((west + rng.below(14)) % land.width, (north + rng.below(14)) % land.height)
    most = [1, 4, 20][rng.below(3)]
    to = (min(x + rng.below(most), land.width - 1), min(y + rng.below(most), land.height - 1))
    place(["pen", "dune", "headpond"][rng.below(3)], (x, y), to)
  })
}

fn any_crowded_series(seed: u32) -> Series {
  var rng = random.new(seed)
  (width, height) = [(24, 9), (40, 40), (61, 47), (12, 50)][rng.below(4)]
  fuel = Fuel { calm_rate: u16(100 + rng.below(700)), wind_gain: 20 }
  land = level_ground(width, height, fuel: fuel)
  ignitions = List.filled_by(2, _ => Spot { x: rng.below(width), y: rng.below(height) })
  compared = compare(land, ignitions, holds, turns, any_places(edit rng, land))
  any_series(edit rng, land, compared)
}

// Which place each of the picture's tags is for. No place here has a number for its name.
fn owners(picture: Picture) -> List<Int> {
  words = picture.words("tag")
  List.filled_by(words.size, i => (words[i].to_int() else i + 1) - 1)
}

fn is_in_anothers_outline(tag: Extent, own: Extent, outlines: [Extent]) -> Bool {
  outlines.any(other => tag.meets(other) and not other.holds(own))
}

test "no name or number is in another place's outline, unless its own place is within that one" (
  seed: u32,
) {
  set_time_limit(120s)
  series = any_crowded_series(seed)
  picture = series.picture(3)
  (tags, outlines) = (picture.tags(), series.places().map(it => picture.extent_of_place(it)))
  if series.height is none { expect tags.size == outlines.size }
  for i, owner in owners(picture) {
    expect not is_in_anothers_outline(tags[i], outlines[owner], outlines)
  }
}

test "names or numbers that are side by side have 8 pixels between them" (seed: u32) {
  set_time_limit(120s)
  tags = any_crowded_series(seed).picture(3).tags()
  for i, tag in tags {
    expect tags[..i].all(other => not tag.grown(8.0 - rounding, 0.0).meets(other))
  }
}

// The first second at which a fire that's in the pictures reaches any cell under `extent`.
fn first_fire(series: Series, picture: Picture, extent: Extent) -> Int {
  under = picture.cells_under(extent, series.land.width, series.land.height)
  (first, second) = (series.compared.first.arrivals, series.compared.second.arrivals)
  in_first = if series.kind is :story { [] } else { under.filter_map(i => first.seconds[i]) }
  in_second = under.filter_map(i => second.seconds[i])
  (in_first + in_second).map(time => Int(time)).min() else Int.max_value()
}

// The five spots, each with a little room to spare for words that are `width` wide.
fn roomy_spots(own: Extent, width: F64) -> List<Extent> {
  (x, y) = ((own.left + own.right) / 2.0, (own.top + own.bottom) / 2.0)
  inside = Extent { left: x, top: y, right: x, bottom: y }.grown(width / 2.0 + 2.0, 10.0)
  around: List<Extent> = [
    Extent { ..inside, top: own.top - 21.0, bottom: own.top - 1.0 },
    Extent { ..inside, top: own.bottom + 1.0, bottom: own.bottom + 21.0 },
    Extent { ..inside, left: own.left - width - 6.0, right: own.left - 1.0 },
    Extent { ..inside, left: own.right + 1.0, right: own.right + width + 6.0 },
  ]

  if own.holds(inside) { around + [inside] } else { around }
}

test "fire reaches a name or number no sooner than it reaches any of its free spots" (seed: u32) {
  set_time_limit(120s)
  series = any_crowded_series(seed)
  picture = series.picture(3)
  (tags, outlines) = (picture.tags(), series.places().map(it => picture.extent_of_place(it)))
  foot_of_map = picture.extent_of_map(series.land.width, series.land.height).bottom
  for i, owner in owners(picture) {
    others = tags[..i] + tags[i + 1..]
    free = roomy_spots(outlines[owner], tags[i].right - tags[i].left).filter(spot => {
      10.0 <= spot.left
        and spot.right <= 350.0
        and not is_in_anothers_outline(spot, outlines[owner], outlines)
        and others.all(other => not spot.meets(other.grown(8.0, 1.0)))
    })

    // The letters have a white edge.
    reached = first_fire(series, picture, tags[i].grown(1.5 - rounding, -rounding))
    expect free.all(spot => first_fire(series, picture, spot) <= reached)

    // Only a number with no free spot goes in the rows below the map.
    if tags[i].top > foot_of_map + 18.0 { expect free.is_empty() }
  }
}

test "a name or number has the same spot at every hour" (seed: u32) {
  set_time_limit(120s)
  series = any_crowded_series(seed)
  (first, last) = (series.picture(0), series.picture(3))
  expect first.words("tag") == last.words("tag")

  drop = last.map_position().1 - first.map_position().1
  later = last.tags()
  for i, tag in first.tags() {
    expect tag.left == later[i].left and (tag.top + drop - later[i].top).abs() < rounding
  }
}

test "the fire doesn't decide whether places are numbered, or how much room they take" (seed: u32) {
  set_time_limit(120s)
  series = any_crowded_series(seed)
  unlit = Series { ..series, compared: compare(series.land, [], holds, turns, series.places()) }
  (with_fire, without) = (series.picture(3), unlit.picture(3))
  expect with_fire.words("key") == without.words("key")
  names = series.places().map(it => it.name)
  expect (with_fire.words("tag") == names) == (without.words("tag") == names)
  expect with_fire.size() == without.size() and with_fire.map_position() == without.map_position()
}
