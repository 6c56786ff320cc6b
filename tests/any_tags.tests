// The rules on where names and numbers go, for made-up fires and places.

import random
import wildfire {
  Comparison, Fuel, Ground, NamedWinds, Place, Spot, Terrain, compare, draw_comparison, draw_story,
}
import ./meadow { holds, place, turns }
import ./svg { Extent, Picture }

// A picture gives its positions to a thousandth of a pixel.
const rounding = 0.002

// The pictures of a comparison, or of its second story.
data Series { land: Terrain, compared: Comparison, is_story: Bool, height: Int? }

fn Series.places(self) -> List<Place> { @compared.places.map(report => report.place) }

fn Series.picture(self, hour: Int) -> Picture {
  if not @is_story {
    return svg.parse(draw_comparison(@compared, hour, :english, @height))
  }

  svg.parse(draw_story(@land, @compared.second, hour, :english, @places(), @height))
}

// They're close together, so that many touch, overlap or lie within others. Their names have only
// letters whose widths the package and the tests' reader agree on.
fn any_places(edit rng: random.Rng, land: Terrain) -> List<Place> {
  (west, north) = (rng.below(land.width), rng.below(land.height))
  List.filled_by([1, 2, 3, 5, 14][rng.below(5)], _ => {
    (x, y) = ((west + rng.below(14)) % land.width, (north + rng.below(14)) % land.height)
    most = [1, 4, 20][rng.below(3)]
    to = (min(x + rng.below(most), land.width - 1), min(y + rng.below(most), land.height - 1))
    place(["pen", "dune", "headpond"][rng.below(3)], (x, y), to)
  })
}

fn any_series(seed: u32) -> Series {
  var rng = random.new(seed)
  (width, height) = [(24, 9), (40, 40), (61, 47), (12, 50)][rng.below(4)]
  fuel = Fuel { calm_rate: u16(100 + rng.below(700)), wind_gain: 20 }
  land = Terrain(width, height, 100, _ => Ground { cover: :fuel(fuel) })
  ignitions = List.filled_by(2, _ => Spot { x: rng.below(width), y: rng.below(height) })
  Series {
    compared: compare(land, ignitions, holds, turns, any_places(edit rng, land)),
    land,
    is_story: rng.below(2) == 0,
    height: if rng.below(2) == 0 { none } else { 320 + rng.below(400) },
  }
}

fn outlines_on(picture: Picture, places: [Place]) -> List<Extent> {
  places.map(it => picture.extent_of_cells((it.from.x, it.from.y), (it.to.x, it.to.y)))
}

// Which place each of the picture's tags is for. No place here has a number for its name.
fn owners(picture: Picture) -> List<Int> {
  words = picture.words("tag")
  List.filled_by(words.size, i => (words[i].to_int() else i + 1) - 1)
}

fn is_in_anothers_outline(tag: Extent, own: Extent, outlines: [Extent]) -> Bool {
  outlines.any(other => tag.meets(other) and not other.holds(own))
}

test "no name or number is in another place's outline, unless its own place is within that one" (
  seed: u32,
) {
  set_time_limit(120s)
  series = any_series(seed)
  picture = series.picture(3)
  (tags, outlines) = (picture.tags(), outlines_on(picture, series.places()))
  if series.height is none { expect tags.size == outlines.size }
  for i, owner in owners(picture) {
    expect not is_in_anothers_outline(tags[i], outlines[owner], outlines)
  }
}

test "names or numbers that are side by side have 8 pixels between them" (seed: u32) {
  set_time_limit(120s)
  tags = any_series(seed).picture(3).tags()
  for i, tag in tags {
    expect tags[..i].all(other => not tag.grown(8.0 - rounding, 0.0).meets(other))
  }
}

// The first second at which a fire that's in the pictures reaches any cell under `extent`.
fn Series.first_fire(self, picture: Picture, extent: Extent) -> Int {
  under = picture.cells_under(extent, @land.width, @land.height)
  in_first = if @is_story { [] } else { under.filter_map(i => @compared.first.arrivals.seconds[i]) }
  in_second = under.filter_map(i => @compared.second.arrivals.seconds[i])
  (in_first + in_second).map(second => Int(second)).min() else Int.max_value()
}

// The five spots, each with a little room to spare for words that are `width` wide.
fn roomy_spots(own: Extent, width: F64) -> List<Extent> {
  (x, y) = ((own.left + own.right) / 2.0, (own.top + own.bottom) / 2.0)
  inside = Extent { left: x, top: y, right: x, bottom: y }.grown(width / 2.0 + 2.0, 10.0)
  around: List<Extent> = [
    Extent { ..inside, top: own.top - 21.0, bottom: own.top - 1.0 },
    Extent { ..inside, top: own.bottom + 1.0, bottom: own.bottom + 21.0 },
    Extent { ..inside, left: own.left - width - 6.0, right: own.left - 1.0 },
    Extent { ..inside, left: own.right + 1.0, right: own.right + width + 6.0 },
  ]

  if own.holds(inside) { around + [inside] } else { around }
}

test "fire reaches a name or number no sooner than it reaches any of its free spots" (seed: u32) {
  set_time_limit(120s)
  series = any_series(seed)
  picture = series.picture(3)
  (tags, outlines) = (picture.tags(), outlines_on(picture, series.places()))
  foot_of_map = picture.extent_of_cells((0, 0), (0, series.land.height - 1)).bottom
  for i, owner in owners(picture) {
    others = tags[..i] + tags[i + 1..]
    free = roomy_spots(outlines[owner], tags[i].right - tags[i].left).filter(spot => {
      10.0 <= spot.left
        and spot.right <= 350.0
        and not is_in_anothers_outline(spot, outlines[owner], outlines)
        and others.all(other => not spot.meets(other.grown(8.0, 1.0)))
    })

    // The letters have a white edge.
    reached = series.first_fire(picture, tags[i].grown(1.5 - rounding, -rounding))
    expect free.all(spot => series.first_fire(picture, spot) <= reached)

    // Only a number with no free spot goes in the rows below the map.
    if tags[i].top > foot_of_map + 18.0 { expect free.is_empty() }
  }
}

test "a name or number has the same spot at every hour" (seed: u32) {
  set_time_limit(120s)
  series = any_series(seed)
  (first, last) = (series.picture(0), series.picture(3))
  expect first.words("tag") == last.words("tag")

  drop = last.map_position().1 - first.map_position().1
  later = last.tags()
  for i, tag in first.tags() {
    expect tag.left == later[i].left and (tag.top + drop - later[i].top).abs() < rounding
  }
}

test "the fire doesn't decide whether places are numbered, or how much room they take" (seed: u32) {
  set_time_limit(120s)
  series = any_series(seed)
  unlit = Series { ..series, compared: compare(series.land, [], holds, turns, series.places()) }
  (with_fire, without) = (series.picture(3), unlit.picture(3))
  expect with_fire.words("key") == without.words("key")
  names = series.places().map(it => it.name)
  expect (with_fire.words("tag") == names) == (without.words("tag") == names)
  expect with_fire.size() == without.size() and with_fire.map_position() == without.map_position()
}
