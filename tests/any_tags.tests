// The rules on where names and numbers go, for made-up fires and places.

import random
import wildfire {
  Comparison, Fuel, Ground, NamedWinds, Place, Spot, Terrain, compare, draw_comparison, draw_story,
}
import ./meadow { holds, place, turns }
import ./svg { Extent, Picture }

// A picture gives its positions to a thousandth of a pixel.
const rounding = 0.002

// The pictures of a comparison, or of its second story.
data Series { land: Terrain, compared: Comparison, is_story: Bool, height: Int? }

fn Series.places(self) -> List<Place> { @compared.places.map(report => report.place) }

fn Series.picture(self, hour: Int) -> Picture {
  if not @is_story {
    return svg.parse(draw_comparison(@compared, hour, :english, @height))
  }

  svg.parse(draw_story(@land, @compared.second, hour, :english, @places(), @height))
}

// They're close together, so that many touch, overlap or lie within others.
fn any_places(edit rng: random.Rng, land: Terrain) -> List<Place> {
  (west, north) = (rng.below(land.width), rng.below(land.height))
  List.filled_by([1, 2, 3, 5, 14][rng.below(5)], _ => {
    (x, y) = ((west + rng.below(14)) % land.width, (north + rng.below(14)) % land.height)
    most = [1, 4, 20][rng.below(3)]
    to = (min(x + rng.below(most), land.width - 1), min(y + rng.below(most), land.height - 1))
    place(["pen", "dune", "headpond"][rng.below(3)], (x, y), to)
  })
}

fn any_series(seed: u32) -> Series {
  var rng = random.new(seed)
  (width, height) = [(24, 9), (40, 40), (61, 47), (12, 50)][rng.below(4)]
  fuel = Fuel { calm_rate: u16(100 + rng.below(700)), wind_gain: 20 }
  land = Terrain(width, height, 100, _ => Ground { cover: :fuel(fuel) })
  ignitions = List.filled_by(2, _ => Spot { x: rng.below(width), y: rng.below(height) })
  Series {
    compared: compare(land, ignitions, holds, turns, any_places(edit rng, land)),
    land,
    is_story: rng.below(2) == 0,
    height: if rng.below(2) == 0 { none } else { 320 + rng.below(400) },
  }
}

fn outlines_on(picture: Picture, places: [Place]) -> List<Extent> {
  places.map(it => picture.extent_of_cells((it.from.x, it.from.y), (it.to.x, it.to.y)))
}

// Which place each of the picture's tags is for. No place here has a number for its name.
fn owners(picture: Picture) -> List<Int> {
  words = picture.words("tag")
  List.filled_by(words.size, i => (words[i].to_int() else i + 1) - 1)
}

fn is_in_anothers_outline(tag: Extent, own: Extent, outlines: [Extent]) -> Bool {
  outlines.any(other => tag.meets(other) and not other.holds(own))
}

test "no name or number is in another place's outline, unless its own place is within that one" (
  seed: u32,
) {
  set_time_limit(120s)
  series = any_series(seed)
  picture = series.picture(3)
  (tags, outlines) = (picture.tags(), outlines_on(picture, series.places()))
  if series.height is none { expect tags.size == outlines.size }
  for i, owner in owners(picture) {
    expect not is_in_anothers_outline(tags[i], outlines[owner], outlines)
  }
}

test "names or numbers that are side by side have 8 pixels between them" (seed: u32) {
  set_time_limit(120s)
  tags = any_series(seed).picture(3).tags()
  for i, tag in tags {
    expect tags[..i].all(other => not tag.grown(8.0 - rounding, 0.0).meets(other))
  }
}
