// What a screen shows of firebreaks.

import random
import wildfire { Fuel, Ground, Place, Spot, Terrain, compare, draw_comparison, draw_story }
import ../meadow { cut_ring, grass, holds, level_ground, place, turns }
import ../square
import ../stories { spots_of }
import ./screen { Screen }
import ./series { Series, any_series }
import ./svg { Extent, Kind }

test "a firebreak shows in a narrow column, wherever it is" {
  set_time_limit(120s)
  (side, height, first_column) = each((200, 480, 110), (330, none, 180))
  x = first_column + each(0..30)
  (north, south) = (Spot { x, y: 0 }, Spot { x, y: side - 1 })
  var land = level_ground(side, side, 30)
  land.cut_firebreak(north, south)
  compared = square.compared_on(land)
  picture = svg.parse(draw_comparison(compared, 3, :english, height))
  line = picture.extent_of_cells(north, south)
  for width in [360, 343, 320, 288, 240] {
    shown = Screen(picture, width)
    length = (line.bottom - line.top) * shown.scale
    expect shown.shares(Kind.comparison.firebreak, line).sum() > 0.6 * length
  }
}

// Whether a line that can't be taken for a firebreak runs along each side of a place.
fn is_outlined(shown: Screen, firebreak: Str, own: Extent) -> Bool {
  line = shown.layers.last_where(layer => layer.part == "outlines") else return false
  (x, y) = ((own.left + own.right) / 2.0, (own.top + own.bottom) / 2.0)
  middles = [(own.left, y), (own.right, y), (x, own.top), (x, own.bottom)]
  (svg.lightness(line.color) - svg.lightness(firebreak)).abs() > 18.0
    and middles.all(((left, top)) => {
      near = Extent { left, top, right: left, bottom: top }.grown(2.0, 2.0)
      shown.shares(line.color, near).sum() > 0.0
    })
}

test "the ring that saves a town shows unbroken, beside the town's outline" {
  set_time_limit(120s)
  var land = level_ground(300, 300, 30)
  cut_ring(edit land, (140, 130), (170, 170))
  town = [place("Town", (141, 131), (169, 169))]
  compared = compare(land, [Spot { x: 100, y: 150 }], holds, turns, town)
  kind = each(Kind.all)
  picture = svg.parse(match kind {
    :comparison => draw_comparison(compared, 3, :english)
    :story => draw_story(land, compared.first, 3, :english, town)
  })

  color = kind.firebreak
  shown = Screen(picture, each(360, 1440))
  for spot in spots_of(land).filter(it => is_firebreak(land, it)) {
    cell = picture.extent_of_cell(spot)
    expect shown.shares(color, cell).has(1.0) and not picture.tags()[0].grown(1.5, 0.0).meets(cell)
  }

  expect picture.words("tag") == ["Town"]
  expect is_outlined(shown, color, picture.extent_of_place(town[0]))
}

// A long, thin grid of two fuels and scattered firebreaks. Its cells may be drawn a small part of a
// pixel wide, or several pixels.
fn any_strip(edit rng: random.Rng) -> Terrain {
  length = [40, 200, 340][rng.below(3)] + rng.below([150, 600][rng.below(2)])
  (width, height) = if rng.below(2) == 0 { (length, 8) } else { (8, length) }
  Terrain(width, height, 30, _ => Ground {
    cover: match rng.below(40) {
      0 => :firebreak
      1..=9 => :fuel(Fuel { ..grass, calm_rate: 60 })
      else => :fuel(grass)
    },
  })
}

fn is_firebreak(land: Terrain, spot: Spot) -> Bool { land.get(spot)?.cover == :firebreak }

// Its fire starts in about one cell of every 500.
fn any_series_on(edit rng: random.Rng, land: Terrain, places: [Place] = []) -> Series {
  lit = spots_of(land).filter(spot => not is_firebreak(land, spot) and rng.below(500) == 0)
  any_series(edit rng, land, compare(land, lit, holds, turns, places), lowest: 400)
}

test "from 240 wide up, each firebreak cell has all of its area, or a whole pixel" (seed: u32) {
  set_time_limit(120s)
  var rng = random.new(seed)
  land = any_strip(edit rng)
  series = any_series_on(edit rng, land)
  (picture, color) = (series.picture(3), series.kind.firebreak)
  firebreaks = spots_of(land).filter(it => is_firebreak(land, it))
  for width in [240, 241 + rng.below(119), 360 + rng.below(400)] {
    shown = Screen(picture, width)
    area = (picture.map_position().2 * shown.scale).powi(2)
    for spot in firebreaks {
      cell = picture.extent_of_cell(spot)
      expect shown.shares(color, cell).sum() > 0.999 * min(area, 1.0)
    }
  }
}

test "cells of a pixel or more have no seams, and only a firebreak's edge is blended" (seed: u32) {
  set_time_limit(120s)
  var rng = random.new(seed)
  land = any_strip(edit rng)
  series = any_series_on(edit rng, land)
  (picture, color) = (series.picture(3), series.kind.firebreak)
  if picture.map_position().2 < 1.0 { return }

  shown = Screen(picture, 240 + rng.below(300))
  pixel = 1.0 / shown.scale
  map = picture.extent_of_map(land.width, land.height).grown(-pixel, -pixel)
  colors = Set.of(picture.cells(land.width, land.height)).keys()
  (by_color, of_firebreak) = (colors.map(it => shown.shares(it, map)), shown.shares(color, map))
  for i, tint in of_firebreak {
    expect by_color.sum(shares => shares[i]) > 0.999
    expect tint > 0.0 or by_color.any(shares => shares[i] == 1.0)
  }

  // Nothing but a firebreak's own cells is drawn in its color.
  cells = picture.cells(land.width, land.height)
  for layer in shown.layers.filter(layer => layer.color == color) {
    for box in layer.boxes {
      under = picture.cells_under(box.grown(-0.001, -0.001), land.width, land.height)
      expect under.all(i => cells[i] == layer.color)
    }
  }
}

// Places from a cell wide to many, most with a ring or a line of firebreak at or near their edge.
fn any_guarded_places(edit rng: random.Rng, edit land: Terrain) -> List<Place> {
  List.filled_by(1 + rng.below(4), _ => {
    (west, north) = (3 + rng.below(30), 3 + rng.below(10))
    most = [1, 4, 20][rng.below(3)]
    (east, south) = (west + rng.below(most), north + rng.below(most))
    out = [1, 1, 2, 3][rng.below(4)]
    corners = [
      Spot { x: west - out, y: north - out },
      Spot { x: east + out, y: north - out },
      Spot { x: east + out, y: south + out },
      Spot { x: west - out, y: south + out },
    ]

    first = rng.below(4)
    for i in first..first + [0, 1, 4, 4][rng.below(4)] {
      land.cut_firebreak(corners[i % 4], corners[(i + 1) % 4])
    }

    place("Town", (west, north), (east, south))
  })
}

// `coarse_width` is that of a screen whose pixels are about as large as the picture's.
fn check_outlines_and_firebreaks(series: Series, coarse_width: Int) {
  (picture, color, land) = (series.picture(3), series.kind.firebreak, series.land)
  owns = series.places().map(it => picture.extent_of_place(it))

  // An outline may hide a firebreak that's just within its own place's edge.
  cells = spots_of(land)
    .filter(spot => is_firebreak(land, spot))
    .map(spot => picture.extent_of_cell(spot))
    .filter(cell => owns.all(own => not own.holds(cell) or own.grown(-5.0, -5.0).holds(cell)))

  // On a coarse screen, a firebreak may have to share a pixel with the outline beside it.
  coarse = Screen(picture, coarse_width)
  area = (picture.map_position().2 * coarse.scale).powi(2)
  expect cells.all(cell => coarse.shares(color, cell).sum() > 0.7 * min(area, 1.0))

  // On a fine one, it has all of each pixel that's within its cell.
  fine = Screen(picture, 1800)
  expect cells.all(cell => fine.shares(color, cell.grown(-0.2, -0.2)).all(share => share > 0.999))

  // A ring may take every pixel of a place that's less than a pixel wide.
  for own in owns {
    has_a_pixel = min(own.right - own.left, own.bottom - own.top) * coarse.scale >= 1.0
    expect is_outlined(fine, color, own) and (is_outlined(coarse, color, own) or not has_a_pixel)
  }
}

test "an outline hides no firebreak outside its place, and both show" (seed: u32) {
  set_time_limit(120s)
  var rng = random.new(seed)
  columns = [56, 150, 300][rng.below(3)] + rng.below([50, 500][rng.below(2)])
  var land = level_ground(columns, 36, 30)
  places = any_guarded_places(edit rng, edit land)
  series = any_series_on(edit rng, land, places)
  check_outlines_and_firebreaks(series, 240 + rng.below(2) * rng.below(500))
}

test "a small place's firebreak doesn't hide the outline of a larger place that it's in" {
  var land = level_ground(157, 36, 30)
  cut_ring(edit land, (20, 10), (22, 12))
  cut_ring(edit land, (29, 9), (31, 11))
  cut_ring(edit land, (27, 7), (32, 13))
  places = [
    place("Town", (21, 11), (21, 11)),
    place("Town", (30, 10), (30, 10)),
    place("Town", (28, 8), (31, 12)),
  ]

  lit = [(60, 0), (107, 1), (149, 3), (74, 12), (103, 13), (145, 15), (16, 23), (143, 31)]
  compared = compare(land, lit.map(((x, y)) => Spot { x, y }), holds, turns, places)
  check_outlines_and_firebreaks(Series { land, compared, kind: :comparison }, 240)
}
