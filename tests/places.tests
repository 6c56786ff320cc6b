// When each story reaches a place.

import wildfire {
  Arrivals, Comparison, Ground, NamedWinds, Place, Refusal, Spot, Terrain, Wind, compare, to_json,
}
import ./meadow { cut_ring, holds, ignitions, place, turns }
import ./square
import ./stories { any_story }

fn times(compared: Comparison) -> List<(Duration?, Duration?, Duration?)> {
  compared.places.map(report => (report.in_first, report.in_second, report.sooner_by()))
}

test "each of the meadow's places is reported, in the order given" {
  places = [
    place("South", (3, 8), (5, 8)),
    place("Southwest", (1, 7), (0, 6)),
    place("East", (11, 1), (12, 2)),
    place("Northeast", (13, 0), (14, 0)),
    place("Beyond", (20, 4), (22, 6)),
    place("Start", (2, 2), (2, 2)),
  ]

  compared = meadow.compared(places)
  expect compared.places.map(report => report.place) == places
  expect compared.places.all(report => report.label == meadow.label)
  expect times(compared) == [
    (none, 8548s, none),
    (9789s, 7853s, 1936s),
    (7277s, 7412s, -135s),
    (8913s, none, none),
    (none, none, none),
    (0s, 0s, 0s),
  ]
}

test "fire reaches a town that can't burn" {
  var land = meadow.land()
  for y in 6..=7 { land.cut_firebreak(Spot { x: 5, y }, Spot { x: 7, y }) }
  compared = compare(land, ignitions, holds, turns, [place("Town", (5, 6), (7, 7))])
  expect compared.first.burnable == 201
  expect compared.frame(3).at(Spot { x: each(5..=7), y: each(6..=7) }) == :firebreak
  expect times(compared) == [(6962s, 6962s, 0s)]
}

// A fire that runs at a place's corner, past a firebreak from (3, 0) to `end`.
fn at_a_corner(end: Spot) -> Comparison {
  var land = Terrain(4, 4, 100, _ => Ground { cover: :fuel(meadow.grass) })
  land.cut_firebreak(Spot { x: 3, y: 0 }, end)
  windy = NamedWinds { name: "Windy", winds: List.filled(2, Wind { from: :nw, kmh: 20 }) }
  calm = NamedWinds { name: "Calm", winds: List.filled(2, Wind { from: :nw, kmh: 0 }) }
  compare(land, [Spot { x: 0, y: 0 }], windy, calm, [place("Farm", (2, 2), (3, 3))])
}

test "two firebreak cells close a place's corner, and one doesn't" {
  closed = at_a_corner(Spot { x: 0, y: 3 })
  expect closed.first.arrivals.at(Spot { x: 1, y: 1 }) == 1606s
  expect times(closed) == [(none, none, none)]
  expect times(at_a_corner(Spot { x: 2, y: 1 })) == [(1606s, none, none)]
}

test "a place that includes its ring is reached, though the ring holds" {
  var land = square.land()
  cut_ring(edit land, (54, 48), (58, 52))
  places = [place("With the ring", (54, 48), (58, 52)), place("Within it", (55, 49), (57, 51))]
  expect times(square.compared_on(land, places)) == [(3281s, 3281s, 0s), (none, none, none)]
}

// Tries every neighbor of every cell of the place.
fn plainly_reached(wanted: Place, land: Terrain, arrivals: Arrivals) -> Duration? {
  var ignited = List<Duration>()
  for y in min(wanted.from.y, wanted.to.y)..=max(wanted.from.y, wanted.to.y) {
    for x in min(wanted.from.x, wanted.to.x)..=max(wanted.from.x, wanted.to.x) {
      for i in 0..9 {
        near = Spot { x: x + i % 3 - 1, y: y + i / 3 - 1 }
        time = arrivals.at(near) else continue
        flanks = [Spot { x: near.x, y }, Spot { x, y: near.y }]
        if flanks.any(flank => land.get(flank)?.cover != :firebreak) { ignited.push(time) }
      }
    }
  }

  ignited.min()
}

test "any place is reached when a cell that touches it is, and changes no fire" (seed: u32) {
  story = any_story(seed)
  other = story.turned_after(0)
  compared = story.compared_with(other, story.any_places(seed, 12))
  expect to_json(compared.first) == to_json(story.run())
  expect to_json(compared.second) == to_json(other.run())
  for report in compared.places {
    expect report.in_first == plainly_reached(report.place, story.land, compared.first.arrivals)
    expect report.in_second == plainly_reached(report.place, story.land, compared.second.arrivals)
  }
}

test "a place with a corner off the grid is refused by name" {
  outside = each((24, 6), (-1, 6), (20, 9), (20, -1), (Int.max_value(), Int.min_value()))
  camp = each(place("Camp", (20, 4), outside), place("Camp", outside, (20, 4)))
  places = [place("All", (0, 0), (23, 8)), camp]
  expect meadow.compared(places) fails :place_off_the_grid(Place { name: "Camp", .. })
  expect "{Refusal.place_off_the_grid(place("Camp", (20, 4), (24, 6)))}"
    == `the place "Camp", from (20, 4) to (24, 6), has a corner off the grid`
}
