// A named rectangle of cells, and when a fire reaches it.

import ./illustration { Arrivals }
import ./label { notice }
import ./terrain { Spot, Terrain }

// `from` and `to` are opposite corners, in either order, and both are part of the place.
pub data Place { name: Text, from: Spot, to: Spot }

internal fn Place.northwest(self) -> Spot {
  Spot { x: min(@from.x, @to.x), y: min(@from.y, @to.y) }
}

internal fn Place.southeast(self) -> Spot {
  Spot { x: max(@from.x, @to.x), y: max(@from.y, @to.y) }
}

// When each story's fire reaches a place, if it does.
pub type PlaceReport {
  pub readonly label: Text,
  pub readonly place: Place,
  pub readonly in_first: Duration?,
  pub readonly in_second: Duration?,
}
  claim @label == notice

// How much sooner the second story reaches it, which is negative if that's later. Returns none
// unless both do.
pub fn PlaceReport.sooner_by(self) -> Duration? { (try @in_first) - (try @in_second) }

pub fn report_on(place: Place, land: Terrain, first: Arrivals, second: Arrivals) -> PlaceReport {
  PlaceReport {
    label: notice,
    place,
    in_first: time_reached(place, land, first),
    in_second: time_reached(place, land, second),
  }
}

// The time at which one of the place's cells, or a cell that touches it, first ignites.
fn time_reached(place: Place, land: Terrain, arrivals: Arrivals) -> Duration? {
  require land.has(place.from), land.has(place.to)
  require arrivals.width == land.width, arrivals.height == land.height

  (northwest, southeast) = (place.northwest(), place.southeast())
  var earliest: u32? = none
  for y in max(northwest.y - 1, 0)..min(southeast.y + 2, land.height) {
    for x in max(northwest.x - 1, 0)..min(southeast.x + 2, land.width) {
      second = arrivals.seconds[y * land.width + x] else continue
      if earliest is some(so_far) and so_far <= second { continue }
      nearest = Spot { x: x.clamp(northwest.x, southeast.x), y: y.clamp(northwest.y, southeast.y) }
      if not is_closed_corner(land, Spot { x, y }, nearest) { earliest = second }
    }
  }

  Duration.from_seconds(try earliest)
}

// Whether two neighbors meet only at a corner, with a firebreak on each side of it.
fn is_closed_corner(land: Terrain, a: Spot, b: Spot) -> Bool {
  a.x != b.x
    and a.y != b.y
    and land.get(Spot { x: a.x, y: b.y })?.cover == :firebreak
    and land.get(Spot { x: b.x, y: a.y })?.cover == :firebreak
}
