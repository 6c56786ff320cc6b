// A named rectangle of cells, and when a fire reaches it.

import ./illustration { Arrivals }
import ./label { notice }
import ./terrain { Spot, Terrain }

// `from` and `to` are opposite corners, in either order, and both are part of the place.
pub data Place { name: Text, from: Spot, to: Spot }

internal fn Place.northwest(self) -> Spot {
  Spot { x: min(@from.x, @to.x), y: min(@from.y, @to.y) }
}

internal fn Place.southeast(self) -> Spot {
  Spot { x: max(@from.x, @to.x), y: max(@from.y, @to.y) }
}

// Whether a cell is one of the place's, or touches one of them other than at a corner that two
// firebreak cells close.
pub spec fn Place.is_touched_by(self, x: Int, y: Int, land: Terrain) -> Bool {
  any near_y in y - 1..y + 2 {
    any near_x in x - 1..x + 2 {
      (@from.x <= near_x <= @to.x or @to.x <= near_x <= @from.x)
        and (@from.y <= near_y <= @to.y or @to.y <= near_y <= @from.y)
        and (near_x == x
          or near_y == y
          or land.has_fuel_at(near_x, y)
          or land.has_fuel_at(x, near_y))
    }
  }
}

// Whether one of those cells ignites at `time`, and none before it. With no time, none ever does.
pub spec fn Place.is_reached_at(self, time: Duration?, land: Terrain, arrivals: Arrivals) -> Bool {
  second = time?.seconds()
  @is_first_before(0, land.height, second, land, arrivals)
    and (second is none or time == Duration.from_seconds(second else 0))
}

// The same in seconds, of the cells that come before (`end_x`, `end_y`) when the rows are read.
spec fn Place.is_first_before(
  self,
  end_x: Int,
  end_y: Int,
  first: Int?,
  land: Terrain,
  arrivals: Arrivals,
) -> Bool {
  (every y in 0..land.height {
    every x in 0..land.width {
      if (y < end_y or y == end_y and x < end_x)
          and @is_touched_by(x, y, land)
          and arrivals.second(x, y) is some(second) {
        first is some(reported) and reported <= second
      }
    }
  })
    and (first is none or any y in 0..land.height {
      any x in 0..land.width {
        @is_touched_by(x, y, land) and arrivals.second(x, y) == first
      }
    })
}

// When each story's fire reaches a place, if it does.
pub type PlaceReport {
  pub readonly label: Text,
  pub readonly place: Place,
  pub readonly in_first: Duration?,
  pub readonly in_second: Duration?,
}
  claim @label == notice

// How much sooner the second story reaches it, which is negative if that's later. Returns none
// unless both do.
pub fn PlaceReport.sooner_by(self) -> Duration? { (try @in_first) - (try @in_second) }

pub fn report_on(place: Place, land: Terrain, first: Arrivals, second: Arrivals) -> PlaceReport {
  PlaceReport {
    label: notice,
    place,
    in_first: time_reached(place, land, first),
    in_second: time_reached(place, land, second),
  }
}

// The time at which one of the place's cells, or a cell that touches it, first ignites.
fn time_reached(place: Place, land: Terrain, arrivals: Arrivals) -> Duration? {
  require land.has(place.from), land.has(place.to)
  require arrivals.width == land.width, arrivals.height == land.height
  claim place.is_reached_at(result, land, arrivals)

  (northwest, southeast) = (place.northwest(), place.southeast())
  var earliest: Int? = none
  for y in max(northwest.y - 1, 0)..min(southeast.y + 2, land.height) {
    for x in max(northwest.x - 1, 0)..min(southeast.x + 2, land.width) {
      invariant place.is_first_before(x, y, earliest, land, arrivals)

      second = arrivals.seconds[y * land.width + x] else continue
      if earliest is some(so_far) and so_far <= second { continue }
      if not is_cut_off(place, Spot { x, y }, land) { earliest = Int(second) }
    }
  }

  Duration.from_seconds(try earliest)
}

// Whether a spot in or beside a place meets it only at a corner, with a firebreak on each side.
fn is_cut_off(place: Place, spot: Spot, land: Terrain) -> Bool {
  require land.has(place.from), land.has(place.to), land.has(spot)
  require place.northwest().x - 1 <= spot.x <= place.southeast().x + 1
  require place.northwest().y - 1 <= spot.y <= place.southeast().y + 1
  claim result == not place.is_touched_by(spot.x, spot.y, land)

  nearest_x = spot.x.clamp(place.northwest().x, place.southeast().x)
  nearest_y = spot.y.clamp(place.northwest().y, place.southeast().y)
  nearest_x != spot.x
    and nearest_y != spot.y
    and land.get(Spot { x: nearest_x, y: spot.y })?.cover == :firebreak
    and land.get(Spot { x: spot.x, y: nearest_y })?.cover == :firebreak
}
