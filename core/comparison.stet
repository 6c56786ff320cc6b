// Burns one terrain under two lists of winds, and says what differs.

import parallel
import ./compared_frame { ComparedFrame, Totals, overlay }
import ./heat { seconds_per_hour }
import ./illustration { Hour, Illustration, illustrate }
import ./label { notice }
import ./place { Place, PlaceReport, report_on }
import ./refusal { Lengths, Refusal, RefusedStory, Which, check_hour, check_places }
import ./terrain { Spot, Terrain }
import ./wind { Wind }

pub data NamedWinds { name: Text, winds: List<Wind> }

pub type Comparison {
  pub readonly label: Text,
  pub readonly hours: Hour,
  pub readonly first_name: Text,
  pub readonly second_name: Text,
  pub readonly first: Illustration,
  pub readonly second: Illustration,
  // In the order that the caller gave.
  pub readonly places: List<PlaceReport>,
} where first.hours == hours and second.hours == hours
  claim @label == notice

// This is true of every comparison. It isn't a claim on the type, since each program that uses the
// package has to prove those again, and can't prove this one.
pub spec fn Comparison.is_on_one_ground(self) -> Bool {
  @first.arrivals.width == @second.arrivals.width
    and @first.arrivals.height == @second.arrivals.height
    and @first.cell_meters == @second.cell_meters
    and @first.burnable == @second.burnable
    and every i in 0..@first.arrivals.seconds.size { @first.can_burn(i) == @second.can_burn(i) }
}

pub fn compare(
  land: Terrain,
  ignitions: [Spot],
  first: NamedWinds,
  second: NamedWinds,
  places: [Place],
) -> Comparison fails Refusal {
  // Each story is exactly as it would be alone, whatever the places.
  claim if succeeds {
    illustrate(land, ignitions, first.winds) returns alone and identical(result.first, alone)
  }

  claim if succeeds {
    illustrate(land, ignitions, second.winds) returns alone and identical(result.second, alone)
  }

  claim if succeeds { result.is_on_one_ground() }
  claim if succeeds {
    result.first_name == first.name and result.second_name == second.name
  }

  claim if succeeds {
    result.places.size == places.size and every i, report in result.places {
      report.place == places[i]
        and places[i].is_reached_at(report.in_first, land, result.first.arrivals)
        and places[i].is_reached_at(report.in_second, land, result.second.arrivals)
    }
  }

  // It refuses these comparisons, and no others.
  claim succeeds
    == (first.winds.size == second.winds.size
      and (every place in places { land.has(place.from) and land.has(place.to) })
      and illustrate(land, ignitions, first.winds) returns _
      and illustrate(land, ignitions, second.winds) returns _)

  // A refusal names the place or the story that's at fault.
  claim if fails Refusal(refusal) {
    match refusal {
      :different_lengths(winds) => winds.first == first.winds.size
        and winds.second == second.winds.size
        and winds.first != winds.second
      :place_off_the_grid(place) =>
        places.has(place) and not (land.has(place.from) and land.has(place.to))
      :story_refused(story) => {
        named = if story.which is :first { first } else { second }
        story.name == named.name and story.problem.is_true_of(land, ignitions, named.winds)
      }
      else => false
    }
  }

  if first.winds.size != second.winds.size {
    fail :different_lengths(Lengths { first: first.winds.size, second: second.winds.size })
  }

  check_places(land, places)
  first_story = story_of(land, ignitions, first, :first)
  second_story = story_of(land, ignitions, second, :second)
  comparison_of(land, places, first.name, first_story, second.name, second_story)
}

// Each program that uses the package proves the claim on Comparison again, and that fails if the
// function that builds one also calls `illustrate`. So this is apart from `compare`.
fn comparison_of(
  land: Terrain,
  places: [Place],
  first_name: Str,
  take first: Illustration,
  second_name: Str,
  take second: Illustration,
) -> Comparison {
  reports = places.map(place => report_on(place, land, first.arrivals, second.arrivals))
  Comparison {
    label: notice,
    hours: first.hours,
    first_name,
    second_name,
    first,
    second,
    places: reports,
  }
}

fn story_of(land: Terrain, ignitions: [Spot], named: NamedWinds, which: Which) -> Illustration
    fails Refusal {
  illustrate(land, ignitions, named.winds) catch problem {
    fail :story_refused(RefusedStory { which, name: named.name, problem })
  }
}

// Whether a frame agrees with both stories cell by cell, and its counts and areas with its cells.
pub spec fn Comparison.is_shown_by(self, drawn: ComparedFrame, hour: Int) -> Bool {
  drawn.hour == hour
    and drawn.width == @first.arrivals.width
    and drawn.height == @first.arrivals.height
    and (every i, reached in drawn.cells {
      reached.is_of(@first.state(i, hour), @second.state(i, hour))
    })
    and drawn.counts.are_of(drawn.cells, 1)
    and drawn.square_meters.are_of(drawn.cells, @first.cell_meters * @first.cell_meters)
    and drawn.counts.sum() == @first.burnable
}

// Which stories have reached each cell after `hour` hours.
pub fn Comparison.frame(self, hour: Int) -> ComparedFrame fails Refusal {
  claim succeeds == (0 <= hour <= @hours)
  claim if succeeds and @is_on_one_ground() { @is_shown_by(result, hour) }

  check_hour(hour, @hours)
  @frame_at(hour)
}

// A frame for the start, and one for the end of each hour.
pub fn Comparison.frames(self) -> List<ComparedFrame> {
  claim result.size == @hours + 1
  claim if @is_on_one_ground() {
    every hour, drawn in result { @is_shown_by(drawn, hour) }
  }

  if @first.is_small() { return List.filled_by(@hours + 1, hour => @frame_at(hour)) }
  parallel.filled_by(@hours + 1, hour => @frame_at(hour))
}

// The `square_meters` of each frame, in one pass over the cells and without making the frames.
internal fn Comparison.areas_by_hour(self) -> List<Totals> {
  var newly_in_both = List<Size>.filled(@hours + 1, 0)
  for i, arrival in @first.arrivals.seconds {
    if arrival is some(in_first) and @second.arrivals.seconds[i] is some(in_second) {
      newly_in_both[Int(max(in_first, in_second)).ceil_div(seconds_per_hour)] += 1
    }
  }

  cell_area = @first.cell_meters * @first.cell_meters
  var both: Size = 0, areas = List<Totals>()
  for hour, newly in newly_in_both {
    both += newly
    first_only = @first.burnable - @first.timeline.counts[hour].unburned - both
    second_only = @second.burnable - @second.timeline.counts[hour].unburned - both
    areas.push(Totals {
      neither: (@first.burnable - both - first_only - second_only) * cell_area,
      both: both * cell_area,
      first_only: first_only * cell_area,
      second_only: second_only * cell_area,
    })
  }

  areas
}

internal fn Comparison.frame_at(self, hour: Hour) -> ComparedFrame {
  require hour <= @hours
  claim if @is_on_one_ground() { @is_shown_by(result, hour) }

  overlay(@first.frame(hour), @second.frame(hour), @first.cell_meters)
}
