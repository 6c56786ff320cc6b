// Burns one terrain under two lists of winds, and says what differs.

import parallel
import ./compared_frame { ComparedFrame, overlay }
import ./illustration { Hour, Illustration, illustrate }
import ./label { notice }
import ./place { Place, PlaceReport, report_on }
import ./refusal { Lengths, Refusal, RefusedStory, Which, check_hour, check_places }
import ./terrain { Spot, Terrain }
import ./wind { Wind }

pub data NamedWinds { name: Text, winds: List<Wind> }

pub type Comparison {
  pub readonly label: Text,
  pub readonly hours: Hour,
  pub readonly first_name: Text,
  pub readonly second_name: Text,
  pub readonly first: Illustration,
  pub readonly second: Illustration,
  // In the order that the caller gave.
  pub readonly places: List<PlaceReport>,
} where first.hours == hours and second.hours == hours
  claim @label == notice

pub fn compare(
  land: Terrain,
  ignitions: [Spot],
  first: NamedWinds,
  second: NamedWinds,
  places: [Place],
) -> Comparison fails Refusal {
  if first.winds.size != second.winds.size {
    fail :different_lengths(Lengths { first: first.winds.size, second: second.winds.size })
  }

  check_places(land, places)
  first_story = story_of(land, ignitions, first, :first)
  second_story = story_of(land, ignitions, second, :second)
  reports = places.map(place => report_on(place, land, first_story.arrivals, second_story.arrivals))
  Comparison {
    label: notice,
    hours: first_story.hours,
    first_name: first.name,
    second_name: second.name,
    first: first_story,
    second: second_story,
    places: reports,
  }
}

fn story_of(land: Terrain, ignitions: [Spot], named: NamedWinds, which: Which) -> Illustration
    fails Refusal {
  illustrate(land, ignitions, named.winds) catch problem {
    fail :story_refused(RefusedStory { which, name: named.name, problem })
  }
}

// Which stories have reached each cell after `hour` hours.
pub fn Comparison.frame(self, hour: Int) -> ComparedFrame fails Refusal {
  check_hour(hour, @hours)
  @frame_at(hour)
}

// A frame for the start, and one for the end of each hour.
pub fn Comparison.frames(self) -> List<ComparedFrame> {
  if @first.is_small() { return List.filled_by(@hours + 1, hour => @frame_at(hour)) }
  parallel.filled_by(@hours + 1, hour => @frame_at(hour))
}

internal fn Comparison.frame_at(self, hour: Hour) -> ComparedFrame {
  require hour <= @hours

  overlay(@first.frame(hour), @second.frame(hour), @first.cell_meters)
}
