// Comparing two stories.

import wildfire {
  Fuel, Lengths, NamedWinds, NoSuchHour, Reached, Refusal, RefusedStory, Spot, Totals, Wind,
  compare, to_json,
}
import ./meadow { holds, ignitions, place, turns, west }
import ./stories { any_story }

test "the meadow's stories are the same until the wind turns" {
  compared = meadow.compared()
  expect compared.first.burnable == 207
  expect compared.frames().map(frame => frame.counts) == [
    Totals { neither: 206, both: 1, first_only: 0, second_only: 0 },
    Totals { neither: 199, both: 8, first_only: 0, second_only: 0 },
    Totals { neither: 165, both: 42, first_only: 0, second_only: 0 },
    Totals { neither: 102, both: 71, first_only: 10, second_only: 24 },
  ]

  last = compared.frame(3)
  expect last.rows() == meadow.rows_at_hour_3
  expect last.square_meters
    == Totals { neither: 1_020_000, both: 710_000, first_only: 100_000, second_only: 240_000 }
}

test "a comparison is labeled, even when a frame is printed" {
  compared = meadow.compared()
  expect compared.label == meadow.label
  expect (compared.first_name, compared.second_name) == ("Holds", "Turns")
  expect "{compared.frame(3)}" == "{meadow.label}\nHour 3\n{meadow.rows_at_hour_3.join("\n")}"
}

test "a spot past any edge of a compared frame isn't read from another row" {
  spot = Spot { x: each(-1, 0, 23, 24), y: each(-1, 0, 8, 9) }
  expect (meadow.compared().frame(0).at(spot) is none) == (spot.x is -1 | 24 or spot.y is -1 | 9)
}

test "a comparison holds both stories, and agrees with their arrival times" (seed: u32, turn: u8) {
  story = any_story(seed)
  same_hours = Int(turn) % story.winds.size
  other = story.turned_after(same_hours)
  compared = story.compared_with(other)
  expect to_json(compared.first) == to_json(story.run())
  expect to_json(compared.second) == to_json(other.run())

  for hour, frame in compared.frames() {
    for i, ground in story.land.cells {
      spot = Spot { x: i % story.land.width, y: i / story.land.width }
      in_first = compared.first.arrivals.at(spot) is some(time) and time <= 1h * hour
      in_second = compared.second.arrivals.at(spot) is some(time) and time <= 1h * hour
      expect frame.at(spot) == expected_kind(ground.cover is :fuel(_), in_first, in_second)
    }

    Totals { neither, both, first_only, second_only } = frame.counts
    expect neither + both + first_only + second_only == compared.first.burnable
    if hour <= same_hours { expect first_only == 0 and second_only == 0 }
  }
}

table expected_kind(has_fuel: Bool, in_first: Bool, in_second: Bool) -> Reached {
  false | _     | _     => :firebreak
  true  | false | false => :neither
  true  | true  | true  => :both
  true  | true  | false => :first_only
  true  | false | true  => :second_only
}

test "with no winds, there's only hour 0" {
  still = NamedWinds { name: "", winds: [] }
  expect compare(meadow.land(), ignitions, still, still).frames().map(frame => frame.counts)
    == [Totals { neither: 206, both: 1, first_only: 0, second_only: 0 }]
}

test "lists of winds of different lengths are refused" {
  short = NamedWinds { name: "Short", winds: [west, west] }
  expect compare(meadow.land(), ignitions, holds, short) fails :different_lengths(Lengths {
    first: 3,
    second: 2,
  })
}

test "a refusal says which story it's of" {
  land = meadow.land(Fuel { ..meadow.grass, wind_gain: 1000 })
  gale = NamedWinds { name: "Turns", winds: [west, west, Wind { from: :n, kmh: 40 }] }
  expect compare(land, ignitions, holds, gale) fails :story_refused(RefusedStory {
    which: :second,
    name: "Turns",
    problem: :too_fast(_),
  })

  expect compare(land, ignitions, gale, holds) fails :story_refused(RefusedStory {
    which: :first,
    name: "Turns",
    problem: :too_fast(_),
  })

  expect compare(land, [Spot { x: 16, y: 0 }], holds, turns) fails :story_refused(RefusedStory {
    which: :first,
    name: "Holds",
    problem: :ignition_on_a_firebreak(_),
  })
}

test "the lengths are checked first, then the places in order, and then the stories" {
  (land, on_the_firebreak) = (meadow.land(), [Spot { x: 16, y: 0 }])
  farm = place("Farm", (0, 0), (1, 1))
  places = [farm, place("Camp", (20, 4), (24, 6)), place("Mill", (0, 9), (0, 9))]
  short = NamedWinds { name: "Short", winds: [west, west] }
  expect compare(land, on_the_firebreak, holds, short, places) fails :different_lengths(lengths)
    and lengths == Lengths { first: 3, second: 2 }
  expect compare(land, on_the_firebreak, holds, turns, places) fails :place_off_the_grid(camp)
    and camp == places[1]
  expect compare(land, on_the_firebreak, holds, turns, [farm]) fails :story_refused(RefusedStory {
    which: :first,
    name: "Holds",
    problem: :ignition_on_a_firebreak(_),
  })
}

test "an hour that a comparison doesn't have is refused" {
  hour = each(4, -1, 1_000_001, Int.max_value(), Int.min_value())
  expect meadow.compared().frame(hour) fails :no_such_hour(NoSuchHour { last: 3, .. })
}

test "a refusal says what's wrong" {
  expect "{Refusal.different_lengths(Lengths { first: 3, second: 2 })}"
    == "the lists of winds have different lengths, 3 and 2"
  expect "{Refusal.no_such_hour(NoSuchHour { hour: 4, last: 3 })}"
    == "there's no hour 4, since the last is 3"
  story = RefusedStory { which: :second, name: "Turns", problem: :too_many_hours }
  expect "{Refusal.story_refused(story)}"
    == `in the second story, "Turns", there are more than 1000000 hours of wind`
}
