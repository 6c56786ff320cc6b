import crc

fn burned_spots(story: Illustration) -> List<Spot> {
  width = story.arrivals.width
  spots = List.filled_by(story.arrivals.seconds.size, i => Spot { x: i % width, y: i / width })
  spots.filter(spot => story.arrivals.at(spot) is not none)
}

// Whether a spot is west of the crews' line, and between its ends.
fn is_behind_the_line(spot: Spot) -> Bool {
  [north, tip, south] = crews_line
  from_tip = (spot.y - tip.y).abs()
  north.y < spot.y < south.y and (tip.x - spot.x) * (tip.y - north.y) > from_tip * (tip.x - north.x)
}

test "both fires stay on the map" {
  land = valley()
  compared = compare_winds(land)
  for spot in burned_spots(each(compared.first, compared.second)) {
    expect 0 < spot.x < land.width - 1 and 0 < spot.y < land.height - 1
  }
}

test "the line holds the steady fire, which would have run on without it" {
  expect burned_spots(compare_winds(valley()).first).all(is_behind_the_line)
  unchecked = burned_spots(compare_winds(open_valley()).first)
  expect unchecked.count(spot => not is_behind_the_line(spot)) > 300
}

test "only the shift sends the fire to the village" {
  report = compare_winds(valley()).places[0]
  expect report.in_first is none and report.in_second is not none
}

test "the page leads with the comparison, and every picture has the label" {
  pictures = page().text().split_text("<svg ").list()[1..].map(rest => Text(rest))
  expect pictures.size == 10
  expect pictures[0].contains("Hour 8") and pictures[0].contains("Only in: The wind turns")
  expect pictures.all(picture => picture.contains("Illustration, not a forecast"))
}

test "the pictures, which are given no height, haven't changed by a byte" {
  var checksum: u32 = 0
  for rest in page().text().split_text("<svg ").list()[1..] {
    checksum = crc.crc32(checksum, rest.cut_text("</svg>").0)
  }

  expect checksum == 149_788_055
}
