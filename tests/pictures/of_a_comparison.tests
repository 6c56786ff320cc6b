// A comparison's pictures, read back.

import wildfire { Language, draw_comparison }
import ../meadow
import ../stories { any_story }
import ./svg

test "the meadow's map reads back as its cells" {
  picture = svg.parse(draw_comparison(meadow.compared(), 3, each(Language.all)))
  expect picture.rows(24, 9, :comparison) == meadow.rows_at_hour_3
  expect picture.words("label") == [meadow.label]
}

test "any hour of any comparison shows every cell, and the label" (seed: u32) {
  story = any_story(seed)
  compared = story.compared_with(story.turned_after(0))
  for frame in compared.frames() {
    picture = svg.parse(draw_comparison(compared, frame.hour, :french))
    expect picture.rows(frame.width, frame.height, :comparison) == frame.rows()
    expect picture.words("label") == [meadow.label]
  }
}

test "the hour and the legend are in the chosen language" {
  english = svg.parse(draw_comparison(meadow.compared(), 3, :english))
  expect english.words("hour") == ["Hour 3"]
  expect english.in_part("legend", "text").map(line => line.text) == [
    "Not reached", "102 ha", "Only in: Holds", "10 ha", "Only in: Turns", "24 ha",
    "Reached in both", "71 ha", "Firebreak",
  ]

  french = svg.parse(draw_comparison(meadow.compared(), 3, :french))
  expect french.words("hour") == ["Heure 3"]
  expect french.words("legend")[2] == "Seulement avec\u{a0}: Turns24 ha"
  expect (english.elements[0].get("lang"), french.elements[0].get("lang")) == ("en", "fr")
}

test "the five kinds of cell are distinct in gray" {
  swatches = svg.parse(draw_comparison(meadow.compared(), 0, :english)).swatches()
  grays = swatches.map(colors => svg.lightness(colors[0]))
  expect grays.size == 5
  for i in 1..5 { expect grays[i - 1] - grays[i] > 18.0 }
}

test "a screen reader is told the hour, the label and the areas" {
  picture = svg.parse(draw_comparison(meadow.compared(), 3, :english))
  expect picture.elements[0].get("role") == "img"
  expect picture.named("title")[0].text == "Hour 3. {meadow.label}"
  expect picture.named("desc")[0].text.contains("Only in: Turns, 24 ha.")
}
