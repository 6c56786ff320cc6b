// Lays out a picture from the top down, and measures that layout for a slot.
//
// `Scene.draw` and `Scene.needs` must change together. Whatever is drawn above or below the map
// belongs in a function that both call, or a picture that's given a height won't have room for it.

import ../label { notice }
import ../place { Place }
import ../refusal { Refusal }
import ../terrain { CellMeters, Side }
import ./foot
import ./heading { Heading }
import ./legend { Legend }
import ./map { Area }
import ./outlines
import ./place_marks
import ./sheet { Color, Sheet }
import ./slot { Needs, Slot, slot_for }
import ./words { Language, Phrase }

// What the pictures of all the hours of a story or a comparison have in common.
pub data Scene {
  language: Language,
  subject: Phrase,
  columns: Side,
  rows: Side,
  cell_meters: CellMeters,
  firebreak: Color,
  places: List<Place>,
}

// Draws one hour. `arrival_at` and `color_at` are given a cell's index, row by row from the north.
pub fn Scene.draw(
  self,
  heading: Heading,
  legend: Legend,
  slot: Slot?,
  arrival_at: fn(Size) -> u32?,
  color_at: fn(Size) -> Color,
) -> Text {
  var page = Sheet(slot.map(given => given.height - foot.height))
  @draw_above_the_map(edit page, heading)

  area = if slot is some(given) {
    map.area_for(@columns, @rows, F64(given.map_top), given.map_height)
  } else {
    map.area_for(@columns, @rows, page.y)
  }

  map.draw_cells(edit page, area, @firebreak, color_at)
  outlines.draw(edit page, area, @places, @firebreak, color_at)
  page.y = area.y(@rows) + @map_margin()
  place_marks.draw(edit page, area, @places, arrival_at)

  @draw_scale_and_legend(edit page, area, legend)
  foot.draw(edit page)
  title = "{heading.hour_words(@language)}. {notice}"
  page.finish(@language.code, title, @description(heading, legend), slot?.height)
}

// Shares out `height` pixels in a way that suits every hour. Only a story's name can take more than
// a line above the map, so no hour needs more room there than the last. `legends` must include the
// tallest of any hour.
pub fn Scene.slot_of(self, height: Int, last_heading: Heading, legends: [Legend]) -> Slot
    fails Refusal {
  slot_for(height, @needs(last_heading, legends), @columns, @rows, @places)
}

// It leaves out the map and its places, which `slot_for` measures for each size that it tries.
fn Scene.needs(self, heading: Heading, legends: [Legend]) -> Needs {
  above = sheet.height_of((edit page) => @draw_above_the_map(edit page, heading))

  // A scale bar takes one line, whatever the size of the map.
  any_area = map.area_for(@columns, @rows, 0.0)
  heights = legends.map(legend => {
    sheet.height_of((edit page) => @draw_scale_and_legend(edit page, any_area, legend))
  })

  Needs {
    above_the_map: sheet.edge + above,
    scale_and_legend: heights.max() else panic("hour 0 has a legend"),
    rest_below_the_map: sheet.whole_pixels(@map_margin()) + foot.height,
  }
}

// Above and below the map.
fn Scene.map_margin(self) -> F64 {
  if @places.is_empty() { 6.0 } else { place_marks.margin }
}

fn Scene.draw_above_the_map(self, edit page: Sheet, heading: Heading) {
  heading.draw(edit page, @language)
  page.y += @map_margin()
}

fn Scene.draw_scale_and_legend(self, edit page: Sheet, area: Area, legend: Legend) {
  page.item((edit item) => {
    item.part("scale", (edit part) => map.draw_scale_bar(edit part, area, @cell_meters, @language))
  })

  legend.draw(edit page, @language)
}

// For screen readers.
fn Scene.description(self, heading: Heading, legend: Legend) -> Text {
  sentences = heading.sentences(@language) + legend.sentences(@language)
  "{@subject.said_in(@language)} {sentences.join(" ")}"
}
