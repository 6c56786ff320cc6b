// Lays out a picture of one hour.

import ../compared_frame { Reached }
import ../comparison { Comparison }
import ../label { notice }
import ../refusal { Refusal }
import ../terrain { Side }
import ./colors
import ./lettering { line_of }
import ./map
import ./sheet { Color, Sheet, hex, px }
import ./words { Language, Phrase, hectares }

// All that a picture shows, apart from its cells.
data Scene {
  language: Language,
  subject: Phrase,
  hour: Size,
  width: Side,
  height: Side,
  legend: List<Entry>,
}

// A line of the legend. A firebreak's has no area.
data Entry { colors: List<Color>, words: Text, square_meters: Size? = none }

pub fn draw_comparison(compared: Comparison, hour: Int, language: Language) -> Text fails Refusal {
  frame = compared.frame(hour)
  areas = frame.square_meters
  only = Phrase.only.said_in(language)

  // A name comes last in its line, so that one which changes the direction of text changes no more.
  legend: List<Entry> = [
    entry_of(:neither, Phrase.neither.said_in(language), areas.neither),
    entry_of(:first_only, "{only}{compared.first_name}", areas.first_only),
    entry_of(:second_only, "{only}{compared.second_name}", areas.second_only),
    entry_of(:both, Phrase.both.said_in(language), areas.both),
    entry_of(:firebreak, Phrase.firebreak.said_in(language), none),
  ]

  scene = Scene {
    language,
    subject: :comparison_map,
    hour,
    width: frame.width,
    height: frame.height,
    legend,
  }

  scene.draw(i => colors.color_of(frame.cells[i]))
}

fn entry_of(reached: Reached, words: Str, square_meters: Size?) -> Entry {
  Entry { colors: [colors.color_of(reached)], words, square_meters }
}

fn Scene.draw(self, color_at: fn(Size) -> Color) -> Text {
  var page = Sheet()
  hour = "{Phrase.hour.said_in(@language)} {@hour}"
  page.part("hour", (edit part) => part.write(hour), " font-weight=\"bold\"")

  area = map.area_for(@width, @height, page.y + 6.0)
  map.draw_cells(edit page, area, color_at)
  page.y = area.y(@height) + 8.0

  for entry in @legend {
    page.part("legend", (edit part) => entry.draw(edit part, @language))
  }

  page.y += 6.0
  page.part("label", draw_label, " font-weight=\"bold\"")
  page.finish(@language.code, "{hour}. {notice}", @description())
}

fn Scene.description(self) -> Text {
  areas =
    @legend.filter_map(entry => "{entry.words}, {hectares(try entry.square_meters, @language)}.")
  "{@subject.said_in(@language)} {areas.join(" ")}"
}

const swatch_width = 30.0

fn Entry.draw(self, edit page: Sheet, language: Language) {
  stripe = swatch_width / F64(@colors.size)
  top = px(page.y + 2.0)
  for i, color in @colors {
    // Each stripe runs on under the later ones, so that there are no seams.
    page.add("<rect x=\"{px(sheet.left + stripe * F64(i))}\" y=\"{top}\" height=\"13\"")
    page.add(" width=\"{px(swatch_width - stripe * F64(i))}\" fill=\"{hex(color)}\"/>")
  }

  page.add("<rect x=\"{px(sheet.left)}\" y=\"{top}\" height=\"13\" width=\"{px(swatch_width)}\"")
  page.add(" fill=\"none\" stroke=\"#999\" stroke-width=\"0.5\"/>")

  amount = if @square_meters is some(area) { hectares(area, language) } else { "" }
  first_line = page.y
  page.write(@words, sheet.left + swatch_width + 8.0, sheet.right - line_of(amount).width - 8.0)
  if not amount.is_empty() { page.line_at(sheet.right, first_line, line_of(amount), :end) }
}

// It has a line for each language.
fn draw_label(edit page: Sheet) {
  (english, french) = notice.cut_text("/ ")
  page.write("{english}/ ")
  page.write(french else panic("the label is in two languages"))
}
