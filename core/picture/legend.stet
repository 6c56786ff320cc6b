// What a map's colors mean, and how much ground has each.

import ./lettering { line_of }
import ./sheet { Color, Sheet, hex, px, symbol_width }
import ./words { Language, hectares }

pub data Legend { entries: List<Entry> }

// A firebreak's entry has no area.
pub data Entry { colors: List<Color>, words: Text, square_meters: Size? = none }

// An entry's words wrap at its area, so a legend's height can change from hour to hour. Returns one
// legend for each way that the words can wrap, which is far fewer than a long story has hours.
pub fn distinct_layouts<T: Owned + Equal>(
  take amounts_by_hour: List<T>,
  language: Language,
  legend_for: fn(T) -> Legend,
) -> List<Legend> {
  amounts_by_hour.dedup()
  var seen = Set<List<u64>>(), distinct = List<Legend>()
  for amounts in amounts_by_hour {
    legend = legend_for(amounts)
    if seen.add(legend.entries.map(entry => line_of(entry.amount(language)).width.bits())) {
      distinct.push(legend)
    }
  }

  distinct
}

// A sentence on each area, for screen readers.
pub fn Legend.sentences(self, language: Language) -> List<Text> {
  @entries.filter_map(entry => "{entry.words}, {hectares(try entry.square_meters, language)}.")
}

pub fn Legend.draw(self, edit page: Sheet, language: Language) {
  page.skip(4.0)
  for entry in @entries {
    page.item((edit item) => item.part("legend", (edit part) => entry.draw(edit part, language)))
  }
}

fn Entry.amount(self, language: Language) -> Text {
  if @square_meters is some(area) { hectares(area, language) } else { "" }
}

fn Entry.draw(self, edit page: Sheet, language: Language) {
  top = px(page.y + 2.0)
  for i, color in @colors {
    start = symbol_width * F64(i) / F64(@colors.size)

    // Each stripe runs on under the later ones, so that there are no seams.
    page.add("<rect x=\"{px(sheet.left + start)}\" y=\"{top}\" height=\"13\"")
    page.add(" width=\"{px(symbol_width - start)}\" fill=\"{hex(color)}\"/>")
  }

  page.add("<rect x=\"{px(sheet.left)}\" y=\"{top}\" height=\"13\" width=\"{px(symbol_width)}\"")
  page.add(" fill=\"none\" stroke=\"#999\" stroke-width=\"0.5\"/>")

  amount = line_of(@amount(language))
  first_line = page.y
  page.write(@words, sheet.indent, sheet.right - amount.width - 8.0)
  if not amount.text.is_empty() { page.line_at(sheet.right, first_line, amount, :end) }
}
