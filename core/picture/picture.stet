// Lays out a picture of one hour.

import ../compared_frame { Reached }
import ../comparison { Comparison }
import ../frame { Frame }
import ../heat { seconds_per_hour }
import ../illustration { Illustration }
import ../label { notice }
import ../place { Place }
import ../refusal { Refusal, check_hour, check_places }
import ../terrain { CellMeters, Side, Terrain }
import ../wind { Wind }
import ./colors
import ./lettering { line_of }
import ./map
import ./place_marks
import ./sheet { Color, Sheet, hex, px }
import ./words { Language, Phrase, hectares, wind_words }

// All that a picture shows, apart from its cells.
data Scene {
  language: Language,
  subject: Phrase,
  hour: Size,
  width: Side,
  height: Side,
  cell_meters: CellMeters,
  winds: List<NamedWind>,
  places: List<Place>,
  legend: List<Entry>,
}

// A story that's drawn alone has no name.
data NamedWind { name: Text?, wind: Wind }

// A line of the legend. A firebreak's has no area.
data Entry { colors: List<Color>, words: Text, square_meters: Size? = none }

pub fn draw_story(
  land: Terrain,
  story: Illustration,
  hour: Int,
  language: Language,
  places: [Place],
) -> Text fails Refusal {
  check_hour(hour, story.hours)
  frame = story.frame(hour)
  if not could_be_of(land, story, frame) { fail :not_the_storys_terrain }
  check_places(land, places)

  shades = colors.fuel_shades(land)
  var greens = shades.values()
  greens.dedup()
  cell_area = story.cell_meters * story.cell_meters
  unburned: Phrase = if greens.size > 1 { :unburned_fuels } else { :unburned }
  legend: List<Entry> = [
    Entry {
      colors: greens,
      words: unburned.said_in(language),
      square_meters: frame.counts.unburned * cell_area,
    },
    Entry {
      colors: colors.flames,
      words: Phrase.burning.said_in(language),
      square_meters: frame.counts.burning * cell_area,
    },
    Entry {
      colors: [colors.burned],
      words: Phrase.burned.said_in(language),
      square_meters: frame.counts.burned * cell_area,
    },
    Entry { colors: [colors.firebreak], words: Phrase.firebreak.said_in(language) },
  ]

  scene = Scene {
    language,
    subject: :story_map,
    hour,
    width: frame.width,
    height: frame.height,
    cell_meters: story.cell_meters,
    winds: wind_before(hour, story, none),
    places,
    legend,
  }

  scene.draw(i => match frame.cells[i] {
    :firebreak => colors.firebreak
    :unburned => {
      :fuel(fuel) = land.cells[i].cover else panic("an unburned cell has fuel")
      shades.get(fuel) else panic("each of the terrain's fuels has a shade")
    }
    :burning => {
      ignited = story.arrivals.seconds[i] else panic("a burning cell has an arrival time")
      colors.flame(hour * seconds_per_hour - ignited)
    }
    :burned => colors.burned
  })
}

// A story doesn't keep its terrain's fuels, which would double its size. So this can't check those.
fn could_be_of(land: Terrain, story: Illustration, frame: Frame) -> Bool {
  if (land.width, land.height, land.cell_meters) != (frame.width, frame.height, story.cell_meters) {
    return false
  }

  for i, ground in land.cells {
    if (ground.cover is :firebreak) != (frame.cells[i] is :firebreak) { return false }
  }

  true
}

pub fn draw_comparison(compared: Comparison, hour: Int, language: Language) -> Text fails Refusal {
  claim succeeds == (0 <= hour <= compared.hours)

  frame = compared.frame(hour)
  areas = frame.square_meters
  only = Phrase.only.said_in(language)

  // A name comes last in its line, so that one which changes the direction of text changes no more.
  legend: List<Entry> = [
    entry_of(:neither, Phrase.neither.said_in(language), areas.neither),
    entry_of(:first_only, "{only}{compared.first_name}", areas.first_only),
    entry_of(:second_only, "{only}{compared.second_name}", areas.second_only),
    entry_of(:both, Phrase.both.said_in(language), areas.both),
    entry_of(:firebreak, Phrase.firebreak.said_in(language), none),
  ]

  scene = Scene {
    language,
    subject: :comparison_map,
    hour,
    width: frame.width,
    height: frame.height,
    cell_meters: compared.first.cell_meters,
    winds: wind_before(hour, compared.first, compared.first_name)
      + wind_before(hour, compared.second, compared.second_name),
    places: compared.places.map(report => report.place),
    legend,
  }

  scene.draw(i => colors.color_of(frame.cells[i]))
}

// The wind of the hour just ended, which hour 0 doesn't have.
fn wind_before(hour: Size, story: Illustration, take name: Text?) -> List<NamedWind> {
  if hour == 0 { [] } else { [NamedWind { name, wind: story.winds[hour - 1] }] }
}

fn entry_of(reached: Reached, words: Str, square_meters: Size?) -> Entry {
  Entry { colors: [colors.color_of(reached)], words, square_meters }
}

fn Scene.draw(self, color_at: fn(Size) -> Color) -> Text {
  var page = Sheet()
  hour = "{Phrase.hour.said_in(@language)} {@hour}"
  page.part("hour", (edit part) => part.write(hour), " font-weight=\"bold\"")
  for named in @winds {
    page.part("wind", (edit part) => named.draw(edit part, @language))
  }

  margin = if @places.is_empty() { 6.0 } else { place_marks.margin }
  area = map.area_for(@width, @height, page.y + margin)
  map.draw_cells(edit page, area, color_at)
  page.y = area.y(@height) + margin
  place_marks.draw_places(edit page, area, @places)
  page.part("scale", (edit part) => map.draw_scale_bar(edit part, area, @cell_meters, @language))
  page.y += 4.0

  for entry in @legend {
    page.part("legend", (edit part) => entry.draw(edit part, @language))
  }

  page.y += 6.0
  page.part("label", draw_label, " font-weight=\"bold\"")
  page.finish(@language.code, "{hour}. {notice}", @description())
}

fn Scene.description(self) -> Text {
  areas =
    @legend.filter_map(entry => "{entry.words}, {hectares(try entry.square_meters, @language)}.")
  winds = @winds.map(named => {
    said = wind_words(named.wind, @language)
    if named.name is some(name) { "{name}. {said}." } else { "{said}." }
  })

  "{@subject.said_in(@language)} {(winds + areas).join(" ")}"
}

// Arrows and swatches have a column to the left of their words.
const swatch_width = 30.0
const indent = sheet.left + swatch_width + 8.0

fn NamedWind.draw(self, edit page: Sheet, language: Language) {
  page.y += 4.0
  top = page.y
  if @name is some(name) { page.write(name, indent) }
  page.write(wind_words(@wind, language), indent)
  if @wind.kmh == 0 { return }

  // Before it's turned, the arrow points south, as a north wind blows.
  center = "{px(sheet.left + swatch_width / 2.0)} {px((top + page.y) / 2.0)}"
  page.add("<path d=\"M0 -10L0 10M-5 4L0 10L5 4\" fill=\"none\" stroke=\"{sheet.ink}\"")
  page.add(" stroke-width=\"2\" stroke-linejoin=\"round\"")
  page.add(" transform=\"translate({center}) rotate({22.5 * F64(Int(@wind.from))})\"/>")
}

fn Entry.draw(self, edit page: Sheet, language: Language) {
  top = px(page.y + 2.0)
  for i, color in @colors {
    start = swatch_width * F64(i) / F64(@colors.size)

    // Each stripe runs on under the later ones, so that there are no seams.
    page.add("<rect x=\"{px(sheet.left + start)}\" y=\"{top}\" height=\"13\"")
    page.add(" width=\"{px(swatch_width - start)}\" fill=\"{hex(color)}\"/>")
  }

  page.add("<rect x=\"{px(sheet.left)}\" y=\"{top}\" height=\"13\" width=\"{px(swatch_width)}\"")
  page.add(" fill=\"none\" stroke=\"#999\" stroke-width=\"0.5\"/>")

  amount = if @square_meters is some(area) { hectares(area, language) } else { "" }
  first_line = page.y
  page.write(@words, indent, sheet.right - line_of(amount).width - 8.0)
  if not amount.is_empty() { page.line_at(sheet.right, first_line, line_of(amount), :end) }
}

// It has a line for each language.
fn draw_label(edit page: Sheet) {
  (english, french) = notice.cut_text("/ ")
  page.write("{english}/ ")
  page.write(french else panic("the label is in two languages"))
}
