// Lays out a picture of one hour.

import ../compared_frame { Reached, Totals }
import ../comparison { Comparison }
import ../frame { Counts, Frame }
import ../heat { seconds_per_hour }
import ../illustration { Illustration }
import ../label { notice }
import ../place { Place }
import ../refusal { Refusal, check_hour, check_places }
import ../terrain { CellMeters, Side, Terrain }
import ../wind { Wind }
import ./colors
import ./lettering { line_height, line_of }
import ./map
import ./outlines
import ./place_marks
import ./sheet { Color, Sheet, hex, px }
import ./slot { Needs, Slot, slot_for }
import ./words { Language, Phrase, hectares, wind_words }

// All that a picture shows, apart from its cells.
data Scene {
  language: Language,
  subject: Phrase,
  hour: Size,
  width: Side,
  height: Side,
  cell_meters: CellMeters,
  firebreak: Color,
  winds: List<NamedWind>,
  places: List<Place>,
  legend: List<Entry>,
}

// A story that's drawn alone has no name.
data NamedWind { name: Text?, wind: Wind }

// A line of the legend. A firebreak's has no area.
data Entry { colors: List<Color>, words: Text, square_meters: Size? = none }

pub fn draw_story(
  land: Terrain,
  story: Illustration,
  hour: Int,
  language: Language,
  places: [Place],
  height: Int?,
) -> Text fails Refusal {
  check_hour(hour, story.hours)
  frame = story.frame(hour)
  if not could_be_of(land, story, frame) { fail :not_the_storys_terrain }
  check_places(land, places)

  shades = colors.fuel_shades(land)
  var greens = shades.values()
  greens.dedup()
  cell_area = story.cell_meters * story.cell_meters
  scene = Scene {
    language,
    subject: :story_map,
    hour,
    width: frame.width,
    height: frame.height,
    cell_meters: story.cell_meters,
    firebreak: colors.firebreak,
    winds: wind_before(hour, story, none),
    places,
    legend: story_legend(frame.counts, cell_area, greens, language),
  }

  slot: Slot? = if height is some(given) {
    legend = tallest_legend(
      story.timeline.counts,
      language,
      counts => story_legend(counts, cell_area, greens, language),
    )
    needs = needs_of(story.hours, wind_before(story.hours, story, none), legend, language, places)
    slot_for(given, needs, frame.width, frame.height, places)
  } else {
    none
  }

  scene.draw(
    slot,
    i => story.arrivals.seconds[i],
    i => match frame.cells[i] {
      :firebreak => colors.firebreak
      :unburned => {
        :fuel(fuel) = land.cells[i].cover else panic("an unburned cell has fuel")
        shades.get(fuel) else panic("each of the terrain's fuels has a shade")
      }
      :burning => {
        ignited = story.arrivals.seconds[i] else panic("a burning cell has an arrival time")
        colors.flame(hour * seconds_per_hour - ignited)
      }
      :burned => colors.burned
    },
  )
}

fn story_legend(
  counts: Counts,
  cell_area: Size,
  greens: [Color],
  language: Language,
) -> List<Entry> {
  unburned: Phrase = if greens.size > 1 { :unburned_fuels } else { :unburned }
  [
    Entry {
      colors: greens,
      words: unburned.said_in(language),
      square_meters: counts.unburned * cell_area,
    },
    Entry {
      colors: colors.flames,
      words: Phrase.burning.said_in(language),
      square_meters: counts.burning * cell_area,
    },
    Entry {
      colors: [colors.burned],
      words: Phrase.burned.said_in(language),
      square_meters: counts.burned * cell_area,
    },
    Entry { colors: [colors.firebreak], words: Phrase.firebreak.said_in(language) },
  ]
}

// A story doesn't keep its terrain's fuels, which would double its size. So this can't check those.
fn could_be_of(land: Terrain, story: Illustration, frame: Frame) -> Bool {
  if (land.width, land.height, land.cell_meters) != (frame.width, frame.height, story.cell_meters) {
    return false
  }

  for i, ground in land.cells {
    if (ground.cover is :firebreak) != (frame.cells[i] is :firebreak) { return false }
  }

  true
}

pub fn draw_comparison(compared: Comparison, hour: Int, language: Language, height: Int?) -> Text
    fails Refusal {
  claim if height is none { succeeds == (0 <= hour <= compared.hours) }
  claim (fails :no_such_hour(_)) == not (0 <= hour <= compared.hours)
  claim if fails and 0 <= hour <= compared.hours {
    fails :too_short(short) and height == short.height and short.height < short.least
  }

  frame = compared.frame(hour)
  scene = Scene {
    language,
    subject: :comparison_map,
    hour,
    width: frame.width,
    height: frame.height,
    cell_meters: compared.first.cell_meters,
    firebreak: colors.color_of(:firebreak),
    winds: winds_before(hour, compared),
    places: compared.places.map(report => report.place),
    legend: comparison_legend(frame.square_meters, compared, language),
  }

  slot: Slot? = if height is some(given) {
    comparison_slot(compared, language, given)
  } else {
    none
  }

  scene.draw(slot, i => arrival_in_either(compared, i), i => colors.color_of(frame.cells[i]))
}

fn arrival_in_either(compared: Comparison, i: Size) -> u32? {
  (first, second) = (compared.first.arrivals.seconds[i], compared.second.arrivals.seconds[i])
  if first is some(one) and second is some(other) { min(one, other) } else { first else second }
}

fn comparison_slot(compared: Comparison, language: Language, height: Int) -> Slot fails Refusal {
  legend = tallest_legend(
    compared.areas_by_hour(),
    language,
    areas => comparison_legend(areas, compared, language),
  )
  places = compared.places.map(report => report.place)
  needs = needs_of(compared.hours, winds_before(compared.hours, compared), legend, language, places)
  slot_for(height, needs, compared.first.arrivals.width, compared.first.arrivals.height, places)
}

// A name comes last in its line, so that one which changes the direction of text changes no more.
fn comparison_legend(areas: Totals, compared: Comparison, language: Language) -> List<Entry> {
  only = Phrase.only.said_in(language)
  [
    entry_of(:neither, Phrase.neither.said_in(language), areas.neither),
    entry_of(:first_only, "{only}{compared.first_name}", areas.first_only),
    entry_of(:second_only, "{only}{compared.second_name}", areas.second_only),
    entry_of(:both, Phrase.both.said_in(language), areas.both),
    entry_of(:firebreak, Phrase.firebreak.said_in(language), none),
  ]
}

fn winds_before(hour: Size, compared: Comparison) -> List<NamedWind> {
  wind_before(hour, compared.first, compared.first_name)
    + wind_before(hour, compared.second, compared.second_name)
}

// The wind of the hour just ended, which hour 0 doesn't have.
fn wind_before(hour: Size, story: Illustration, take name: Text?) -> List<NamedWind> {
  if hour == 0 { [] } else { [NamedWind { name, wind: story.winds[hour - 1] }] }
}

fn entry_of(reached: Reached, words: Str, square_meters: Size?) -> Entry {
  Entry { colors: [colors.color_of(reached)], words, square_meters }
}

// Only a story's name can take more than a line above the map, so no hour needs more room there
// than the last.
fn needs_of(
  last_hour: Size,
  last_winds: [NamedWind],
  legend_height: Size,
  language: Language,
  places: [Place],
) -> Needs {
  heading = sheet.height_of((edit page) => draw_heading(edit page, last_hour, last_winds, language))
  margin = sheet.whole_pixels(margin_for(places))
  Needs {
    above_the_map: sheet.edge + heading + margin,
    scale_and_legend: sheet.whole_pixels(line_height) + legend_height,
    rest_below_the_map: margin + foot_height(),
  }
}

// An entry's words wrap at its area, so the legend's height can change from hour to hour. Of the
// legends whose words have the same room, just one is laid out.
fn tallest_legend<T: Owned + Equal>(
  take amounts_by_hour: List<T>,
  language: Language,
  legend_for: fn(T) -> List<Entry>,
) -> Size {
  amounts_by_hour.dedup()
  var seen = Set<List<u64>>(), tallest: Size = 0
  for amounts in amounts_by_hour {
    legend = legend_for(amounts)
    if seen.add(legend.map(entry => line_of(entry.amount(language)).width.bits())) {
      tallest =
        max(tallest, sheet.height_of((edit page) => draw_legend(edit page, legend, language)))
    }
  }

  tallest
}

// Above and below the map.
fn margin_for(places: [Place]) -> F64 {
  if places.is_empty() { 6.0 } else { place_marks.margin }
}

fn foot_height() -> Size { sheet.height_of(draw_foot) + sheet.edge }

fn Scene.draw(
  self,
  slot: Slot?,
  arrival_at: fn(Size) -> u32?,
  color_at: fn(Size) -> Color,
) -> Text {
  var page = Sheet(slot.map(given => given.height - foot_height()))
  draw_heading(edit page, @hour, @winds, @language)

  margin = margin_for(@places)
  area = if slot is some(given) {
    map.area_for(@width, @height, F64(given.map_top), given.map_height)
  } else {
    map.area_for(@width, @height, page.y + margin)
  }

  map.draw_cells(edit page, area, @firebreak, color_at)
  outlines.draw(edit page, area, @places, @firebreak, color_at)
  page.y = area.y(@height) + margin
  place_marks.draw_names(edit page, area, @places, arrival_at)
  page.item((edit item) => {
    item.part("scale", (edit part) => map.draw_scale_bar(edit part, area, @cell_meters, @language))
  })

  draw_legend(edit page, @legend, @language)
  draw_foot(edit page)
  title = "{hour_words(@hour, @language)}. {notice}"
  page.finish(@language.code, title, @description(), slot?.height)
}

fn hour_words(hour: Size, language: Language) -> Text { "{Phrase.hour.said_in(language)} {hour}" }

fn draw_heading(edit page: Sheet, hour: Size, winds: [NamedWind], language: Language) {
  page.part("hour", (edit part) => part.write(hour_words(hour, language)), " font-weight=\"bold\"")
  for named in winds {
    page.part("wind", (edit part) => named.draw(edit part, language))
  }
}

fn draw_legend(edit page: Sheet, legend: [Entry], language: Language) {
  page.skip(4.0)
  for entry in legend {
    page.item((edit item) => item.part("legend", (edit part) => entry.draw(edit part, language)))
  }
}

// This isn't an item that can be left out, since every picture must carry the label.
fn draw_foot(edit page: Sheet) {
  page.y += 6.0
  page.part("label", draw_label, " font-weight=\"bold\"")
}

fn Scene.description(self) -> Text {
  areas =
    @legend.filter_map(entry => "{entry.words}, {hectares(try entry.square_meters, @language)}.")
  winds = @winds.map(named => {
    said = wind_words(named.wind, @language)
    if named.name is some(name) { "{name}. {said}." } else { "{said}." }
  })

  "{@subject.said_in(@language)} {(winds + areas).join(" ")}"
}

// Arrows and swatches have a column to the left of their words.
const swatch_width = 30.0
const indent = sheet.left + swatch_width + 8.0

fn NamedWind.draw(self, edit page: Sheet, language: Language) {
  page.y += 4.0
  top = page.y
  if @name is some(name) { page.write(name, indent) }
  page.write(wind_words(@wind, language), indent)
  if @wind.kmh == 0 { return }

  // Before it's turned, the arrow points south, as a north wind blows.
  center = "{px(sheet.left + swatch_width / 2.0)} {px((top + page.y) / 2.0)}"
  page.add("<path d=\"M0 -10L0 10M-5 4L0 10L5 4\" fill=\"none\" stroke=\"{sheet.ink}\"")
  page.add(" stroke-width=\"2\" stroke-linejoin=\"round\"")
  page.add(" transform=\"translate({center}) rotate({22.5 * F64(Int(@wind.from))})\"/>")
}

fn Entry.amount(self, language: Language) -> Text {
  if @square_meters is some(area) { hectares(area, language) } else { "" }
}

fn Entry.draw(self, edit page: Sheet, language: Language) {
  top = px(page.y + 2.0)
  for i, color in @colors {
    start = swatch_width * F64(i) / F64(@colors.size)

    // Each stripe runs on under the later ones, so that there are no seams.
    page.add("<rect x=\"{px(sheet.left + start)}\" y=\"{top}\" height=\"13\"")
    page.add(" width=\"{px(swatch_width - start)}\" fill=\"{hex(color)}\"/>")
  }

  page.add("<rect x=\"{px(sheet.left)}\" y=\"{top}\" height=\"13\" width=\"{px(swatch_width)}\"")
  page.add(" fill=\"none\" stroke=\"#999\" stroke-width=\"0.5\"/>")

  amount = @amount(language)
  first_line = page.y
  page.write(@words, indent, sheet.right - line_of(amount).width - 8.0)
  if not amount.is_empty() { page.line_at(sheet.right, first_line, line_of(amount), :end) }
}

// It has a line for each language.
fn draw_label(edit page: Sheet) {
  (english, french) = notice.cut_text("/ ")
  page.write("{english}/ ")
  page.write(french else panic("the label is in two languages"))
}
