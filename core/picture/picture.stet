// Lays out a picture of one hour.

import ../compared_frame { Reached, Totals }
import ../comparison { Comparison }
import ../frame { Counts, Frame }
import ../heat { seconds_per_hour }
import ../illustration { Illustration }
import ../label { notice }
import ../place { Place }
import ../refusal { Refusal, check_hour, check_places }
import ../terrain { CellMeters, Side, Terrain }
import ./colors
import ./foot
import ./heading { Heading, wind_before }
import ./legend { Entry, Legend, distinct_layouts }
import ./lettering { line_height }
import ./map
import ./outlines
import ./place_marks
import ./sheet { Color, Sheet }
import ./slot { Needs, Slot, slot_for }
import ./words { Language, Phrase }

// All that a picture shows, apart from its cells.
data Scene {
  language: Language,
  subject: Phrase,
  heading: Heading,
  width: Side,
  height: Side,
  cell_meters: CellMeters,
  firebreak: Color,
  places: List<Place>,
  legend: Legend,
}

pub fn draw_story(
  land: Terrain,
  story: Illustration,
  hour: Int,
  language: Language,
  places: [Place],
  height: Int?,
) -> Text fails Refusal {
  check_hour(hour, story.hours)
  frame = story.frame(hour)
  if not could_be_of(land, story, frame) { fail :not_the_storys_terrain }
  check_places(land, places)

  shades = colors.fuel_shades(land)
  var greens = shades.values()
  greens.dedup()
  cell_area = story.cell_meters * story.cell_meters
  scene = Scene {
    language,
    subject: :story_map,
    heading: story_heading(story, hour),
    width: frame.width,
    height: frame.height,
    cell_meters: story.cell_meters,
    firebreak: colors.firebreak,
    places,
    legend: story_legend(frame.counts, cell_area, greens, language),
  }

  slot: Slot? = if height is some(given) {
    legends = distinct_layouts(
      story.timeline.counts,
      language,
      counts => story_legend(counts, cell_area, greens, language),
    )
    needs = needs_of(story_heading(story, story.hours), legends, language, places)
    slot_for(given, needs, frame.width, frame.height, places)
  } else {
    none
  }

  scene.draw(
    slot,
    i => story.arrivals.seconds[i],
    i => match frame.cells[i] {
      :firebreak => colors.firebreak
      :unburned => {
        :fuel(fuel) = land.cells[i].cover else panic("an unburned cell has fuel")
        shades.get(fuel) else panic("each of the terrain's fuels has a shade")
      }
      :burning => {
        ignited = story.arrivals.seconds[i] else panic("a burning cell has an arrival time")
        colors.flame(hour * seconds_per_hour - ignited)
      }
      :burned => colors.burned
    },
  )
}

fn story_heading(story: Illustration, hour: Size) -> Heading {
  Heading { hour, winds: wind_before(hour, story, none) }
}

fn story_legend(counts: Counts, cell_area: Size, greens: [Color], language: Language) -> Legend {
  unburned: Phrase = if greens.size > 1 { :unburned_fuels } else { :unburned }
  entries: List<Entry> = [
    Entry {
      colors: greens,
      words: unburned.said_in(language),
      square_meters: counts.unburned * cell_area,
    },
    Entry {
      colors: colors.flames,
      words: Phrase.burning.said_in(language),
      square_meters: counts.burning * cell_area,
    },
    Entry {
      colors: [colors.burned],
      words: Phrase.burned.said_in(language),
      square_meters: counts.burned * cell_area,
    },
    Entry { colors: [colors.firebreak], words: Phrase.firebreak.said_in(language) },
  ]

  Legend { entries }
}

// A story doesn't keep its terrain's fuels, which would double its size. So this can't check those.
fn could_be_of(land: Terrain, story: Illustration, frame: Frame) -> Bool {
  if (land.width, land.height, land.cell_meters) != (frame.width, frame.height, story.cell_meters) {
    return false
  }

  for i, ground in land.cells {
    if (ground.cover is :firebreak) != (frame.cells[i] is :firebreak) { return false }
  }

  true
}

pub fn draw_comparison(compared: Comparison, hour: Int, language: Language, height: Int?) -> Text
    fails Refusal {
  claim if height is none { succeeds == (0 <= hour <= compared.hours) }
  claim (fails :no_such_hour(_)) == not (0 <= hour <= compared.hours)
  claim if fails and 0 <= hour <= compared.hours {
    fails :too_short(short) and height == short.height and short.height < short.least
  }

  frame = compared.frame(hour)
  scene = Scene {
    language,
    subject: :comparison_map,
    heading: comparison_heading(compared, hour),
    width: frame.width,
    height: frame.height,
    cell_meters: compared.first.cell_meters,
    firebreak: colors.color_of(:firebreak),
    places: compared.places.map(report => report.place),
    legend: comparison_legend(frame.square_meters, compared, language),
  }

  slot: Slot? = if height is some(given) {
    comparison_slot(compared, language, given)
  } else {
    none
  }

  scene.draw(slot, i => arrival_in_either(compared, i), i => colors.color_of(frame.cells[i]))
}

fn arrival_in_either(compared: Comparison, i: Size) -> u32? {
  (first, second) = (compared.first.arrivals.seconds[i], compared.second.arrivals.seconds[i])
  if first is some(one) and second is some(other) { min(one, other) } else { first else second }
}

fn comparison_slot(compared: Comparison, language: Language, height: Int) -> Slot fails Refusal {
  legends = distinct_layouts(
    compared.areas_by_hour(),
    language,
    areas => comparison_legend(areas, compared, language),
  )
  places = compared.places.map(report => report.place)
  needs = needs_of(comparison_heading(compared, compared.hours), legends, language, places)
  slot_for(height, needs, compared.first.arrivals.width, compared.first.arrivals.height, places)
}

// A name comes last in its line, so that one which changes the direction of text changes no more.
fn comparison_legend(areas: Totals, compared: Comparison, language: Language) -> Legend {
  only = Phrase.only.said_in(language)
  entries: List<Entry> = [
    entry_of(:neither, Phrase.neither.said_in(language), areas.neither),
    entry_of(:first_only, "{only}{compared.first_name}", areas.first_only),
    entry_of(:second_only, "{only}{compared.second_name}", areas.second_only),
    entry_of(:both, Phrase.both.said_in(language), areas.both),
    entry_of(:firebreak, Phrase.firebreak.said_in(language), none),
  ]

  Legend { entries }
}

fn comparison_heading(compared: Comparison, hour: Size) -> Heading {
  first = wind_before(hour, compared.first, compared.first_name)
  Heading { hour, winds: first + wind_before(hour, compared.second, compared.second_name) }
}

fn entry_of(reached: Reached, words: Str, square_meters: Size?) -> Entry {
  Entry { colors: [colors.color_of(reached)], words, square_meters }
}

// Only a story's name can take more than a line above the map, so no hour needs more room there
// than the last.
fn needs_of(last: Heading, legends: [Legend], language: Language, places: [Place]) -> Needs {
  heading_height = sheet.height_of((edit page) => last.draw(edit page, language))
  heights = legends.map(it => sheet.height_of((edit page) => it.draw(edit page, language)))
  legend_height = heights.max() else panic("hour 0 has a legend")
  margin = sheet.whole_pixels(margin_for(places))
  Needs {
    above_the_map: sheet.edge + heading_height + margin,
    scale_and_legend: sheet.whole_pixels(line_height) + legend_height,
    rest_below_the_map: margin + foot.height(),
  }
}

// Above and below the map.
fn margin_for(places: [Place]) -> F64 {
  if places.is_empty() { 6.0 } else { place_marks.margin }
}

fn Scene.draw(
  self,
  slot: Slot?,
  arrival_at: fn(Size) -> u32?,
  color_at: fn(Size) -> Color,
) -> Text {
  var page = Sheet(slot.map(given => given.height - foot.height()))
  @heading.draw(edit page, @language)

  margin = margin_for(@places)
  area = if slot is some(given) {
    map.area_for(@width, @height, F64(given.map_top), given.map_height)
  } else {
    map.area_for(@width, @height, page.y + margin)
  }

  map.draw_cells(edit page, area, @firebreak, color_at)
  outlines.draw(edit page, area, @places, @firebreak, color_at)
  page.y = area.y(@height) + margin
  place_marks.draw_names(edit page, area, @places, arrival_at)
  page.item((edit item) => {
    item.part("scale", (edit part) => map.draw_scale_bar(edit part, area, @cell_meters, @language))
  })

  @legend.draw(edit page, @language)
  foot.draw(edit page)
  title = "{@heading.hour_words(@language)}. {notice}"
  page.finish(@language.code, title, @description(), slot?.height)
}

fn Scene.description(self) -> Text {
  sentences = @heading.sentences(@language) + @legend.sentences(@language)
  "{@subject.said_in(@language)} {sentences.join(" ")}"
}
