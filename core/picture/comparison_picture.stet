// What goes in the picture of one hour of a comparison.

import ../compared_frame { Reached, Totals }
import ../comparison { Comparison }
import ../refusal { Refusal }
import ./colors
import ./heading { Heading, wind_before }
import ./legend { Entry, Legend, distinct_layouts }
import ./scene { Scene }
import ./slot { Slot }
import ./words { Language, Phrase }

pub fn draw(compared: Comparison, hour: Int, language: Language, height: Int?) -> Text
    fails Refusal {
  claim if height is none { succeeds == (0 <= hour <= compared.hours) }
  claim (fails :no_such_hour(_)) == not (0 <= hour <= compared.hours)
  claim if fails and 0 <= hour <= compared.hours {
    fails :too_short(short) and height == short.height and short.height < short.least
  }

  frame = compared.frame(hour)
  scene = scene_of(compared, language)
  slot: Slot? = if height is some(given) {
    scene.slot_of(given, heading_at(compared, compared.hours), legends_of(compared, language))
  } else {
    none
  }

  scene.draw(
    heading_at(compared, hour),
    legend_of(compared, frame.square_meters, language),
    slot,
    arrival_at: i => arrival_in_either(compared, i),
    color_at: i => colors.color_of(frame.cells[i]),
  )
}

fn scene_of(compared: Comparison, language: Language) -> Scene {
  Scene {
    language,
    subject: :comparison_map,
    columns: compared.first.arrivals.width,
    rows: compared.first.arrivals.height,
    cell_meters: compared.first.cell_meters,
    firebreak: colors.color_of(:firebreak),
    places: compared.places.map(report => report.place),
  }
}

fn heading_at(compared: Comparison, hour: Size) -> Heading {
  first = wind_before(hour, compared.first, compared.first_name)
  second = wind_before(hour, compared.second, compared.second_name)
  Heading { hour, winds: first + second }
}

// A name comes last in its line, so that one which changes the direction of text changes no more.
fn legend_of(compared: Comparison, areas: Totals, language: Language) -> Legend {
  only = Phrase.only.said_in(language)
  Legend {
    entries: [
      entry_of(:neither, Phrase.neither.said_in(language), areas.neither),
      entry_of(:first_only, "{only}{compared.first_name}", areas.first_only),
      entry_of(:second_only, "{only}{compared.second_name}", areas.second_only),
      entry_of(:both, Phrase.both.said_in(language), areas.both),
      entry_of(:firebreak, Phrase.firebreak.said_in(language), none),
    ],
  }
}

fn entry_of(reached: Reached, words: Str, square_meters: Size?) -> Entry {
  Entry { colors: [colors.color_of(reached)], words, square_meters }
}

// One for each layout that any hour's legend has.
fn legends_of(compared: Comparison, language: Language) -> List<Legend> {
  distinct_layouts(
    compared.areas_by_hour(),
    language,
    areas => legend_of(compared, areas, language),
  )
}

fn arrival_in_either(compared: Comparison, i: Size) -> u32? {
  (first, second) = (compared.first.arrivals.seconds[i], compared.second.arrivals.seconds[i])
  if first is some(one) and second is some(other) { min(one, other) } else { first else second }
}
