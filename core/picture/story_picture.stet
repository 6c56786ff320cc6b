// What goes in the picture of one hour of a story.

import ../frame { Counts }
import ../heat { seconds_per_hour }
import ../illustration { Illustration }
import ../place { Place }
import ../refusal { Refusal, check_hour, check_places, check_terrain }
import ../terrain { Terrain }
import ./colors
import ./heading { Heading, wind_before }
import ./legend { Entry, Legend, distinct_layouts }
import ./scene { Scene }
import ./sheet { Color }
import ./slot { Slot }
import ./words { Language, Phrase }

pub fn draw(
  land: Terrain,
  story: Illustration,
  hour: Int,
  language: Language,
  places: [Place],
  height: Int?,
) -> Text fails Refusal {
  check_hour(hour, story.hours)
  frame = story.frame(hour)
  check_terrain(land, frame, story.cell_meters)
  check_places(land, places)

  shades = colors.fuel_shades(land)
  var greens = shades.values()
  greens.dedup()

  scene = scene_of(story, language, places)
  slot: Slot? = if height is some(given) {
    legends = distinct_layouts(story.timeline.counts, language, counts => {
      legend_of(story, counts, greens, language)
    })

    scene.slot_of(given, heading_at(story, story.hours), legends)
  } else {
    none
  }

  scene.draw(
    heading_at(story, hour),
    legend_of(story, frame.counts, greens, language),
    slot,
    arrival_at: i => story.arrivals.seconds[i],
    color_at: i => match frame.cells[i] {
      :firebreak => colors.firebreak
      :unburned => {
        :fuel(fuel) = land.cells[i].cover else panic("an unburned cell has fuel")
        shades.get(fuel) else panic("each of the terrain's fuels has a shade")
      }
      :burning => {
        ignited = story.arrivals.seconds[i] else panic("a burning cell has an arrival time")
        colors.flame(hour * seconds_per_hour - ignited)
      }
      :burned => colors.burned
    },
  )
}

fn scene_of(story: Illustration, language: Language, places: [Place]) -> Scene {
  Scene {
    language,
    subject: :story_map,
    columns: story.arrivals.width,
    rows: story.arrivals.height,
    cell_meters: story.cell_meters,
    firebreak: colors.firebreak,
    places,
  }
}

fn heading_at(story: Illustration, hour: Size) -> Heading {
  Heading { hour, winds: wind_before(hour, story, none) }
}

fn legend_of(story: Illustration, counts: Counts, greens: [Color], language: Language) -> Legend {
  cell_area = story.cell_meters * story.cell_meters
  unburned: Phrase = if greens.size > 1 { :unburned_fuels } else { :unburned }
  Legend {
    entries: [
      Entry {
        colors: greens,
        words: unburned.said_in(language),
        square_meters: counts.unburned * cell_area,
      },
      Entry {
        colors: colors.flames,
        words: Phrase.burning.said_in(language),
        square_meters: counts.burning * cell_area,
      },
      Entry {
        colors: [colors.burned],
        words: Phrase.burned.said_in(language),
        square_meters: counts.burned * cell_area,
      },
      Entry { colors: [colors.firebreak], words: Phrase.firebreak.said_in(language) },
    ],
  }
}
