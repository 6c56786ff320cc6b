// The plain way to write the JSON: a record of all the results, and the standard encoder.

import json { Json }
import wildfire { Comparison, Counts, Illustration, Totals, Wind }

data Document is Json {
  label: Text,
  width: Int,
  height: Int,
  cell_meters: Int,
  burnable: Int,
  frames: List<FrameJson>,
  arrivals: ArrivalsJson,
  burned_areas: List<AreaJson>,
}

data FrameJson { label: Text, hour: Int, counts: Counts, rows: List<Text> }
data ArrivalsJson { label: Text, seconds: List<u32?> }
data AreaJson { label: Text, hour: Int, square_meters: Int, still_burning_square_meters: Int }

pub fn to_json(story: Illustration) -> Text { json.encode(document_of(story)) }

fn document_of(story: Illustration) -> Document {
  frames = List.filled_by(story.hours + 1, hour => {
    drawn = story.frame(hour)
    FrameJson { label: drawn.label, hour, counts: drawn.counts, rows: drawn.rows() }
  })

  burned_areas = story.burned_areas().map(area => AreaJson {
    label: area.label,
    hour: area.hour,
    square_meters: area.square_meters,
    still_burning_square_meters: area.still_burning_square_meters,
  })

  Document {
    label: story.label,
    width: story.arrivals.width,
    height: story.arrivals.height,
    cell_meters: story.cell_meters,
    burnable: story.burnable,
    frames,
    arrivals: ArrivalsJson { label: story.arrivals.label, seconds: story.arrivals.seconds },
    burned_areas,
  }
}

data ComparisonJson is Json {
  label: Text,
  width: Int,
  height: Int,
  cell_meters: Int,
  burnable: Int,
  first: StoryJson,
  second: StoryJson,
  frames: List<ComparedJson>,
  places: List<PlaceJson>,
}

data StoryJson { label: Text, name: Text, winds: List<Wind>, story: Document }

data ComparedJson {
  label: Text,
  hour: Int,
  counts: Totals,
  square_meters: Totals,
  rows: List<Text>,
}

data PlaceJson { label: Text, name: Text, from: SpotJson, to: SpotJson, seconds: TimesJson }
data SpotJson { x: Int, y: Int }
data TimesJson { in_first: Int?, in_second: Int?, sooner_by: Int? }
TimesJson is Json { writes_null = true }

pub fn comparison_to_json(compared: Comparison) -> Text {
  frames = compared.frames().map(frame => ComparedJson {
    label: frame.label,
    hour: frame.hour,
    counts: frame.counts,
    square_meters: frame.square_meters,
    rows: frame.rows(),
  })

  places = compared.places.map(report => PlaceJson {
    label: report.label,
    name: report.place.name,
    from: SpotJson { x: report.place.from.x, y: report.place.from.y },
    to: SpotJson { x: report.place.to.x, y: report.place.to.y },
    seconds: TimesJson {
      in_first: report.in_first?.seconds(),
      in_second: report.in_second?.seconds(),
      sooner_by: report.sooner_by()?.seconds(),
    },
  })

  json.encode(ComparisonJson {
    label: compared.label,
    width: compared.second.arrivals.width,
    height: compared.second.arrivals.height,
    cell_meters: compared.second.cell_meters,
    burnable: compared.second.burnable,
    first: story_json(compared.first_name, compared.first),
    second: story_json(compared.second_name, compared.second),
    frames,
    places,
  })
}

fn story_json(name: Str, story: Illustration) -> StoryJson {
  StoryJson { label: story.label, name, winds: story.winds, story: document_of(story) }
}
