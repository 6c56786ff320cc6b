// The plain way to write the JSON: a record of all the results, and the standard encoder.

import json { Json }
import wildfire { Counts, Illustration }

data Document is Json {
  label: Text,
  width: Int,
  height: Int,
  cell_meters: Int,
  burnable: Int,
  frames: List<FrameJson>,
  arrivals: ArrivalsJson,
  burned_areas: List<AreaJson>,
}

data FrameJson { label: Text, hour: Int, counts: Counts, rows: List<Text> }
data ArrivalsJson { label: Text, seconds: List<u32?> }
data AreaJson { label: Text, hour: Int, square_meters: Int, still_burning_square_meters: Int }

pub fn to_json(story: Illustration) -> Text {
  frames = List.filled_by(story.hours + 1, hour => {
    drawn = story.frame(hour)
    FrameJson { label: drawn.label, hour, counts: drawn.counts, rows: drawn.rows() }
  })

  burned_areas = story.burned_areas().map(area => AreaJson {
    label: area.label,
    hour: area.hour,
    square_meters: area.square_meters,
    still_burning_square_meters: area.still_burning_square_meters,
  })

  json.encode(Document {
    label: story.label,
    width: story.arrivals.width,
    height: story.arrivals.height,
    cell_meters: story.cell_meters,
    burnable: story.burnable,
    frames,
    arrivals: ArrivalsJson { label: story.arrivals.label, seconds: story.arrivals.seconds },
    burned_areas,
  })
}
