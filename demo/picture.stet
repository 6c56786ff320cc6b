// Draws a frame as SVG, with one unit for each cell.

import markup
import wildfire { Arrivals, Frame, Spot, Terrain, Wind }

// The height of the strip below the map that holds the label.
const label_height = 7

// Flames fade with age, so that the band of bright ones is widest where the fire is fastest.
table flame_color(minutes_alight: Int) -> Str {
  0..=14  => "#ffd23f"
  15..=39 => "#ff8a1f"
  40..=89 => "#d9481c"
  else    => "#7d2f1f"
}

fn color_of(land: Terrain, frame: Frame, arrivals: Arrivals, i: Int) -> Str {
  match frame.cells[i] {
    :firebreak => "#3d7fc1"
    :burning => {
      ignited = arrivals.seconds[i] else panic("a burning cell has an arrival time")
      flame_color((frame.hour * 3600 - ignited) / 60)
    }
    :burned => "#3a302c"
    :unburned => match land.cells[i].cover {
      :fuel(fuel) if fuel.calm_rate >= 60 => "#d6cf94"
      :fuel(fuel) if fuel.calm_rate >= 40 => "#6b9463"
      else => "#9dbb7c"
    }
  }
}

pub fn draw(land: Terrain, frame: Frame, arrivals: Arrivals, wind: Wind, village: Spot) -> Html {
  // Each color is one path, with a rectangle for each run of cells in a row.
  var outlines = Map<Text, Text>()
  for y in 0..frame.height {
    first = y * frame.width
    colors = List.filled_by(frame.width, x => color_of(land, frame, arrivals, first + x))
    var x = 0
    for run in colors.chunks_by(color => color) {
      outlines.get_or_insert(run[0], "").add("M{x} {y}h{run.size}v1h-{run.size}z")
      x += run.size
    }
  }

  var paths = List<Html>()
  for color, outline in outlines { paths.push("<path fill='{color}' d='{outline}'/>") }

  // Before it's turned, the arrow points south, as a north wind blows.
  arrow_place = "translate({frame.width - 10} 10) rotate({22.5 * F64(Int(wind.from))})"
  """
    <svg role="img" viewBox="0 0 {frame.width} {frame.height + label_height}" shape-rendering="crispEdges">
    <title>Hour {frame.hour}. {frame.label}</title>{paths}
    <rect x="{village.x - 2}" y="{village.y - 2}" width="4" height="4" fill="white" stroke="black" stroke-width="0.6"/>
    <path d="M0-6V6M-3 2L0 6L3 2" transform="{arrow_place}" fill="none" stroke="white" stroke-width="1.2"/>
    <text x="0" y="{frame.height + 5}" font-size="4">{frame.label}</text></svg>
    """
}
