// Shares out a height that the caller gave. Nothing here is told which hour is being drawn, which
// is why a map stays put from one hour to the next.

import ../place { Place }
import ../refusal { Refusal, TooShort }
import ../terrain { Side }
import ./map
import ./place_marks

// No map is shrunk to less than this many pixels tall.
const shortest_map = 120

// The most room that any hour's picture needs apart from its map and its places, in pixels. Only
// the scale bar and the legend can be left out.
pub data Needs { above_the_map: Size, scale_and_legend: Size, rest_below_the_map: Size }

// Lengths are in pixels.
pub data Slot { height: Int, map_top: Size, map_height: Size }

pub fn slot_for(height: Int, needs: Needs, columns: Side, rows: Side, places: [Place]) -> Slot
    fails Refusal {
  full = map.full_height(columns, rows)
  smallest = min(full, shortest_map)
  always_kept = needs.above_the_map + needs.rest_below_the_map
  least = always_kept + smallest
  if height < least { fail :too_short(TooShort { height, least }) }

  // Places may need more room below a smaller map, or less, so each size is tried in turn.
  room = height - always_kept - needs.scale_and_legend
  for map_height in reverse smallest..min(full, room) + 1 {
    area = map.area_for(columns, rows, F64(needs.above_the_map), map_height)
    if place_marks.fit_within(room - map_height, area, places) {
      return Slot { height, map_top: needs.above_the_map, map_height }
    }
  }

  Slot { height, map_top: needs.above_the_map, map_height: smallest }
}
