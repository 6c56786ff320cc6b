// Shares out a height that the caller gave. Nothing here is told which hour is being drawn, which
// is why a map stays put from one hour to the next.

import ../refusal { Refusal, TooShort }
import ../terrain { Side }
import ./map

// The room that a picture needs apart from its map, in pixels. These parts are never left out.
pub data Needs { above_the_map: Size, below_the_map: Size }

// Lengths are in pixels.
pub data Slot { height: Int, map_top: Size, map_height: Size }

pub fn slot_for(height: Int, needs: Needs, columns: Side, rows: Side) -> Slot fails Refusal {
  map_height = map.full_height(columns, rows)
  least = needs.above_the_map + map_height + needs.below_the_map
  if height < least { fail :too_short(TooShort { height, least }) }
  Slot { height, map_top: needs.above_the_map, map_height }
}
