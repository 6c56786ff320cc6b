// Shares out a height that the caller gave. Nothing here is told which hour is being drawn, which
// is why a map stays put from one hour to the next.

import ../place { Place }
import ../refusal { Refusal, TooShort }
import ../terrain { Side }
import ./map
import ./place_marks

// No map is shrunk to less than this many pixels tall.
const shortest_map = 120

// The most room that any hour's picture needs apart from its map and its places, in pixels. Only
// the scale bar and the legend can be left out.
pub data Needs { above_the_map: Size, scale_and_legend: Size, rest_below_the_map: Size }

// Lengths are in pixels.
pub data Slot { height: Int, map_top: Size, map_height: Size }

pub fn slot_for(height: Int, needs: Needs, columns: Side, rows: Side, places: [Place]) -> Slot
    fails Refusal {
  spec around = needs.above_the_map + needs.rest_below_the_map
  spec unshrunk = map.full_height(columns, rows)

  claim succeeds == (height >= around + min(unshrunk, 120))
  claim if fails {
    fails :too_short(short)
      and short.height == height
      and short.least == around + min(unshrunk, 120)
  }

  claim if succeeds {
    result.height == height and result.map_top == needs.above_the_map
  }

  claim if succeeds { min(unshrunk, 120) <= result.map_height <= unshrunk }

  // The map crowds out nothing that has to stay, and only the smallest one crowds out the legend.
  claim if succeeds { around + result.map_height <= height }
  claim if succeeds and result.map_height > 120 {
    around + result.map_height + needs.scale_and_legend <= height
  }

  full = map.full_height(columns, rows)
  smallest = min(full, shortest_map)
  always_kept = needs.above_the_map + needs.rest_below_the_map
  least = always_kept + smallest
  if height < least { fail :too_short(TooShort { height, least }) }

  // Places may need more room below a smaller map, or less, so each size is tried in turn.
  room = height - always_kept - needs.scale_and_legend
  for map_height in reverse smallest..min(full, room) + 1 {
    area = map.area_for(columns, rows, F64(needs.above_the_map), map_height)
    if place_marks.fit_within(room - map_height, area, places) {
      return Slot { height, map_top: needs.above_the_map, map_height }
    }
  }

  Slot { height, map_top: needs.above_the_map, map_height: smallest }
}
