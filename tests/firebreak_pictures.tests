// What a screen shows of firebreaks.

import wildfire { Ground, Side, Spot, Terrain, compare, draw_comparison }
import ./meadow { grass, holds, turns }
import ./screen { Screen }
import ./svg { Picture }

fn grassland(side: Side) -> Terrain { Terrain(side, side, 30, _ => Ground { cover: :fuel(grass) }) }

// It's the last line of the legend.
fn firebreak_color(picture: Picture) -> Text { picture.swatches().reversed()[0][0] }

test "a firebreak shows in a narrow column, wherever it is" {
  set_time_limit(120s)
  (side, height, first_column) = each((200, 480, 110), (330, none, 180))
  x = first_column + each(0..30)
  var land = grassland(side)
  land.cut_firebreak(Spot { x, y: 0 }, Spot { x, y: side - 1 })
  compared = compare(land, [Spot { x: side / 2, y: side / 2 }], holds, turns)
  picture = svg.parse(draw_comparison(compared, 3, :english, height))
  line = picture.extent_of_cells((x, 0), (x, side - 1))
  for width in [360, 343, 320, 288, 240] {
    shown = Screen(picture, width)
    length = (line.bottom - line.top) * shown.scale
    expect shown.shares(firebreak_color(picture), line).sum() > 0.6 * length
  }
}
