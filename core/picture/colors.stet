// The color of each kind of cell.

import ../compared_frame { Reached }
import ../terrain { Fuel, Terrain }
import ./sheet { Color }

// Each is about 20 points darker than the last, out of 100, so they differ in gray too.
pub table color_of(reached: Reached) -> Color {
  :neither     => 0xf1f0e8
  :first_only  => 0xf0ae3a
  :second_only => 0xdc4648
  :both        => 0x5a4640
  :firebreak   => 0x08183c
}

// It's pale, so that a thin line of it shows against any fuel.
pub const firebreak: Color = 0xc4e4ff
pub const burned: Color = 0x2e2927

// From the newest to the oldest.
pub const flames: List<Color> = [
  0xfff78a, 0xffe23d, 0xffbe26, 0xff8f1f, 0xe35a1a, 0xb5351b, 0x80261c,
]

// Flames fade with age, so that the band of bright ones is widest where the fire is fastest. The
// ages are the same in every picture, and far enough apart for both quick fires and slow ones.
table flame_band(minutes_alight: Int) -> Size {
  0         => 0
  1..=4     => 1
  5..=14    => 2
  15..=39   => 3
  40..=119  => 4
  120..=479 => 5
  else      => 6
}

pub fn flame(seconds_alight: Size) -> Color { flames[flame_band(seconds_alight / 60)] }

// The shades run from dark green to light, and each has one more of red than the last.
const last_shade = 132

fn shade(step: Size) -> Color {
  red = 44 + step
  green = 98 + 102 * step / last_shade
  blue = 66 + 62 * step / last_shade
  u32((red << 16) | (green << 8) | blue)
}

// A shade for each of the terrain's fuels, in order from the slowest in calm air. They're as far
// apart as they can be, and only if there are more fuels than shades do similar ones share.
pub fn fuel_shades(land: Terrain) -> Map<Fuel, Color> {
  var found = Set<Fuel>()
  for ground in land.cells {
    if ground.cover is :fuel(fuel) { found.add(fuel) }
  }

  fuels = found.keys().sorted_by(fuel => (fuel.calm_rate, fuel.wind_gain, fuel.burn_minutes else 0))
  var shades = Map<Fuel, Color>()
  for rank, fuel in fuels {
    shades[fuel] =
      shade(if fuels.size == 1 { last_shade / 2 } else { rank * last_shade / (fuels.size - 1) })
  }

  shades
}
