// The color of each kind of cell.

import ../compared_frame { Reached }
import ./sheet { Color }

// Each is about 20 points darker than the last, out of 100, so they differ in gray too.
pub table color_of(reached: Reached) -> Color {
  :neither     => 0xf1f0e8
  :first_only  => 0xf0ae3a
  :second_only => 0xdc4648
  :both        => 0x5a4640
  :firebreak   => 0x08183c
}
