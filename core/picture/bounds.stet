// A rectangle on a sheet, in pixels.

pub data Bounds { left: F64, top: F64, right: F64, bottom: F64 }

pub fn Bounds.width(self) -> F64 { @right - @left }
pub fn Bounds.height(self) -> F64 { @bottom - @top }

pub fn Bounds.meets(self, other: Bounds) -> Bool {
  @left < other.right and other.left < @right and @top < other.bottom and other.top < @bottom
}

pub fn Bounds.holds(self, other: Bounds) -> Bool {
  @left <= other.left and other.right <= @right and @top <= other.top and other.bottom <= @bottom
}

// By this much on each side.
pub fn Bounds.grown(self, across: F64, down: F64 = 0.0) -> Bounds {
  Bounds { left: @left - across, top: @top - down, right: @right + across, bottom: @bottom + down }
}
