// An hour's wind, as a forecast would give it.

// Clockwise from north, in steps of 22.5 degrees.
pub type Compass = n | nne | ne | ene | e | ese | se | sse | s | ssw | sw | wsw | w | wnw | nw | nnw

// A wind is named for where it comes from, so a west wind drives fire east.
pub data Wind { from: Compass, kmh: u8 }

// How many steps of the compass lie between two points, the short way around.
pub fn Compass.steps_to(self, other: Compass) -> Int {
  claim 0 <= result <= 8

  apart = (Int(self) - Int(other)).abs()
  min(apart, 16 - apart)
}

expect Compass.n.steps_to(:n) == 0
expect Compass.nnw.steps_to(:ne) == 3
expect Compass.e.steps_to(:w) == 8
