// The grid at one moment, and how much of it has burned.

import ./label { notice }
import ./terrain { CellMeters, Side, Spot }

pub table State | mark: Str {
  firebreak     | "#"
  unburned      | "."
  burning       | "*"
  burned        | "x"
}

// A state's mark as a byte, which a vector loop can choose.
pub inline fn mark_of(state: State) -> Ascii {
  match state {
    :firebreak => '#'
    :unburned => '.'
    :burning => '*'
    :burned => 'x'
  }
}

expect State.all.all(state => state.mark == Text.of([mark_of(state)]))

// What a cell is at the second `now`. It burns for `burn_seconds`, which is 0 for a firebreak.
pub fn state_at(now: Size, arrival: u32?, burn_seconds: u32) -> State {
  if burn_seconds == 0 { return :firebreak }
  ignited = arrival else return :unburned
  if now < ignited { :unburned } else if now - ignited < burn_seconds { :burning } else { :burned }
}

// Numbers of cells. A firebreak is in none of them.
pub data Counts { unburned: Size, burning: Size, burned: Size }

pub spec fn Counts.are_of(self, cells: [State]) -> Bool {
  @unburned == cells.count(state => state is :unburned)
    and @burning == cells.count(state => state is :burning)
    and @burned == cells.count(state => state is :burned)
}

pub type Frame {
  pub readonly label: Text,
  // The number of hours since the start.
  pub readonly hour: Size,
  pub readonly width: Side,
  pub readonly height: Side,
  // Row by row, from the north.
  pub readonly cells: List<State>,
  pub readonly counts: Counts,
} where cells.size == width * height
  claim @label == notice

pub fn frame_of(
  hour: Size,
  width: Side,
  height: Side,
  take cells: List<State>,
  counts: Counts,
) -> Frame {
  claim result.hour == hour and result.cells == old cells and result.counts == counts

  Frame { label: notice, hour, width, height, cells, counts }
}

// Returns none if the spot is off the grid.
pub fn Frame.at(self, spot: Spot) -> State? {
  if 0 <= spot.x < @width and 0 <= spot.y < @height {
    @cells[spot.y * @width + spot.x]
  } else {
    none
  }
}

// A string for each row, with each cell as its state's mark.
pub fn Frame.rows(self) -> List<Text> {
  @cells.chunks(@width).map(row => Text.of(row.map(mark_of)))
}

Frame is Shown {
  fn text(self) -> Text { "{@label}\nHour {@hour}\n{@rows().join("\n")}" }
}

// The ground that the fire has reached by some hour, as a map would measure it.
pub type BurnedArea {
  pub readonly label: Text,
  pub readonly hour: Size,
  // This includes what's still burning, as a fire's reported size does.
  pub readonly square_meters: Int,
  pub readonly still_burning_square_meters: Int,
}
  claim @label == notice

pub fn burned_area_of(hour: Size, counts: Counts, cell_meters: CellMeters) -> BurnedArea {
  cell_area = cell_meters * cell_meters
  BurnedArea {
    label: notice,
    hour,
    square_meters: (counts.burning + counts.burned) * cell_area,
    still_burning_square_meters: counts.burning * cell_area,
  }
}

pub fn BurnedArea.hectares(self) -> F64 { F64(@square_meters) / 10_000.0 }
