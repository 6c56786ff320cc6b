// Two stories' frames for the same hour, laid over each other.

import cpu/simd512
import ./frame { Frame, State }
import ./label { notice }
import ./terrain { CellMeters, Side, Spot }

// Which of the stories have reached a cell, so that it's burning or burned.
pub type Reached = firebreak | neither | both | first_only | second_only

inline fn reached_of(first: State, second: State) -> Reached {
  if first is :firebreak { return :firebreak }
  if first is :unburned {
    if second is :unburned { :neither } else { :second_only }
  } else {
    if second is :unburned { :first_only } else { :both }
  }
}

inline fn mark_of(reached: Reached) -> Ascii {
  match reached {
    :firebreak => '#'
    :neither => '.'
    :both => '='
    :first_only => '1'
    :second_only => '2'
  }
}

// An amount for each kind of cell but firebreaks.
pub data Totals { neither: Size, both: Size, first_only: Size, second_only: Size }

pub type ComparedFrame {
  pub readonly label: Text,
  // The number of hours since the start.
  pub readonly hour: Size,
  pub readonly width: Side,
  pub readonly height: Side,
  // Row by row, from the north.
  pub readonly cells: List<Reached>,
  pub readonly counts: Totals,
  pub readonly square_meters: Totals,
} where cells.size == width * height
  claim @label == notice

pub simd fn overlay(first: Frame, second: Frame, cell_meters: CellMeters) -> ComparedFrame {
  require first.cells.size == second.cells.size

  simd512.enable()
  cells = List.filled_by(first.cells.size, i => reached_of(first.cells[i], second.cells[i]))
  counts = Totals {
    neither: cells.count(reached => reached is :neither),
    both: cells.count(reached => reached is :both),
    first_only: cells.count(reached => reached is :first_only),
    second_only: cells.count(reached => reached is :second_only),
  }

  cell_area = cell_meters * cell_meters
  square_meters = Totals {
    neither: counts.neither * cell_area,
    both: counts.both * cell_area,
    first_only: counts.first_only * cell_area,
    second_only: counts.second_only * cell_area,
  }

  ComparedFrame {
    label: notice,
    hour: first.hour,
    width: first.width,
    height: first.height,
    cells,
    counts,
    square_meters,
  }
}

// Returns none if the spot is off the grid.
pub fn ComparedFrame.at(self, spot: Spot) -> Reached? {
  if 0 <= spot.x < @width and 0 <= spot.y < @height {
    @cells[spot.y * @width + spot.x]
  } else {
    none
  }
}

// A string for each row, with a mark for each cell.
pub simd fn ComparedFrame.rows(self) -> List<Text> {
  @cells.chunks(@width).map(row => Text.of(row.map(mark_of)))
}

ComparedFrame is Shown {
  fn text(self) -> Text { "{@label}\nHour {@hour}\n{@rows().join("\n")}" }
}
