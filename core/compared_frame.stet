// Two stories' frames for the same hour, laid over each other.

import cpu/simd512
import ./frame { Frame, State }
import ./label { notice }
import ./terrain { CellMeters, Side, Spot }

// Which of the stories have reached a cell, so that it's burning or burned.
pub type Reached = firebreak | neither | both | first_only | second_only

// Whether a cell is of this kind, given its state in each story.
pub spec fn Reached.is_of(self, first: State, second: State) -> Bool {
  match self {
    :firebreak => first is :firebreak and second is :firebreak
    :neither => first is :unburned and second is :unburned
    :both => first is :burning | :burned and second is :burning | :burned
    :first_only => first is :burning | :burned and second is :unburned
    :second_only => first is :unburned and second is :burning | :burned
  }
}

inline fn reached_of(first: State, second: State) -> Reached {
  if first is :firebreak { return :firebreak }
  if first is :unburned {
    if second is :unburned { :neither } else { :second_only }
  } else {
    if second is :unburned { :first_only } else { :both }
  }
}

inline fn mark_of(reached: Reached) -> Ascii {
  match reached {
    :firebreak => '#'
    :neither => '.'
    :both => '='
    :first_only => '1'
    :second_only => '2'
  }
}

// An amount for each kind of cell but firebreaks.
pub data Totals { neither: Size, both: Size, first_only: Size, second_only: Size }

pub spec fn Totals.are_of(self, cells: [Reached], per_cell: Int) -> Bool {
  @neither == cells.count(reached => reached is :neither) * per_cell
    and @both == cells.count(reached => reached is :both) * per_cell
    and @first_only == cells.count(reached => reached is :first_only) * per_cell
    and @second_only == cells.count(reached => reached is :second_only) * per_cell
}

pub spec fn Totals.sum(self) -> Int { @neither + @both + @first_only + @second_only }

pub type ComparedFrame {
  pub readonly label: Text,
  // The number of hours since the start.
  pub readonly hour: Size,
  pub readonly width: Side,
  pub readonly height: Side,
  // Row by row, from the north.
  pub readonly cells: List<Reached>,
  pub readonly counts: Totals,
  pub readonly square_meters: Totals,
} where cells.size == width * height
  claim @label == notice

pub simd fn overlay(first: Frame, second: Frame, cell_meters: CellMeters) -> ComparedFrame {
  require first.cells.size == second.cells.size

  // This isn't a `proved require`, which each program that uses the package would have to prove.
  spec is_same_ground = every i, state in first.cells {
    (state is :firebreak) == (second.cells[i] is :firebreak)
  }

  claim result.hour == first.hour and result.width == first.width and result.height == first.height
  claim if is_same_ground {
    every i, reached in result.cells { reached.is_of(first.cells[i], second.cells[i]) }
  }

  claim result.counts.are_of(result.cells, 1)
  claim result.square_meters.are_of(result.cells, cell_meters * cell_meters)
  claim if first.counts.are_of(first.cells) {
    result.counts.sum() == first.counts.unburned + first.counts.burning + first.counts.burned
  }

  simd512.enable()
  cells = List.filled_by(first.cells.size, i => reached_of(first.cells[i], second.cells[i]))
  counts = Totals {
    neither: cells.count(reached => reached is :neither),
    both: cells.count(reached => reached is :both),
    first_only: cells.count(reached => reached is :first_only),
    second_only: cells.count(reached => reached is :second_only),
  }

  cell_area = cell_meters * cell_meters
  square_meters = Totals {
    neither: counts.neither * cell_area,
    both: counts.both * cell_area,
    first_only: counts.first_only * cell_area,
    second_only: counts.second_only * cell_area,
  }

  ComparedFrame {
    label: notice,
    hour: first.hour,
    width: first.width,
    height: first.height,
    cells,
    counts,
    square_meters,
  }
}

// Returns none if the spot is off the grid.
pub fn ComparedFrame.at(self, spot: Spot) -> Reached? {
  if 0 <= spot.x < @width and 0 <= spot.y < @height {
    @cells[spot.y * @width + spot.x]
  } else {
    none
  }
}

// A string for each row, with a mark for each cell.
pub simd fn ComparedFrame.rows(self) -> List<Text> {
  @cells.chunks(@width).map(row => Text.of(row.map(mark_of)))
}

ComparedFrame is Shown {
  fn text(self) -> Text { "{@label}\nHour {@hour}\n{@rows().join("\n")}" }
}
