// Which way water goes from any spot on the tower.
import ./tower { Column, Spot, Tower }

pub type Step = down | left | right | wait

spec fn is_nearest(gaps: [Column], column: Int, gap: Int) -> Bool {
  every other in gaps { (gap - column).abs() <= (other - column).abs() }
}

// The step to take on a ledge whose open gaps are at these columns.
fn along_ledge(gaps: [Column], column: Column) -> Step {
  // **The lowest open route.** Water falls if it can, and waits only if there's no way down at all.
  // Otherwise it heads for the nearest gap, and for the left one if two are as near.
  claim (result == :down) == gaps.has(column)
  claim (result == :wait) == gaps.is_empty()
  claim (result == :left) == any gap in gaps { gap < column and is_nearest(gaps, column, gap) }

  // It never runs off the end of a ledge.
  claim if result == :right {
    any gap in gaps { gap > column }
  }

  nearest = gaps.min_by(gap => ((gap - column).abs(), gap)) else return :wait
  if nearest < column { :left } else if nearest > column { :right } else { :down }
}

pub fn step_from(shape: Tower, spot: Spot) -> Step {
  claim if not tower.is_ledge(spot.row) { result == :down }
  claim if tower.is_ledge(spot.row) {
    result == along_ledge(shape.open_gaps(spot.row), spot.column)
  }

  if tower.is_ledge(spot.row) { along_ledge(shape.open_gaps(spot.row), spot.column) } else { :down }
}

// Returns where water goes next from this spot, or none if it falls to the street.
pub fn next_spot(shape: Tower, spot: Spot) -> Spot? {
  // Water never climbs or jumps, and it leaves the tower only at the bottom.
  claim if result is some(next) {
    next.row >= spot.row and next.row - spot.row + (next.column - spot.column).abs() <= 1
  }

  claim if result is none { spot.row == tower.height - 1 }

  // It never passes through a ledge where there's no gap, or runs in at an open window.
  claim if result is some(next) and tower.is_ledge(spot.row) and next.row > spot.row {
    shape.gaps[spot.row / tower.floor_height].has(spot.column) and not shape.is_open(next.pane())
  }

  // It goes the way that its step says.
  claim (result is none or result is some(next) and next.row > spot.row)
    == (step_from(shape, spot) == :down)
  claim if result is some(next) {
    (next.column < spot.column) == (step_from(shape, spot) == :left)
      and (next.column > spot.column) == (step_from(shape, spot) == :right)
  }

  match step_from(shape, spot) {
    :down => Spot { column: spot.column, row: try tower.Row.of(spot.row + 1) }
    :left => Spot { column: spot.column - 1, row: spot.row }
    :right => Spot { column: spot.column + 1, row: spot.row }
    :wait => spot
  }
}
