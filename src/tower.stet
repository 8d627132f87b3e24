// The shape of the tower's face, on a grid of spots. Row 0 is just below the roof. Each floor has
// two rows of glass and then a ledge, and an upright frame stands on both sides of each pane.
import random { Rng }

pub const floors = 10
pub const bays = 7
pub const pane_count = floors * bays
pub const pane_width = 5
pub const pane_height = 2
pub const bay_width = pane_width + 1
pub const floor_height = pane_height + 1
pub const width = bays * bay_width + 1
pub const height = floors * floor_height

pub type Column = Int where 0 <= it < width
pub type Row = Int where 0 <= it < height

// Panes are numbered as a page is read, from the top left.
pub type PaneId = Int where 0 <= it < pane_count

// One of a pane's columns.
pub type Lane = Int where 0 <= it < pane_width

pub data Spot { column: Column, row: Row }

pub fn is_ledge(row: Row) -> Bool { row % floor_height == pane_height }

// Returns the pane whose glass is at this spot, or none on a frame or a ledge.
pub fn Spot.pane(self) -> PaneId? {
  if is_ledge(@row) or @column % bay_width == 0 { none } else { @nearest_pane() }
}

// Returns the pane that a washer reaches from this spot. A ledge goes with the pane above it, and
// an upright with the pane to its right, so only the last upright has none.
pub fn Spot.nearest_pane(self) -> PaneId? {
  if @column == width - 1 { return none }
  @row / floor_height * bays + @column / bay_width
}

// Returns the spot in the same column on this floor's ledge.
pub fn Spot.on_ledge(self) -> Spot {
  Spot { column: @column, row: @row - @row % floor_height + pane_height }
}

pub fn Spot.pane_below(self) -> PaneId? {
  Spot { column: @column, row: try Row.of(@row + 1) }.pane()
}

pub fn Spot.lane(self) -> Lane {
  require @pane() is not none

  @column % bay_width - 1
}

// The top left spot of a pane's glass.
pub fn corner(pane: PaneId) -> Spot {
  claim result.pane() == some(pane)

  Spot { column: pane % bays * bay_width + 1, row: pane / bays * floor_height }
}

// For each floor, the columns at which its ledge has a gap that water can fall through.
pub data Tower { gaps: List<List<Column>>, open_window: PaneId? = none } where gaps.size == floors

// A gap is always over glass, since one over an upright would drain the runoff for nothing.
fn gap_in_bays(edit rng: Rng, first: Int, last: Int) -> Column {
  rng.between(first, last) * bay_width + rng.between(1, pane_width)
}

// Every ledge gets a gap in each half, so there's always a choice of where to put the bucket.
// None is in an end bay, where a bucket left at its stop would catch everything.
pub fn Tower.generate(edit rng: Rng) -> Tower {
  var gaps = List<List<Column>>()
  for _ in 0..floors {
    gaps.push([gap_in_bays(edit rng, 1, 2), gap_in_bays(edit rng, 4, 5)])
  }

  Tower { gaps }
}

pub fn Tower.gaps_below(self, row: Row) -> [Column] { @gaps[row / floor_height] }

pub fn Tower.is_open(self, pane: PaneId?) -> Bool { pane is not none and pane == @open_window }

// The gaps that water can use in the ledge at this row. An open window's sash plugs any above it.
pub fn Tower.open_gaps(self, row: Row) -> List<Column> {
  claim every column: Column {
    result.has(column)
      == (@gaps[row / floor_height].has(column) and not @is_open(Spot { column, row }.pane_below()))
  }

  @gaps_below(row).filter(column => not @is_open(Spot { column, row }.pane_below()))
}
