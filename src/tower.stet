// The shape of the tower's face, on a grid of spots. Row 0 is just below the roof. Each floor has
// two rows of glass and then a ledge, and an upright frame stands on both sides of each pane.
import random { Rng }

pub const floors = 10
pub const bays = 7
pub const pane_count = floors * bays
pub const pane_width = 5
pub const pane_height = 2
pub const bay_width = pane_width + 1
pub const floor_height = pane_height + 1
pub const width = bays * bay_width + 1
pub const height = floors * floor_height

pub type Column = Int where 0 <= it < width
pub type Row = Int where 0 <= it < height
pub type Bay = Int where 0 <= it < bays

// Panes are numbered as a page is read, from the top left.
pub type PaneId = Int where 0 <= it < pane_count

// One of a pane's columns.
pub type Lane = Int where 0 <= it < pane_width

pub data Spot { column: Column, row: Row }

// The claims about dirt use the functions below, as its code does, so they'd miss a slip in one.
// So each is held to this second description, which goes from a pane to its spots.
spec fn left_of(pane: Int) -> Int { pane % bays * bay_width + 1 }

spec fn top_of(pane: Int) -> Int { pane / bays * floor_height }

// Whether the spot is on this pane's glass, or within `frame` spots to its left and below it.
spec fn covers(pane: Int, spot: Spot, frame: Int) -> Bool {
  left_of(pane) - frame <= spot.column < left_of(pane) + pane_width
    and top_of(pane) <= spot.row < top_of(pane) + pane_height + frame
}

pub fn is_ledge(row: Row) -> Bool {
  claim result
    == every pane in 0..pane_count { not top_of(pane) <= row < top_of(pane) + pane_height }

  row % floor_height == pane_height
}

// Returns the pane whose glass is at this spot, or none on a frame or a ledge.
pub fn Spot.pane(self) -> PaneId? {
  claim every pane in 0..pane_count { (result == some(pane)) == covers(pane, self, frame: 0) }

  if is_ledge(@row) or @column % bay_width == 0 { none } else { @nearest_pane() }
}

// Returns the pane that a washer reaches from this spot. A ledge goes with the pane above it, and
// an upright with the pane to its right, so only the last upright has none.
pub fn Spot.nearest_pane(self) -> PaneId? {
  claim every pane in 0..pane_count { (result == some(pane)) == covers(pane, self, frame: 1) }

  if @column == width - 1 { return none }
  @row / floor_height * bays + @column / bay_width
}

// Returns the spot in the same column on this floor's ledge.
pub fn Spot.on_ledge(self) -> Spot {
  claim result.column == @column and is_ledge(result.row) and 0 <= result.row - @row < floor_height

  Spot { column: @column, row: @row - @row % floor_height + pane_height }
}

pub fn Spot.pane_below(self) -> PaneId? {
  claim result == if @row == height - 1 { none } else { Spot { ..self, row: @row + 1 }.pane() }

  Spot { column: @column, row: try Row.of(@row + 1) }.pane()
}

pub fn Spot.lane(self) -> Lane {
  require @pane() is not none

  claim @pane() is some(pane) and @column == left_of(pane) + result

  @column % bay_width - 1
}

// The top left spot of a pane's glass.
pub fn corner(pane: PaneId) -> Spot {
  claim result.pane() == some(pane)
  claim result.column == left_of(pane) and result.row == top_of(pane)

  Spot { column: pane % bays * bay_width + 1, row: pane / bays * floor_height }
}

// For each floor, the columns at which its ledge has a gap that water can fall through.
pub data Tower { gaps: List<List<Column>>, open_window: PaneId? = none } where gaps.size == floors

// A gap is always over glass, since one over an upright would drain the runoff for nothing.
fn gap_in_bays(edit rng: Rng, first: Int, last: Int) -> Column {
  rng.between(first, last) * bay_width + rng.between(1, pane_width)
}

pub type GapCount = Int where 1 <= it <= 3

// How many gaps each ledge has outside a week, where the day decides.
pub const single_tower_gaps: GapCount = 2

// For each of a ledge's gaps, the first and last bay that it can be in. They're spread out, so that
// two never share a bay. None is in an end bay, where a bucket left at its stop would catch
// everything.
table gap_bays(gaps: GapCount) -> List<(Int, Int)> {
  1    => [(1, 5)]
  2    => [(1, 2), (4, 5)]
  else => [(1, 2), (3, 3), (4, 5)]
}

pub fn Tower.generate(edit rng: Rng, gaps_per_ledge: GapCount) -> Tower {
  var gaps = List<List<Column>>()
  for _ in 0..floors {
    gaps.push(gap_bays(gaps_per_ledge).map(((first, last)) => gap_in_bays(edit rng, first, last)))
  }

  Tower { gaps }
}

pub fn Tower.gaps_below(self, row: Row) -> [Column] { @gaps[row / floor_height] }

pub fn Tower.is_open(self, pane: PaneId?) -> Bool {
  claim result == (@open_window is some(window) and pane == some(window))

  pane is not none and pane == @open_window
}

// The gaps that water can use in the ledge at this row. An open window's sash plugs any above it.
pub fn Tower.open_gaps(self, row: Row) -> List<Column> {
  claim every column: Column {
    result.has(column)
      == (@gaps[row / floor_height].has(column) and not @is_open(Spot { column, row }.pane_below()))
  }

  @gaps_below(row).filter(column => not @is_open(Spot { column, row }.pane_below()))
}
