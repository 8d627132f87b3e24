// Early risers who open a window for a while. Only one is ever at a window.
import random { Rng }
import ./shift { ticks_per_second }
import ./tower { PaneId, Spot, Tower }

const warning = 2 * ticks_per_second
const duration = 7 * ticks_per_second

// Which window to open, counted from wherever the washer is by then, so that it's in his way.
pub type Choice = on_his_floor(bay: tower.Bay) | under_gap(from_left: Size)

pub data Visit { arrives: Int, choice: Choice }

pub data Visitor { pane: PaneId, arrived: Size }

// The whole morning's visits are drawn at dawn, so a tower has the same ones each time. About half
// are under a gap.
pub fn plan(edit rng: Rng, gaps_per_ledge: tower.GapCount) -> List<Visit> {
  var visits = List<Visit>(), arrives = 0
  loop {
    arrives += rng.between(16, 28) * ticks_per_second
    if arrives >= shift.deadline { return visits }
    drawn = rng.below(2 * gaps_per_ledge)
    choice: Choice = if drawn < gaps_per_ledge {
      :under_gap(drawn)
    } else {
      :on_his_floor(rng.below(tower.bays))
    }

    visits.push(Visit { arrives, choice })
  }
}

// Returns none if the gap has no window under it, but an upright or the street.
pub fn Choice.pane(self, shape: Tower, hand: Spot) -> PaneId? {
  gaps = shape.gaps_below(hand.row)
  column = match self {
    :on_his_floor(bay) => return hand.row / tower.floor_height * tower.bays + bay
    :under_gap(from_left) => try gaps.sorted().get(from_left)
  }

  Spot { column, row: hand.row }.on_ledge().pane_below()
}

pub fn Visitor.has_opened(self, now: Int) -> Bool { now >= @arrived + warning }

pub fn Visitor.has_left(self, now: Int) -> Bool { now >= @arrived + warning + duration }
