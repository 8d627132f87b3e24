// The hanging platform: a deck with a winch at each end. The washer stands on the deck, and the
// bucket rolls on a rail under it, so they pass each other freely.
import ./tower { Column, Row, Spot }

// A winch moves one step in a tick.
pub const steps_per_row = 3
const max_tilt = 3 * steps_per_row

// A key that's held down repeats faster than a winch turns. Without a limit on how far the orders
// get ahead, the platform would run on long after the key was let go.
const max_lead = 3 * steps_per_row

// How far below the roof a part of the deck is, in steps. It can go down as far as the pavement.
pub type Depth = Int where steps_per_row <= it <= tower.height * steps_per_row

pub data Winch { depth: Depth, goal: Depth }

pub type Winches = left | right | both

pub table Direction | steps: Int {
  up                | -steps_per_row
  down              | steps_per_row
}

// Positions along the deck are in twentieths of a column, and speeds in those per tick.
const parts_per_column = 20
const left_stop = 3 * parts_per_column
const right_stop = (tower.width - 4) * parts_per_column
const acceleration = 2

// A bucket that hits a stop this fast slops over. It takes a slope of three rows to get there.
const slop_speed = 16

type Position = Int where left_stop <= it <= right_stop
type Speed = Int where -26 <= it <= 26

pub data Slider { position: Position, speed: Speed = 0 }

// The washer's boots grip on a slope of one row, which lets the player move the bucket alone.
table top_speeds(steepness: Int) -> (Speed, Speed) {
  0    => (0, 0)
  1    => (0, 8)
  2    => (6, 12)
  3    => (11, 20)
  else => (16, 26)
}

pub type Platform {
  pub readonly left: Winch,
  pub readonly right: Winch,
  pub readonly washer: Slider,
  pub readonly bucket: Slider,
}
  // **It never tips over.** The types of its fields keep it on the tower, with its load on board.
  claim (@left.depth - @right.depth).abs() <= 3 * steps_per_row
  claim (@left.goal - @right.goal).abs() <= max_tilt

// Returns a level platform whose deck is at this row, with the washer at its left end.
pub fn Platform.new(row: Row) -> Platform {
  require row >= 1

  winch = Winch { depth: row * steps_per_row, goal: row * steps_per_row }
  Platform {
    left: winch,
    right: winch,
    washer: Slider { position: left_stop },
    bucket: Slider { position: left_stop + tower.bay_width * parts_per_column },
  }
}

fn Winch.cranked(self, direction: Direction) -> Winch? {
  goal = try Depth.of(@goal + direction.steps)
  if (goal - @depth).abs() > max_lead { return none }
  Winch { depth: @depth, goal }
}

// Orders one row of rope from these winches. If either can't give it, neither does.
pub fn Platform.crank(edit self, winches: Winches, direction: Direction) {
  // **Each winch moves only its own end,** and only the way that it was told to.
  claim @is_cranked_from(old self, winches, direction)

  left = (if winches == :right { some(@left) } else { @left.cranked(direction) }) else return
  right = (if winches == :left { some(@right) } else { @right.cranked(direction) }) else return
  if (left.goal - right.goal).abs() > max_tilt { return }
  (@left, @right) = (left, right)
}

// How many whole rows the right end is below the left.
pub fn Platform.tilt(self) -> Int { (@right.depth - @left.depth) / steps_per_row }

fn Winch.turned(self) -> Winch {
  Winch { depth: @depth + (@goal - @depth).sign(), goal: @goal }
}

fn Slider.slid(self, wanted: Speed) -> Slider {
  speed = @speed + (wanted - @speed).clamp(-acceleration, acceleration)
  position = (@position + speed).clamp(left_stop, right_stop)
  Slider { position, speed: if position == @position + speed { speed } else { 0 } }
}

// `push` is the wind's, as so many rows of tilt. Returns whether the bucket has slammed into a
// stop.
pub fn Platform.tick(edit self, push: Int = 0, open_window: tower.PaneId? = none) -> Bool {
  claim @left.is_turned_from(old @left) and @right.is_turned_from(old @right)
  claim result == @has_slammed_since(old self)

  // **The washer never slides onto an open window,** from any side. Only a winch can take him
  // there.
  claim if Platform { ..old self, washer: @washer }.is_at(open_window) {
    (old self).is_at(open_window)
  }

  slope = @tilt() + push
  (washer_speed, bucket_speed) = top_speeds(slope.abs())
  was_speeding = @bucket.speed.abs() >= slop_speed
  (from, was_at) = (@washer.position, @hand().nearest_pane())
  @washer = @washer.slid(washer_speed * slope.sign())

  // He bumps into an open window's sash, but can leave one that he's already at.
  if open_window is not none and @hand().nearest_pane() == open_window and was_at != open_window {
    @washer = Slider { position: from }
  }

  @bucket = @bucket.slid(bucket_speed * slope.sign())
  (@left, @right) = (@left.turned(), @right.turned())
  was_speeding and @bucket.speed == 0
}

pub fn Slider.column(self) -> Column {
  // **Nothing falls off the deck.** Even the bucket, which is five columns wide, is inside the
  // ropes.
  claim 0 < result - 2 and result + 2 < tower.width - 1
  claim (result * parts_per_column - @position).abs() <= parts_per_column / 2

  (@position + parts_per_column / 2) / parts_per_column
}

// Returns the row that the deck is in at this column, and whether it's in that row's lower half.
pub fn Platform.deck_at(self, column: Column) -> (Int, Bool) {
  // Each end hangs from its own winch alone, and all of the deck is between the roof and the
  // pavement.
  claim if column == 0 { result.0 == @left.depth / steps_per_row }
  claim if column == tower.width - 1 { result.0 == @right.depth / steps_per_row }
  claim min(@left.depth, @right.depth) / steps_per_row
    <= result.0
    <= max(@left.depth, @right.depth) / steps_per_row
  claim 1 <= result.0 <= tower.height

  span = tower.width - 1
  weighted_depth = @left.depth * (span - column) + @right.depth * column
  half_rows = (2 * weighted_depth + span * steps_per_row / 2) / (span * steps_per_row)
  (half_rows / 2, half_rows % 2 == 1)
}

// Where the washer's squeegee is.
pub fn Platform.hand(self) -> Spot {
  claim result.column == @washer.column() and result.row == @deck_at(result.column).0 - 1

  Spot { column: @washer.column(), row: @deck_at(@washer.column()).0 - 1 }
}

// The middle of the bucket's mouth. That's under the deck, so it can be below the tower's last row.
pub data Mouth { column: Column, row: MouthRow }
type MouthRow = Int where 2 <= it <= tower.height + 1

pub fn Platform.mouth(self) -> Mouth {
  claim result.column == @bucket.column() and result.row == @deck_at(result.column).0 + 1

  Mouth { column: @bucket.column(), row: @deck_at(@bucket.column()).0 + 1 }
}

// The rest of this file is only for the claims above.

// A winch has rope from the roof to the pavement, and takes orders up to three rows ahead.
spec fn Winch.can_give(self, steps: Int) -> Bool {
  steps == 0
    or steps_per_row <= @goal + steps <= tower.height * steps_per_row
      and (@goal + steps - @depth).abs() <= 3 * steps_per_row
}

// Whether this platform is the one from `before` with that order taken, or refused for good reason.
// An order moves nothing by itself.
pub spec fn Platform.is_cranked_from(
  self,
  before: Platform,
  winches: Winches,
  direction: Direction,
) -> Bool {
  steps = if direction == :up { -steps_per_row } else { steps_per_row }
  left = if winches == :right { 0 } else { steps }
  right = if winches == :left { 0 } else { steps }
  is_taken = before.left.can_give(left)
    and before.right.can_give(right)
    and (before.left.goal + left - before.right.goal - right).abs() <= 3 * steps_per_row
  @left.goal == before.left.goal + (if is_taken { left } else { 0 })
    and @right.goal == before.right.goal + (if is_taken { right } else { 0 })
    and (@left.depth, @right.depth) == (before.left.depth, before.right.depth)
    and (@washer, @bucket) == (before.washer, before.bucket)
}

// Whether this end has gone one step toward its own goal, or stayed if it was there.
pub spec fn Winch.is_turned_from(self, before: Winch) -> Bool {
  @goal == before.goal
    and (@depth - before.depth).abs() <= 1
    and (@goal - @depth).abs() == max((before.goal - before.depth).abs() - 1, 0)
}

// Whether the bucket was going fast enough to slop, and has been brought up short by a stop.
pub spec fn Platform.has_slammed_since(self, before: Platform) -> Bool {
  before.bucket.speed.abs() >= slop_speed
    and @bucket.speed == 0
    and (@bucket.position == left_stop or @bucket.position == right_stop)
}

spec fn Platform.is_at(self, window: tower.PaneId?) -> Bool {
  window is not none and @hand().nearest_pane() == window
}
