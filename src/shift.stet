// One morning's work on one tower. It goes forward a tick at a time, and never reads a clock.
import random
import ./day { Day }
import ./office { Visit, Visitor }
import ./platform { Direction, Mouth, Platform, Winches }
import ./tower { PaneId, Spot, Tower }
import ./wall { Drip, Wall }
import ./wind { Gust, Wind }

pub const ticks_per_second = 20
pub const ticks_per_wipe = 10
pub const deadline = 240 * ticks_per_second

// A tower's number is the seed of all that's random about it. A single tower has no day.
pub type Shift {
  pub readonly number: u32,
  pub readonly day: Day?,
  pub readonly tower: Tower,
  pub readonly platform: Platform,
  pub readonly wall: Wall,
  gusts: List<Gust>,
  visits: List<Visit>,
  pub readonly visitor: Visitor? = none,
  pub readonly now: Size = 0,
  // The ticks until the washer's arm is free, and whether he's been told to wipe again then.
  pub readonly stroke: Size = 0,
  has_wipe_waiting: Bool = false,
}
  claim @now <= deadline
  // **Nothing changes after the deadline.**
  claim every method {
    if old @now == deadline { identical(self, old self) }
  }
  // The wall can't be swapped for one with other dirt or another bucket, and the gaps don't move.
  claim every method {
    @wall.dirt_at_dawn == old @wall.dirt_at_dawn
      and @wall.bucket_size == old @wall.bucket_size
      and @tower.gaps == old @tower.gaps
  }
  claim every method { @day == old @day }
  // **Only a drip spoils a pane,** by running onto it past the bucket, or over a full one.
  claim every method {
    every id in 0..tower.pane_count {
      if @wall.pane(id).dirt() > (old @wall).pane(id).dirt() {
        any drip in (old @wall).drips {
          wall.runs_onto(id, drip, @tower)
            and (@wall.is_bucket_full() or not wall.is_in_reach(drip, @tower, @platform.mouth()))
        }
      }
    }
  }
  // Dirt comes off only the pane that the washer is at, and not while it's open.
  claim every method {
    every id in 0..tower.pane_count {
      if @wall.pane(id).dirt() < (old @wall).pane(id).dirt() {
        id == @target() and not @tower.is_open(id)
      }
    }
  }
  // **An open window can't be slid past,** since he can't get to it while the deck hangs still.
  claim every method {
    if @tower.is_open(@target()) and @target() != (old self).target() {
      @platform.left.depth != old @platform.left.depth
        or @platform.right.depth != old @platform.right.depth
    }
  }
  // **No drip climbs or jumps,** or turns up anywhere but at the washer or the bucket.
  claim every method {
    every drip in @wall.drips {
      @is_by_washer(drip)
        or @is_by_bucket(drip)
        or any before in (old @wall).drips { wall.is_at_most_a_step_on(before, drip) }
    }
  }
  // Dirt gets to the street only from the lowest ledge.
  claim every method {
    if @wall.deposits.street != old @wall.deposits.street {
      any drip in (old @wall).drips { drip.spot.row == tower.height - 1 }
    }
  }

spec fn Shift.is_by_washer(self, drip: Drip) -> Bool {
  tower.is_ledge(drip.spot.row) and drip.spot.nearest_pane() == @platform.hand().nearest_pane()
}

spec fn Shift.is_by_bucket(self, drip: Drip) -> Bool {
  mouth = @platform.mouth()
  tower.is_ledge(drip.spot.row)
    and drip.spot.column == mouth.column
    and mouth.row - 2 <= drip.spot.row <= mouth.row
}

pub fn Shift.new(number: u32) -> Shift { Shift.at_dawn(number, none) }

pub fn Shift.for_day(today: Day) -> Shift { Shift.at_dawn(today.tower_number, today) }

fn Shift.at_dawn(number: u32, today: Day?) -> Shift {
  claim result.day == today and result.wall.bucket_size == today?.bucket_size

  var rng = random.new(number)
  gaps = today?.gaps else tower.single_tower_gaps
  shape = Tower.generate(edit rng, gaps)
  grime = List.filled_by(tower.pane_count, _ => Size(rng.between(2, 4)))
  Shift {
    number,
    day: today,
    tower: shape,
    platform: Platform.new(tower.pane_height),
    wall: Wall.new(grime, today?.bucket_size),
    gusts: wind.forecast(edit rng),
    visits: office.plan(edit rng, gaps),
  }
}

pub fn Shift.is_over(self) -> Bool { @now == deadline }

pub fn Shift.score(self) -> Int? {
  // **Only panes that are clean at the deadline score,** one point each.
  claim (result is none) == (@now < deadline)
  claim if result is some(points) {
    points == @wall.deposits.panes.count(glass => glass.grime == 0 and not glass.streaks.has(true))
  }

  if @is_over() { @wall.clean_panes() } else { none }
}

pub fn Shift.crank(edit self, winches: Winches, direction: Direction) {
  claim never panics
  claim @is_over() or @platform.is_cranked_from(old @platform, winches, direction)
  claim identical(self, Shift { ..old self, platform: @platform })

  if not @is_over() { @platform.crank(winches, direction) }
}

pub fn Shift.wind(self) -> Wind { wind.at(@gusts, @now) }

// The pane that the washer is at.
pub fn Shift.target(self) -> PaneId {
  claim never panics
  claim some(result) == @platform.hand().nearest_pane()

  @platform.hand().nearest_pane() else panic("the washer stops short of the last upright")
}

// The wall after the washer has tried the pane that he's at.
spec fn Shift.wiped(self, before: Wall) -> Wall {
  var after = copy before
  if not before.pane(@target()).is_clean() and not @tower.is_open(@target()) {
    after.wipe(@platform.hand())
  }

  after
}

// A wipe that's asked for during another is made when that one ends, so quick taps aren't lost.
pub fn Shift.wipe(edit self) {
  claim never panics
  claim @wall == if @is_over() or old @stroke > 0 { old @wall } else { @wiped(old @wall) }

  claim (@platform, @tower, @now) == (old @platform, old @tower, old @now)
  claim every drip in @wall.drips { @is_by_washer(drip) or (old @wall).drips.has(drip) }
  claim every id in 0..tower.pane_count { @wall.pane(id).dirt() <= (old @wall).pane(id).dirt() }
  claim @wall.deposits.street == old @wall.deposits.street

  if @is_over() { return }
  @has_wipe_waiting = @stroke > 0
  if @stroke > 0 or @wall.pane(@target()).is_clean() or @tower.is_open(@target()) { return }
  @wall.wipe(@platform.hand())
  @stroke = ticks_per_wipe
}

fn Shift.move_visitor(edit self) {
  require not @is_over()

  if @visitor is some(visitor) and visitor.has_left(@now) { @visitor = none }
  if @visits.first_where(each => each.arrives == @now) is some(visit)
      and visit.choice.pane(@tower, @platform.hand()) is some(pane) {
    @visitor = Visitor { pane, arrived: @now }
  }

  @tower.open_window = if @visitor is some(visitor) and visitor.has_opened(@now) {
    visitor.pane
  } else {
    none
  }
}

// The one ledge that's level with the bucket's mouth, or up to two rows above it.
spec fn ledge_in_reach(mouth: Mouth) -> Spot {
  Spot { column: mouth.column, row: mouth.row - (mouth.row + 1) % tower.floor_height }
}

// The bucket slops and pours onto the ledge that it's serving.
fn spill_spot(mouth: Mouth) -> Spot {
  claim result == ledge_in_reach(mouth)

  Spot { column: mouth.column, row: mouth.row - 2 }.on_ledge()
}

spec fn Shift.poured(self, before: Wall) -> Wall {
  var after = copy before
  after.pour(ledge_in_reach(@platform.mouth()))
  after
}

// A single tower's bucket can't be poured.
pub fn Shift.pour(edit self) {
  claim never panics
  claim @wall == if @is_over() or @day is none { old @wall } else { @poured(old @wall) }
  claim identical(self, Shift { ..old self, wall: @wall })

  if @day is not none and not @is_over() { @wall.pour(spill_spot(@platform.mouth())) }
}

// The wall after the bucket has slopped at `slop`, if it did, and each drip has had its tick. Only
// claims call this, but as ordinary code, what it returns is known to meet Wall's claims.
fn dripped(before: Wall, slop: Spot?, shape: Tower, mouth: Mouth) -> Wall {
  var after = copy before
  if slop is some(spot) { after.slop(spot) }
  after.tick(shape, mouth)
  after
}

pub fn Shift.tick(edit self) {
  // The screen's loop undoes a tick that panics, so the clock could stop for good.
  claim never panics
  claim @now == min(old @now + 1, deadline)

  // The wall changes in no other way than this, so the claims of its methods hold for the game.
  claim if old @now < deadline {
    is_wipe_due = old @has_wipe_waiting and old @stroke <= 1
    slop = if @platform.has_slammed_since(old @platform) {
      some(ledge_in_reach(@platform.mouth()))
    } else {
      none
    }

    ticked = dripped(old @wall, slop, @tower, @platform.mouth())
    @wall == if is_wipe_due { @wiped(ticked) } else { ticked }
  }

  claim if old @now < deadline {
    @platform.left.is_turned_from(old @platform.left)
      and @platform.right.is_turned_from(old @platform.right)
  }

  if @is_over() { return }
  @move_visitor()
  has_slammed = @platform.tick(@wind().push(), @tower.open_window)
  mouth = @platform.mouth()
  if has_slammed { @wall.slop(spill_spot(mouth)) }
  @wall.tick(@tower, mouth)

  // A slop is too new to have moved, so it's still by the bucket.
  prove every drip in @wall.drips {
    @is_by_bucket(drip)
      or any before in (old @wall).drips { wall.is_at_most_a_step_on(before, drip) }
  }

  if @stroke > 0 { @stroke -= 1 }
  if @has_wipe_waiting { @wipe() }
  @now += 1
}

// How the morning ends if there's no more work. Drips still run, so stopping early can't save a
// pane that they'd have spoiled.
pub fn Shift.at_nine(self) -> Shift {
  claim never panics
  claim result.is_over() and result.day == @day
  claim result.wall.dirt_at_dawn == @wall.dirt_at_dawn

  var rest = copy self
  while not rest.is_over() { rest.tick() }
  rest
}
