// A simple player, for other tests. Like a person, he presses at most four keys a second.
import ./app { App }
import ./platform { Direction, Winches }
import ./route
import ./shift { Shift }
import ./tower { PaneId, Spot }
import ./wall { Drip }

pub const ticks_per_key = 5

pub data Habits { uses_bucket: Bool = true, pours: Bool = true }

// What one key does.
pub type Order = crank(Winches, Direction) | wipe | pour | rest

pub table key_for(order: Order) -> Str {
  :crank(:left, :up)    => "w"
  :crank(:left, :down)  => "s"
  :crank(:right, :up)   => "i"
  :crank(:right, :down) => "k"
  :crank(:both, :up)    => "t"
  :crank(:both, :down)  => "g"
  :wipe                 => " "
  :pour                 => "b"
  :rest                 => ""
}

// The nearest dirty pane on the highest floor that has one.
fn next_pane(work: Shift) -> PaneId? {
  var dirty = List<PaneId>()
  for id, glass in work.wall.deposits.panes {
    if not glass.is_clean() { dirty.push(id) }
  }

  dirty.min_by(id => (id / tower.bays, (id % tower.bays - work.target() % tower.bays).abs()))
}

// The column at which a drip will leave its ledge.
fn outlet(work: Shift, drip: Drip) -> Int {
  var spot = drip.spot
  while route.next_spot(work.tower, spot) is some(next) and next.row == spot.row and next != spot {
    spot = next
  }

  spot.column
}

// Turns one winch toward this tilt on this floor.
fn steer(work: Shift, floor: Int, tilt: Int) -> Order {
  ledge = floor * tower.floor_height + tower.pane_height
  left = ledge - tilt.floor_div(2) - work.platform.left.goal / 3
  right = ledge - tilt.floor_div(2) + tilt - work.platform.right.goal / 3
  if left == 0 and right == 0 { return :rest }
  if left * right > 0 {
    :crank(:both, if left > 0 { :down } else { :up })
  } else if left.abs() > right.abs() {
    :crank(:left, if left > 0 { :down } else { :up })
  } else {
    :crank(:right, if right > 0 { :down } else { :up })
  }
}

fn wash(work: Shift) -> Order {
  pane = next_pane(work) else return steer(work, work.target() / tower.bays, 0)
  is_needed =
    work.target() / tower.bays == pane / tower.bays and not work.wall.pane(work.target()).is_clean()
  if is_needed and work.stroke <= ticks_per_key { return :wipe }
  steer(work, pane / tower.bays, 2 * (pane % tower.bays - work.target() % tower.bays).sign())
}

// Rolls the bucket to the drip on this floor's ledge that will fall first, once it's close to its
// gap or the floor is done. Returns none if there's no such drip.
fn chase_drip(work: Shift) -> Order? {
  floor = work.target() / tower.bays
  ledge = work.platform.hand().on_ledge().row
  drip = work.wall.drips
      .filter(each => each.spot.row == ledge and not each.is_poured)
      .min_by(each => ((outlet(work, each) - each.spot.column).abs(), -each.age))
    else return none
  gap = outlet(work, drip)
  is_floor_done = not (next_pane(work) is some(pane) and pane / tower.bays <= floor)
  if not is_floor_done and (gap != drip.spot.column or drip.age < 35) { return none }
  distance = gap - work.platform.mouth().column - work.platform.bucket.speed / 4
  steer(work, floor, if distance.abs() <= 1 { 0 } else { distance.sign() })
}

// He pours a full bucket at once if he may, and otherwise wastes no more time on it.
pub fn next_order(work: Shift, habits: Habits = Habits {}) -> Order {
  if work.wall.is_bucket_full() {
    return if habits.pours { :pour } else { wash(work) }
  }

  if habits.uses_bucket and chase_drip(work) is some(order) { order } else { wash(work) }
}

// What takes his orders: a bare shift, or a whole game, which may finish early and save its score.
pub trait Workplace {
  crank(edit self, winches: Winches, direction: Direction)
  wipe(edit self)
  pour(edit self)
  tick(edit self)
}

pub Shift is Workplace {
  fn crank(edit self, winches: Winches, direction: Direction) { @crank(winches, direction) }
  fn wipe(edit self) { @wipe() }
  fn pour(edit self) { @pour() }
  fn tick(edit self) { @tick() }
}

pub App is Workplace {
  fn crank(edit self, winches: Winches, direction: Direction) { @crank(winches, direction) }
  fn wipe(edit self) { @wipe() }
  fn pour(edit self) { @pour() }
  fn tick(edit self) { @tick() }
}

// Gives this order, and waits until it's time for the next.
pub fn carry_out(edit work: any Workplace, order: Order, ticks: Int = ticks_per_key) {
  match order {
    :crank(winches, direction) => work.crank(winches, direction)
    :wipe => work.wipe()
    :pour => work.pour()
    :rest => {}
  }

  for _ in 0..ticks { work.tick() }
}

pub fn take_turn(edit game: App) { carry_out(edit game, next_order(game.shift)) }

// Leaves the briefing, and works until skipping to nine would score exactly this.
pub fn work_up_to(edit game: App, score: Int) {
  game.begin_shift()
  while game.shift.wall.clean_panes() < score or game.shift.at_nine().score() != score {
    expect not game.shift.is_over()
    take_turn(edit game)
  }
}
