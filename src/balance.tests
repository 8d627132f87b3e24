// Two simple players work whole shifts, to check that the game can be won and that the bucket is
// worth the trouble. Like a person, they press at most four keys a second.
import ./route
import ./shift { Shift }
import ./tower { PaneId, Spot }
import ./wall { Drip }

const ticks_per_key = 5

// The nearest dirty pane on the highest floor that has one.
fn next_pane(work: Shift) -> PaneId? {
  var dirty = List<PaneId>()
  for id, glass in work.wall.deposits.panes {
    if not glass.is_clean() { dirty.push(id) }
  }

  dirty.min_by(id => (id / tower.bays, (id % tower.bays - work.target() % tower.bays).abs()))
}

// The column at which a drip will leave its ledge.
fn outlet(work: Shift, drip: Drip) -> Int {
  var spot = drip.spot
  while route.next_spot(work.tower, spot) is some(next) and next.row == spot.row and next != spot {
    spot = next
  }

  spot.column
}

// Turns one winch toward this tilt on this floor. Returns false if it's already there.
fn steer(edit work: Shift, floor: Int, tilt: Int) -> Bool {
  ledge = floor * tower.floor_height + tower.pane_height
  left = ledge - tilt.floor_div(2) - work.platform.left.goal / 3
  right = ledge - tilt.floor_div(2) + tilt - work.platform.right.goal / 3
  if left == 0 and right == 0 { return false }
  if left * right > 0 {
    work.crank(:both, if left > 0 { :down } else { :up })
  } else if left.abs() > right.abs() {
    work.crank(:left, if left > 0 { :down } else { :up })
  } else {
    work.crank(:right, if right > 0 { :down } else { :up })
  }

  true
}

fn wash(edit work: Shift) {
  pane = next_pane(work) else {
    _ = steer(edit work, work.target() / tower.bays, 0)
    return
  }

  is_needed =
    work.target() / tower.bays == pane / tower.bays and not work.wall.pane(work.target()).is_clean()
  if is_needed and work.stroke <= ticks_per_key { return work.wipe() }
  _ = steer(
    edit work,
    pane / tower.bays,
    2 * (pane % tower.bays - work.target() % tower.bays).sign(),
  )
}

// Rolls the bucket to the drip on this floor's ledge that will fall first, once it's close to its
// gap or the floor is done. Returns false if there's no such drip.
fn chase_drip(edit work: Shift) -> Bool {
  floor = work.target() / tower.bays
  ledge = work.platform.hand().on_ledge().row
  drip = work.wall.drips
      .filter(each => each.spot.row == ledge)
      .min_by(each => ((outlet(work, each) - each.spot.column).abs(), -each.age))
    else return false
  gap = outlet(work, drip)
  is_floor_done = not (next_pane(work) is some(pane) and pane / tower.bays <= floor)
  if not is_floor_done and (gap != drip.spot.column or drip.age < 35) { return false }
  distance = gap - work.platform.mouth().column - work.platform.bucket.speed / 4
  _ = steer(edit work, floor, if distance.abs() <= 1 { 0 } else { distance.sign() })
  true
}

fn play(number: u32, uses_bucket: Bool) -> Shift {
  var work = Shift.new(number)
  while not work.is_over() {
    if not (uses_bucket and chase_drip(edit work)) { wash(edit work) }
    for _ in 0..ticks_per_key { work.tick() }
  }

  work
}

fn scores(uses_bucket: Bool) -> List<Int> {
  List.filled_by(8, number => play(u32(number), uses_bucket).score() else panic("it's over"))
}

test "minding the bucket can win outright, and ignoring it can't" {
  (careful, careless) = (scores(true), scores(false))
  expect careful.has(70) and not careless.has(70)
  expect careful.sum() >= careless.sum() + 7 * careful.size
}
