import ./route
import ./scripted { Order }

fn Shift.run(edit self, ticks: Int) {
  for _ in 0..ticks { @tick() }
}

test "there's no score until the deadline, four minutes in" {
  var work = Shift.new(1)
  work.run(4 * 60 * 20 - 1)
  expect work.score() is none
  work.tick()
  expect work.score() == 0
}

test "a tower's number decides its gaps and its dirt" {
  expect Shift.new(1).tower == Shift.new(1).tower and Shift.new(1).wall == Shift.new(1).wall
  expect Shift.new(1).tower != Shift.new(2).tower and Shift.new(1).wall != Shift.new(2).wall
}

test "a wipe during a stroke is made when the stroke ends, and only one is kept" {
  var work = Shift { ..Shift.new(1), wall: Wall.new(List.filled(tower.pane_count, Size(12))) }
  for _ in 0..3 { work.wipe() }
  work.run(ticks_per_wipe - 1)
  expect work.wall.pane(0).dirt() == 9
  work.tick()
  expect work.wall.pane(0).dirt() == 6
  work.run(100)
  expect work.wall.pane(0).dirt() == 6
}

test "a clean pane that runoff spoils before the deadline doesn't score" {
  grime = List.filled_by(tower.pane_count, id => Size(if id == 0 { 2 } else { 0 }))
  shape = Tower { gaps: List.filled(tower.floors, [3]) }
  var early = Shift { ..Shift.new(1), tower: shape, wall: Wall.new(grime), gusts: [] }
  var late = copy early
  early.wipe()
  early.run(deadline)
  expect early.score() == 68

  // This drip is still on the ledge when the offices open.
  late.run(deadline - 1)
  late.wipe()
  late.run(1000)
  expect late.score() == 70
}

test "a gust from behind makes a rolling bucket slop" {
  (starts, in_bucket) = each((1000, 3), (100, 0))
  var work = Shift {
    ..Shift.new(1),
    tower: Tower { gaps: List.filled(tower.floors, [9]) },
    wall: Wall.new(List.filled(tower.pane_count, Size(3))),
    gusts: [Gust { starts, heading: :right }],
  }

  work.wipe()
  work.run(80)
  expect work.wall.deposits.bucket == 3
  work.crank(:right, :down)
  work.run(80)
  expect work.wall.deposits.bucket == in_bucket
}

test "a window can't be wiped during the seven seconds that it's open" {
  var work = Shift { ..Shift.new(1), visits: [Visit { arrives: 0, choice: :on_his_floor(0) }] }
  dirt = work.wall.pane(0).dirt()
  work.run(40)
  expect work.visitor?.pane == 0 and work.tower.open_window is none
  for _ in 0..140 {
    work.tick()
    work.wipe()
    expect work.tower.open_window == 0 and work.wall.pane(0).dirt() == dirt
  }

  work.tick()
  work.wipe()
  expect work.visitor is none and work.wall.pane(0).dirt() < dirt
}

test "a window that opens under a gap sends the runoff to the other one" {
  var work = Shift {
    ..Shift.new(1),
    tower: Tower { gaps: List.filled(tower.floors, [3, 15]) },
    wall: Wall.new(List.filled_by(tower.pane_count, id => Size(if id == 0 { 1 } else { 0 }))),
    visits: [Visit { arrives: 0, choice: :under_gap(0) }],
  }

  work.run(41)
  work.wipe()
  work.run(200)
  expect work.wall.pane(7).is_clean() and work.wall.pane(9).dirt() == 1
}

test "whatever the player does, the three amounts add up to the dirt at dawn" (
  number: u32,
  today: Day?,
  turns: List<(Order, u8)>,
) {
  var work = Shift.at_dawn(number, today)
  at_dawn = work.wall.on_glass()
  for (order, wait) in turns {
    scripted.carry_out(edit work, order, ticks: if order is :rest { wait } else { 0 })
    expect work.wall.on_glass() + work.wall.deposits.bucket + work.wall.deposits.street == at_dawn
  }
}

test "a slop lands at the bucket's stop, on the ledge that's in its reach" {
  // The left end's row, and the ledge's. The right end is three rows lower.
  (row, ledge) = each((2, 5), (12, 14), (13, 17), (14, 17), (27, 29))
  var work = Shift {
    ..Shift.new(1),
    tower: Tower { gaps: List.filled(tower.floors, [9]) },
    wall: Wall.new(List.filled(tower.pane_count, Size(3))),
  }

  work.wipe()
  work.run(80)
  work.platform = Platform.new(row)
  for _ in 0..3 { work.crank(:right, :down) }
  while work.wall.drips.is_empty() and not work.is_over() { work.tick() }
  expect work.wall.drips.map(drip => (drip.spot, drip.load))
    == [(Spot { column: 39, row: ledge }, 3)]
  expect work.platform.hand().column < 30
}

test "at dawn each pane has 2 to 4 units of grime, and there's no other dirt" (number: u32) {
  dawn = Shift.new(number).wall
  expect dawn.deposits.panes.all(glass => 2 <= glass.grime <= 4 and glass.runoff == 0)
  expect dawn.drips.is_empty() and dawn.deposits.bucket == 0 and dawn.deposits.street == 0
}

test "a wipe takes half a second, and one of a clean pane takes no time" {
  (grime, ticks) = each((1, 10), (0, 0))
  var work = Shift { ..Shift.new(1), wall: Wall.new(List.filled(tower.pane_count, Size(grime))) }
  work.wipe()
  expect work.stroke == ticks
}

test "a gust pushes the washer its own way as hard as two rows of tilt, but not while it rises" {
  (heading, speed) = each((wind.Heading.left, -6), (wind.Heading.right, 6))
  var work = Shift { ..Shift.new(1), gusts: [Gust { starts: 100, heading }] }
  for _ in 0..2 { work.crank(:right, :down) }
  work.run(40)
  for _ in 0..2 { work.crank(:right, :up) }
  work.run(60)
  expect work.wind() == :blowing(heading) and work.platform.washer.speed == 0
  work.run(10)
  expect work.platform.washer.speed == speed
}

test "a window stops the washer only once it's open, and until it shuts" {
  (bay, bay_reached) = each((1, 6), (3, 2))
  var work = Shift { ..Shift.new(1), visits: [Visit { arrives: 0, choice: :on_his_floor(bay) }] }
  work.crank(:left, :up)
  work.crank(:right, :down)
  work.run(180)
  expect work.target() == bay_reached
  work.run(100)
  expect work.target() == 6
}

test "an open window stops a washer who slides down to it from the floor above" {
  var work = Shift.new(2)
  while work.tower.open_window is none { work.tick() }
  expect work.tower.open_window == 11

  // On this slope, his hand gets down to the window's floor at its first column of glass, 25.
  for _ in 0..3 { work.crank(:right, :down) }
  work.run(100)
  expect work.tower.open_window == 11 and work.platform.hand() == Spot { column: 24, row: 2 }
  work.run(100)
  expect work.target() == 13
}

test "a clean window scores even if it's open at the deadline" {
  var work = Shift {
    ..Shift.new(1),
    wall: Wall.new(List.filled(tower.pane_count, Size(0))),
    visits: [Visit { arrives: deadline - 50, choice: :on_his_floor(3) }],
  }

  work.run(deadline)
  expect work.tower.open_window == 3 and work.score() == 70
}

test "tower 7 has the gaps, grime, gusts and windows that it has always had" {
  var work = Shift.new(7), windows = List<(Int, Int)>()
  expect work.tower.gaps.map(gaps => gaps[0]) == [14, 17, 7, 17, 9, 10, 13, 9, 17, 10]
  expect work.tower.gaps.map(gaps => gaps[1]) == [35, 25, 34, 27, 25, 32, 27, 25, 33, 35]
  expect work.wall.deposits.panes.map(glass => "{glass.grime}").join("")
    == "4232324444342434234423443442342423334322223343322242233424434442343424"
  expect work.gusts.map(gust => gust.starts) == [460, 1020, 1620, 2200, 2860, 3480, 4020, 4480]
  expect work.gusts.map(gust => gust.heading.push) == [-2, 2, -2, -2, -2, 2, -2, 2]
  while not work.is_over() {
    work.tick()
    if work.visitor is some(visitor) { windows.push_unique((visitor.arrived, visitor.pane)) }
  }

  expect windows.map(each => each.0) == [420, 880, 1200, 1580, 1980, 2540, 2920, 3420, 3960, 4420]
  expect windows.map(each => each.1) == [0, 0, 12, 0, 4, 9, 12, 12, 2, 12]
}

test "each day has the gaps, the bucket and the pass mark of its terms" {
  (today, gaps, size, mark) = each(
    (Day.monday, 1, 60, 40),
    (Day.tuesday, 2, 50, 50),
    (Day.wednesday, 2, 40, 56),
    (Day.thursday, 3, 30, 60),
    (Day.friday, 3, 20, 63),
  )

  work = Shift.for_day(today)
  expect work.tower.gaps.all(ledge => ledge.size == gaps) and work.wall.bucket_size == Size(size)
  expect today.is_passed_by(mark) and not today.is_passed_by(mark - 1)
}

// Leaves `units` in the bucket and no other dirt, by wiping one pane right over the bucket.
fn Shift.fill_bucket(edit self, units: Size) {
  grime = List.filled_by(tower.pane_count, id => if id == 0 { units } else { Size(0) })
  @wall = Wall.new(grime, @wall.bucket_size)
  while not @wall.pane(0).is_clean() { @wall.wipe(Spot { column: 3, row: 1 }) }
  @wall.tick(Tower { gaps: List.filled(tower.floors, [3]) }, Mouth { column: 3, row: 3 })
  expect @wall.deposits.bucket == units
}

fn Shift.hang_bucket_at(edit self, column: Int) {
  @crank(:right, if column > @platform.mouth().column { :down } else { :up })
  while (@platform.mouth().column - column).abs() > 1 { @tick() }
  @crank(:right, if @platform.right.goal > @platform.left.goal { :up } else { :down })
  @run(20)
}

// For each floor, the dirt on its panes and their streaks.
fn Shift.marks_by_floor(self) -> List<(Int, Int)> {
  @wall.deposits.panes.chunks(tower.bays).map(
    panes => (
      panes.sum(glass => glass.dirt()),
      panes.sum(glass => glass.streaks.count(is_streaked => is_streaked)),
    )
  )
}

test "on Friday, a bucket with 18 takes two units of the older of two drips, and delays neither" {
  var work = quiet(:friday)
  gap = Spot { column: work.tower.gaps[0][1], row: 2 }

  // Six wipes of the first pane fill the bucket, and then two of the gap's pane let go 3 and 2.
  grime =
    List.filled_by(tower.pane_count, id => Size(if id == 0 { 18 } else if id == 3 { 5 } else { 0 }))
  work.wall = Wall.new(grime, work.wall.bucket_size)
  for _ in 0..6 { work.wall.wipe(Spot { column: 3, row: 1 }) }
  work.wall.tick(Tower { gaps: List.filled(tower.floors, [3]) }, Mouth { column: 3, row: 3 })
  for _ in 0..2 {
    work.wall.wipe(gap)
    work.run(5)
  }

  var no_bucket = copy work
  expect work.wall.deposits.bucket == 18 and work.wall.drips.map(drip => Int(drip.load)) == [3, 2]
  work.hang_bucket_at(gap.column)
  expect work.wall.deposits.bucket == 20 and work.wall.is_bucket_full()
  expect work.wall.drips.map(drip => (drip.spot, Int(drip.load))) == [(gap, 1), (gap, 2)]
  no_bucket.run(work.now - no_bucket.now)
  while work.wall.drips.any(drip => drip.spot == gap) {
    work.tick()
    no_bucket.tick()
    expect work.wall.drips.count(drip => drip.spot == gap)
      == no_bucket.wall.drips.count(drip => drip.spot == gap)
  }

  work.run(deadline)
  expect work.wall.pane(10).dirt() == 2 and work.wall.deposits.street == 0
  expect work.marks_by_floor().map(marks => marks.0) == [0, 2, 1, 0, 0, 0, 0, 0, 0, 0]
}

test "20 units poured at a gap in the top ledge streak nine panes, and 11 reach the street" {
  var work = quiet(:friday)
  work.hang_bucket_at(work.tower.gaps[0][1])
  work.fill_bucket(20)
  work.pour()
  while not work.is_over() {
    expect work.wall.deposits.bucket == 0
    work.tick()
  }

  expect work.marks_by_floor() == [(0, 0)] + List.filled(9, (1, 1))
  expect work.wall.deposits.street == 11
}

test "pouring twice at the pavement makes one drip, and all of it reaches the street" {
  var work = quiet(:friday)
  for _ in 0..30 {
    work.crank(:both, :down)
    work.run(3)
  }

  work.fill_bucket(20)
  for _ in 0..2 { work.pour() }
  expect work.platform.mouth().row == 31
  expect work.wall.drips.map(drip => (drip.spot.row, Int(drip.load))) == [(29, 20)]
  work.run(deadline)
  expect work.score() == 70 and work.wall.deposits.street == 20
}

test "a single tower's bucket holds more than any day's, and can't be poured" {
  var work = Shift.new(7)
  work.fill_bucket(61)
  before = work
  work.pour()
  expect work == before
}

test "on Monday, drips stay where they are while a window plugs their ledge's only gap" {
  var work = Shift { ..quiet(:monday), visits: [Visit { arrives: 0, choice: :under_gap(0) }] }
  gap = Spot { column: work.tower.gaps[0][0], row: 2 }

  // Once the visitor has come, the bucket is put out of the way.
  work.tick()
  work.platform = Platform.new(20)
  for hand in [gap, tower.corner(0), tower.corner(6)] { work.wall.wipe(hand) }
  work.run(41)
  stopped = work.wall.drips.map(drip => drip.spot)
  expect stopped.size == 3 and work.tower.open_window == gap.pane_below()
  while work.tower.open_window is not none {
    expect work.wall.drips.map(drip => drip.spot) == stopped
    work.tick()
  }

  while work.wall.drips.any(drip => drip.spot.row == 2) { work.tick() }
  expect work.wall.pane(gap.pane_below() else panic("it's over glass")).runoff == 3
}

test "on Thursday, a drip halfway between a ledge's middle and right gaps takes the middle one" {
  var ties = 0
  shape = Shift.for_day(:thursday).tower
  for floor, gaps in shape.gaps {
    if (gaps[1] + gaps[2]) % 2 == 1 { continue }
    var spot = Spot { column: (gaps[1] + gaps[2]) / 2, row: floor * 3 + 2 }
    while route.next_spot(shape, spot) is some(next) and next.row == spot.row { spot = next }
    expect spot.column == gaps[1]
    ties += 1
  }

  expect ties > 0
}
