fn Shift.run(edit self, ticks: Int) {
  for _ in 0..ticks { @tick() }
}

test "there's no score until the deadline, four minutes in" {
  var work = Shift.new(1)
  work.run(4 * 60 * 20 - 1)
  expect work.score() is none
  work.tick()
  expect work.score() == 0
}

test "a tower's number decides its gaps and its dirt" {
  expect Shift.new(1).tower == Shift.new(1).tower and Shift.new(1).wall == Shift.new(1).wall
  expect Shift.new(1).tower != Shift.new(2).tower and Shift.new(1).wall != Shift.new(2).wall
}

test "a wipe during a stroke is made when the stroke ends, and only one is kept" {
  var work = Shift { ..Shift.new(1), wall: Wall.new(List.filled(tower.pane_count, Size(12))) }
  for _ in 0..3 { work.wipe() }
  work.run(ticks_per_wipe - 1)
  expect work.wall.pane(0).dirt() == 9
  work.tick()
  expect work.wall.pane(0).dirt() == 6
  work.run(100)
  expect work.wall.pane(0).dirt() == 6
}

test "a clean pane that runoff spoils before the deadline doesn't score" {
  grime = List.filled_by(tower.pane_count, id => Size(if id == 0 { 2 } else { 0 }))
  shape = Tower { gaps: List.filled(tower.floors, [3]) }
  var early = Shift { ..Shift.new(1), tower: shape, wall: Wall.new(grime), gusts: [] }
  var late = copy early
  early.wipe()
  early.run(deadline)
  expect early.score() == 68

  // This drip is still on the ledge when the offices open.
  late.run(deadline - 1)
  late.wipe()
  late.run(1000)
  expect late.score() == 70
}

test "a gust from behind makes a rolling bucket slop" {
  (starts, in_bucket) = each((1000, 3), (100, 0))
  var work = Shift {
    ..Shift.new(1),
    tower: Tower { gaps: List.filled(tower.floors, [9]) },
    wall: Wall.new(List.filled(tower.pane_count, Size(3))),
    gusts: [Gust { starts, heading: :right }],
  }

  work.wipe()
  work.run(80)
  expect work.wall.deposits.bucket == 3
  work.crank(:right, :down)
  work.run(80)
  expect work.wall.deposits.bucket == in_bucket
}

test "a window can't be wiped during the seven seconds that it's open" {
  var work = Shift { ..Shift.new(1), visits: [Visit { arrives: 0, choice: :on_his_floor(0) }] }
  dirt = work.wall.pane(0).dirt()
  work.run(40)
  expect work.visitor?.pane == 0 and work.tower.open_window is none
  for _ in 0..140 {
    work.tick()
    work.wipe()
    expect work.tower.open_window == 0 and work.wall.pane(0).dirt() == dirt
  }

  work.tick()
  work.wipe()
  expect work.visitor is none and work.wall.pane(0).dirt() < dirt
}

test "a window that opens under a gap sends the runoff to the other one" {
  var work = Shift {
    ..Shift.new(1),
    tower: Tower { gaps: List.filled(tower.floors, [3, 15]) },
    wall: Wall.new(List.filled_by(tower.pane_count, id => Size(if id == 0 { 1 } else { 0 }))),
    visits: [Visit { arrives: 0, choice: :under_left_gap }],
  }

  work.run(41)
  work.wipe()
  work.run(200)
  expect work.wall.pane(7).is_clean() and work.wall.pane(9).dirt() == 1
}

type Move = crank(Winches, Direction) | wipe | wait(u8)

test "whatever the player does, the three amounts add up to the dirt at dawn" (
  number: u32,
  moves: List<Move>,
) {
  var work = Shift.new(number)
  at_dawn = work.wall.on_glass()
  for move in moves {
    match move {
      :crank(winches, direction) => work.crank(winches, direction)
      :wipe => work.wipe()
      :wait(ticks) => work.run(ticks)
    }

    expect work.wall.on_glass() + work.wall.deposits.bucket + work.wall.deposits.street == at_dawn
  }
}

test "a slop lands at the bucket's stop, on the ledge that's in its reach" {
  // The left end's row, and the ledge's. The right end is three rows lower.
  (row, ledge) = each((2, 5), (12, 14), (13, 17), (14, 17), (27, 29))
  var work = Shift {
    ..Shift.new(1),
    tower: Tower { gaps: List.filled(tower.floors, [9]) },
    wall: Wall.new(List.filled(tower.pane_count, Size(3))),
  }

  work.wipe()
  work.run(80)
  work.platform = Platform.new(row)
  for _ in 0..3 { work.crank(:right, :down) }
  while work.wall.drips.is_empty() and not work.is_over() { work.tick() }
  expect work.wall.drips.map(drip => (drip.spot, drip.load))
    == [(Spot { column: 39, row: ledge }, 3)]
  expect work.platform.hand().column < 30
}
