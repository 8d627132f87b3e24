test "someone comes to a window every 16 to 28 seconds, all morning" (seed: u32) {
  var rng = random.new(seed), last = 0
  for visit in plan(edit rng, tower.single_tower_gaps) {
    expect 16 * 20 <= visit.arrives - last <= 28 * 20
    last = visit.arrives
  }

  expect 0 < 240 * 20 - last <= 28 * 20
}

test "the window is on the washer's floor or under one of its gaps, but not under the lowest" {
  (floor, row) = (each(0..10), each(0..3))
  var shape = Tower { gaps: List.filled(tower.floors, [1]) }
  shape.gaps[floor] = [32, 8]
  hand = Spot { column: 20, row: floor * 3 + row }
  expect Choice.on_his_floor(6).pane(shape, hand) == floor * 7 + 6
  expect Choice.under_gap(0).pane(shape, hand) == PaneId.of(floor * 7 + 8)
  expect Choice.under_gap(1).pane(shape, hand) == PaneId.of(floor * 7 + 12)
}

test "windows open under each of a ledge's gaps, however many it has" (count: tower.GapCount) {
  var rng = random.new(1), plugged = List<Int>()
  for _ in 0..10 {
    for visit in plan(edit rng, count) {
      if visit.choice is :under_gap(from_left) { plugged.push_unique(from_left) }
    }
  }

  expect plugged.sorted() == List.filled_by(count, gap => gap)
}
