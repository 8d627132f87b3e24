fn Platform.run(edit self, ticks: Int) {
  for _ in 0..ticks { _ = @tick() }
}

fn Platform.end_rows(self) -> (Int, Int) { (@deck_at(0).0, @deck_at(tower.width - 1).0) }

// A platform whose right end has been lowered by this many rows, a second ago.
fn tilted(rows: Int) -> Platform {
  var platform = Platform.new(5)
  for _ in 0..rows { platform.crank(:right, :down) }
  platform.run(20)
  platform
}

test "each winch moves its own end by a row" {
  var platform = Platform.new(5)
  platform.crank(:left, :up)
  platform.run(20)
  expect platform.end_rows() == (4, 5)
  platform.crank(:right, :down)
  platform.run(20)
  expect platform.end_rows() == (4, 6)
  platform.crank(:both, :down)
  platform.run(20)
  expect platform.end_rows() == (5, 7)
}

test "a winch stops at a tilt of three rows, and the other can catch up" {
  var platform = tilted(3)
  platform.crank(:right, :down)
  platform.run(20)
  expect platform.end_rows() == (5, 8)
  platform.crank(:left, :down)
  platform.run(20)
  expect platform.end_rows() == (6, 8)
}

test "the platform stops at the roof and at the street, and keeps its tilt" {
  var platform = tilted(1)
  for (direction, ends) in [(Direction.up, (1, 2)), (Direction.down, (29, 30))] {
    for _ in 0..200 {
      platform.crank(:both, direction)
      _ = platform.tick()
    }

    expect platform.end_rows() == ends
  }
}

test "a key that's held down doesn't store up orders" {
  var platform = Platform.new(5)
  for _ in 0..50 { platform.crank(:both, :down) }
  platform.run(200)
  expect platform.end_rows() == (8, 8)
}

test "one row of tilt rolls the bucket, and two slide the washer too" {
  start = Platform.new(5)
  expect tilted(0).washer == start.washer and tilted(0).bucket == start.bucket
  expect tilted(1).washer == start.washer and tilted(1).bucket.position > start.bucket.position
  expect start.washer.position < tilted(2).washer.position < tilted(3).washer.position
}

test "both slide downhill to the stop at either end" {
  var platform = tilted(2)
  platform.run(200)
  expect platform.washer.column() == 39 and platform.bucket.column() == 39
  for _ in 0..2 {
    platform.crank(:left, :down)
    platform.crank(:right, :up)
  }

  platform.run(200)
  expect platform.washer.column() == 3 and platform.bucket.column() == 3
}

test "leveling the deck stops the slide within two columns" {
  var platform = tilted(2)
  column = platform.washer.column()
  for _ in 0..2 { platform.crank(:right, :up) }
  platform.run(100)
  expect platform.washer.speed == 0 and platform.bucket.speed == 0
  expect platform.washer.column() - column <= 2
}

test "the bucket slams into its stop once on a slope of three rows, and not on a gentler one" {
  rows = each(1, 2, 3)
  var platform = tilted(rows), slams = 0
  for _ in 0..200 {
    if platform.tick() { slams += 1 }
  }

  expect platform.bucket.column() == 39 and slams == if rows == 3 { 1 } else { 0 }
}

test "a gust slides the washer on a level deck, and leaning into it holds him still" {
  (tilt, speed) = each((0, -6), (2, 0))
  var platform = tilted(3)
  platform.run(40)
  for _ in tilt..3 { platform.crank(:right, :up) }
  for _ in 0..30 { _ = platform.tick(push: -2) }
  expect platform.washer.speed == speed
}

test "an open window stops the washer on its floor, but not the bucket" {
  (window, column) = each((11, 23), (18, 39), (4, 39))
  var platform = tilted(2)
  platform.crank(:both, :up)
  for _ in 0..200 { _ = platform.tick(open_window: window) }
  expect platform.washer.column() == column and platform.bucket.column() == 39
}

test "on a tilt of two rows, the washer reaches every pane of any floor in one slide" {
  floor = each(0..tower.floors)
  var platform = Platform.new(floor * tower.floor_height + tower.pane_height), reached = List<Int>()
  platform.crank(:left, :up)
  platform.crank(:right, :down)
  for _ in 0..200 {
    _ = platform.tick()
    reached.push_unique(platform.hand().nearest_pane() else panic("he's past the last pane"))
  }

  expect reached == List.filled_by(tower.bays, bay => floor * tower.bays + bay)
}

test "an open window stops the washer from the right too, and the bucket slams at the left" {
  var platform = tilted(2), slams = 0
  platform.run(200)
  for _ in 0..3 { platform.crank(:right, :up) }
  platform.run(9)
  platform.crank(:left, :down)
  platform.crank(:right, :up)
  for _ in 0..200 {
    if platform.tick(open_window: 10) { slams += 1 }
  }

  expect platform.washer.column() == 24 and platform.bucket.column() == 3 and slams == 1
}

test "the washer can be lowered to an open window, and can slide away from it" {
  var platform = Platform.new(2)
  for _ in 0..3 { platform.crank(:both, :down) }
  for _ in 0..20 { _ = platform.tick(open_window: 7) }
  expect platform.hand().nearest_pane() == 7
  for _ in 0..2 { platform.crank(:right, :down) }
  for _ in 0..200 { _ = platform.tick(open_window: 7) }
  expect platform.washer.column() == 39
}

// Each spot that the washer's hand gets to, as he slides down a deck from its high end.
fn slide(high_row: Row, tilt: Int, open_window: tower.PaneId?) -> List<Spot> {
  high = Winch { depth: high_row * steps_per_row, goal: high_row * steps_per_row }
  low = Winch {
    depth: high.depth + tilt.abs() * steps_per_row,
    goal: high.goal + tilt.abs() * steps_per_row,
  }

  (left, right) = if tilt > 0 { (high, low) } else { (low, high) }
  start = Slider { position: if tilt > 0 { left_stop } else { right_stop } }
  var platform = Platform { left, right, washer: start, bucket: start }
  var trail: List<Spot> = [platform.hand()]
  for _ in 0..150 {
    _ = platform.tick(open_window: open_window)
    trail.push_unique(platform.hand())
  }

  trail
}

test "on any slope, an open window stops the washer just short of it, and only if it's in his way" {
  (high_row, tilt) = (Row(each(4, 5, 6)), each(-3, -2, 2, 3))
  free = slide(high_row, tilt, none)
  expect free.size == 37
  for window in 0..4 * tower.bays {
    // He can leave a window that he starts at.
    reached = free.find_where(spot => spot.nearest_pane() == some(window)) else 0
    expect slide(high_row, tilt, window) == if reached == 0 { free } else { free[..reached] }
  }
}
