// A tower whose ledges all have their gaps at the same columns.
fn with_gaps(take gaps: List<tower.Column>) -> Tower {
  Tower { gaps: List.filled(tower.floors, gaps) }
}

// A wall that's clean, apart from one pane.
fn dirty_at(id: PaneId, grime: Size) -> Wall {
  Wall.new(List.filled_by(tower.pane_count, each => if each == id { grime } else { Size(0) }))
}

const out_of_the_way = Mouth { column: 39, row: 2 }

fn Wall.run(edit self, shape: Tower, ticks: Int = 3000, mouth: Mouth = out_of_the_way) {
  for _ in 0..ticks { @tick(shape, mouth) }
}

// Each pane that has dirt, and how much.
fn Wall.dirty(self) -> List<(Int, Int)> {
  var found = List<(Int, Int)>()
  for id, glass in @deposits.panes {
    if not glass.is_clean() { found.push((id, glass.dirt())) }
  }

  found
}

const first_pane = Spot { column: 3, row: 1 }

test "a wipe puts up to three units on the ledge below" {
  var wall = dirty_at(0, 5)
  for _ in 0..3 { wall.wipe(first_pane) }
  ledge = Spot { column: 3, row: 2 }
  expect wall.drips == [Drip { spot: ledge, load: 3 }, Drip { spot: ledge, load: 2 }]
  expect wall.dirty() == [] and wall.on_glass() == 5
}

test "a drip leaves a unit on each pane under the gaps, until it runs out" {
  var wall = dirty_at(0, 3)
  wall.wipe(first_pane)
  wall.run(with_gaps([8, 30]))
  expect wall.dirty() == [(8, 1), (15, 1), (22, 1)] and wall.drips.is_empty()
  expect wall.pane(15).streaks == [false, true, false, false, false]
}

test "a drip zigzags where the gaps don't line up" {
  var wall = dirty_at(0, 3), shape = with_gaps([8])
  shape.gaps[1] = [40]
  wall.wipe(first_pane)
  wall.run(shape)
  expect wall.dirty() == [(8, 1), (20, 1), (22, 1)]
}

test "a drip that runs down an upright crosses no pane" {
  var wall = dirty_at(0, 3)
  wall.wipe(first_pane)
  wall.run(with_gaps([6]))
  expect wall.dirty() == [] and wall.deposits.street == 3 and wall.on_glass() == 0
}

test "what's left at the bottom lands on the street" {
  var wall = dirty_at(56, 3)
  wall.wipe(tower.corner(56))
  wall.run(with_gaps([3]))
  expect wall.dirty() == [(63, 1)] and wall.deposits.street == 2
}

test "a drip with no way down waits" {
  var wall = dirty_at(0, 3)
  wall.wipe(first_pane)
  wall.run(with_gaps([]))
  expect wall.drips.map(drip => drip.spot) == [Spot { column: 3, row: 2 }]
}

test "wiping a pane while a drip is on it pushes the drip to the ledge" {
  var wall = dirty_at(0, 3)
  wall.wipe(first_pane)
  wall.run(with_gaps([3]), ticks: 70)
  expect wall.drips[0].spot.pane() == 7
  wall.wipe(tower.corner(7))
  expect wall.dirty() == []
    and wall.drips.map(drip => (drip.spot.row, Int(drip.load))) == [(5, 2), (5, 1)]
}

// The wall after a drip of three units has run from the first pane, through gaps at column 8.
fn after_passing(column: tower.Column, row: Int) -> Wall {
  var wall = dirty_at(0, 3)
  wall.wipe(first_pane)
  wall.run(with_gaps([8]), mouth: Mouth { column, row })
  wall
}

test "a bucket under the gap catches the whole drip, and the pane below stays clean" {
  wall = after_passing(each(6, 8, 10), each(2, 3, 4))
  expect wall.deposits.bucket == 3 and wall.dirty() == []
}

test "a bucket that's too far to one side catches nothing, even as the drip creeps past" {
  wall = after_passing(each(5, 11), 3)
  expect wall.deposits.bucket == 0 and wall.dirty().size == 3
}

test "a bucket that's a floor too low catches only what's left" {
  wall = after_passing(8, 6)
  expect wall.deposits.bucket == 2 and wall.dirty() == [(8, 1)]
}

test "what slops out of the bucket is a drip again" {
  var wall = after_passing(8, 3)
  for _ in 0..2 { wall.slop(Spot { column: 39, row: 3 }) }
  expect wall.deposits.bucket == 0
  expect wall.drips == [Drip { spot: Spot { column: 39, row: 5 }, load: 3 }]
}

// A clean wall with one drip on it, which has just got to this spot.
fn with_drip(spot: Spot, load: Load) -> Wall {
  Wall { ..dirty_at(0, 0), drips: [Drip { spot, load }], dirt_at_dawn: load }
}

test "the bucket reaches two columns each way and two rows up, but not along a ledge" {
  (shape, load) = (with_gaps([8, 30]), each(1, 6))
  var caught = List<(Int, Int)>()
  for row in 0..tower.height {
    for column in 0..tower.width {
      var wall = with_drip(Spot { column, row }, load)
      wall.tick(shape, Mouth { column: 7, row: 6 })
      if wall.deposits.bucket == load { caught.push((column, row)) }
    }
  }

  // Row 5 is a ledge, and column 6 an upright.
  expect caught.filter(spot => spot.1 == 5) == [(8, 5)]
  for row in [4, 6] {
    expect caught.filter(spot => spot.1 == row).map(spot => spot.0) == [5, 6, 7, 8, 9]
  }

  expect caught.size == 11
}

// Each spot that a lone drip is at, with the ticks that it spends there.
fn Wall.follow(edit self, shape: Tower) -> List<(Int, Int, Int)> {
  var trail = List<Spot>()
  while @drips is [drip] and trail.size < 3000 {
    expect @deposits.street == 0
    trail.push(drip.spot)
    @tick(shape, out_of_the_way)
  }

  trail.chunks_by(spot => spot).map(stay => (stay[0].column, stay[0].row, stay.size))
}

test "a drip creeps two columns a second, and hangs at a gap for three and a half" {
  var wall = with_drip(Spot { column: 10, row: 26 }, each(2, 3, 4, 6))
  expect wall.follow(with_gaps([8]))
    == [(10, 26, 10), (9, 26, 10), (8, 26, 70), (8, 27, 6), (8, 28, 6), (8, 29, 70)]
}

test "a large drip misses no row and no pane on its way to the street" {
  var wall = with_drip(Spot { column: 8, row: 14 }, 6)
  expect wall.follow(with_gaps([8])).map(stay => stay.1) == List.filled_by(16, at => 14 + at)
  expect wall.dirty() == [(36, 1), (43, 1), (50, 1), (57, 1), (64, 1)]
  expect wall.deposits.street == 1
}

test "drips that run onto a pane together each leave a unit, and a streak under their gap" {
  drips = [8, 11, 8].map(column => Drip { spot: Spot { column, row: 2 }, load: 6 })
  var wall = Wall { ..dirty_at(8, 2), drips, dirt_at_dawn: 20 }
  wall.run(with_gaps([8, 11]), ticks: 70)
  expect wall.pane(8).grime == 2 and wall.pane(8).runoff == 3
  expect wall.pane(8).streaks == [false, true, false, false, true]
}

test "a wipe leaves alone the drips on other panes, on uprights and on ledges" {
  places = [(8, 3), (11, 4), (14, 3), (8, 6), (6, 3), (12, 4), (8, 2), (8, 5)]
  drips = places.map(((column, row)) => Drip { spot: Spot { column, row }, load: 2, age: 4 })
  var wall = Wall { ..dirty_at(8, 1), drips, dirt_at_dawn: 17 }
  wall.wipe(tower.corner(8))
  expect wall.drips[..2].map(drip => (drip.spot.column, drip.spot.row)) == [(8, 5), (11, 5)]
  expect wall.drips[2..8] == drips[2..]
}

test "a slop is at most six units" {
  clean = dirty_at(0, 0)
  var wall = Wall { deposits: Deposits { ..clean.deposits, bucket: 13 }, dirt_at_dawn: 13 }
  for _ in 0..4 { wall.slop(first_pane) }
  expect wall.drips.map(drip => Int(drip.load)) == [6, 6, 1]
}

// A clean wall with these drips on it, and a bucket that holds `bucket` units out of `size`.
fn with_bucket(bucket: Size, size: Size?, take drips: List<Drip> = []) -> Wall {
  deposits = Deposits { ..dirty_at(0, 0).deposits, bucket }
  Wall { deposits, drips, dirt_at_dawn: bucket + drips.sum(drip => drip.load), bucket_size: size }
}

const top_gap = Spot { column: 8, row: 2 }
const under_top_gap = Mouth { column: 8, row: 3 }

test "the bucket takes as much as fits, oldest first, and the rest goes on waiting" {
  (bucket, loads_left) = each((15, [0, 0]), (16, [0, 1]), (17, [0, 2]), (18, [1, 2]), (20, [3, 2]))

  // The older drip got to the gap later, so its wait there is the shorter.
  drips = [Drip { spot: top_gap, load: 3, age: 5 }, Drip { spot: top_gap, load: 2, age: 40 }]
  var wall = with_bucket(bucket, 20, drips)
  wall.tick(with_gaps([8]), under_top_gap)
  expect wall.deposits.bucket == 20 and wall.is_bucket_full()
  expect wall.drips.map(drip => (Int(drip.load), Int(drip.age)))
    == [(loads_left[0], 6), (loads_left[1], 41)].filter(left => left.0 > 0)
  expect wall.drips.all(drip => drip.spot == top_gap)
}

test "what doesn't fit of a drip that's due to fall, falls in that same tick" {
  var wall = with_bucket(19, 20, [Drip { spot: top_gap, load: 3, age: 69 }])
  wall.tick(with_gaps([8]), under_top_gap)
  expect wall.deposits.bucket == 20 and wall.dirty() == [(8, 1)]
  expect wall.drips == [Drip { spot: Spot { column: 8, row: 3 }, load: 1 }]
}

test "a bucket that has no size never fills" {
  var wall = with_bucket(200, none, [Drip { spot: top_gap, load: 3 }])
  wall.tick(with_gaps([8]), under_top_gap)
  expect wall.deposits.bucket == 203 and not wall.is_bucket_full()
}

test "pouring makes one drip of all that's in the bucket, and none of an empty one" {
  var wall = with_bucket(13, 20)
  for _ in 0..2 { wall.pour(first_pane) }
  expect wall.deposits.bucket == 0
  expect wall.drips == [Drip { spot: first_pane.on_ledge(), load: 13, is_poured: true }]
}

test "a poured drip gets past a bucket that follows it all the way down" {
  var wall = with_bucket(20, 20)
  wall.pour(Spot { column: 10, row: 2 })
  while wall.drips is [drip] {
    wall.tick(with_gaps([8]), Mouth { column: 8, row: drip.spot.row + 1 })
    expect wall.deposits.bucket == 0
  }

  expect wall.dirty().size == 9 and wall.deposits.street == 11
}

test "a poured drip that a wipe pushes still isn't caught, but the runoff that it left is" {
  var wall = with_bucket(20, 20)
  wall.pour(top_gap)
  wall.run(with_gaps([8]), ticks: 70)
  wall.wipe(Spot { column: 8, row: 4 })
  wall.tick(with_gaps([8]), Mouth { column: 8, row: 6 })
  expect wall.deposits.bucket == 1
  expect wall.drips
    == [Drip { spot: Spot { column: 8, row: 5 }, load: 19, age: 1, is_poured: true }]
}

test "a slop from a full bucket is an ordinary drip, which it can catch again" {
  var wall = with_bucket(20, 20)
  wall.slop(top_gap)
  expect wall.deposits.bucket == 14
  wall.tick(with_gaps([8]), under_top_gap)
  expect wall.deposits.bucket == 20 and wall.drips.is_empty()
}
