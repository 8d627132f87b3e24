import random

test along_ledge {
  [10, 30], 10 => :down
  [10, 30], 0  => :right
  [10, 30], 19 => :left
  [10, 30], 20 => :left
  [30, 10], 20 => :left
  [10, 30], 21 => :right
  [10, 30], 42 => :left
  [], 7        => :wait
}

test "water gets off a ledge in the fewest steps" (gaps: List<Column>, start: Column) {
  shape = Tower { gaps: List.filled(tower.floors, gaps) }
  fewest = gaps.map(gap => (gap - start).abs()).min() else return
  var spot = Spot { column: start, row: 2 }
  for _ in 0..=fewest {
    expect spot.row == 2
    spot = next_spot(shape, spot) else panic("it can't reach the street yet")
  }

  expect spot.row == 3 and gaps.has(spot.column)
}

test "water from anywhere reaches the street" (seed: u32, start: Spot) {
  var rng = random.new(seed), spot = start, steps = 0
  shape = Tower.generate(edit rng, tower.single_tower_gaps)
  while next_spot(shape, spot) is some(next) {
    spot = next
    steps += 1
    expect steps < tower.height + tower.floors * tower.width
  }

  expect spot.row == tower.height - 1
}

test "an open window sends water past its gap to the next" {
  shape = Tower { gaps: List.filled(tower.floors, [8, 30]), open_window: 8 }
  expect [7, 8, 9, 30].map(column => step_from(shape, Spot { column, row: 2 }))
    == [Step.right, :right, :right, :down]
  expect step_from(shape, Spot { column: 8, row: 5 }) == :down
}
