test "each pane is a block of five spots by two" {
  for pane in 0..pane_count {
    var spots = List<Spot>()
    for row in 0..height {
      for column in 0..width {
        spot = Spot { column, row }
        if spot.pane() == some(pane) { spots.push(spot) }
      }
    }

    first = corner(pane)
    expect spots.map(spot => spot.lane()) == [0, 1, 2, 3, 4, 0, 1, 2, 3, 4]
    expect spots[0] == first and spots[9] == Spot { column: first.column + 4, row: first.row + 1 }
  }
}

test "every ledge has a gap in each half, over glass and away from the ends" (seed: u32) {
  var rng = random.new(seed)
  for gaps in Tower.generate(edit rng, single_tower_gaps).gaps {
    expect gaps.size == 2 and gaps[0] < width / 2 < gaps[1]
    expect gaps.all(gap => 6 < gap < 36 and gap % 6 != 0)
  }
}

test "a ledge has as many gaps as were asked for, over glass and each in an inner bay of its own" (
  seed: u32,
  count: GapCount,
) {
  var rng = random.new(seed)
  for gaps in Tower.generate(edit rng, count).gaps {
    expect gaps.size == count and Set.of(gaps.map(gap => gap / 6)).size == count
    expect gaps.all(gap => 6 < gap < 36 and gap % 6 != 0)
  }
}
