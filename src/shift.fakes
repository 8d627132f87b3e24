// Shifts that tests start from. They're here because they set a Shift's private fields.

// A day with no gusts and no visitors.
fn quiet(today: Day) -> Shift { Shift { ..Shift.for_day(today), gusts: [], visits: [] } }

// A quiet Monday at this tick, whose only dirt is on the washer's pane, at the top left. Each ledge
// has its gap at column `gap`, and the bucket is at column 9.
pub fn last_pane(grime: Size, gap: tower.Column, now: Size) -> Shift {
  amounts = List.filled_by(tower.pane_count, id => if id == 0 { grime } else { Size(0) })
  Shift {
    ..quiet(:monday),
    tower: Tower { gaps: List.filled(tower.floors, [gap]) },
    wall: Wall.new(amounts, Day.monday.bucket_size),
    now,
  }
}

pub fn with_gust(work: Shift, starts: Size) -> Shift {
  Shift { ..work, gusts: [Gust { starts, heading: :right }] }
}

// A spotless Monday at tick 4080, whose last drip is in the bucket. Lowering the right end by a row
// rolls the bucket into a gust that makes it slop.
pub fn before_gust() -> Shift {
  var work = with_gust(last_pane(grime: 3, gap: 9, now: 4000), starts: 4100)
  work.wipe()
  for _ in 0..80 { work.tick() }
  work
}
