// Scripted players work whole shifts, to check that the game can be won, and that the bucket and
// pouring it are worth the trouble.
import ./day { Day }
import ./scripted { Habits }
import ./shift { Shift }

fn score(take work: Shift, habits: Habits) -> Int {
  while not work.is_over() {
    scripted.carry_out(edit work, scripted.next_order(work, habits))
  }

  work.score() else panic("it's over")
}

fn scores(uses_bucket: Bool) -> List<Int> {
  List.filled_by(8, number => score(Shift.new(u32(number)), Habits { uses_bucket }))
}

test "minding the bucket can win outright, and ignoring it can't" {
  (careful, careless) = (scores(true), scores(false))
  expect careful.has(70) and not careless.has(70)
  expect careful.sum() >= careless.sum() + 7 * careful.size
}

test "every day can be passed at four keys a second" {
  today = each(Day.all)
  expect shift.ticks_per_second / scripted.ticks_per_key == 4
  expect today.is_passed_by(score(Shift.for_day(today), Habits {}))
}

test "the same player fails Thursday and Friday if he doesn't pour" {
  today = each(Day.thursday, Day.friday)
  habits = Habits { uses_bucket: each(true, false), pours: false }
  expect not today.is_passed_by(score(Shift.for_day(today), habits))
}
