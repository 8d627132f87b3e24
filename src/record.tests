fn Record.statuses(self) -> List<Status> { Day.all.map(today => @status(today)) }

test "a day opens when the one before reaches its pass mark, and stays open" {
  var record = Record.new()
  expect record.statuses() == [Status.open, :locked, :locked, :locked, :locked]
  record.add(:monday, 39)
  expect record.statuses() == [Status.open, :locked, :locked, :locked, :locked]
  for score in [40, 25] {
    record.add(:monday, score)
    expect record.statuses() == [Status.passed, :open, :locked, :locked, :locked]
    expect record.best(:monday) == 40 and record.best(:tuesday) is none
  }
}

test "there's a total only once all five days are passed" {
  var record = Record { best_scores: [40, 50, 56, 60, 62] }
  expect record.total() is none and record.status(:friday) == :open
  record.add(:friday, 63)
  expect record.total() == 269
}

test "a first score is a new best, even 0, and a tie isn't" {
  record = Record { best_scores: [45] }
  expect record.is_beaten_by(:tuesday, 0) and record.is_beaten_by(:monday, 46)
  expect not record.is_beaten_by(:monday, 45)
}

test "a merge has the better score for each day, either way round" {
  (short, long) = (Record { best_scores: [70, 0] }, Record { best_scores: [41, 50, 0] })
  (first, second) = each((short, long), (long, short))
  var merged = copy first
  merged.merge(second)
  expect merged.best_scores == [70, 50, 0]
}
