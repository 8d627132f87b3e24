import io
import system { FakeDisk }
import ./record { Record, Status }
import ./scripted

with Fs, Disk, FileInfo, FileControl = FakeDisk.new()

fn App.record(self) -> Record { @week?.record else panic("it's a week") }

fn App.statuses(self) -> List<Status> { Day.all.map(today => @record().status(today)) }

// What a day's result says about its score.
data Outcome { is_new_best: Bool, why_not_saved: Text? = none }

fn App.outcome(self) -> Outcome {
  Outcome { is_new_best: @is_new_best, why_not_saved: @week?.why_not_saved }
}

// Plays a day to this score, and goes back to the board.
fn App.finish(edit self, today: Day, score: Int) -> Outcome {
  @start_day(today)
  scripted.work_up_to(edit self, score)
  @skip_to_nine()
  expect @shift.day == today and @shift.score() == score
  outcome = @outcome()
  @move_on()
  outcome
}

test "Monday is passed with 40 and not 39, and a worse, restarted or unfinished try changes nothing" {
  var game = load_week()
  expect game.finish(:monday, 39).is_new_best
  game.start_day(:tuesday)
  expect game.stage == :board
  expect game.finish(:monday, 40).is_new_best and game.record().status(:tuesday) == :open
  expect not game.finish(:monday, 25).is_new_best
  game.start_day(:monday)
  for _ in 0..2 {
    game.start_again()
    expect game.shift == Shift.for_day(:monday)
    scripted.work_up_to(edit game, 45)
    game.pause()
  }

  expect load_week().statuses() == [Status.passed, :open, :locked, :locked, :locked]
  expect load_week().record().best(:monday) == 40
}

test "a score is saved in the tick that reaches nine" {
  var game = load_week()
  game.start_day(:monday)
  for _ in 1..shift.deadline { game.tick() }
  expect Fs.files.is_empty()
  game.tick()
  expect load_week().record().best(:monday) == 0
  game.tick()
  expect game.outcome() == Outcome { is_new_best: true }
}

test "with two games open, 45 doesn't replace the other's 55, and isn't a new best" {
  var first = load_week(), second = load_week()
  expect first.finish(:monday, 55).is_new_best
  expect not second.finish(:monday, 45).is_new_best
  expect load_week().record().best(:monday) == 55 and second.record().best(:monday) == 55
}

test "a score that can't be saved still opens the next day, and goes into the next save" {
  var game = load_week()
  Fs.free_bytes = 0
  expect game.finish(:monday, 40)
    == Outcome { is_new_best: true, why_not_saved: "the disk is full" }
  expect load_week().record() == Record.new()
  Fs.free_bytes = 1000
  expect game.finish(:tuesday, 1) == Outcome { is_new_best: true }
  expect load_week().record().best(:monday) == 40 and load_week().record().best(:tuesday) == 1
}

test "a record that's damaged while the game is open is left alone" {
  var game = load_week()
  io.save("week.json", "hello")
  expect game.finish(:monday, 1).why_not_saved == "the record is damaged"
  expect io.read_text("week.json") == "hello"
}

fn App.wait(edit self, ticks: Int) {
  for _ in 0..ticks { @tick() }
}

test "the last wipe ends the shift and saves 70, if the bucket will catch its drip" {
  var game = working_on(shift.last_pane(grime: 3, gap: 9, now: 4000))
  game.wipe()
  expect game.stage == :finished and game.finished_at == 4000 and game.shift.score() == 70
  expect game.shift.wall.deposits.bucket == 3 and load_week().record().best(:monday) == 70

  // It isn't recorded again, which would make it a tie.
  game.wipe()
  game.tick()
  game.skip_to_nine()
  expect game.finished_at == 4000 and game.outcome() == Outcome { is_new_best: true }
}

test "a wipe that was waiting finishes early too, unless it's made in the tick that reaches nine" {
  (now, finished_at) = each((4000, some(Size(4010))), (4789, Size(4799)), (4790, none))
  var game = working_on(shift.last_pane(grime: 4, gap: 9, now: now))
  for _ in 0..2 { game.wipe() }
  game.wait(9)
  expect game.stage == :working and Fs.files.is_empty()
  game.tick()
  expect game.finished_at == finished_at and load_week().record().best(:monday) == 70
}

test "a shift that's skipped didn't finish early, even if a waiting wipe cleans the last pane" {
  var game = working_on(shift.last_pane(grime: 4, gap: 9, now: 4000))
  for _ in 0..2 { game.wipe() }
  game.skip_to_nine()
  expect game.shift.score() == 70 and game.finished_at is none
}

test "a spotless tower that a drip will spoil runs to nine, and the spoiled panes don't score" {
  var game = working_on(shift.last_pane(grime: 3, gap: 15, now: 4000))
  game.wipe()
  expect game.shift.wall.clean_panes() == 70
  game.wait(799)
  expect game.stage == :working and Fs.files.is_empty()
  game.tick()
  expect game.shift.score() == 67 and game.finished_at is none
}

test "that shift ends as soon as the bucket is set to catch the drip" {
  var game = working_on(shift.last_pane(grime: 3, gap: 15, now: 4000))
  game.wipe()
  game.crank(:right, :down)
  game.wait(15)
  expect game.stage == :working
  game.crank(:right, :up)
  game.tick()
  expect game.finished_at == 4016 and game.shift.score() == 70
}

test "a drip that won't reach a pane by nine doesn't keep him at work" {
  var game = working_on(shift.last_pane(grime: 3, gap: 15, now: 4700))
  game.wipe()
  expect game.finished_at == 4700 and game.shift.score() == 70 and game.shift.wall.on_glass() == 3
}

test "a slop that a gust will cause keeps him at work until he levels the deck" {
  var game = working_on(shift.before_gust())
  game.crank(:right, :down)
  game.tick()
  expect game.shift.wall.on_glass() == 0 and game.stage == :working
  game.crank(:right, :up)
  game.tick()
  expect game.finished_at == 4082 and game.shift.score() == 70
}

test "finishing early ends just as waiting for nine would" {
  var game = App.new(u32(each(0, 7, 14)))
  while game.shift.wall.clean_panes() < 69 { scripted.take_turn(edit game) }
  var waited = copy game.shift
  while not game.shift.is_over() {
    scripted.carry_out(edit waited, scripted.next_order(waited))
    scripted.take_turn(edit game)
  }

  while not waited.is_over() { waited.tick() }
  expect game.finished_at is not none and game.shift == waited
}
