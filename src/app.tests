import io
import system { FakeDisk }
import ./record { Record, Status }
import ./record_file { RecordFile }
import ./scripted
import ./week { Outcome }

with Fs, Disk, FileInfo, FileControl = FakeDisk.new()

fn open_game() -> App { App.at_board(Week.open(RecordFile.at("week.json"))) }

fn App.record(self) -> Record { @week?.record else panic("it's a week") }

fn App.statuses(self) -> List<Status> { Day.all.map(today => @record().status(today)) }

// Plays a day to this score, and goes back to the board.
fn App.finish(edit self, today: Day, score: Int) -> Outcome {
  @start_day(today)
  scripted.work_up_to(edit self, score)
  @knock_off()
  expect @shift.day == today and @shift.score() == score
  outcome = @week?.outcome else panic("the day is over")
  @move_on()
  outcome
}

test "Monday is passed with 40 and not 39, and a worse, restarted or unfinished try changes nothing" {
  var game = open_game()
  expect game.finish(:monday, 39).is_new_best
  game.start_day(:tuesday)
  expect game.stage() == :board
  expect game.finish(:monday, 40).is_new_best and game.record().status(:tuesday) == :open
  expect not game.finish(:monday, 25).is_new_best
  game.start_day(:monday)
  for _ in 0..2 {
    game.retry()
    expect game.shift == Shift.for_day(:monday)
    scripted.work_up_to(edit game, 45)
    game.pause()
  }

  expect open_game().statuses() == [Status.passed, :open, :locked, :locked, :locked]
  expect open_game().record().best(:monday) == 40
}

test "a score is saved in the tick that reaches nine" {
  var game = open_game()
  game.start_day(:monday)
  for _ in 1..shift.deadline { game.tick() }
  expect Fs.files.is_empty()
  game.tick()
  expect open_game().record().best(:monday) == 0
  game.tick()
  expect game.week?.outcome == Outcome { is_new_best: true }
}

test "with two games open, 45 doesn't replace the other's 55, and isn't a new best" {
  var first = open_game(), second = open_game()
  expect first.finish(:monday, 55).is_new_best
  expect not second.finish(:monday, 45).is_new_best
  expect open_game().record().best(:monday) == 55 and second.record().best(:monday) == 55
}

test "a score that can't be saved still opens the next day, and goes into the next save" {
  var game = open_game()
  Fs.free_bytes = 0
  expect game.finish(:monday, 40)
    == Outcome { is_new_best: true, why_not_saved: "the disk is full" }
  expect open_game().record() == Record.new()
  Fs.free_bytes = 1000
  expect game.finish(:tuesday, 1) == Outcome { is_new_best: true }
  expect open_game().record().best(:monday) == 40 and open_game().record().best(:tuesday) == 1
}

test "a record that's damaged while the game is open is left alone" {
  var game = open_game()
  io.save("week.json", "hello")
  expect game.finish(:monday, 1).why_not_saved == "the record is damaged"
  expect io.read_text("week.json") == "hello"
}
