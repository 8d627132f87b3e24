// The state of the interface. This module knows nothing about the screen.
import ./day { Day }
import ./platform { Direction, Winches }
import ./shift { Shift }
import ./week { Week }

pub type Stage = board | briefing | working | paused | finished

// There's no week when single towers are played. `finished_at` is the tick at which the shift
// finished early, if it did, and `is_new_best` is about the score of a day that's over.
pub type App {
  pub readonly stage: Stage = :briefing,
  pub readonly shift: Shift,
  pub readonly week: Week? = none,
  pub readonly finished_at: Size? = none,
  pub readonly is_new_best: Bool = false,
}
  claim (@week is none) == (@shift.day is none)
  claim if @stage == :finished { @shift.is_over() }
  // The week can't be swapped for one with worse scores.
  claim every method {
    if old @week is some(before) { @week is some(after) and after.record.keeps(before.record) }
  }
  // **I can't play a day until I've passed the one before.**
  claim if @shift.day is some(today) {
    @week is some(contract) and every earlier: Day {
      if Int(earlier) < Int(today) { contract.record.has_passed(earlier) }
    }
  }
  // **Finishing early always scores 70.**
  claim if @finished_at is some(now) { now < shift.deadline and @shift.score() == 70 }

pub fn App.new(number: u32) -> App { App { shift: Shift.new(number) } }

// Monday's tower stands behind the board.
pub fn App.at_board(take contract: Week) -> App {
  App { stage: :board, shift: Shift.for_day(:monday), week: contract }
}

// Goes to this day's briefing, unless it's locked.
pub fn App.start_day(edit self, today: Day) {
  claim if old @week is some(contract) and contract.record.status(today) != :locked {
    @shift.day == today and @stage == :briefing
  } else {
    identical(self, old self)
  }

  if @week is some(contract) and contract.record.status(today) != :locked {
    self = App { shift: Shift.for_day(today), week: contract }
  }
}

pub fn App.begin_shift(edit self) {
  if @stage == :briefing { @stage = :working }
}

pub fn App.pause(edit self) {
  if @stage == :working { @stage = :paused }
}

pub fn App.resume(edit self) {
  if @stage == :paused { @stage = :working }
}

pub fn App.crank(edit self, winches: Winches, direction: Direction) {
  @shift.crank(winches, direction)
}

pub fn App.pour(edit self) { @shift.pour() }

pub fn App.wipe(edit self) {
  claim (old @shift).is_over() or @has_gone_on_from(shift_after_wipe(old @shift))
  claim (old @shift).is_over() or @has_result_if_over()

  if @shift.is_over() { return }
  @shift.wipe()
  @end_if_done()
}

pub fn App.tick(edit self) {
  claim (old @shift).is_over() or @has_gone_on_from(shift_after_tick(old @shift))
  claim (old @shift).is_over() or @has_result_if_over()

  if @shift.is_over() { return }
  @shift.tick()
  @end_if_done()
}

// Lets the rest of the morning go by with no more work.
pub fn App.skip_to_nine(edit self) {
  claim @shift.is_over()
  claim @finished_at == old @finished_at
  claim (old @shift).is_over() or @has_result_if_over()

  if @shift.is_over() { return }
  @shift = @shift.at_nine()
  @close_if_over()
}

fn App.end_if_done(edit self) {
  claim if old @finished_at is none { @has_gone_on_from(old @shift) }
  claim @has_result_if_over()

  @finish_early_if_spotless()
  @close_if_over()
}

// Only panes that are clean at nine score, so the shift goes on while runoff could still spoil one.
fn App.finish_early_if_spotless(edit self) {
  if @shift.is_over() or not @shift.wall.is_spotless() { return }
  ending = @shift.at_nine()
  if not ending.wall.is_spotless() { return }
  @finished_at = @shift.now
  @shift = ending
}

// Brings up the result, and records a day's score. A second call would make that a tie with itself.
fn App.close_if_over(edit self) {
  claim @has_result_if_over()

  score = @shift.score() else return
  @stage = :finished
  if @shift.day is some(today) and edit @week is some(contract) {
    @is_new_best = contract.finish(today, score)
  }
}

// Goes back to the briefing for the same day or tower.
pub fn App.start_again(edit self) {
  if @shift.day is some(today) { @start_day(today) } else { self = App.new(@shift.number) }
}

// A day is followed by the board, and a single tower by the next, or the last by the first.
pub fn App.move_on(edit self) {
  self = if @week is some(contract) { App.at_board(contract) } else { App.new(@shift.number +% 1) }
}

pub fn App.retry_save(edit self) {
  if edit @week is some(contract) { contract.retry_save() }
}

// The rest of this file is only for the claims above.

spec fn shift_after_wipe(before: Shift) -> Shift {
  var after = copy before
  after.wipe()
  after
}

spec fn shift_after_tick(before: Shift) -> Shift {
  var after = copy before
  after.tick()
  after
}

// **A shift never ends by itself before nine while any pane is dirty.** It's left as `work` is,
// unless that's spotless and will stay so.
spec fn App.has_gone_on_from(self, work: Shift) -> Bool {
  if not work.is_over() and work.wall.is_spotless() and work.at_nine().score() == 70 {
    @finished_at == work.now and identical(@shift, work.at_nine())
  } else {
    @finished_at is none and identical(@shift, work)
  }
}

// Once there's a score, the result is up, and a day's record is at least as good as that score.
spec fn App.has_result_if_over(self) -> Bool {
  score = @shift.score() else return true
  @stage == :finished
    and if @shift.day is some(today) {
      @week is some(contract) and contract.record.best(today) is some(best) and best >= score
    } else {
      true
    }
}
