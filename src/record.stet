// The week's best scores, and which days they open.
import json { Json }
import ./day { Day }
import ./tower

pub type Score = Int where 0 <= it <= tower.pane_count

pub type Status = locked | open | passed

// `best_scores` starts at Monday, and has a score for each day that has been played.
pub type Record { best_scores: List<Score> }
  claim @best_scores.size <= Day.all.size
  // **No day has a score until the one before is passed.** A file that says otherwise isn't read.
  claim every at in 1..@best_scores.size { @best_scores[at - 1] >= Day.all[at - 1].pass_mark }

pub Record is Json { is_saved = true }

pub fn Record.new() -> Record { Record { best_scores: [] } }

pub fn Record.best(self, today: Day) -> Score? { @best_scores.get(Int(today)) }

pub spec fn Record.has_passed(self, today: Day) -> Bool {
  @best(today) is some(score) and score >= today.pass_mark
}

// Whether each of the other's best scores is here too, or has been beaten.
pub spec fn Record.keeps(self, other: Record) -> Bool {
  every today: Day {
    if other.best(today) is some(score) { @best(today) is some(kept) and kept >= score }
  }
}

pub fn Record.status(self, today: Day) -> Status {
  claim (result == :passed) == @has_passed(today)
  claim (result != :locked) == every earlier: Day {
    if Int(earlier) < Int(today) { @has_passed(earlier) }
  }

  if @is_passed(today) { return :passed }
  if today == :monday or @is_passed(Day.all[Int(today) - 1]) { :open } else { :locked }
}

fn Record.is_passed(self, today: Day) -> Bool {
  @best(today) is some(score) and today.is_passed_by(score)
}

// The best scores' total, once every day is passed.
pub fn Record.total(self) -> Int? {
  claim (result is not none) == every today: Day { @has_passed(today) }
  claim if result is some(points) { points == Day.all.sum(today => @best(today) else 0) }

  if @is_passed(:friday) { @best_scores.sum() } else { none }
}

// A day's first score is a new best, and a tie isn't.
pub fn Record.is_beaten_by(self, today: Day, score: Score) -> Bool {
  not (@best(today) is some(best) and best >= score)
}

pub fn Record.add(edit self, today: Day, score: Score) {
  proved require @status(today) != :locked

  claim @keeps(old self)
  claim @best(today) == max((old self).best(today) else score, score)
  claim every other: Day { other == today or @best(other) == (old self).best(other) }

  if Int(today) == @best_scores.size {
    @best_scores.push(score)
  } else if @is_beaten_by(today, score) {
    @best_scores[Int(today)] = score
  }
}

// Takes the better score for each day.
pub fn Record.merge(edit self, other: Record) {
  // **No best score goes down or gets lost,** and none is made up.
  claim @keeps(old self) and @keeps(other)
  claim every today: Day {
    @best(today) == (old self).best(today) or @best(today) == other.best(today)
  }

  days = max(@best_scores.size, other.best_scores.size)
  @best_scores =
    List.filled_by(days, at => max(@best_scores.get(at) else 0, other.best_scores.get(at) else 0))
}
