// The week that one game is playing: its record, and where that's saved.
import io
import ./day { Day }
import ./record { Record, Score }
import ./record_file { RecordFile }

// What's said beside a day's final picture.
pub data Outcome { is_new_best: Bool, why_not_saved: Text? = none }

// `record` may be ahead of the file, if a save has failed. `outcome` is the latest shift's.
pub type Week {
  file: RecordFile,
  pub readonly record: Record,
  pub readonly outcome: Outcome? = none,
}
  claim every method { @record.keeps(old @record) }

pub fn Week.open(take file: RecordFile) -> Week { Week { record: file.load(), file } }

// Records a shift that has reached nine.
pub fn Week.finish(edit self, today: Day, score: Score) {
  proved require @record.status(today) != :locked

  claim @record.best(today) is some(best) and best >= score

  // If the score isn't saved, the outcome says so.
  claim @outcome is some(told)
    and (told.why_not_saved is not none
      or any RecordFile.save(_, scores) returned _ {
        scores.best(today) is some(best) and best >= score
      })

  is_new_best = @record.is_beaten_by(today, score)
  @record.add(today, score)
  saved = @file.save(@record) catch e {
    why_not_saved: Text = match e {
      io.Error(failure) => "{failure.reason.error().reason}"
      record_file.Damaged(_) => "the record is damaged"
    }

    @outcome = Outcome { is_new_best, why_not_saved }
    return
  }

  // Another game may have done better since this one last looked.
  @outcome = Outcome { is_new_best: is_new_best and saved.is_beaten_by(today, score) }
  @record.merge(saved)
}
