// The week that one game is playing: its record, and where that's saved.
import io
import ./day { Day }
import ./record { Record, Score }
import ./record_file { RecordFile }

// What's said beside a day's final picture.
pub data Outcome { is_new_best: Bool, why_not_saved: Text? = none }

// `record` may be ahead of the file, if a save has failed. `outcome` is about the latest shift and
// the latest save.
pub type Week {
  pub readonly file: RecordFile,
  pub readonly record: Record,
  pub readonly outcome: Outcome? = none,
}
  claim every method { @record.keeps(old @record) }

pub fn Week.open(take file: RecordFile) -> Week { Week { record: file.load(), file } }

// Returns none unless the latest save failed.
pub fn Week.why_not_saved(self) -> Text? { @outcome?.why_not_saved }

data NotSaved { reason: Text }

// Returns what the file held before.
fn Week.save(self) -> Record {
  @file.save(@record) catch e {
    reason: Text = match e {
      io.Error(failure) => "{failure.reason.error().reason}"
      record_file.Damaged(_) => "the record is damaged"
    }

    fail NotSaved { reason }
  }
}

// Records a shift that has reached nine.
pub fn Week.finish(edit self, today: Day, score: Score) {
  proved require @record.status(today) != :locked

  claim @record.best(today) is some(best) and best >= score

  // If the score isn't saved, the outcome says so.
  claim @outcome is some(told)
    and (told.why_not_saved is not none
      or any RecordFile.save(_, scores) returned _ {
        scores.best(today) is some(best) and best >= score
      })

  is_new_best = @record.is_beaten_by(today, score)
  @record.add(today, score)
  saved = @save() catch e {
    @outcome = Outcome { is_new_best, why_not_saved: e.reason }
    return
  }

  // Another game may have done better since this one last looked.
  @outcome = Outcome { is_new_best: is_new_best and saved.is_beaten_by(today, score) }
  @record.merge(saved)
}

// Tries the latest save once more, if it failed.
pub fn Week.retry_save(edit self) {
  claim if (old self).why_not_saved() is none {
    RecordFile.save never called and @why_not_saved() is none
  } else {
    // **Each best score is saved, or there's a reason to tell the player.**
    RecordFile.save.calls.size == 1
      and (@why_not_saved() is none)
        == any RecordFile.save(_, scores) returned _ { scores == @record }
  }

  var told = @outcome else return
  if told.why_not_saved is none { return }
  told.why_not_saved = none
  _ = @save() catch e { told.why_not_saved = e.reason }
  @outcome = told
}
