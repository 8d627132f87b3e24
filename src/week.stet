// The week that one game is playing: its record, and where that's saved.
import io
import ./day { Day }
import ./record { Record, Score }
import ./record_file { RecordFile }

// `why_not_saved` is none unless the latest save failed, and then `record` may be ahead of the
// file.
pub type Week {
  pub readonly file: RecordFile,
  pub readonly record: Record,
  pub readonly why_not_saved: Text? = none,
}
  claim every method { @record.keeps(old @record) }

pub fn Week.open(take file: RecordFile) -> Week { Week { record: file.load(), file } }

// Returns what the file held before, or none if the save failed.
fn Week.save(edit self) -> Record? {
  @why_not_saved = none
  @file.save(@record) catch e {
    @why_not_saved = match e {
      io.Error(failure) => "{failure.reason.error().reason}"
      record_file.Damaged(_) => "the record is damaged"
    }

    none
  }
}

// Records a shift that has reached nine, and returns whether its score is a new best.
pub fn Week.finish(edit self, today: Day, score: Score) -> Bool {
  proved require @record.status(today) != :locked

  claim @record.best(today) is some(best) and best >= score

  // The score is saved, or there's a reason to tell the player.
  claim @why_not_saved is not none
    or any RecordFile.save(_, scores) returned _ {
      scores.best(today) is some(best) and best >= score
    }

  is_new_best = @record.is_beaten_by(today, score)
  @record.add(today, score)
  saved = @save() else return is_new_best

  // Another game may have done better since this one last looked.
  @record.merge(saved)
  is_new_best and saved.is_beaten_by(today, score)
}

// Tries the latest save once more, if it failed.
pub fn Week.retry_save(edit self) {
  claim if old @why_not_saved is none {
    RecordFile.save never called and @why_not_saved is none
  } else {
    // **Each best score is saved, or there's a reason to tell the player.**
    RecordFile.save.calls.size == 1
      and (@why_not_saved is none)
        == any RecordFile.save(_, scores) returned _ { scores == @record }
  }

  if @why_not_saved is not none { _ = @save() }
}
