// Games that tests start from. They're here because one sets an App's private fields.
import ./record_file { RecordFile }

// A week at its board, whose record is in this file.
pub fn load_week(take path: Path = "week.json") -> App {
  App.at_board(Week.open(RecordFile.at(path)))
}

// A week that's partway through this shift.
pub fn working_on(take work: Shift) -> App {
  App { stage: :working, shift: work, week: load_week().week }
}
