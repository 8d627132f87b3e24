// The clock, a map of the whole face, and where the dirt is.
import extra/term_ui as ui
import extra/tui { Run, Style }
import ./day { Day }
import ./palette
import ./pane { Pane }
import ./shift { Shift }
import ./tower
import ./widgets { figure, key_style, show_not_saved, strong, warning }

pub const width = 26

// A second of play is a minute on the tower's clock.
const opening_minute = 9 * 60
const seconds_to_hurry = 30

pub fn show(work: Shift) {
  ui.column(width: :fixed(width), padding: (1, 0), () => {
    heading(work)
    clock(work)

    // A spotless tower's shift would be over, if nothing were going to spoil it.
    ui.label(if work.wall.is_spotless() { "A drip or slop is coming" } else { "" }, style: warning)
    figure("Clean panes", "{work.wall.clean_panes()} of {tower.pane_count}")
    for floor in 0..tower.floors { map_row(work, floor) }
    ui.label("")
    dirt(work)
    figure("Wipes this pane needs", "{work.wall.pane(work.target()).wipes_needed()}")
    figure("Tilt", tilt_text(work.platform.tilt()))
  })
}

// Takes the place of `show` beside the final picture.
pub fn show_result(
  work: Shift,
  points: Int,
  is_new_best: Bool,
  why_not_saved: Text?,
  finished_at: Size?,
) {
  ui.column(width: :fixed(width), padding: (1, 0), () => {
    heading(work)
    ui.label("9:00 am. Offices open.")
    ui.label("")
    figure("Score", "{points} of {tower.pane_count}")
    ui.progress_bar(points, tower.pane_count, style: Style { color: palette.glass })
    if work.day is some(today) {
      day_result(today, points, is_new_best)
      if why_not_saved is some(reason) { show_not_saved(reason) }
    } else {
      ui.text(verdict(points), style: Style { italic: true })
    }

    if finished_at is some(now) {
      ui.label("Finished at {time_of_day(now)}")
      ui.label("{seconds_left(now)} s to spare")
    }

    ui.label("")
    figure("Streaks", "{work.wall.streaks()}")
    dirt(work)
    ui.label("")
    (again, next) = if work.day is none {
      ("this tower again", "next tower")
    } else {
      ("this day again", "back to the board")
    }

    for (key, action) in [("R", again), ("N", next), ("Q", "quit")] {
      ui.styled_text([Run { text: key, style: key_style }, Run { text: " {action}" }])
    }
  })
}

fn heading(work: Shift) {
  today = work.day else return ui.label("Tower {work.number}", style: strong)
  ui.row(() => {
    ui.label(today.title, style: strong)
    ui.label("Pass mark {today.pass_mark}", align: :right, width: :fill)
  })
}

fn day_result(today: Day, points: Int, is_new_best: Bool) {
  if today.is_passed_by(points) {
    ui.label("Passed!", style: strong)
  } else {
    ui.label("{(today.pass_mark - points).with_noun("pane", "panes")} short.", style: strong)
  }

  ui.label(if is_new_best { "A new best!" } else { "Not a new best." })
}

table verdict(points: Int) -> Str {
  0       => "Did you come at all?"
  1..=19  => "They're switching the lights on in there."
  20..=39 => "The top floors have no complaints."
  40..=54 => "It looks fine from across the street."
  55..=69 => "A fine morning's work."
  else    => "Spotless! Pigeons are flying into it."
}

fn dirt(work: Shift) {
  figure("Dirt on the glass", "{work.wall.on_glass()}")
  out_of = if work.wall.bucket_size is some(size) { "/{size}" } else { "" }
  figure("     in the bucket", "{work.wall.deposits.bucket}{out_of}")
  figure("     on the street", "{work.wall.deposits.street}")
}

fn seconds_left(now: Size) -> Int { (shift.deadline - now).ceil_div(shift.ticks_per_second) }

fn time_of_day(now: Size) -> Text {
  minute = opening_minute - seconds_left(now)
  "{minute / 60}:{(minute % 60).zero_pad(2)} am"
}

fn clock(work: Shift) {
  figure(time_of_day(work.now), "{seconds_left(work.now)} s left")
  color = if seconds_left(work.now) <= seconds_to_hurry { palette.alarm } else { palette.glass }
  ui.progress_bar(work.now, shift.deadline, style: Style { color })
}

fn map_cell(glass: Pane) -> Run {
  if glass.is_clean() {
    return Run { text: "▇▇ ", style: Style { color: palette.glass } }
  }

  if glass.grime == 0 {
    return Run { text: "!! ", style: Style { color: palette.drip } }
  }

  Run { text: ":: ", style: Style { color: palette.grime } }
}

// The map shows a pane that's been spoiled out of sight.
fn map_row(work: Shift, floor: Int) {
  var runs: List<Run> = [
    Run { text: if work.target() / tower.bays == floor { "► " } else { "  " } },
  ]
  for bay in 0..tower.bays {
    runs.push(map_cell(work.wall.pane(floor * tower.bays + bay)))
  }

  ui.styled_text(runs, wraps: false)
}

fn tilt_text(tilt: Int) -> Text {
  arrows = (if tilt < 0 { "◄" } else { "►" }).repeat(tilt.abs())
  match tilt.abs() {
    0 => "level"
    1 => "{arrows} bucket rolls"
    2 => "{arrows} both slide"
    else => "{arrows} slops!"
  }
}
