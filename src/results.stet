// The screen that follows a shift: the final picture, and beside it the score.
import extra/term_ui as ui
import extra/tui { Run, Style }
import ./app { App }
import ./day { Day }
import ./palette
import ./picture
import ./shift { Shift }
import ./sidebar
import ./tower
import ./widgets { figure, is_typed, key_style, max_columns, show_not_saved, side_by_side, strong }

pub fn show(edit app: App) {
  points = app.shift.score() else panic("the shift is over")
  side_by_side(() => {
    ui.canvas(width: :at_most(max_columns), (edit frame) => {
      dirt = app.shift.wall
      picture.paint(dirt.deposits, dirt.drips, frame.columns, frame.rows).show(edit frame, 0, 0)
    })

    summary(app.shift, points, app.is_new_best, app.week?.why_not_saved, app.finished_at)
  })

  if is_typed('r') { app.start_again() }
  if is_typed('n') { app.move_on() }
  if is_typed('q') { ui.quit() }
}

fn summary(work: Shift, points: Int, is_new_best: Bool, why_not_saved: Text?, finished_at: Size?) {
  sidebar.panel(work, () => {
    ui.label("9:00 am. Offices open.")
    ui.label("")
    figure("Score", "{points} of {tower.pane_count}")
    ui.progress_bar(points, tower.pane_count, style: Style { color: palette.glass })
    if work.day is some(today) {
      day_result(today, points, is_new_best)
      if why_not_saved is some(reason) { show_not_saved(reason) }
    } else {
      ui.text(verdict(points), style: Style { italic: true })
    }

    if finished_at is some(now) {
      ui.label("Finished at {sidebar.time_of_day(now)}")
      ui.label("{sidebar.seconds_left(now)} s to spare")
    }

    ui.label("")
    figure("Streaks", "{work.wall.streaks()}")
    sidebar.dirt(work)
    ui.label("")
    (again, next) = if work.day is none {
      ("this tower again", "next tower")
    } else {
      ("this day again", "back to the board")
    }

    for (key, action) in [("R", again), ("N", next), ("Q", "quit")] {
      ui.styled_text([Run { text: key, style: key_style }, Run { text: " {action}" }])
    }
  })
}

fn day_result(today: Day, points: Int, is_new_best: Bool) {
  if today.is_passed_by(points) {
    ui.label("Passed!", style: strong)
  } else {
    ui.label("{(today.pass_mark - points).with_noun("pane", "panes")} short.", style: strong)
  }

  ui.label(if is_new_best { "A new best!" } else { "Not a new best." })
}

table verdict(points: Int) -> Str {
  0       => "Did you come at all?"
  1..=19  => "They're switching the lights on in there."
  20..=39 => "The top floors have no complaints."
  40..=54 => "It looks fine from across the street."
  55..=69 => "A fine morning's work."
  else    => "Spotless! Pigeons are flying into it."
}
