// The column beside the tower, with the clock, a map of the whole face, and where the dirt is.
import extra/term_ui as ui
import extra/tui { Run, Style }
import ./palette
import ./pane { Pane }
import ./shift { Shift }
import ./tower
import ./widgets { figure, strong, warning }

pub const width = 26

// A second of play is a minute on the tower's clock.
const opening_minute = 9 * 60
const seconds_to_hurry = 30

pub fn show(work: Shift) {
  panel(work, () => {
    clock(work)

    // A spotless tower's shift would be over, if nothing were going to spoil it.
    ui.label(if work.wall.is_spotless() { "A drip or slop is coming" } else { "" }, style: warning)
    figure("Clean panes", "{work.wall.clean_panes()} of {tower.pane_count}")
    for floor in 0..tower.floors { map_row(work, floor) }
    ui.label("")
    dirt(work)
    figure("Wipes this pane needs", "{work.wall.pane(work.target()).wipes_needed()}")
    figure("Tilt", tilt_text(work.platform.tilt()))
  })
}

// The column itself, under the name of the tower or the day. The result fills it too.
pub fn panel(work: Shift, children: fn()) {
  ui.column(width: :fixed(width), padding: (1, 0), () => {
    heading(work)
    children()
  })
}

fn heading(work: Shift) {
  today = work.day else return ui.label("Tower {work.number}", style: strong)
  ui.row(() => {
    ui.label(today.title, style: strong)
    ui.label("Pass mark {today.pass_mark}", align: :right, width: :fill)
  })
}

pub fn dirt(work: Shift) {
  figure("Dirt on the glass", "{work.wall.on_glass()}")
  out_of = if work.wall.bucket_size is some(size) { "/{size}" } else { "" }
  figure("     in the bucket", "{work.wall.deposits.bucket}{out_of}")
  figure("     on the street", "{work.wall.deposits.street}")
}

pub fn seconds_left(now: Size) -> Int { (shift.deadline - now).ceil_div(shift.ticks_per_second) }

pub fn time_of_day(now: Size) -> Text {
  minute = opening_minute - seconds_left(now)
  "{minute / 60}:{(minute % 60).zero_pad(2)} am"
}

fn clock(work: Shift) {
  figure(time_of_day(work.now), "{seconds_left(work.now)} s left")
  color = if seconds_left(work.now) <= seconds_to_hurry { palette.alarm } else { palette.glass }
  ui.progress_bar(work.now, shift.deadline, style: Style { color })
}

fn map_cell(glass: Pane) -> Run {
  if glass.is_clean() {
    return Run { text: "▇▇ ", style: Style { color: palette.glass } }
  }

  if glass.grime == 0 {
    return Run { text: "!! ", style: Style { color: palette.drip } }
  }

  Run { text: ":: ", style: Style { color: palette.grime } }
}

// The map shows a pane that's been spoiled out of sight.
fn map_row(work: Shift, floor: Int) {
  var runs: List<Run> = [
    Run { text: if work.target() / tower.bays == floor { "► " } else { "  " } },
  ]
  for bay in 0..tower.bays {
    runs.push(map_cell(work.wall.pane(floor * tower.bays + bay)))
  }

  ui.styled_text(runs, wraps: false)
}

fn tilt_text(tilt: Int) -> Text {
  arrows = (if tilt < 0 { "◄" } else { "►" }).repeat(tilt.abs())
  match tilt.abs() {
    0 => "level"
    1 => "{arrows} bucket rolls"
    2 => "{arrows} both slide"
    else => "{arrows} slops!"
  }
}
