// The clock, a map of the whole face, and where the dirt is.
import extra/term_ui as ui
import extra/tui { Run, Style }
import ./palette
import ./pane { Pane }
import ./shift { Shift }
import ./tower

pub const width = 26

// A second of play is a minute on the tower's clock.
const opening_minute = 9 * 60
const seconds_to_hurry = 30

const strong = Style { bold: true }

pub fn show(work: Shift) {
  ui.column(width: :fixed(width), padding: (1, 0), () => {
    ui.label("Tower {work.number}", style: strong)
    clock(work)
    ui.label("")
    figure("Clean panes", "{work.wall.clean_panes()} of {tower.pane_count}")
    for floor in 0..tower.floors { map_row(work, floor) }
    ui.label("")
    figure("Dirt on the glass", "{work.wall.on_glass()}")
    figure("     in the bucket", "{work.wall.deposits.bucket}")
    figure("     on the street", "{work.wall.deposits.street}")
    ui.label("")
    figure("Tilt", tilt_text(work.platform.tilt()))
  })
}

fn figure(title: Str, value: Str) {
  ui.row(() => {
    ui.label(title)
    ui.label(value, style: strong, align: :right, width: :fill)
  })
}

fn clock(work: Shift) {
  seconds_left = (shift.deadline - work.now).ceil_div(shift.ticks_per_second)
  minute = opening_minute - seconds_left
  figure("{minute / 60}:{(minute % 60).zero_pad(2)} am", "{seconds_left} s left")
  color = if seconds_left <= seconds_to_hurry { palette.alarm } else { palette.glass }
  ui.progress_bar(work.now, shift.deadline, style: Style { color })
}

fn map_cell(glass: Pane) -> Run {
  if glass.is_clean() {
    return Run { text: "▇▇ ", style: Style { color: palette.glass } }
  }

  if glass.grime == 0 {
    return Run { text: "!! ", style: Style { color: palette.drip } }
  }

  Run { text: ":: ", style: Style { color: palette.grime } }
}

// The map shows a pane that's been spoiled out of sight.
fn map_row(work: Shift, floor: Int) {
  var runs: List<Run> = [
    Run { text: if work.target() / tower.bays == floor { "► " } else { "  " } },
  ]
  for bay in 0..tower.bays {
    runs.push(map_cell(work.wall.pane(floor * tower.bays + bay)))
  }

  ui.styled_text(runs, wraps: false)
}

fn tilt_text(tilt: Int) -> Text {
  arrows = (if tilt < 0 { "◄" } else { "►" }).repeat(tilt.abs())
  match tilt.abs() {
    0 => "level"
    1 => "{arrows} bucket rolls"
    2 => "{arrows} both slide"
    else => "{arrows} slops!"
  }
}
