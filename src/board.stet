// The week's board: each day's terms, its best score and whether it can be played.
import extra/term_ui as ui
import extra/tui { Style }
import ./app { App }
import ./day { Day }
import ./palette
import ./record { Record, Status }
import ./tower
import ./widgets { is_typed, key_line, min_columns, show_not_saved, strong }

pub fn show(edit app: App) {
  ui.dialog("board", "A week's contract", width: :fixed(min_columns), gap: 1, () => {
    contract = app.week else panic("only a week has a board")
    days(contract.record)
    if contract.why_not_saved is some(reason) { show_not_saved(reason, :center) }
    key_line([("1 to 5", "start a day"), ("Q", "quit")])
    for today in Day.all {
      if ui.is_pressed(:char(key(today))) { app.start_day(today) }
    }

    if is_typed('q') { ui.quit() }
  })
}

fn days(scores: Record) {
  ui.column(() => {
    line("Day", ["Gaps per ledge", "Bucket holds", "To pass", "Best", ""], strong)
    for today in Day.all {
      status = scores.status(today)
      best = if scores.best(today) is some(score) { "{score}" } else { "-" }
      cells = ["{today.gaps}", "{today.bucket_size}", "{today.pass_mark}", best, status.name]
      line("{key(today)} {today.title}", cells, style_of(status))
    }
  })

  if scores.total() is some(total) {
    ui.text(
      "★ ★ ★  The whole week is passed. Well done!  ★ ★ ★\nTotal {total} of {Day.all.size * tower.pane_count}",
      style: Style { color: palette.deck, bold: true },
      align: :center,
    )
  } else {
    ui.text("Pass a day to open the next.", align: :center)
  }
}

// The digit that starts this day.
fn key(today: Day) -> Char { Char('1' + u8(Int(today))) }

const cell_widths = [15, 14, 9, 6, 9]

fn line(title: Str, cells: [Text; 5], style: Style) {
  ui.row(() => {
    ui.label(title, style: style, width: :fill)
    for at, cell in cells {
      ui.label(cell, style: style, align: :right, width: :fixed(cell_widths[at]))
    }
  })
}

table style_of(status: Status) -> Style {
  :locked => Style { color: palette.ledge }
  :open   => Style { color: palette.drip, bold: true }
  :passed => Style { color: palette.glass }
}
