// What several screens share: styles, layout, and showing and reading keys.
import extra/term_ui as ui
import extra/tui { Run, Style }
import ./palette
import ./picture

// The smallest screen that the game is played on, and the widest that it uses.
pub const min_columns = 72
pub const min_rows = picture.min_rows
pub const max_columns = 110

pub const strong = Style { bold: true }
pub const warning = Style { color: palette.alarm, bold: true }
pub const key_style = Style { color: palette.drip, bold: true }

// Puts a picture and its sidebar side by side, in the middle of a wide screen.
pub fn side_by_side(children: fn()) {
  ui.row(height: :fill, () => {
    ui.spacer()
    ui.row(width: :at_most(max_columns), height: :fill, children)
    ui.spacer()
  })
}

pub fn figure(title: Str, value: Str) {
  ui.row(() => {
    ui.label(title)
    ui.label(value, style: strong, align: :right, width: :fill)
  })
}

pub fn show_not_saved(reason: Str, align: ui.Align = :left) {
  ui.text("Not saved: {reason}.", style: warning, align: align)
}

pub fn key_line(keys: [(Str, Str)]) {
  var runs = List<Run>()
  for (key, action) in keys {
    runs.push(Run { text: " {key}", style: key_style })
    runs.push(Run { text: " {action} " })
  }

  ui.styled_text(runs, wraps: false, align: :center)
}

// Caps Lock is next to the left winch's keys, so capitals work too.
pub fn is_typed(letter: Char) -> Bool {
  ui.is_pressed(:char(letter)) or ui.is_pressed(:char(letter.upper_ascii()))
}
