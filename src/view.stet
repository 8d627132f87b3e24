// What the screen shows, and what each key does.
import extra/term_ui as ui
import ./app { App }
import ./platform { Direction, Winches }
import ./scene
import ./shift
import ./sidebar

const tick = 1s / shift.ticks_per_second

const winch_keys: List<(Char, Winches, Direction)> = [
  ('w', :left, :up),
  ('s', :left, :down),
  ('i', :right, :up),
  ('k', :right, :down),
  ('t', :both, :up),
  ('g', :both, :down),
]

// This runs again after every key or timer, so change the state only inside a handler, such as
// `if ui.is_pressed(…)` or `if ui.every(…)`.
pub fn show(edit app: App) {
  for (letter, winches, direction) in winch_keys {
    if is_typed(letter) { app.shift.crank(winches, direction) }
  }

  if ui.is_pressed(:up) { app.shift.crank(:right, :up) }
  if ui.is_pressed(:down) { app.shift.crank(:right, :down) }
  if ui.is_pressed(:char(' ')) { app.shift.wipe() }
  if is_typed('q') { ui.quit() }
  if ui.every("tick", tick) { app.shift.tick() }
  ui.row(height: :fill, () => {
    ui.canvas((edit frame) => {
      scene.paint(app.shift, frame.columns, frame.rows).show(edit frame, 0, 0)
    })

    sidebar.show(app.shift)
  })

  if app.shift.score() is some(points) { ui.label("The offices are open. You score {points}.") }
}

// Caps Lock is next to the left winch's keys, so capitals work too.
fn is_typed(letter: Char) -> Bool {
  ui.is_pressed(:char(letter)) or ui.is_pressed(:char(letter.upper_ascii()))
}
