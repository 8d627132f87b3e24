// What the screen shows, and what each key does.
import extra/term_ui as ui
import extra/tui { Frame }
import ./app { App }
import ./canvas { Canvas }
import ./scene
import ./tower

// This runs again after every key or timer, so change the state only inside a handler, such as
// `if ui.is_pressed(…)` or `if ui.every(…)`.
pub fn show(edit app: App) {
  if ui.is_pressed(:char('q')) { ui.quit() }
  ui.canvas((edit frame) => draw(edit frame, app))
}

fn draw(edit frame: Frame, app: App) {
  var canvas = Canvas.new((tower.width - frame.columns) / 2, scene.top, frame.columns, frame.rows)
  scene.paint(edit canvas, app.tower)
  canvas.show(edit frame, 0, 0)
}
