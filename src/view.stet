// Chooses the screen for each stage, and has the briefing, the work and the pause, with their keys.
import extra/term_ui as ui
import ./app { App }
import ./board
import ./day { Day }
import ./platform { Direction, Winches }
import ./results
import ./scene
import ./shift { Shift }
import ./sidebar
import ./widgets { is_typed, key_line, max_columns, min_columns, min_rows, side_by_side }

const tick = 1s / shift.ticks_per_second

// Otherwise Esc and a quick second key would be read as one key with Alt, and wouldn't pause.
pub const uses_alt = false

const winch_keys: List<(Char, Winches, Direction)> = [
  ('w', :left, :up),
  ('s', :left, :down),
  ('i', :right, :up),
  ('k', :right, :down),
  ('t', :both, :up),
  ('g', :both, :down),
]

// This runs again after every key or timer, so change the state only inside a handler, such as
// `if ui.is_pressed(…)` or `if ui.every(…)`.
pub fn show(edit app: App) {
  ui.with_size((columns, rows) => {
    if columns < min_columns or rows < min_rows { return ask_for_room() }
    match app.stage {
      :board => {
        tower_canvas(app.shift, :fill)
        board.show(edit app)
      }
      :briefing => {
        tower_canvas(app.shift, :fill)
        briefing(edit app)
      }
      :working => {
        handle_work(edit app)
        workplace(app.shift)
      }
      :paused => {
        workplace(app.shift)
        pause_menu(edit app)
      }
      :finished => results.show(edit app)
    }
  })
}

// The game's timer isn't running meanwhile, so the player loses no time.
fn ask_for_room() {
  ui.text("Make the terminal at least {min_columns} by {min_rows} to play, or press Q to quit.")
  if is_typed('q') { ui.quit() }
}

fn handle_work(edit app: App) {
  for (letter, winches, direction) in winch_keys {
    if is_typed(letter) { app.crank(winches, direction) }
  }

  if ui.is_pressed(:up) { app.crank(:right, :up) }
  if ui.is_pressed(:down) { app.crank(:right, :down) }
  if ui.is_pressed(:char(' ')) { app.wipe() }
  if is_typed('b') { app.pour() }

  // Q is next to W, so it takes a second press to quit.
  if is_typed('p') or is_typed('q') or ui.is_pressed(:escape) { app.pause() }

  // Esc and a quick O or [ might have begun an arrow's code, so they still come as one key.
  if ui.is_pressed(:char('O'), :alt) or ui.is_pressed(:char('['), :alt) { app.pause() }
  if ui.every("tick", tick) { app.tick() }
}

fn tower_canvas(work: Shift, width: ui.Length) {
  ui.canvas(
    width: width,
    (edit frame) => scene.paint(work, frame.columns, frame.rows).show(edit frame, 0, 0),
  )
}

fn workplace(work: Shift) {
  side_by_side(() => {
    tower_canvas(work, :at_most(max_columns))

    sidebar.show(work)
  })

  var keys: List<(Str, Str)> = [
    ("W/S", "left winch"),
    ("I/K", "right winch"),
    ("T/G", "both"),
    ("Space", "wipe"),
  ]
  if work.day is not none { keys.push(("B", "pour")) }
  keys.push(("P", "pause"))
  key_line(keys)
}

fn briefing(edit app: App) {
  title = app.shift.day?.title else "Drips on the Tower"
  ui.dialog("briefing", title, width: :fixed(min_columns), gap: 1, () => {
    ui.text("The offices open at nine. Every pane that's clean then is a point.")
    ui.text("""
      W and S raise and lower the left end, and I and K the right.
      Tilt by one row, and the bucket \\___/ rolls downhill.
      Tilt by two, and you slide too. Space wipes the pane you're at.
      """)
    ui.text("""
      Each wipe lets go a drip ●. It creeps along the ledge »»» to a
      gap ▽, and streaks the panes below, unless the bucket is there.
      Streaks are slow to wipe off, so catch what you can.
      """)
    ui.text("""
      Lean two rows into a gust to hold your place. An open window ☺
      stops you sliding past, and plugs the gap above it.
      """)
    if app.shift.day is some(today) {
      terms(today)
    } else {
      ui.text("For five harder and harder mornings, start the game with --week.")
    }

    key_line([("Space", "start"), ("Q", "quit")])
    if ui.is_pressed(:char(' ')) or ui.is_pressed(:enter) { app.begin_shift() }
    if is_typed('q') { ui.quit() }
  })
}

fn terms(today: Day) {
  gaps = today.gaps.with_noun("gap", "gaps")
  ui.text(
    "Score {today.pass_mark} to pass. Each ledge has {gaps}, and the bucket holds {today.bucket_size}.",
    style: widgets.strong,
  )
  ui.text("""
    A full bucket catches nothing. B pours it all out on the ledge, as
    one drip ◆ that streaks the panes below and can't be caught.
    """)
}

fn pause_menu(edit app: App) {
  ui.dialog("pause", "Paused", width: :fixed(58), () => {
    key_line([("P", "go on"), ("F", "skip to nine"), ("R", "start again"), ("Q", "quit")])
    if is_typed('p') or ui.is_pressed(:escape) { app.resume() }
    if is_typed('f') { app.skip_to_nine() }
    if is_typed('r') { app.start_again() }
    if is_typed('q') { ui.quit() }
  })
}
