// Helps other tests to play the game by its keys and read its screen, with no terminal.
import io
import extra/term_ui as ui
import extra/tui
import ./app { App }
import ./day { Day }
import ./screen_text { squeezed }
import ./scripted
import ./shift { Shift }
import ./sidebar
import ./view

pub const smallest_screen = (72, 22)

pub data Player { app: App, session: ui.Session }

pub fn Player.of(take game: App, size: (Int, Int) = smallest_screen) -> Player {
  Player { app: game, session: ui.Session.new(size) }
}

// A player who has just left tower 1's briefing.
pub fn Player.new(size: (Int, Int) = (80, 24)) -> Player {
  var player = Player.of(App.new(1), size)
  player.press(" ")
  player
}

// A player who's partway through this shift.
pub fn Player.working_on(take work: Shift) -> Player { Player.of(app.working_on(work)) }

// A player at the board, whose record has these best scores.
pub fn Player.in_week(best_scores: Str) -> Player {
  io.save("week.json", "\{\"best_scores\":[{best_scores}]}")
  Player.of(app.load_week())
}

// A player at a day's briefing, who has just managed to pass every day.
pub fn Player.on(today: Day) -> Player {
  var player = Player.in_week("40,50,56,60,63")
  player.app.start_day(today)
  player
}

// Types the keys, and then lets this many ticks go by.
pub fn Player.press(edit self, keys: Str, ticks: Int = 0) {
  @session.send_keys(keys, view.uses_alt)
  _ = @screen()
  for _ in 0..ticks {
    @session.advance(1s / shift.ticks_per_second)
    _ = @screen()
  }
}

// Types the scripted player's next key, and waits for the one after.
pub fn Player.follow_script(edit self) {
  order = scripted.next_order(@app.shift)
  if order is not :rest { @press(scripted.key_for(order)) }
  for _ in 0..scripted.ticks_per_key { @app.tick() }
}

// Leaves the briefing, and follows the script until the result comes up.
pub fn Player.work_shift(edit self) {
  @press(" ")
  while @app.stage == :working { scripted.take_turn(edit @app) }
}

pub fn Player.frame(edit self) -> tui.Frame {
  @session.render((edit provider) => with ui.View = edit provider { view.show(edit @app) })
}

pub fn Player.screen(edit self) -> Text { @frame().text() }

// Whether the screen has these words, however far apart they're spaced.
pub fn Player.shows(edit self, words: Str) -> Bool { squeezed(@screen()).contains(words) }

pub fn Player.shows_a_finishing_line(edit self) -> Bool { @shows("Finished") or @shows("to spare") }

// The words beside the final picture on the smallest screen, with a space between lines.
pub fn Player.result(edit self) -> Text {
  var beside = ""
  for line in @screen().lines() {
    for column, glyph in line.char_list() {
      if column >= smallest_screen.0 - sidebar.width { beside.push_char(glyph) }
    }
  }

  squeezed(beside)
}
