// Helps other tests to run whole copies of the game, from main on, which share a simulated disk.
import extra/tui
import server/scenarios { HostProcess, becomes_true, start_command }
import ./main
import ./screen_text { squeezed }

pub const record_at_home = "/home/ada/.local/share/drips/week.json"

pub fn at_home(scene: fn()) {
  scenarios.run(main.main, autostart: false, settings: ["HOME=/home/ada"], scene)
}

pub fn frame_of(game: HostProcess) -> tui.Frame {
  var pane = tui.Pane.new(80, 24, 0)
  _ = pane.push(game.terminal_output().bytes)
  pane.frame(0)
}

pub fn shows(game: HostProcess, words: Str) -> Bool {
  squeezed(frame_of(game).text()).contains(words)
}

// Types the keys, and waits for the screen to show these words.
pub fn press(game: HostProcess, keys: Str, words: Str) {
  game.type_text(keys)
  expect becomes_true(5s, () => shows(game, words))
}

// Starts the game on a terminal, and waits for its first screen.
pub fn launch(arguments: Str) -> HostProcess {
  game = start_command(arguments, has_terminal: true)
  press(game, "", "Q quit")
  game
}

// What the game printed once it had put the terminal back.
pub fn last_words(game: HostProcess) -> Text {
  output = game.terminal_output()
  after = output.cut_text("\x1b[?1049l").1 else panic("the terminal wasn't put back")
  after.trim()
}
