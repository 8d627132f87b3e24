// These tests type into a whole game, since it's main that decides how bytes are read as keys.
import tasks
import server/scenarios { HostProcess }
import ./saving { at_home, open_game, press, shows }

fn game_at_work() -> HostProcess {
  game = open_game("--tower 7")
  press(game, " ", "240 s left")
  game
}

// Checks that the game is paused as it was at the start, and that P goes on with no work ordered.
fn expect_paused_at_dawn(game: HostProcess) {
  _ = tasks.sleep(2s)
  expect shows(game, "Paused") and shows(game, "240 s left")
  press(game, "p", "239 s left")
  expect shows(game, "Tilt level") and shows(game, "Clean panes 0 of 70") and not shows(game, "●")
}

test "Esc pauses though another key comes with it, or soon after" with scenarios {
  (key, delay) = each(("w", 0ms), (" ", 0ms), ("\x1b[A", 0ms), ("w", 30ms), (" ", 200ms))
  at_home(() => {
    game = game_at_work()
    game.type_text("\x1b")
    if delay > 0ms { _ = tasks.sleep(delay) }
    press(game, key, "Paused")
    game.type_text("   ")
    expect_paused_at_dawn(game)
  })
}

test "Up and Down work the right winch, and don't pause" with scenarios {
  (key, tilt) = each(("\x1b[A", "◄"), ("\x1bOA", "◄"), ("\x1b[B", "►"), ("\x1bOB", "►"))
  at_home(() => {
    game = game_at_work()
    press(game, key, "Tilt {tilt} bucket rolls")
    expect not shows(game, "Paused")
  })
}
