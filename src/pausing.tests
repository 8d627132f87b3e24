// These tests type into a whole game, since it's main that decides how bytes are read as keys.
import tasks
import server/scenarios { HostProcess }
import ./launched { at_home, launch, press, shows }

fn game_at_work() -> HostProcess {
  game = launch("--tower 7")
  press(game, " ", "240 s left")
  game
}

// Checks that the game is paused as it was at the start, and that P goes on with no work ordered.
fn expect_paused_at_dawn(game: HostProcess) {
  _ = tasks.sleep(2s)
  expect shows(game, "Paused") and shows(game, "240 s left")
  press(game, "p", "239 s left")
  expect shows(game, "Tilt level") and shows(game, "Clean panes 0 of 70") and not shows(game, "●")
}

test "Esc pauses though another key comes with it, or soon after" with scenarios {
  (key, delay) = each(("w", 0ms), (" ", 0ms), ("\x1b[A", 0ms), ("w", 30ms), (" ", 200ms))
  at_home(() => {
    game = game_at_work()
    game.type_text("\x1b")
    if delay > 0ms { _ = tasks.sleep(delay) }
    press(game, key, "Paused")
    game.type_text("   ")
    expect_paused_at_dawn(game)
  })
}

test "Up and Down work the right winch, and don't pause" with scenarios {
  (key, tilt) = each(("\x1b[A", "◄"), ("\x1bOA", "◄"), ("\x1b[B", "►"), ("\x1bOB", "►"))
  at_home(() => {
    game = game_at_work()
    press(game, key, "Tilt {tilt} bucket rolls")
    expect not shows(game, "Paused")
  })
}

test "with Caps Lock on, the pause and the result take their keys" with scenarios {
  at_home(() => {
    game = game_at_work()
    game.resize(72, 22)
    press(game, "P", "Paused")
    press(game, "\x1b", "239 s left")
    expect not shows(game, "Paused")
    press(game, "Q", "Paused")
    press(game, "F", "Score 0 of 70")
    press(game, "R", "Space start")
    game.type_text("Q")
    expect game.wait_for_exit(5s) == 0
  })
}

const work_keys: List<Text> = [
  " ", "b", "B", "w", "W", "s", "S", "i", "I", "k", "K", "t", "T", "g", "G", "\x1b[A", "\x1b[B",
  "\x1bOA", "\x1bOB",
]

type WorkKey = Int where 0 <= it < work_keys.size
type Tap { delay_ms: u8, key: WorkKey }

test "once I've paused, no key that I work with starts the clock again" (taps: List<Tap>)
    with scenarios {
  pause_key = each("\x1b", "p", "q")
  at_home(() => {
    game = game_at_work()
    game.type_text(pause_key)
    for tap in taps {
      _ = tasks.sleep(Duration.from_ms(tap.delay_ms))
      game.type_text(work_keys[tap.key])
    }

    expect_paused_at_dawn(game)
  })
}

test "no character swallows an Esc that comes just before it" with scenarios {
  key = "{Char(u8(each(32..128)))}"
  if "pqrf".contains(key.lower_ascii()) { return }  // These have their own work in the pause.
  at_home(() => {
    game = game_at_work()
    game.type_text("\x1b{key}")
    expect_paused_at_dawn(game)
  })
}
