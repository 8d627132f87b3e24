// A Session runs the view with no terminal.

import random

type Player { app: App, session: ui.Session }

// A player who has just left the briefing.
fn Player.new(size: (Int, Int) = (80, 24)) -> Player {
  var player = Player { app: App.new(1), session: ui.Session.new(size) }
  player.press(" ")
  player
}

fn Player.screen(edit self) -> Text {
  @session.render((edit provider) => with ui.View = edit provider { show(edit @app) }).text()
}

// Whether the screen has these words, however far apart they're spaced.
fn Player.shows(edit self, words: Str) -> Bool {
  @screen().words().list().join(" ").contains(words)
}

// Types the keys, and then lets this many ticks go by.
fn Player.press(edit self, keys: Str, ticks: Int = 0) {
  @session.send_keys(keys)
  _ = @screen()
  for _ in 0..ticks {
    @session.advance(tick)
    _ = @screen()
  }
}

test "a tall screen shows the gaps in all ten ledges" {
  var player = Player.new((80, 40))
  expect player.screen().count("▽") == 20
  expect player.screen().contains("»»▽««")
}

test "each winch has its keys" {
  (keys, left, right) = each(
    ("w", 1, 2),
    ("s", 3, 2),
    ("S", 3, 2),
    ("i", 2, 1),
    ("k", 2, 3),
    ("\x1b[A", 2, 1),
    ("\x1b[B", 2, 3),
    ("t", 1, 1),
    ("g", 3, 3),
  )

  var player = Player.new()
  player.press(keys, ticks: 3)
  deck = player.app.shift.platform
  expect deck.deck_at(0).0 == left and deck.deck_at(42).0 == right
}

test "Space wipes, and the runoff streaks the floor below" {
  var player = Player.new()
  player.press("  ", ticks: 10)
  expect player.app.shift.wall.pane(0).is_clean() and player.screen().contains("●")
  expect not player.screen().contains(scene.streak)
  for _ in 0..300 { player.app.tick() }
  expect player.screen().contains(scene.streak)
}

test "the sidebar has the time, the clean panes and the dirt" {
  var player = Player.new()
  dirt = player.app.shift.wall.on_glass()
  expect player.shows("5:00 am 240 s left") and player.shows("Clean panes 0 of 70")
  expect player.shows("Dirt on the glass {dirt}") and player.shows("Tilt level")
  player.press("  k", ticks: 20)
  expect player.shows("5:01 am 239 s left") and player.shows("Clean panes 1 of 70")
  expect player.shows("► ▇▇ ::") and player.shows("Tilt ► bucket rolls")
}

test "each place's dirt is shown under its own name, at work and at the end" {
  var player = Player.new()

  // He rolls the bucket under one drip, and then lets two more fall from the ground floor.
  player.press(" k")
  while player.app.shift.platform.mouth().column < player.app.shift.tower.gaps[0][0] - 1 {
    player.app.tick()
  }

  player.press("i")
  for _ in 0..200 { player.app.tick() }
  for _ in 0..9 { player.press("ggg", ticks: 9) }
  player.press(" wk", ticks: 30)
  player.press(" ")
  for _ in 0..400 { player.app.tick() }
  if each(false, true) { player.press("pf") }
  dirt = player.app.shift.wall
  (bucket, street) = (dirt.deposits.bucket, dirt.deposits.street)
  expect bucket > 0 and street > 0 and bucket != street
  expect player.shows("on the glass {dirt.on_glass()} ")
  expect player.shows("in the bucket {bucket} ") and player.shows("on the street {street} ")
}

test "the screen follows the platform down to the street" {
  var player = Player.new()
  for _ in 0..10 {
    player.press("ggg", ticks: 9)
    expect player.screen().contains(`\___/`)
  }

  expect player.screen().contains("──    ──")
}

test "a screen of any size can be drawn" (columns: u8, rows: u8) {
  _ = Player.new((Int(columns), Int(rows)))
}

test "the clock waits for the briefing" {
  var player = Player { app: App.new(1), session: ui.Session.new((min_columns, min_rows)) }
  player.press("s", ticks: 5)
  expect player.shows("Space start") and player.app.shift.now == 0
  player.press("\r", ticks: 5)
  expect not player.shows("Space start") and player.app.shift.now == 5
}

test "nothing moves during a pause" {
  var player = Player.new()
  player.press(each("p", "q", "\x1b"))
  before = player.app.shift
  player.press("sk", ticks: 5)
  expect player.shows("Paused") and player.app.shift == before and not player.session.has_quit()
  player.press("p", ticks: 5)
  expect player.app.shift.now == 5
}

test "a terminal that's too small stops the clock until it grows" {
  var player = Player.new()
  player.session.resize(each((71, 22), (72, 21)))
  player.press("", ticks: 5)
  expect player.shows("at least 72 by 22") and player.app.shift.now == 0
  player.session.resize((72, 22))
  player.press("", ticks: 5)
  expect player.app.shift.now == 5
}

test "after the deadline, R plays the same tower and N the next" {
  (key, number) = each(("r", 1), ("n", 2))
  var player = Player.new()
  player.press("  ", ticks: 10)
  player.press("pf")
  expect player.app.shift.score() == 1 and player.shows("Score 1 of 70")
  player.press(" wsiktg")
  expect player.app.stage() == :finished
  player.press(key)
  expect player.app.stage() == :briefing and player.app.shift == Shift.new(u32(number))
}

test "a gust is announced before it blows" {
  var player = Player.new()
  while player.app.shift.wind() == :calm { player.app.tick() }
  expect player.shows("Gust coming")
  for _ in 0..60 { player.app.tick() }
  expect player.shows("GUST!")
}

test "someone is seen at a window before it opens" {
  var player = Player.new()
  while (player.app.shift.visitor?.pane else 0) == 0 { player.app.tick() }
  expect player.shows("☺") and not player.shows("‾")
  for _ in 0..40 { player.app.tick() }
  expect player.shows("‾")
}

test "the final picture has as many streaks as the sidebar counts, even on the smallest screen" {
  var player = Player.new((min_columns, min_rows))
  player.press("wk")
  for _ in 0..6 { player.press(" ", ticks: 20) }
  player.press("pf")
  streaks = player.screen().count(scene.streak)
  expect streaks > 3 and player.shows("Streaks {streaks} ")
}

test "the washer doesn't hide the warning at his own window" {
  var player = Player.new()
  while player.app.shift.visitor is none { player.app.tick() }
  expect player.app.shift.visitor?.pane == player.app.shift.target()
  expect player.shows("! ☻ !")
}

test "the bucket shows how much it has caught" {
  var player = Player.new()
  dirt = player.app.shift.wall.pane(0).dirt()
  gap = player.app.shift.tower.gaps[0][0]
  player.press("  k")
  while player.app.shift.platform.mouth().column < gap - 1 { player.app.tick() }
  player.press("i")
  for _ in 0..200 { player.app.tick() }
  expect player.shows("\\~~{dirt}/")
}

// The event loop would hide a panic from the player and lose the tick, but here it fails the test.
test "a whole shift of random keys can be drawn, and ends in a score" (seed: u32) {
  set_time_limit(120s)
  var player = Player.new((min_columns, min_rows)), rng = random.new(seed)
  player.app = App.new(seed)
  player.press(" ")
  while not player.app.shift.is_over() {
    key = rng.choice(["w", "s", "i", "k", "t", "g", "g", " ", " "]) else never
    player.press(key)
    for _ in 0..rng.below(100) { player.app.tick() }
  }

  expect player.shows("Score {player.app.shift.wall.clean_panes()} of 70")
}

test "Q quits from every screen but the work itself" {
  var player = Player.new()
  player.press(each("p", "pr", "pf"))
  if each(true, false) { player.session.resize((20, 5)) }
  player.press("q")
  expect player.session.has_quit()
}

test "the map marks a finished pane that a drip has spoiled" {
  var player = Player.new()
  player.press("  ggg", ticks: 20)
  gap = player.app.shift.tower.gaps[0][0]
  player.press("wk")
  while player.app.shift.target() % 7 < gap / 6 { player.app.tick() }
  player.press("si  ")
  for _ in 0..300 { player.app.tick() }
  expect player.shows("!!")
}

// The columns at which a line of the screen has a streak.
fn streak_columns(line: Str) -> List<Int> {
  var columns = List<Int>()
  for column, glyph in line.char_list() {
    if glyph == '║' { columns.push(column) }
  }

  columns
}

test "on screens small and large, the final picture has each of the wall's streaks in its place" {
  var player = Player.new(), streaked = 0

  // He wipes once on each floor on his way down, and lets all the drips run.
  for _ in 0..10 {
    player.press(" ggg")
    for _ in 0..10 { player.app.tick() }
  }

  player.press("pf")
  for size in [(72, 22), (73, 23), (80, 24), (110, 35), (111, 36), (72, 37), (250, 70)] {
    player.session.resize(size)
    var floor = -1, left = 0
    for line in player.screen().lines() {
      // The roof shows where the tower's left edge is, and each ledge ends a floor.
      if floor == -1 and line.find_bytes("▄".repeat(17)) is some(at) {
        (floor, left) = (0, line[..at].char_count())
      } else if line.contains("▄".repeat(43)) or line.contains("█".repeat(43)) {
        floor += 1
      } else if 0 <= floor < 10 {
        var expected = List<Int>()
        for bay in 0..7 {
          for lane, is_streaked in player.app.shift.wall.pane(floor * 7 + bay).streaks {
            if is_streaked { expected.push(left + bay * 6 + 1 + lane) }
          }
        }

        expect streak_columns(line) == expected
        streaked += expected.size
      }
    }

    expect floor == 10
  }

  // A picture with no streaks would show nothing.
  expect streaked >= 9 * 7
}

test "skipping to the deadline ends the same way as waiting for it" {
  var player = Player.new()
  player.press("  ", ticks: 10)
  var waited = copy player.app.shift
  while not waited.is_over() { waited.tick() }
  player.press("pf")
  expect player.app.shift == waited and waited.wall.streaks() > 0
}
