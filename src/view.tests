// These tests are about the keys, the briefing and the pause, and about the screen as a whole.
import random
import system { FakeDisk }
import ./player { Player, smallest_screen }

with Fs, Disk, FileInfo, FileControl = FakeDisk.new()

test "the clock waits for the briefing" {
  var player = Player.of(App.new(1))
  player.press("s", ticks: 5)
  expect player.shows("Space start") and player.app.shift.now == 0
  player.press("\r", ticks: 5)
  expect not player.shows("Space start") and player.app.shift.now == 5
}

test "the first shift goes as README.md shows" {
  var player = Player.of(App.new(7))
  player.press("   ", ticks: 40)
  expect player.shows("238 s left") and player.shows("Clean panes 1 of 70")
  expect player.shows("▀•●▀▀▀▀▀▀▽▀")
  player.press("pf")
  expect player.shows("Score 1 of 70") and player.screen().count("║") == 3
}

test "a day's briefing gives its terms and explains pouring, on the smallest screen" {
  (today, terms) = each(
    (Day.monday, "Score 40 to pass. Each ledge has 1 gap, and the bucket holds 60."),
    (Day.friday, "Score 63 to pass. Each ledge has 3 gaps, and the bucket holds 20."),
  )

  var player = Player.on(today)
  expect player.shows(today.title) and player.shows(terms) and player.shows("B pours it all out")
  expect player.shows("The offices open")
    and player.shows("Space start")
    and not player.shows("--week")
}

test "a single tower's briefing mentions --week, and its screens don't mention pouring" {
  var player = Player.of(App.new(7))
  expect player.shows("--week") and player.shows("Space start") and not player.shows("pour")
  player.press(" ")
  expect player.shows("Tower 7") and not player.shows("pour") and not player.shows("Pass mark")
}

test "each winch has its keys" {
  (keys, left, right) = each(
    ("w", 1, 2),
    ("s", 3, 2),
    ("S", 3, 2),
    ("i", 2, 1),
    ("k", 2, 3),
    ("\x1b[A", 2, 1),
    ("\x1b[B", 2, 3),
    ("t", 1, 1),
    ("g", 3, 3),
  )

  var player = Player.new()
  player.press(keys, ticks: 3)
  deck = player.app.shift.platform
  expect deck.deck_at(0).0 == left and deck.deck_at(42).0 == right
}

test "B does nothing on a single tower" {
  var player = Player.new()
  while player.app.shift.wall.deposits.bucket == 0 { player.follow_script() }
  before = player.app.shift
  player.press("b")
  expect player.app.shift == before
}

test "nothing moves during a pause" {
  var player = Player.new()
  player.press(each("p", "q", "\x1b"))
  before = player.app.shift
  player.press("sk", ticks: 5)
  expect player.shows("Paused") and player.app.shift == before and not player.session.has_quit()
  player.press("p", ticks: 5)
  expect player.app.shift.now == 5
}

test "skipping to the deadline ends the same way as waiting for it" {
  var player = Player.new()
  player.press("  ", ticks: 10)
  var waited = copy player.app.shift
  while not waited.is_over() { waited.tick() }
  player.press("pf")
  expect player.app.shift == waited and waited.wall.streaks() > 0
}

test "Q quits from every screen but the work itself" {
  var player = Player.new()
  player.press(each("p", "pr", "pf"))
  if each(true, false) { player.session.resize((20, 5)) }
  player.press("q")
  expect player.session.has_quit()
}

test "a terminal that's too small stops the clock until it grows" {
  var player = Player.new()
  player.session.resize(each((71, 22), (72, 21)))
  player.press("", ticks: 5)
  expect player.shows("at least 72 by 22") and player.app.shift.now == 0
  player.session.resize((72, 22))
  player.press("", ticks: 5)
  expect player.app.shift.now == 5
}

test "a screen of any size can be drawn" (columns: u8, rows: u8) {
  _ = Player.new((Int(columns), Int(rows)))
}

// The event loop would hide a panic from the player and lose the tick, but here it fails the test.
test "a whole shift of random keys can be drawn, and ends in a score" (seed: u32) {
  set_time_limit(120s)
  var player = Player.new(smallest_screen), rng = random.new(seed)
  player.app = App.new(seed)
  player.press(" ")
  while not player.app.shift.is_over() {
    key = rng.choice(["w", "s", "i", "k", "t", "g", "g", " ", " "]) else never
    player.press(key)
    for _ in 0..rng.below(100) { player.app.tick() }
  }

  expect player.shows("Score {player.app.shift.wall.clean_panes()} of 70")
}
