// These tests look at the tower on the working screen.
import system { FakeDisk }
import ./player { Player }

with Fs, Disk, FileInfo, FileControl = FakeDisk.new()

test "a tall screen shows the gaps in all ten ledges" {
  var player = Player.new((80, 40))
  expect player.screen().count("▽") == 20
  expect player.screen().contains("»»▽««")
}

test "the screen follows the platform down to the street" {
  var player = Player.new()
  for _ in 0..10 {
    player.press("ggg", ticks: 9)
    expect player.screen().contains(`\___/`)
  }

  expect player.screen().contains("──    ──")
}

test "Space wipes, and the runoff streaks the floor below" {
  var player = Player.new()
  player.press("  ", ticks: 10)
  expect player.app.shift.wall.pane(0).is_clean() and player.screen().contains("●")
  expect not player.screen().contains(streak)
  for _ in 0..300 { player.app.tick() }
  expect player.screen().contains(streak)
}

test "the bucket shows how much it has caught" {
  var player = Player.new()
  dirt = player.app.shift.wall.pane(0).dirt()
  gap = player.app.shift.tower.gaps[0][0]
  player.press("  k")
  while player.app.shift.platform.mouth().column < gap - 1 { player.app.tick() }
  player.press("i")
  for _ in 0..200 { player.app.tick() }
  expect player.shows("\\~~{dirt}/")
}

test "the bucket shows when it's full, and B pours it out as a drip that looks different" {
  var player = Player.on(:friday)
  player.press(" ")
  expect player.shows("Friday Pass mark 63") and player.shows("in the bucket 0/20")
  expect player.shows("W/S left winch I/K right winch T/G both Space wipe B pour P pause")
  while player.app.shift.wall.deposits.bucket < 20 {
    expect not player.shows("FULL")
    player.follow_script()
  }

  expect player.shows("FULL!") and player.shows("in the bucket 20/20") and not player.shows("◆")
  player.press("pbp")
  expect player.shows("FULL!")
  player.press(each("b", "B"))
  expect player.shows("in the bucket 0/20") and player.shows("◆") and not player.shows("FULL")
}

test "a gust is announced before it blows" {
  var player = Player.new()
  while player.app.shift.wind() == :calm { player.app.tick() }
  expect player.shows("Gust coming")
  for _ in 0..60 { player.app.tick() }
  expect player.shows("GUST!")
}

test "someone is seen at a window before it opens" {
  var player = Player.new()
  while (player.app.shift.visitor?.pane else 0) == 0 { player.app.tick() }
  expect player.shows("☺") and not player.shows("‾")
  for _ in 0..40 { player.app.tick() }
  expect player.shows("‾")
}

test "a ledge has no arrows while a window plugs its only gap" {
  var player = Player.in_week("")
  player.press("1 t")
  for (seconds_left, marks) in [(99, "»▽«"), (95, "=X="), (90, "»▽«")] {
    while player.app.shift.now < (240 - seconds_left) * 20 { player.app.tick() }
    expect player.shows(" {seconds_left} s left")
    top_ledge = player.screen().lines()[2 - top]
    expect top_ledge.contains(marks)
    for glyph in ["»", "«", "=", "X", "▽"] {
      expect top_ledge.contains(glyph) == marks.contains(glyph)
    }

    expect top_ledge.count("▽") + top_ledge.count("X") == 1
  }
}

test "the washer doesn't hide the warning at his own window" {
  var player = Player.new()
  while player.app.shift.visitor is none { player.app.tick() }
  expect player.app.shift.visitor?.pane == player.app.shift.target()
  expect player.shows("! ☻ !")
}
