import random
import system { FakeDisk }
import ./app { App }
import ./player { Player }

with Fs, Disk, FileInfo, FileControl = FakeDisk.new()

test "the sidebar has the time, the clean panes and the dirt" {
  var player = Player.new()
  dirt = player.app.shift.wall.on_glass()
  expect player.shows("5:00 am 240 s left") and player.shows("Clean panes 0 of 70")
  expect player.shows("Dirt on the glass {dirt}") and player.shows("Tilt level")
  player.press("  k", ticks: 20)
  expect player.shows("5:01 am 239 s left") and player.shows("Clean panes 1 of 70")
  expect player.shows("► ▇▇ ::") and player.shows("Tilt ► bucket rolls")
}

test "the tilt has an arrow for each row, and says what slides" {
  (key, arrow) = each(("k", "►"), ("s", "◄"))
  var player = Player.of(App.new(7))
  player.press(" ")
  for (rows, effect) in [(1, "bucket rolls"), (2, "both slide"), (3, "slops!")] {
    player.press(key, ticks: 3)
    expect player.shows("Tilt {arrow.repeat(rows)} {effect}")
  }
}

test "the wipes that a pane needs count down, and then it scores" {
  var player = Player.of(App.new(7))
  for needed in [2, 1, 0] {
    player.press(" ", ticks: 10)  // The first Space leaves the briefing.
    expect player.shows("Wipes this pane needs {needed} ")
  }

  player.press("pf")
  expect player.shows("Score 1 of 70")
  expect player.result().contains("They're switching the lights on in there.")
}

test "each place's dirt is shown under its own name, at work and at the end" {
  var player = Player.new()

  // He rolls the bucket under one drip, and then lets two more fall from the ground floor.
  player.press(" k")
  while player.app.shift.platform.mouth().column < player.app.shift.tower.gaps[0][0] - 1 {
    player.app.tick()
  }

  player.press("i")
  for _ in 0..200 { player.app.tick() }
  for _ in 0..9 { player.press("ggg", ticks: 9) }
  player.press(" wk", ticks: 30)
  player.press(" ")
  for _ in 0..400 { player.app.tick() }
  if each(false, true) { player.press("pf") }
  dirt = player.app.shift.wall
  (bucket, street) = (dirt.deposits.bucket, dirt.deposits.street)
  expect bucket > 0 and street > 0 and bucket != street
  expect player.shows("on the glass {dirt.on_glass()} ")
  expect player.shows("in the bucket {bucket} ") and player.shows("on the street {street} ")
}

test "the map marks a finished pane that a drip has spoiled" {
  var player = Player.new()
  player.press("  ggg", ticks: 20)
  gap = player.app.shift.tower.gaps[0][0]
  player.press("wk")
  while player.app.shift.target() % 7 < gap / 6 { player.app.tick() }
  player.press("si  ")
  for _ in 0..300 { player.app.tick() }
  expect player.shows("!!")
}

const runoff_warning = "A drip or slop is coming"

test "a spotless tower warns of the drip that keeps the shift going" {
  var player = Player.working_on(shift.last_pane(grime: 3, gap: 15, now: 4000))
  expect player.shows("69 of 70") and not player.shows(runoff_warning)
  player.press(" ")
  expect player.shows("70 of 70") and player.shows(runoff_warning)
  sets_bucket = each(true, false)
  if sets_bucket {
    player.press("k", ticks: 15)
    player.press("i", ticks: 1)
    expect player.shows("Score 70 of 70") and player.shows_a_finishing_line()
  } else {
    while player.shows(runoff_warning) { player.app.tick() }
    expect player.shows("Clean panes 69 of 70")
    player.press("pf")
    expect player.shows("Score 67 of 70")
  }

  expect not player.shows(runoff_warning)
}

test "it warns of a slop that a later gust will cause, until the deck is level" {
  var player = Player.working_on(shift.before_gust())
  player.press("k", ticks: 1)
  expect player.app.shift.wall.drips.is_empty() and player.shows(runoff_warning)
  player.press("i", ticks: 1)
  expect player.shows("Score 70 of 70") and player.shows_a_finishing_line()
  expect not player.shows(runoff_warning)
}

test "the warning stands out whenever a spotless shift goes on, only then, and hides nothing" (
  seed: u32,
) {
  var rng = random.new(seed)
  (gap, now) = (tower.Column(rng.between(7, 11) + 6 * rng.below(5)), Size(rng.between(4000, 4700)))
  work = shift.with_gust(shift.last_pane(grime: 3, gap: gap, now: now), now + rng.below(300))
  var player = Player.working_on(work)
  for _ in 0..20 {
    player.press(rng.choice([" ", " ", " ", "w", "s", "i", "k", "b", "p"]) else never)
    stage = player.app.stage
    is_held_up = player.app.shift.wall.clean_panes() == 70 and stage != :finished
    warnings =
      player.frame().runs().flat_map(line => line.filter(run => run.text.contains(runoff_warning)))
    expect warnings.size == if is_held_up { 1 } else { 0 }
    expect warnings.all(run => run.style.color == palette.alarm)
    if stage == :working {
      screen = player.screen()
      for words in [
        "Pass mark", "s left", "of 70", "glass", "bucket", "street", "needs", "Tilt", "P pause",
      ] {
        expect screen.contains(words)
      }

      expect screen.count("▇▇") == player.app.shift.wall.clean_panes()
      for _ in 0..rng.below(30) { player.app.tick() }
    }
  }
}
