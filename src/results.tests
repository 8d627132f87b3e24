import io
import system { FakeDisk }
import ./player { Player, smallest_screen }
import ./scene
import ./screen_text { squeezed }
import ./scripted

with Fs, Disk, FileInfo, FileControl = FakeDisk.new()

test "the final picture has as many streaks as the sidebar counts, even on the smallest screen" {
  var player = Player.new(smallest_screen)
  player.press("wk")
  for _ in 0..6 { player.press(" ", ticks: 20) }
  player.press("pf")
  streaks = player.screen().count(scene.streak)
  expect streaks > 3 and player.shows("Streaks {streaks} ")
}

// The columns at which a line of the screen has a streak.
fn streak_columns(line: Str) -> List<Int> {
  var columns = List<Int>()
  for column, glyph in line.char_list() {
    if glyph == '║' { columns.push(column) }
  }

  columns
}

test "on screens small and large, the final picture has each of the wall's streaks in its place" {
  var player = Player.new(), streaked = 0

  // He wipes once on each floor on his way down, and lets all the drips run.
  for _ in 0..10 {
    player.press(" ggg")
    for _ in 0..10 { player.app.tick() }
  }

  player.press("pf")
  for size in [(72, 22), (73, 23), (80, 24), (110, 35), (111, 36), (72, 37), (250, 70)] {
    player.session.resize(size)
    var floor = -1, left = 0
    for line in player.screen().lines() {
      // The roof shows where the tower's left edge is, and each ledge ends a floor.
      if floor == -1 and line.find_bytes("▄".repeat(17)) is some(at) {
        (floor, left) = (0, line[..at].char_count())
      } else if line.contains("▄".repeat(43)) or line.contains("█".repeat(43)) {
        floor += 1
      } else if 0 <= floor < 10 {
        var expected = List<Int>()
        for bay in 0..7 {
          for lane, is_streaked in player.app.shift.wall.pane(floor * 7 + bay).streaks {
            if is_streaked { expected.push(left + bay * 6 + 1 + lane) }
          }
        }

        expect streak_columns(line) == expected
        streaked += expected.size
      }
    }

    expect floor == 10
  }

  // A picture with no streaks would show nothing.
  expect streaked >= 9 * 7
}

test "after the deadline, R plays the same tower and N the next" {
  (key, number) = each(("r", 1), ("n", 2))
  var player = Player.new()
  player.press("  ", ticks: 10)
  player.press("pf")
  expect player.app.shift.score() == 1 and player.shows("Score 1 of 70")
  player.press(" wsiktg")
  expect player.app.stage == :finished
  player.press(key)
  expect player.app.stage == :briefing and player.app.shift == Shift.new(u32(number))
}

test "the last tower is followed by tower 0" {
  var player = Player.of(App.new(4294967295))
  player.press(" pfn")
  expect player.shows("Space start")
  player.press(" ")
  expect player.shows("Tower 0 ")
}

test "a day's result says whether it's a pass and whether it's a new best, and R plays it again" {
  (score, pass, best) = each(
    (39, "1 pane short.", "Not a new best."),
    (40, "Passed!", "Not a new best."),
    (41, "Passed!", "A new best!"),
  )

  var player = Player.on(:monday)
  scripted.work_up_to(edit player.app, score)
  player.press("pf")
  expect player.shows("Score {score} of 70") and player.shows(pass) and player.shows(best)
  expect not player.shows("Not saved")
  player.press("r")
  expect player.app.stage == :briefing and player.app.shift == Shift.for_day(:monday)
}

test "a spotless Monday shows when it was finished, and a second 70 is a tie" {
  (saved, best) = each(("", "A new best!"), ("70", "Not a new best."))
  var player = Player.in_week(saved)
  player.press("1")
  player.work_shift()
  expect player.shows("Score 70 of 70") and not player.shows(scene.streak)
  expect player.result().contains("Passed! {best} Finished at 8:21 am 39 s to spare Streaks 0 ")
  amounts = player.result().cut_text("Dirt on").1 else panic("the dirt is shown")
  expect amounts.words().filter_map(word => word.cut('/').0.to_int()).sum() == 215
  before = player.screen()
  player.press(" bwsiktg\x1b[A\x1b[B", ticks: 2)
  expect player.screen() == before
  player.press("n")
  expect player.shows("Monday 1 60 40 70 passed")
  player.press("2 pf")
  expect player.shows("Score 0 of 70") and not player.shows_a_finishing_line()
}

test "a spotless tower 7 shows when it was finished, and the next try doesn't" {
  var player = Player.of(App.new(7))
  player.work_shift()
  expect player.shows("Score 70 of 70")
  expect player.result()
    .contains("Spotless! Pigeons are flying into it. Finished at 8:39 am 21 s to spare")
  (screen, work) = (player.screen(), player.app.shift)
  player.press(" bwk", ticks: 2)
  expect player.screen() == screen and player.app.shift == work
  expect player.app.week is none and Fs.files.is_empty()
  player.press("r pf")
  expect player.shows("Score 0 of 70") and not player.shows_a_finishing_line()
}

test "Friday is never spotless, so it runs to nine" {
  var player = Player.on(:friday)
  player.work_shift()
  expect player.shows("Score 68 of 70") and player.shows("Passed!")
  expect not player.shows_a_finishing_line()
}

test "with 69 panes clean and 30 s left, the clock runs on to nine" {
  var player = Player.on(:monday)
  scripted.work_up_to(edit player.app, 69)
  while player.app.shift.now < 4200 { player.app.tick() }
  expect player.shows("Clean panes 69 of 70") and player.shows("30 s left")
  for _ in 0..599 { player.app.tick() }
  expect player.shows("8:59 am 1 s left")
  player.app.tick()
  expect player.shows("Score 69 of 70") and not player.shows_a_finishing_line()
}

test "a save that fails is reported beside the result, with room left for the keys" {
  var player = Player.on(:wednesday)
  io.save("week.json", "hello")
  player.press(" pf")
  expect player.shows("56 panes short.") and player.shows("Not saved: the record")
  expect player.shows("N back to the board") and player.shows("Q quit")
  io.remove("week.json")
  player.press("r pf")
  expect player.shows("56 panes short.") and not player.shows("Not saved")
}

test "an early finish that can't be saved fits the smallest screen" {
  var player = Player.of(app.load_week("nowhere/week.json"))
  player.press("1")
  player.work_shift()
  for words in [
    "Not saved: no such file or folder. Finished at 8:21 am 39 s to spare",
    "Dirt on the glass",
    "in the bucket",
    "on the street",
    "R this day again N back to the board Q quit",
  ] {
    expect player.result().contains(words)
  }
}

test "an early finish leaves room for the keys, whatever the reason that it wasn't saved" {
  work = Shift.for_day(:wednesday).at_nine()
  for reason in system.FsError.all {
    var session = ui.Session.new((sidebar.width, 22))
    screen = session.render((edit provider) => with ui.View = edit provider {
      summary(work, 70, true, "{reason.error().reason}", 0)
    })

    words = squeezed(screen.text())
    expect words.contains("Not saved: {reason.error().reason}. Finished at 5:00 am 240 s to spare")
    expect words.ends_with("Q quit")
  }
}
