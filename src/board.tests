import io
import system { FakeDisk }
import ./player { Player }

with Fs, Disk, FileInfo, FileControl = FakeDisk.new()

test "a fresh week has Monday open, and skipping it scores 0 and opens nothing" {
  var player = Player.in_week("")
  for line in [
    "1 Monday 1 60 40 - open",
    "2 Tuesday 2 50 50 - locked",
    "3 Wednesday 2 40 56 - locked",
    "4 Thursday 3 30 60 - locked",
    "5 Friday 3 20 63 - locked",
  ] {
    expect player.shows(line)
  }

  player.press("2")
  expect player.app.stage == :board
  player.press("1 pf")
  expect player.shows("Score 0 of 70")
    and player.shows("40 panes short.")
    and player.shows("A new best!")
  player.press("n")
  expect player.shows("Monday 1 60 40 0 open") and player.shows("Tuesday 2 50 50 - locked")
}

test "each digit starts its day unless that's locked, and no other key does" {
  var player = Player.in_week("70,50,55")
  (key, today) =
    each(("1", some(Day.monday)), ("2", Day.tuesday), ("3", Day.wednesday), ("4506 rnpf\r", none))
  player.press(key)
  expect player.app.stage == if today is none { :board } else { :briefing }
  expect today is none or player.app.shift.day == today
}

test "Q quits from the board" {
  var player = Player.in_week("")
  player.press("q")
  expect player.session.has_quit()
}

test "a whole week can be played by its keys, and then the board celebrates with the total" {
  set_time_limit(120s)
  var player = Player.in_week(""), total = 0
  for key in ["1", "2", "3", "4", "5"] {
    expect not player.shows("★") and not player.shows("of 350")
    player.press("{key} ")
    while not player.app.shift.is_over() { player.follow_script() }
    expect player.shows("Passed!")
    total += player.app.shift.wall.clean_panes()
    player.press("n")
  }

  expect player.screen().count(" passed │") == 5
  expect player.shows("★ The whole week is passed.") and player.shows("Total {total} of 350")
}

test "the fullest board has room to say that a score isn't saved" {
  var player = Player.on(:monday)
  io.save("week.json", "hello")
  player.press(" pfn")
  for words in [
    "Monday 1 60 40 40",
    "Total 269 of 350",
    "Not saved: the record is damaged.",
    "Q quit",
  ] {
    expect player.shows(words)
  }
}
