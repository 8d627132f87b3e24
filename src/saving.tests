// These tests check what whole copies of the game save, and what they say when they can't.
import tasks
import server/scenarios { HostProcess, main_host, read_file, remove_file, run_command, write_file }
import ./launched { at_home, last_words, launch, press, record_at_home, shows }
import ./scripted
import ./shift { Shift }

test "the record is kept under the home folder, or where --save says" with scenarios {
  (arguments, used, unused) =
    each(("--week", record_at_home, "mine"), ("--week --save mine", "mine", record_at_home))
  at_home(() => {
    game = launch(arguments)
    game.type_text("1 pfq")
    expect game.wait_for_exit(5s) == 0
    expect read_file(used) == `{"best_scores":[0]}` and read_file(unused) is none
    expect shows(launch(arguments), "Monday 1 60 40 0 open")
  })
}

test "a damaged record is named and left alone, and the game exits with 1" with scenarios {
  at_home(() => {
    write_file("notes.txt", "hello")
    ending = run_command("--week --save notes.txt", has_terminal: true)
    expect ending.exit_code == 1
      and (ending.stdout + ending.stderr).contains("notes.txt is damaged")
    expect read_file("notes.txt") == "hello"
  })
}

test "a single tower neither reads nor writes the record" with scenarios {
  at_home(() => {
    write_file(record_at_home, "hello")
    game = launch("--tower 7")
    press(game, " pf", "Score 0 of 70")
    expect not shows(game, "saved") and read_file(record_at_home) == "hello"
  })
}

test "of two games that are open on one record, the better score is kept" with scenarios {
  at_home(() => {
    (first, second) = (launch("--week"), launch("--week"))
    press(first, "1   ", "Clean panes 1 of 70")
    press(first, "pf", "A new best!")
    press(second, "1 pf", "Not a new best.")
    expect shows(launch("--week"), "Monday 1 60 40 1 open")
  })
}

test "a game that's killed while saving leaves the old scores or the new" with scenarios {
  (before, after) = (`{"best_scores":[55]}`, `{"best_scores":[55,0]}`)
  at_home(() => {
    write_file("week.json", before)
    game = launch("--week --save week.json")
    press(game, "2 p", "Paused")
    simulate(() => {
      game.type_text("fq")
      _ = game.wait_for_exit(60s)
    })

    expect read_file("week.json") == before or read_file("week.json") == after

    // Whatever it left behind doesn't stop the next game from saving.
    press(launch("--week --save week.json"), "2 pf", "50 panes short.")
    expect read_file("week.json") == after
  })
}

test "a game that's killed at an early finish has saved its 70, and not the time" with scenarios {
  set_time_limit(120s)
  at_home(() => {
    game = launch("--week")
    game.type_text("1 ")

    // He chooses his keys on a copy of the shift, and types each between two of the game's ticks.
    var work = Shift.for_day(:monday)
    _ = tasks.sleep(25ms)
    while work.wall.clean_panes() < 70 {
      expect not work.is_over()
      order = scripted.next_order(work)
      game.type_text(scripted.key_for(order))
      scripted.carry_out(edit work, order)
      _ = tasks.sleep(250ms)
    }

    expect shows(game, "Finished at 8:21 am") and shows(game, "A new best!")
    game.signal(:kill)
    expect read_file(record_at_home) == `{"best_scores":[70]}`
    next = launch("--week")
    expect shows(next, "Monday 1 60 40 70 passed") and shows(next, "Tuesday 2 50 50 - open")
  })
}

fn make_folder(path: Str) {
  main_host().edit_disk(disk => { disk.folders[path] = true })
}

// A game at the board, which couldn't save Monday's 1 because there's no folder "later".
fn game_with_unsaved_score() -> HostProcess {
  game = launch("--week --save later/w.json")
  press(game, "1   ", "Clean panes 1 of 70")
  press(game, "pf", "Score 1 of 70")
  press(game, "n", "Monday 1 60 40 1 open")
  game
}

test "the board says that a score isn't saved, and leaving saves it if it can" with scenarios {
  (key, exit_code) = each(("q", 0), ("\x03", 130))
  at_home(() => {
    game = game_with_unsaved_score()
    expect shows(game, "Not saved: no such file or folder.")
    make_folder("later")
    game.type_text(key)
    expect game.wait_for_exit(5s) == exit_code and last_words(game) == ""
    expect shows(launch("--week --save later/w.json"), "Monday 1 60 40 1 open")
  })
}

test "if the score still can't be saved, Q says so in one line and exits with 1" with scenarios {
  keys = each("q", "1 pq")
  at_home(() => {
    game = game_with_unsaved_score()
    game.type_text(keys)
    expect game.wait_for_exit(5s) == 1
    expect last_words(game)
      == "drips: the record later/w.json was not saved: no such file or folder"
  })
}

test "once a later save has worked, nothing says Not saved and leaving writes nothing"
    with scenarios {
  at_home(() => {
    game = game_with_unsaved_score()
    make_folder("later")
    press(game, "1 pf", "Score 0 of 70")
    expect not shows(game, "Not saved")
    press(game, "n", "Monday 1 60 40 1 open")
    expect not shows(game, "Not saved") and read_file("later/w.json") == `{"best_scores":[1]}`
    remove_file("later/w.json")
    game.type_text("q")
    expect game.wait_for_exit(5s) == 0 and read_file("later/w.json") is none
  })
}

type Try { is_disk_full: Bool, wipes_a_pane: Bool }
type Tries = List<Try> where 1 <= it.size <= 3

// The keys lead there from a result.
table LastScreen | keys: Str | words: Str {
  result         | ""        | "Offices open"
  board          | "n"       | "start a day"
  briefing       | "r"       | "Space start"
  pause          | "n1 p"    | "Paused"
}

table WayOut | exit_code: Int {
  quit       | 0
  ctrl_c     | 130
  sigterm    | 143
  hang_up    | 129
}

fn leave(game: HostProcess, way: WayOut) -> Int? {
  match way {
    :quit => game.type_text("q")
    :ctrl_c => game.type_text("\x03")
    :sigterm => game.signal(:term)
    :hang_up => game.signal(:hup)
  }

  game.wait_for_exit(20s)
}

fn set_disk_full(is_full: Bool) {
  main_host().edit_disk(disk => {
    disk.free_bytes = if is_full { 0 } else { 1000 }
  })
}

test "however I leave, my best score is saved, or I'm told that it isn't" (
  tries: Tries,
  screen: LastScreen,
  is_disk_full: Bool,
  way: WayOut,
) with scenarios {
  at_home(() => {
    game = launch("--week")
    for at, attempt in tries {
      set_disk_full(attempt.is_disk_full)
      press(game, if at == 0 { "1 " } else { "r " }, "Clean panes 0 of 70")
      if attempt.wipes_a_pane { press(game, "  ", "Clean panes 1 of 70") }
      press(game, "pf", "Offices open")
    }

    earned = "\{\"best_scores\":[{if tries.any(each => each.wipes_a_pane) { 1 } else { 0 }}]}"
    was_saved = read_file(record_at_home) == earned
    press(game, screen.keys, screen.words)
    if screen is :result | :board { expect shows(game, "Not saved: the disk") == not was_saved }

    set_disk_full(is_disk_full)
    exit_code = leave(game, way)
    if was_saved or not is_disk_full {
      expect read_file(record_at_home) == earned
      expect last_words(game) == "" and exit_code == way.exit_code
    } else {
      expect last_words(game)
        == "drips: the record {record_at_home} was not saved: the disk is full"
      expect exit_code == if way == :quit { 1 } else { way.exit_code }
    }
  })
}

test "a signal that comes while a save waits for another game's doesn't hide the loss"
    with scenarios {
  // The first save is waiting at 100 ms, and the last try at 4 s.
  (keys, delay) = each(("pf", 100ms), ("pfq", 4s))
  at_home(() => {
    (stuck, game) = (launch("--week --save w.json"), launch("--week --save w.json"))
    scenarios.set_disk_fault(:slow(30s))
    stuck.type_text("1 pf")
    _ = tasks.sleep(1s)
    game.type_text("1 {keys}")
    _ = tasks.sleep(delay)
    expect leave(game, :sigterm) == 143
    expect last_words(game) == "drips: the record w.json was not saved: it's busy"
  })
}
