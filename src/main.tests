// These tests run the real main on a fake terminal. Time is simulated, so waiting takes no time.
import sockets { FakeSignals }
import system { FakeDisk, FakeEnv, FakeLog, FakeStdin, FakeStdout }
import unix { FakeTerminal }

with Env = FakeEnv.new(),
  Fs, Disk, FileInfo, FileControl = FakeDisk.new(),
  Log = FakeLog.new(),
  Signals = FakeSignals.new(),
  Stdin = FakeStdin { input: [], stays_open: true },
  Stdout, Console = FakeStdout.new(),
  Terminal = FakeTerminal.new()

test "q quits, and the terminal is put back" {
  // If the q were lost, the program would rightly keep running.
  run_as_written()
  Stdin.after(2s, "q")
  expect main() == 0 and Terminal.mode is :normal
  expect Stdout.out.contains("offices")
}

test "Ctrl-C isn't a success" {
  run_as_written()
  Stdin.after(1s, "\x03")
  expect main() == 130
}

test "the terminal is put back after SIGTERM" {
  run_as_written()  // If the signal were lost, the program would rightly keep running.
  Signals.after(1s, :term)
  _ = main()
  expect Terminal.mode is :normal and Signals.exit_signal == :term
}

test "it says so if there's no terminal" {
  Terminal.attached = false
  expect main() == 1 and Log.lines.any(line => line.contains("can't use the terminal"))
}

test "--tower chooses the tower, and the offices open four minutes after the start" {
  run_as_written()
  set_time_limit(120s)
  Env.arguments = ["--tower", "4294967295"]
  Stdin.after(1s, " ")
  Stdin.after(242s, "q")
  expect main() == 0
  expect Stdout.out.contains("4294967295") and Stdout.out.contains("Did you come at all?")
}

test "a tower's number has to be in range" {
  Env.arguments = ["--tower", each("-1", "4294967296", "tall")]
  expect main() == 2
}

test "--week with --tower, and --save without --week, are bad usage" {
  Env.arguments = each("--week --tower 7", "--save week.json", "--tower 7 --save week.json")
    .words()
    .map(word => "{word}")
  expect main() == 2 and Fs.files.is_empty()
}

test "with no home folder and no --save, a week doesn't start" {
  Env.arguments = ["--week"]
  expect main() == 1 and Log.lines.any(line => line.contains("HOME isn't set"))
}

test "a record that can't be read is named, and the game exits with 1" {
  Env.arguments = ["--week", "--save", "mine.json"]
  Fs.files["mine.json"] = copy `{"best_scores":[55]}`.bytes
  Fs.denied = ["mine.json"]
  expect main() == 1 and Log.lines.any(line => line.contains(`can't read the record "mine.json"`))
}
