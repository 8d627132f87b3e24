import sim
import system { FakeDisk }
import tasks

with Fs, Disk, FileInfo, FileControl = FakeDisk.new()

fn file() -> RecordFile { RecordFile.at("week.json") }

fn scores(list: Str) -> Record { json.decode<Record>("\{\"best_scores\":{list}}") }

test "no file is a fresh week, and reading makes none" {
  expect file().load() == Record.new() and Fs.files.is_empty()
}

test "a save keeps the better score for each day, and says what was there" {
  expect file().save(scores("[55]")) == Record.new()
  expect file().save(scores("[45,3]")) == scores("[55]")
  expect io.read_text("week.json") == `{"best_scores":[55,3]}`
  expect file().load() == scores("[55,3]")
}

test "a damaged file is neither read nor replaced" {
  text = each(
    "hello",
    "",
    "\{}",
    "[]",
    `{"best_scores":[40`,
    `{"best_scores":null}`,
    `{"best_scores":[71]}`,
    `{"best_scores":[-1]}`,
    `{"best_scores":[39,50]}`,
    `{"best_scores":[70,70,70,70,70,70]}`,
    `{"best_scores":[55],"best_scores":[]}`,
    `{"best_scores":[40],"name":"another program's"}`,
    `{"best_scores":[40]}hello`,
  )

  io.save("week.json", text)
  expect file().load() fails Damaged {}
  expect file().save(scores("[70]")) fails Damaged {}
  expect io.read_text("week.json") == text
}

test "a file that can't be read isn't a fresh week" {
  _ = file().save(scores("[55]"))
  Fs.denied = ["week.json"]
  expect file().load() fails io.Error { reason: :denied, .. }
}

test "wherever the power fails, the file has the old scores or the new, and the new if it was saved" {
  _ = file().save(scores("[55]"))
  Disk.power_loss_after = each(0..12)
  is_saved = {
    _ = file().save(scores("[45,50]"))
    true
  } catch _ {
    false
  }

  Disk.restart(each(0..10))
  expect file().load() == scores("[55,50]") or not is_saved and file().load() == scores("[55]")
}

test "games that save at the same moment lose none of each other's scores" {
  games = ["[70]", "[40,69]", "[41,50,68]"]
  sim.set_max_delay(50ms)
  _ = simulate(only: [], () => tasks.map(games, list => file().save(scores(list))))
  expect file().load() == scores("[70,69,68]")
}
