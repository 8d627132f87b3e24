// Keeps the record on disk, where other games may be using it too.
import io
import json
import settings
import tasks
import ./links
import ./record { Record }

// How long a save waits for another game's. The screen is frozen meanwhile, and that game may have
// been suspended.
pub const longest_wait = 3s

// `folder` is made at the first save, if the player didn't choose the place.
pub type RecordFile { pub readonly path: Path, folder: Path? = none }

pub data Damaged {}

pub fn RecordFile.at(take path: Path) -> RecordFile { RecordFile { path } }

fn usual_folder() -> Path? {
  settings.path("HOME/.local/share/drips") catch _ { none }
}

// Returns none if there's no home folder.
pub fn RecordFile.in_home() -> RecordFile? {
  folder = try usual_folder()
  RecordFile { path: "{folder}/week.json", folder }
}

// `contents` is none if there's no file.
fn parse(contents: [u8]?) -> Record {
  saved = contents else return Record.new()
  json.decode_saved<Record>(saved) catch _ { fail Damaged {} }
}

// The limits let no link lead out of the usual folder, even one that --save names. If that can't be
// looked into, it's left for the read or the save to find.
fn RecordFile.refuse_link_out(self) {
  folder = usual_folder() else return
  is_link_out = links.leads_out(@path, folder) catch _ { false }
  if is_link_out { fail io.error(@path, :link) }
}

// A pipe or a device isn't read, since it might never end.
fn RecordFile.contents(self) -> List<u8> {
  @refuse_link_out()
  if io.stat(@path) is some(found) and found.kind is not :file | :folder {
    fail io.error(@path, :not_file)
  }

  io.read(@path)
}

pub fn RecordFile.load(self) -> Record {
  claim never uses files except [files.read]

  contents = @contents() catch io.Error { reason: :missing | :not_folder, .. } {
    return Record.new()
  }

  parse(contents)
}

// What a file that holds `saved` is replaced by.
fn with_scores(saved: Record, scores: Record) -> Text {
  // **A saved best score never goes down or gets lost.**
  claim json.try_decode<Record>(result) is some(written)
    and written.keeps(saved)
    and written.keeps(scores)

  var merged = copy saved
  merged.merge(scores)
  json.encode(merged)
}

// Adds these scores to those in the file, and returns what it held before. Games take turns, and
// the file is replaced whole or not at all.
pub fn RecordFile.save(self, scores: Record) -> Record {
  var saved = Record.new()

  // A signal doesn't cancel a save, or cut its wait short.
  tasks.uncanceled(forever, () => {
    @refuse_link_out()
    if @folder is some(folder) { io.make_folders(folder) }
    io.update(@path, wait: longest_wait, contents => {
      saved = parse(contents)
      with_scores(saved, scores).into_bytes()
    })
  })

  saved
}
