// Finds out whether a symbolic link leads out of a folder that's listed in the limits. The runtime
// refuses to follow one that does, but it also prints a paragraph for programmers. So this first
// reads the links in the folder, without following them. It may not look at any outside.
import file_details
import io
import system

// The system calls a longer chain a loop.
const max_links = 40

fn names_in(path: Str) -> List<Text> {
  path.split('/').filter(name => name != "" and name != ".").map(name => "{name}")
}

// Returns the path below `top` that these names make, or none if they're outside it.
fn path_below(top: [Text], names: [Text]) -> Text? {
  if names.first_items(top.size) == top { names[top.size..].join("/") } else { none }
}

// `tree` is the folder, opened, and `start` is a path below it. `seen` has the links read so far.
fn may_end_inside(folder: Path, tree: io.Folder, start: Str, edit seen: List<Text>) -> Bool {
  top = names_in(io.real_path(folder))
  var reached = copy top, ahead = names_in(start).reversed()
  while ahead.pop() is some(name) {
    if name == ".." { _ = reached.pop() } else { reached.push(name) }
    if reached == names_in(folder.display()) { reached = copy top }
    if path_below(top, reached) is some(below) and tree.stat(below)?.kind == :link {
      if seen.size == max_links { fail tree.error(start, :invalid) }
      seen.push(below)
      target = system.decode_file_name(file_details.link_target_in(tree, below))
      if target.starts_with("/") { reached.clear() } else { _ = reached.pop() }
      ahead.append(names_in(target).reversed())
    }
  }

  if path_below(top, reached) is not none { return true }

  // A folder outside may be a link back to this one, if the last name is in here too.
  for entry in tree.walk(enter: _ => true) {
    is_namesake = names_in(entry.name).last() == reached.last() and not seen.has(entry.name)
    if is_namesake and may_end_inside(folder, tree, entry.name, edit seen) { return true }
  }

  false
}

// Whether `path`, however it's spelled, is a link in this folder that leads out of it.
pub fn leads_out(path: Path, folder: Path) -> Bool {
  link = io.stat_no_follow(path) else return false
  if link.kind != :link { return false }
  name = system.decode_file_name(path.name()?.bytes else return false)
  tree = io.Folder.open_to_read(folder)
  if not (tree.stat(name) is some(found) and found.is_same_file(link)) { return false }
  var seen = List<Text>()
  if not may_end_inside(folder, tree, name, edit seen) { return true }

  // Only the runtime can be sure, and its paragraph is better than refusing a link that works.
  (not io.is_within(path, folder)) catch io.Error { reason: :denied, .. } { true }
}
