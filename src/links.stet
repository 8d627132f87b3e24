// Finds out whether a symbolic link leads out of a folder that's listed in the limits. The runtime
// refuses to follow one that does, but it also prints a paragraph for programmers. So this first
// reads the links in the folder, without following them. It may not look at any outside.
import file_details
import io
import system

// Whether `path`, however it's spelled, is a link in this folder that leads out of it.
pub fn leads_out(path: Path, folder: Path) -> Bool {
  name = name_of_link_in(folder, path) else return false
  var search = Search.new(folder)

  // Only the runtime can be sure, and its paragraph is better than refusing a link that works.
  not (search.may_end_inside(name) and runtime_ends_inside(path, folder))
}

// Returns none unless `path` is a link that's directly in this folder.
fn name_of_link_in(folder: Path, path: Path) -> Text? {
  link = try io.stat_no_follow(path)
  if link.kind != :link { return none }
  name = system.decode_file_name(try path.name()?.bytes)
  found = try io.Folder.open_to_read(folder).stat(name)
  if found.is_same_file(link) { name } else { none }
}

// This follows the link, so the runtime prints its paragraph if that leads out.
fn runtime_ends_inside(path: Path, folder: Path) -> Bool {
  io.is_within(path, folder) catch io.Error { reason: :denied, .. } { false }
}

// The system calls a longer chain a loop.
const max_links = 40

// A path, taken apart at its slashes.
type Names = List<Text>

fn names_in(path: Str) -> Names {
  path.split('/').filter(name => name != "" and name != ".").map(name => "{name}")
}

type Search {
  tree: io.Folder,
  real_top: Names,           // where the folder really is
  spelled_top: Names,        // how the game names it, which may be through links
  links_read: Size = 0,      // how many times a link has been read, to stop at a loop
  tried: Set<Text> = Set(),  // the links that have been followed, as paths below the folder
}

fn Search.new(folder: Path) -> Search {
  Search {
    tree: io.Folder.open_to_read(folder),
    real_top: names_in(io.real_path(folder)),
    spelled_top: names_in(folder.display()),
  }
}

// `start` is a path below the folder.
fn Search.may_end_inside(edit self, start: Str) -> Bool {
  end = @follow(start)
  @path_below(end) is not none or @has_namesake_inside(end)
}

// Returns where a path below the folder ends, supposing that nothing outside the folder is a link.
fn Search.follow(edit self, start: Str) -> Names {
  var reached = copy @real_top, ahead = names_in(start).reversed()
  while ahead.pop() is some(name) {
    if name == ".." { _ = reached.pop() } else { reached.push(name) }

    // A target may name the folder as the game does, by links outside it that can't be read here.
    // But it's known where those lead, so carry on from the real folder.
    if reached == @spelled_top { reached = copy @real_top }
    if @path_below(reached) is some(below) and @tree.stat(below)?.kind == :link {
      target = @read_link(below)
      if target.starts_with("/") { reached.clear() } else { _ = reached.pop() }
      ahead.append(names_in(target).reversed())
    }
  }

  reached
}

fn Search.read_link(edit self, link: Str) -> Text {
  if @links_read == max_links { fail @tree.error(link, :invalid) }
  @links_read += 1
  @tried.add(link)
  system.decode_file_name(file_details.link_target_in(@tree, link))
}

// This is a guess. A path that seems to end outside may come back by a link there, and then its
// last name is in the folder too. That namesake may be a link itself, so it's followed in turn.
fn Search.has_namesake_inside(edit self, end: Names) -> Bool {
  for entry in @tree.walk(enter: _ => true) {
    is_namesake = names_in(entry.name).last() == end.last()
    if is_namesake and not @tried.has(entry.name) and @may_end_inside(entry.name) { return true }
  }

  false
}

// Returns the path below the folder that these names make, or none if they're outside it.
fn Search.path_below(self, names: Names) -> Text? {
  depth = @real_top.size
  if names.first_items(depth) == @real_top { names[depth..].join("/") } else { none }
}
