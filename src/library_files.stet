// Opens the files in a library's folder, where others may plant links or change them at any time.
//
// Three checks keep a file that's outside the folder from being read:
// 1. `checked_path` follows a name's links before it's opened. That refuses a link in one plain
//    line, where the runtime would print advice for programmers. But its answer can go stale.
// 2. The runtime won't follow a link out of the folder as it opens a `confined_path`. But it looks
//    up the folder's own path again each time, and that may have come to lead somewhere else.
// 3. `open_inside` asks where the open file really is, before any of it is read. No change to a
//    link can get around that, so it's the check that's relied on.
import file_details
import io
import system
import unix { FileInfo }

const index_name = "index.txt"

// The system takes more links than this in one path for a loop.
const max_links = 40

// `real_names` lead from the root to where `path` led when the run began. It may come to lead
// somewhere else.
pub type Library { path: Path, real_names: List<Text> }

// An `io.Folder` would be simpler, but it can't open /dev/fd/3 or a folder that can't be listed.
pub fn Library.new(path: Path) -> Library {
  index = confined_path(path, index_name)
  folder = match FileInfo.open_parent(index, :read) {
    :ok(parent) => io.File.of(parent, index.display())
    :failed(reason) => fail io.error(index, reason)
  }

  // That opens whatever folder `path` leads to, with or without an index. If a link led to / for
  // just that moment, every file would count as inside. So this looks for the index in the open
  // folder itself, which no link can change, and refuses a folder that has none.
  if FileInfo.stat(:in_parent(folder.handle.id(), index), false) is :failed(reason) {
    fail folder.error(reason)
  }

  Library { path, real_names: real_names_of(folder) }
}

pub fn Library.open_index(self) -> io.File {
  path = @checked_path(index_name)
  if io.stat(path)?.kind is not some(:pipe) { return @open_inside(path) }

  // The runtime opens a named pipe only by a name that's written out in the path, and even
  // `index_name` won't do. So this isn't a `confined_path`, and the other two checks keep it
  // inside: its links were followed above, and `open_inside` finds where it is before anything is
  // read.
  @open_inside("{@path}/index.txt")
}

pub fn Library.open_recording(self, name: Str) -> io.File { @open_inside(@checked_path(name)) }

// Fails if the name's links lead out of the folder as they are now.
fn Library.checked_path(self, name: Str) -> Path {
  path = confined_path(@path, name)
  if @leads_out(name) { fail io.error(path, :denied) }
  path
}

// This looks at no link. The name counts as data here, which the runtime keeps inside the folder.
fn confined_path(folder: Path, name: Str) -> Path { "{folder}/{name}" }

fn Library.open_inside(self, path: Path) -> io.File {
  file = io.open(path)
  if not @holds(file) { fail file.error(:denied) }
  file
}

fn Library.holds(self, file: io.File) -> Bool { begins_with(real_names_of(file), @real_names) }

// The names from the root to where the open file is now, with no link among them.
fn real_names_of(file: io.File) -> List<Text> {
  match FileInfo.real_path_of(file.handle) {
    :ok(path) => names_in(path)
    :failed(reason) => fail file.error(reason)
  }
}

// Links have to stay in the folder at every step. It's false if the way is broken before it leaves,
// which opening the file then reports.
fn Library.leads_out(self, name: Str) -> Bool {
  // The names from the folder to here, and those that are still to come, with the next one last.
  var behind = List<Text>(), ahead: List<Text> = [name], links = 0
  while ahead.pop() is some(next) {
    if next == ".." {
      if behind.pop() is none { return true }
      continue
    }

    behind.push(next)
    path = @path.inside(behind.join("/")) else return false
    stat = (io.stat_no_follow(path) catch _ { none }) else return false
    if stat.kind is :folder { continue }
    if stat.kind is not :link or links == max_links { return false }

    links += 1
    _ = behind.pop()
    target = system.decode_file_name(file_details.link_target(path))
    var names = names_in(target)
    if target.starts_with("/") {
      names.remove_range(0, @folder_length(names) else return true)
      behind.clear()
    }

    ahead.append(names.reversed())
  }

  false
}

// Returns how many of an absolute path's names spell the folder, as it was given if that's
// absolute, or else as it's resolved. It's none if the path begins with neither.
fn Library.folder_length(self, names: [Text]) -> Size? {
  given = @path.display()
  given_names = names_in(given)
  if given.starts_with("/") and begins_with(names, given_names) { return given_names.size }
  if begins_with(names, @real_names) { @real_names.size } else { none }
}

fn names_in(path: Str) -> List<Text> {
  path.split('/').filter(name => name != "" and name != ".").map(name => "{name}")
}

// Whole names are compared, so /events2 doesn't begin with /events.
fn begins_with(names: [Text], start: [Text]) -> Bool { names.first_items(start.size) == start }
