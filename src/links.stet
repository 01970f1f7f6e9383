// Opens the files in a library's folder, where others may plant links or change them at any time.
//
// A name is checked before it's opened, since the runtime's own refusal prints advice that's meant
// for programmers. That answer can go stale, so it's the check on the open file that's relied on.
import file_details
import io
import system
import unix { FileInfo }

const index_name = "index.txt"

// The system takes more links than this in one path for a loop.
const max_links = 40

// `real_path` is where `path` led when the run began. It may come to lead somewhere else.
pub type Library { path: Path, real_path: Text }

// An `io.Folder` would be simpler, but it can't open /dev/fd/3 or a folder that can't be listed.
pub fn Library.new(path: Path) -> Library {
  index = path_in(path, index_name)
  folder = match FileInfo.open_parent(index, :read) {
    :ok(parent) => io.File.of(parent, index.display())
    :failed(reason) => fail io.error(index, reason)
  }

  // Without this, a link could lead to / for just this moment, and every file would be inside.
  if FileInfo.stat(:in_parent(folder.handle.id(), index), false) is :failed(reason) {
    fail folder.error(reason)
  }

  Library { path, real_path: real_path_of(folder) }
}

pub fn Library.open_index(self) -> io.File {
  path = @path_to(index_name)

  // The index may be a named pipe, which the runtime opens only by a name that's in the source.
  @open_inside(if io.stat(path)?.kind is some(:pipe) { "{@path}/index.txt" } else { path })
}

pub fn Library.open_recording(self, name: Str) -> io.File { @open_inside(@path_to(name)) }

fn Library.path_to(self, name: Str) -> Path {
  path = path_in(@path, name)
  if @leads_out(name) { fail io.error(path, :denied) }
  path
}

// The name counts as data here, so the runtime won't follow its links out of the folder either.
fn path_in(folder: Path, name: Str) -> Path { "{folder}/{name}" }

fn Library.open_inside(self, path: Path) -> io.File {
  file = io.open(path)
  if spelled_length(@real_path, names_in(real_path_of(file))) is none { fail file.error(:denied) }
  file
}

fn real_path_of(file: io.File) -> Text {
  match FileInfo.real_path_of(file.handle) {
    :ok(path) => path
    :failed(reason) => fail file.error(reason)
  }
}

// Links have to stay in the folder at every step. It's false if the way is broken before it leaves,
// which opening the file then reports.
fn Library.leads_out(self, name: Str) -> Bool {
  // The names from the folder to here, and those that are still to come, with the next one last.
  var behind = List<Text>(), ahead: List<Text> = [name], links = 0
  while ahead.pop() is some(next) {
    if next == ".." {
      if behind.pop() is none { return true }
      continue
    }

    behind.push(next)
    path = @path.inside(behind.join("/")) else return false
    stat = (io.stat_no_follow(path) catch _ { none }) else return false
    if stat.kind is :folder { continue }
    if stat.kind is not :link or links == max_links { return false }

    links += 1
    _ = behind.pop()
    target = system.decode_file_name(file_details.link_target(path))
    var names = names_in(target)
    if target.starts_with("/") {
      names.remove_range(0, @folder_length(names) else return true)
      behind.clear()
    }

    ahead.append(names.reversed())
  }

  false
}

fn names_in(path: Str) -> List<Text> {
  path.split('/').filter(name => name != "" and name != ".").map(name => "{name}")
}

// Returns how many of an absolute path's names spell the folder, as it was given if that's
// absolute, or else as it's resolved. It's none if the path begins with neither.
fn Library.folder_length(self, names: [Text]) -> Size? {
  given = @path.display()
  if given.starts_with("/") and spelled_length(given, names) is some(length) { return length }
  spelled_length(@real_path, names)
}

fn spelled_length(path: Str, names: [Text]) -> Size? {
  start = names_in(path)
  if names.first_items(start.size) == start { start.size } else { none }
}
