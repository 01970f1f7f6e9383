// Finds out whether a name in a library's folder is a link that leads out of it. The command asks
// before it opens one, since the runtime's own refusal prints advice that's meant for programmers.
import file_details
import io
import system
import unix { FileInfo }

// The system takes more links than this in one path for a loop.
const max_links = 40

// An index's links may step outside on the way, so long as they end in the folder. package.stet
// lists the index itself, so that this can ask where it leads. So the runtime would follow it
// anywhere, and it's this that keeps it inside.
pub fn index_leads_out(folder: Path, path: Path) -> Bool {
  io.stat_no_follow(path) is some(stat) and stat.kind is :link and not io.is_within(path, folder)
}

// A recording's links have to stay in the folder at every step, as they do for any name from data.
// It's false if the way is broken before it leaves, which opening the recording then reports.
pub fn recording_leads_out(folder: Path, name: Str) -> Bool {
  // The names from the folder to here, and those that are still to come, with the next one last.
  var behind = List<Text>(), ahead: List<Text> = [name], links = 0
  while ahead.pop() is some(next) {
    if next == ".." {
      if behind.pop() is none { return true }
      continue
    }

    behind.push(next)
    path = folder.inside(behind.join("/")) else return false
    stat = (io.stat_no_follow(path) catch _ { none }) else return false
    if stat.kind is :folder { continue }
    if stat.kind is not :link or links == max_links { return false }

    links += 1
    _ = behind.pop()
    target = system.decode_file_name(file_details.link_target(path))
    var names = names_in(target)
    if target.starts_with("/") {
      names.remove_range(0, folder_length(folder, names) else return true)
      behind.clear()
    }

    ahead.append(names.reversed())
  }

  false
}

fn names_in(path: Str) -> List<Text> {
  path.split('/').filter(name => name != "" and name != ".").map(name => "{name}")
}

// Returns how many of an absolute path's names spell the folder, as it was given or else as it's
// resolved. It's none if the path begins with neither.
fn folder_length(folder: Path, names: [Text]) -> Size? {
  text = folder.display()
  given = if text.starts_with("/") { text } else { working_folder().map(start => "{start}/{text}") }
  spelled_length(given, names) else spelled_length(io.real_path(folder), names)
}

fn spelled_length(path: Str?, names: [Text]) -> Size? {
  start = names_in(try path)
  if names.first_items(start.size) == start { start.size } else { none }
}

// `io.real_path(".")` would need the right to read all that's below it. This needs just one name
// there, which package.stet lists, and which is never opened.
fn working_folder() -> Text? {
  :ok(parent) = FileInfo.open_parent(".shedder", :read) else return none
  :ok(path) = FileInfo.real_path_of(parent) else return none
  path
}
