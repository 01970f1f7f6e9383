// The syntax of the files that an engineer writes: lines of a keyword and then name=value fields.

pub data FileError { line_number: Int?, message: Text }

pub data LineError { message: Text }

pub fn in_whole_file(message: Str) -> FileError { FileError { line_number: none, message } }

// Passes on the keyword and the fields of each line that isn't blank or a comment.
pub fn each_line(text: Str, handle: fn(Str, [Str]) fails LineError) {
  for index, line in text.trim_prefix("\u{feff}").lines() {
    // An editor may show what follows a CR as another line, which a comment would swallow.
    if line.trim().has('\r') {
      message = "there's a CR inside the line, and only LF or CR LF can end one"
      fail FileError { line_number: index + 1, message }
    }

    // Only a # that begins a word begins a comment.
    var words = line.words().list()
    if words.find_where(word => word.starts_with("#")) is some(comment) { words.truncate(comment) }
    keyword = words.first() else continue
    handle(keyword, words[1..]) catch e {
      fail FileError { line_number: index + 1, message: e.message }
    }
  }
}

pub fn refuse_unknown(fields: [Str], names: [Str]) {
  for field in fields {
    (name, value) = field.cut('=')
    if value is none {
      fail LineError { message: "expected name=value, but found {field}" }
    }

    if not names.has(name) {
      fail LineError { message: "{name} isn't one of {names.join(", ")}" }
    }
  }
}

pub fn value_of(fields: [Str], name: Str) -> Text {
  optional_value_of(fields, name) else fail LineError { message: "{name} is missing" }
}

pub fn optional_value_of(fields: [Str], name: Str) -> Text? {
  match fields.filter_map(field => field.strip_prefix("{name}=")) {
    [] => none
    [value] => value
    else => fail LineError { message: "{name} is given more than once" }
  }
}
