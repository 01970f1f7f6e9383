// The syntax of the files that an engineer writes: lines of a keyword and then name=value fields.

// A text recording's lines end by the same rule.
pub const lone_cr_message = "there's a CR inside the line, and only LF or CR LF can end one"

pub data FileError { line_number: Int?, message: Text }

pub data LineError { message: Text }

pub data Field { name: Str, value: Str }

pub fn in_whole_file(message: Str) -> FileError { FileError { line_number: none, message } }

// Passes on the keyword and the fields of each line that isn't blank or a comment.
pub fn each_line(text: Str, handle: fn(Str, [Str]) fails LineError) {
  for index, line in text.trim_prefix("\u{feff}").lines() {
    // An editor may show what follows a CR as another line, which a comment would swallow.
    if line.trim().has('\r') {
      fail FileError { line_number: index + 1, message: lone_cr_message }
    }

    // Only a # that begins a word begins a comment.
    var words = line.words().list()
    if words.find_where(word => word.starts_with("#")) is some(comment) { words.truncate(comment) }
    keyword = words.first() else continue
    handle(keyword, words[1..]) catch e {
      fail FileError { line_number: index + 1, message: e.message }
    }
  }
}

pub fn refuse_unknown(fields: [Str], names: [Str]) {
  for field in fields {
    (name, value) = field.cut('=')
    if value is none {
      fail LineError { message: "expected name=value, but found {field}" }
    }

    if not names.has(name) {
      fail LineError { message: "{name} isn't one of {names.join(", ")}" }
    }
  }
}

pub fn required_field(fields: [Str], name: Str) -> Field {
  optional_field(fields, name) else fail LineError { message: "{name} is missing" }
}

pub fn optional_field(fields: [Str], name: Str) -> Field? {
  match fields.filter_map(field => field.strip_prefix("{name}=")) {
    [] => none
    [value] => Field { name, value }
    else => fail LineError { message: "{name} is given more than once" }
  }
}

// `narrow` returns none for a number that's out of range, and `range` puts that range in words.
pub fn Field.number<D: Decimal, T: Owned>(self, range: Str, narrow: fn(D) -> T?) -> T {
  if D.read(@value) is some(number) and narrow(number) is some(narrowed) { return narrowed }
  fail LineError { message: "{@name} must be a number {range}, with at most {D.places} decimals" }
}
