// A library's index.txt: its recordings, and how much load a candidate should shed in each.
import ./fields {
  Field, LineError, each_line, in_whole_file, optional_field, refuse_unknown, required_field,
}
import ./recording { Format }
import ./units { Interval, Kilowatts, Seconds }

// This can only name something that's directly in the library's folder. No file's name has a NUL.
pub type PlainName = Text
  where not it.is_empty() and it != "." and it != ".." and not it.has('/') and not it.has('\0')

// The least and the most that should be shed at the peak. Both are inclusive.
pub data Bounds { least: Kilowatts? = none, most: Kilowatts? = none }
  where if least is some(low) and most is some(high) { low <= high }

pub data Entry { file: PlainName, interval: Interval, format: Format, bounds: Bounds }

pub fn parse(text: Str) -> List<Entry> {
  var entries = List<Entry>(), names = Set<Text>()
  each_line(text, (keyword, fields) => {
    if keyword != "recording" {
      fail LineError { message: "expected recording, but found {keyword}" }
    }

    entry = parse_entry(fields)
    if names.has(entry.file) { fail LineError { message: "{entry.file} is already listed" } }
    names.add(entry.file)
    entries.push(entry)
  })

  if entries.is_empty() { fail in_whole_file("there are no recordings") }
  entries
}

fn parse_entry(fields: [Str]) -> Entry {
  refuse_unknown(fields, ["file", "interval_s", "format", "min_kw", "max_kw"])
  Entry {
    file: parse_name(required_field(fields, "file")),
    interval: parse_interval(required_field(fields, "interval_s")),
    format: optional_field(fields, "format").map(parse_format) else :text,
    bounds: parse_bounds(fields),
  }
}

fn parse_name(field: Field) -> PlainName {
  if PlainName.of(field.value) is some(name) { return name }
  fail LineError { message: "file must be the plain name of a file in the library's folder" }
}

fn parse_interval(field: Field) -> Interval {
  field.number("above 0 and up to 1e12", (seconds: Seconds) => Interval.of(seconds))
}

fn parse_format(field: Field) -> Format {
  Format.from_name(field.value) else fail LineError { message: "format must be text or binary" }
}

fn parse_bounds(fields: [Str]) -> Bounds {
  least = optional_field(fields, "min_kw").map(parse_bound)
  most = optional_field(fields, "max_kw").map(parse_bound)
  if least is some(low) and most is some(high) and low > high {
    fail LineError { message: "min_kw is above max_kw" }
  }

  Bounds { least, most }
}

fn parse_bound(field: Field) -> Kilowatts {
  field.number("from 0 up", (load: Kilowatts) => if load >= 0 { load } else { none })
}
