// A library's index.txt: its recordings, and how much load a candidate should shed in each.
import ./fields { LineError, each_line, in_whole_file, optional_value_of, refuse_unknown, value_of }
import ./recording { Format }
import ./units { Interval, Kilowatts, Seconds }

// This can only name something that's directly in the library's folder. No file's name has a NUL.
pub type PlainName = Text
  where not it.is_empty() and it != "." and it != ".." and not it.has('/') and not it.has('\0')

// The least and the most that should be shed at the peak. Both are inclusive.
pub data Bounds { least: Kilowatts? = none, most: Kilowatts? = none }
  where if least is some(low) and most is some(high) { low <= high }

pub data Entry { file: PlainName, interval: Interval, format: Format, bounds: Bounds }

pub fn parse(text: Str) -> List<Entry> {
  var entries = List<Entry>(), names = Set<Text>()
  each_line(text, (keyword, fields) => {
    if keyword != "recording" {
      fail LineError { message: "expected recording, but found {keyword}" }
    }

    entry = parse_entry(fields)
    if names.has(entry.file) { fail LineError { message: "{entry.file} is already listed" } }
    names.add(entry.file)
    entries.push(entry)
  })

  if entries.is_empty() { fail in_whole_file("there are no recordings") }
  entries
}

fn parse_entry(fields: [Str]) -> Entry {
  refuse_unknown(fields, ["file", "interval_s", "format", "min_kw", "max_kw"])
  Entry {
    file: file_field(fields),
    interval: interval_field(fields),
    format: format_field(fields),
    bounds: bounds_fields(fields),
  }
}

fn file_field(fields: [Str]) -> PlainName {
  if PlainName.of(value_of(fields, "file")) is some(name) { return name }
  fail LineError { message: "file must be the plain name of a file in the library's folder" }
}

fn interval_field(fields: [Str]) -> Interval {
  if Seconds.read(value_of(fields, "interval_s")) is some(seconds)
      and Interval.of(seconds) is some(interval) {
    return interval
  }

  fail LineError {
    message: "interval_s must be a number above 0 and up to 1e12, with at most 6 decimals",
  }
}

fn format_field(fields: [Str]) -> Format {
  name = optional_value_of(fields, "format") else return :text
  Format.from_name(name) else fail LineError { message: "format must be text or binary" }
}

fn bounds_fields(fields: [Str]) -> Bounds {
  least = bound_field(fields, "min_kw")
  most = bound_field(fields, "max_kw")
  if least is some(low) and most is some(high) and low > high {
    fail LineError { message: "min_kw is above max_kw" }
  }

  Bounds { least, most }
}

fn bound_field(fields: [Str], name: Str) -> Kilowatts? {
  value = try optional_value_of(fields, name)
  if Kilowatts.read(value) is some(load) and load >= 0 { return load }
  fail LineError { message: "{name} must be a number from 0 up, with at most 3 decimals" }
}
