import ./fields { refusal }

const storm_line = "recording file=storm.csv interval_s=0.1 format=text min_kw=10 max_kw=20\n"

fn line_refusal(from: Str, to: Str) -> Text { refusal(parse, storm_line.replace(from, to)) }

test "comments, blank lines, CR LF and a byte-order mark are ignored, and fields are in any order" {
  text = "\u{feff}# On file\r\n\r\nrecording file=storm.csv interval_s=0.1 min_kw=2400 # May\r\n"
    + "\trecording max_kw=0 format=binary  interval_s=0.02 file=fault.bin"
  expect parse(text) == [
    Entry { file: "storm.csv", interval: 0.1, format: :text, bounds: Bounds { least: 2400 } },
    Entry { file: "fault.bin", interval: 0.02, format: :binary, bounds: Bounds { most: 0 } },
  ]
}

test "a lone CR can't hide a recording in a comment" {
  expect refusal(parse, "# On file\r{storm_line}")
    == "1: there's a CR inside the line, and only LF or CR LF can end one"
}

test "an index lists at least one recording, and nothing else" {
  expect refusal(parse, each("", "# None yet\n")) == "there are no recordings"
  expect refusal(parse, storm_line + "stage") == "2: expected recording, but found stage"
}

test "a name is listed only once" {
  other = storm_line.replace("storm", "Storm")
  expect refusal(parse, storm_line + other) == "accepted"
  expect refusal(parse, storm_line + other + "recording file=storm.csv interval_s=1\nstage")
    == "3: storm.csv is already listed"
}

test "a name can't lead out of the folder" {
  expect line_refusal("storm.csv", each("", ".", "..", "../a", "a/b", "a/", "/a", "./a", "a\0"))
    == "1: file must be the plain name of a file in the library's folder"
}

test "any other name is accepted" {
  name = each("-", "...", ".a", "a..b", "a=b", "#", "#a", "a#", "orage-été")
  expect parse(storm_line.replace("storm.csv", name))[0].file == name
}

test "the file and the interval are required, and no other field is known" {
  expect line_refusal("file=storm.csv", "") == "1: file is missing"
  expect line_refusal("interval_s=0.1", "") == "1: interval_s is missing"
  expect line_refusal("format=", "") == "1: expected name=value, but found text"
  expect line_refusal("min_kw", "min")
    == "1: min isn't one of file, interval_s, format, min_kw, max_kw"
}

test "no field is given twice" {
  field = each("file=storm.csv", "interval_s=0.1", "format=text", "min_kw=10", "max_kw=20")
  expect line_refusal(field, "{field} {field}") == "1: {field.cut('=').0} is given more than once"
}

test "an interval has the range of --interval" {
  expect line_refusal("0.1", each("0.000001", "1e12")) == "accepted"
  expect line_refusal("0.1", each("", "0", "-1", "0.0000001", "1000000000000.000001", "1s"))
    == "1: interval_s must be a number above 0 and up to 1e12, with at most 6 decimals"
}

test "a format is text or binary" {
  expect line_refusal("text", each("", "csv", "Binary")) == "1: format must be text or binary"
}

test "a bound that's malformed, negative or would need rounding is refused" {
  bad = each("", "nan", "-0.001", "1.0001", "1e20", "5kW", "1#0")
  expect line_refusal("10", bad) == "1: min_kw must be a number from 0 up, with at most 3 decimals"
  expect line_refusal("20", bad) == "1: max_kw must be a number from 0 up, with at most 3 decimals"
}

test "the bounds may be equal, but not upside down" {
  expect line_refusal("10", each("0", "20")) == "accepted"
  expect line_refusal("10", "20.001") == "1: min_kw is above max_kw"
}
