import ./fields { refusal }

const system_line = "system load_kw=1000\n"
const stage_line = "stage trip_hz=59.3 restore_hz=59.8 delay_s=0.3 load_kw=100\n"

fn stage_refusal(from: Str, to: Str) -> Text {
  refusal(parse, system_line + stage_line.replace(from, to))
}

test "comments, blank lines, CR LF and a byte-order mark are ignored, and fields are in any order" {
  text = "\u{feff}# Winter\r\n\r\n{stage_line}system  load_kw=1000.5 # peak\r\n"
    + "\tstage load_kw=0.25 delay_s=0 restore_hz=59 trip_hz=58.96875"
  expect parse(text) == Settings {
    system_load: 1000.5,
    stages: [
      Stage { trip_hz: 59.3, restore_hz: 59.8, delay: 0.3, load: 100 },
      Stage { trip_hz: 58.96875, restore_hz: 59.0, delay: 0, load: 0.25 },
    ],
  }
}

test "a file has one system line, and stages that fit in its load" {
  expect refusal(parse, "") == "there is no system line"
  expect refusal(parse, system_line) == "there are no stages"
  expect refusal(parse, system_line + system_line) == "2: there is already a system line"
  expect refusal(parse, "stages") == "1: expected system or stage, but found stages"
  expect refusal(parse, "system load_kw=1 hz=60") == "1: hz isn't one of load_kw"
  expect refusal(parse, system_line + stage_line.repeat(10)) == "accepted"
  expect refusal(parse, system_line + stage_line.repeat(11))
    == "the stages drop more load than the system has"
}

test "loads whose sum overflows are refused" {
  expect refusal(parse, "system load_kw=9e15\n" + stage_line.replace("=100", "=9e15").repeat(2))
    == "the stages drop more load than the system has"
}

test "stages go from mild to severe" {
  expect refusal(parse, system_line + stage_line + stage_line.replace("59.3", "59.300001"))
    == "3: trip_hz is above that of the stage before, which sheds first"
}

test "a restore band may be empty, but not upside down" {
  expect stage_refusal("59.8", "59.3") == "accepted"
  expect stage_refusal("59.8", "59.299999") == "2: restore_hz is below trip_hz"
}

test "a stage has each field exactly once" {
  expect stage_refusal(" delay_s=0.3", "") == "2: delay_s is missing"
  expect stage_refusal("=0.3", "=0.3 delay_s=1") == "2: delay_s is given more than once"
  expect stage_refusal("delay_s=", "delay_s ") == "2: expected name=value, but found delay_s"
  expect stage_refusal("delay_s", "delay")
    == "2: delay isn't one of trip_hz, restore_hz, delay_s, load_kw, restore_after_s"
}

test "restore_after_s is optional for each stage, and may come anywhere among its fields" {
  next = each("trip_hz", "restore_hz", "delay_s", "load_kw", "\n")
  with_field = stage_line.replace(next, " restore_after_s=300.000001 {next}")
  plain = Stage { trip_hz: 59.3, restore_hz: 59.8, delay: 0.3, load: 100, restore_after: none }
  expect parse(system_line + with_field + stage_line).stages
    == [Stage { ..plain, restore_after: 300.000001 }, plain]
}

test "restore_after_s has the range of delay_s, comes once, and doesn't stand in for it" {
  expect stage_refusal("\n", " restore_after_s={each("0", "1e12")}") == "accepted"
  expect stage_refusal("\n", " restore_after_s=1000000000000.000001")
    .starts_with("2: restore_after_s must be")
  expect stage_refusal("\n", " restore_after_s=1 restore_after_s=1")
    == "2: restore_after_s is given more than once"
  expect stage_refusal("delay_s", "restore_after_s") == "2: delay_s is missing"
  expect refusal(parse, "system load_kw=1 restore_after_s=1")
    == "1: restore_after_s isn't one of load_kw"
}

test "a number that's malformed, out of range or would need rounding is refused" {
  bad = each("", "nan", "-1", "1.0000001", "1e20", "5Hz", "1#0")
  expect stage_refusal("59.3", bad)
    == "2: trip_hz must be a number above 0, with at most 6 decimals"
  expect stage_refusal("0.3", bad)
    == "2: delay_s must be a number from 0 to 1e12, with at most 6 decimals"
  expect stage_refusal("\n", " restore_after_s={bad}")
    == "2: restore_after_s must be a number from 0 to 1e12, with at most 6 decimals"
  expect stage_refusal("100", bad) == "2: load_kw must be a number above 0, with at most 3 decimals"
}

test "a threshold or a load of zero is refused" {
  expect stage_refusal("59.3", "0").starts_with("2: trip_hz must be")
  expect stage_refusal("100", "0").starts_with("2: load_kw must be")
}
