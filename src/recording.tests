// Returns each sample as "time hertz", and the summary.
fn decode_text(text: Str, interval: Interval = 0.5) -> (List<Text>, Summary) {
  var decoder = Decoder(interval), samples = List<Sample>()
  for line in text.lines() { decoder.add_line(line, block => samples.extend(block)) }
  summary = decoder.finish(block => samples.extend(block))
  (samples.map(sample => "{sample.time} {sample.hertz}"), summary)
}

test "a header, comments, blank lines and spaces are skipped" {
  (samples, _) = decode_text("# Feeder 7\ntime,frequency\n-0.5,0x5380\n\n 0.000001 , 0x537F \n")
  expect samples == ["-0.500000 60", "0.000001 59.96875"]
}

test "the summary counts gaps, and samples that are empty, NaN, infinite or zero" {
  (_, summary) = decode_text("1,\n1.5,0x7e00\n2.5,0x7c00\n3,0xfc00\n9,0x5380\n9.75,0x0000")
  expect summary == Summary { start: 1, end: 9.75, samples: 6, without_reading: 5, gaps: 2 }
}

test "no sample is lost or repeated at the edge of a block" {
  count = each(block_size - 1, block_size, block_size + 1, 2 * block_size + 1)
  (samples, _) = decode_text(List.filled_by(count, second => "{second},0x5380").join("\n"), 1)
  expect samples == List.filled_by(count, second => "{second}.000000 60")
}

test "a malformed line is refused" {
  expect decode_text("1 0x5380") fails :bad_line
  expect decode_text("1,0x5380\ntime,frequency") fails :bad_time
  expect decode_text(
    "{each("", "x", "1.0000001", "1000000000000.000001", "-1e13")},0x5380"
  ) fails :bad_time
  expect decode_text(
    "1,{each("60.0", "5380", "0x53", "0x53800", "0x+380", "0x538g", "0x5380,1")}"
  ) fails :bad_bits
}

test "time has to move forward" {
  expect decode_text("1,0x5380\n{each("1", "0.999999")},0x5380") fails :out_of_order
}

test "a recording has at least one sample" {
  expect decode_text(each("", "time,frequency\n")) fails :no_samples
}

fn described(parse: fn() -> Sample fails Problem) -> Text {
  sample = parse() catch problem { return problem.name }
  "{sample.time} {sample.hertz}"
}

fn expect_same_parse(line: [u8]) {
  expect described(() => parse_sample(line)) == described(() => parse_any_sample(line))
}

test "the shortcut agrees with the general parser for each length of time" {
  for whole in 0..=14 {
    for places in 0..=8 {
      line = "{"98765432198765"[..whole]}.{"91827300"[..places]},0x537f"
      expect_same_parse(line)
      expect (parse_usual_sample(line) is not none) == (1 <= whole <= 12 and 1 <= places <= 6)
    }
  }
}

test "the shortcut agrees with the general parser when any one byte is changed or left out" {
  line = "1700000000.125,0x537f".bytes
  for at in 0..line.size {
    expect_same_parse(concat([line[..at], line[at + 1..]]))
    for byte in 0..256 {
      expect_same_parse(concat([line[..at], [u8(byte)], line[at + 1..]]))
    }
  }
}
