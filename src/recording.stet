// Decodes and checks a recording, and hands its samples on in blocks, so that it can be any length.
import ./fields { lone_cr_message }
import ./rules { are_apart, is_in_time_order }
import ./sample { Sample, is_gap }
import ./units { Interval, Seconds, Time }

// A block is small enough to stay in the processor's cache while it's replayed.
const block_size = 2048

// A binary record is the time in microseconds as an i64, and then the half float, both
// little-endian.
pub const record_size = 10

// What the last digit of a time is worth, by its number of decimals.
const last_digit_microseconds = [1_000_000, 100_000, 10_000, 1000, 100, 10, 1]

pub type Format = text | binary

pub table Problem | message: Str {
  bad_line        | "expected a time, a comma and a half float's bits, as in 12.5,0x5380"
  lone_cr         | lone_cr_message
  bad_time        | "the time must be seconds from -1e12 to 1e12, with at most 6 decimals"
  bad_bits        | "the frequency must be empty, or 0x and four hex digits"
  out_of_order    | "the time isn't later than that of the sample before"
  cut_short       | "the recording ends partway through it"
  no_samples      | "there are no samples"
  no_readings     | "there are samples, but no readings"
}

// The interval is too short for the recording, so hardly any delay could pass.
pub data MostlyGaps { gaps: Int, steps: Int }

// `interval_name` is what the user set the interval by.
pub fn MostlyGaps.message(self, interval_name: Str) -> Text {
  counts = "{@gaps.with_noun("gap", "gaps")} in {@steps.with_noun("step", "steps")}"
  "most steps between samples are gaps ({counts}), so check {interval_name}"
}

pub data Summary { start: Time, end: Time, samples: Int, without_reading: Int, gaps: Int }

pub spec fn is_summary_of(summary: Summary, samples: [Sample], interval: Interval) -> Bool {
  summary.samples == samples.size
    and summary.without_reading == samples.count(sample => sample.hertz.is_nan())
    and summary.gaps == gap_count(samples, interval)
    and if samples.size > 0 {
      summary.start == samples[0].time and summary.end == samples[samples.size - 1].time
    }
}

pub spec fn gap_count(samples: [Sample], interval: Interval) -> Int {
  if samples.size < 2 { return 0 }
  last = samples.size - 1
  gap_count(samples[..last], interval)
    + if are_apart(samples[last - 1], samples[last], interval) { 1 } else { 0 }
}

// `accepted` is every sample so far, and only proofs keep it. `block` is those not yet handed on.
pub type Decoder {
  pub readonly interval: Interval,
  pub readonly block: List<Sample>,
  pub readonly seen: Summary,
  pub readonly accepted: ProofOnly<List<Sample>>,
}
  claim is_in_time_order(@accepted)
  claim is_summary_of(@seen, @accepted, @interval)

// A line that's blank, a comment, or a header before the first sample. No other line hides in it.
pub spec fn holds_no_sample(line: [u8], earlier: [Sample]) -> Bool {
  text = line.trim()
  is_header = earlier.size == 0 and text.starts_with("time") and not ends_in_reading(text)
  not text.has('\r') and (text.size == 0 or text[0] == '#' or is_header)
}

spec fn ends_in_reading(text: [u8]) -> Bool {
  text.size >= 6
    and text[text.size - 6..].starts_with("0x")
    and text[text.size - 4..].parse_digits(16) is not none
}

pub spec fn comes_after(time: Seconds, earlier: [Sample]) -> Bool {
  every sample in earlier { sample.time < time }
}

pub spec fn record_microseconds(records: [u8], index: Int) -> Int {
  require 0 <= index < records.size / record_size

  Int.wrap(records.load_le64(index * record_size))
}

pub spec fn is_record(sample: Sample, records: [u8], index: Int) -> Bool {
  require 0 <= index < records.size / record_size

  sample.time.units == record_microseconds(records, index)
    and identical(sample, Sample.from_half(sample.time, records.load_le16(index * record_size + 8)))
}

// `after` is `before`, and then the samples of the first `count` records.
pub spec fn has_added_records(
  before: [Sample],
  records: [u8],
  count: Int,
  after: [Sample],
) -> Bool {
  count <= records.size / record_size
    and after.size == before.size + count
    and 0 <= count
    and identical(after[..before.size], before)
    and every index in 0..count { is_record(after[before.size + index], records, index) }
}

pub fn Decoder.new(interval: Interval) -> Decoder {
  seen = Summary { start: 0, end: 0, samples: 0, without_reading: 0, gaps: 0 }
  Decoder { interval, block: [], seen, accepted: proof_only([]) }
}

// Takes one line of a text recording.
pub fn Decoder.add_line(edit self, line: [u8], on_block: fn([Sample])) {
  text = line.trim()
  is_header = @seen.samples == 0 and looks_like_header(text)

  // An editor may show what follows a CR as another line, so that's left for the parser to refuse.
  if (text.is_empty() or text[0] == '#' or is_header) and not text.has('\r') { return }
  @add(parse_sample(text), on_block)
}

// A line that ends in a reading is a malformed sample, or a header that has run into one.
fn looks_like_header(text: [u8]) -> Bool {
  text.starts_with("time") and parse_bits(text.last_items("0x5380".size)) is none
}

// Takes some whole records of a binary recording.
pub fn Decoder.add_records(edit self, records: [u8], on_block: fn([Sample])) {
  require records.size % record_size == 0

  for index in 0..records.size / record_size {
    invariant has_added_records(old @accepted, records, index, @accepted)

    at = index * record_size
    time = Time.of(Seconds.units(Int.wrap(records.load_le64(at)))) else fail Problem.bad_time
    @add(Sample.from_half(time, records.load_le16(at + 8)), on_block)
  }
}

// Checks the recording as a whole, and hands on the last block.
pub fn Decoder.finish(take self, on_block: fn([Sample])) -> Summary {
  if @seen.samples == 0 { fail Problem.no_samples }
  steps = @seen.samples - 1
  if @seen.gaps > steps / 2 { fail MostlyGaps { gaps: @seen.gaps, steps } }
  if @seen.without_reading == @seen.samples { fail Problem.no_readings }

  on_block(@block)
  @seen
}

inline fn Decoder.add(edit self, sample: Sample, on_block: fn([Sample])) {
  if @seen.samples == 0 {
    @seen.start = sample.time
  } else if sample.time <= @seen.end {
    fail Problem.out_of_order
  } else if is_gap(@seen.end, sample.time, @interval) {
    @seen.gaps += 1
  }

  @seen.end = sample.time
  @seen.samples += 1
  if sample.hertz.is_nan() { @seen.without_reading += 1 }

  @accepted = proof_only(@accepted + [sample])
  @block.push(sample)
  if @block.size == block_size {
    on_block(@block)
    @block.clear()
  }
}

pub fn parse_sample(line: [u8]) -> Sample {
  tested claim same as parse_any_sample

  parse_usual_sample(line) else parse_any_sample(line)
}

// Parsing takes most of a text replay's time, so this is a shortcut for lines such as 12.5,0x5380.
// It returns none for one with a sign, an exponent, a space or no reading.
fn parse_usual_sample(line: [u8]) -> Sample? {
  comma = line.size - ",0x5380".size
  if comma < 0 or not line[comma..].starts_with(",0x") { return none }
  bits = u16(try line[comma + 3..].parse_digits(16))

  (whole, some(fraction)) = line[..comma].cut('.') else return none
  if whole.size > 12 or fraction.size > 6 { return none }
  microseconds = (try whole.parse_digits(10)) * 1_000_000
    + (try fraction.parse_digits(10)) * last_digit_microseconds[fraction.size]
  Sample.from_half(Seconds.units(microseconds), bits)
}

fn parse_any_sample(line: [u8]) -> Sample {
  if line.has('\r') { fail Problem.lone_cr }
  (time_field, some(rest)) = line.cut(',') else fail Problem.bad_line
  time = parse_time(time_field.trim()) else fail Problem.bad_time
  bits_field = rest.trim()
  if bits_field.is_empty() { return Sample.without_reading(time) }
  Sample.from_half(time, parse_bits(bits_field) else fail Problem.bad_bits)
}

fn parse_time(field: [u8]) -> Time? { Time.of(try Seconds.read(try field.utf8())) }

// Asking for the 0x and all four digits catches a value in hertz, and a line that was cut short.
fn parse_bits(field: [u8]) -> u16? {
  digits = try field.strip_prefix("0x")
  if digits.size != 4 { return none }
  u16(try digits.parse_digits(16))
}
