// Writes the model's inputs as the command's files, and its results as the command's report. It
// calls none of the program's code either.
import ./model { Listing, Reading, Result, Settings, Waiting }

// Writes a count of millionths or thousandths with all of its places.
fn fixed(units: Int, places: Int) -> Text {
  scale = Int(10).pow(places)
  "{if units < 0 { "-" } else { "" }}{units.abs() / scale}.{(units.abs() % scale).zero_pad(places)}"
}

pub fn short(units: Int, places: Int = 6) -> Text {
  var text = fixed(units, places)
  while text.ends_with("0") { _ = text.pop() }
  text.trim_suffix(".")
}

pub fn settings_file(settings: Settings) -> Text {
  var text = "system load_kw={short(settings.system_load, 3)}\n"
  for stage in settings.stages {
    text.add("stage trip_hz={short(stage.trip)} restore_hz={short(stage.restore)} ")
    text.add("delay_s={short(stage.delay)} load_kw={short(stage.load, 3)}")
    if stage.wait is some(wait) { text.add(" restore_after_s={short(wait)}") }
    text.add("\n")
  }

  text
}

// A NaN, both infinities, both zeros, -60 Hz, the negative number that's nearest to zero, and the
// first and the last number above 1000 Hz.
const no_frequency = [0x7e00, 0x7c00, 0xfc00, 0x0000, 0x8000, 0xd380, 0x8001, 0x63d1, 0x7bff]

// 0x5000 is 32 Hz. A reading with no frequency takes turns at each way of writing that.
fn bits_of(reading: Reading, at: Int) -> Int {
  microhertz = reading.microhertz else return no_frequency[at % no_frequency.size]
  0x5000 + (microhertz - 32_000_000) / model.half_step
}

pub fn text_recording(readings: [Reading]) -> Text {
  var text = "time,frequency\n"
  for at, reading in readings {
    is_empty = reading.microhertz is none and at % 4 == 0
    frequency = if is_empty { "" } else { "0x{bits_of(reading, at).hex(4)}" }
    text.add("{short(reading.time)},{frequency}\n")
  }

  text
}

pub fn binary_recording(readings: [Reading]) -> List<u8> {
  var records = List<u8>()
  for at, reading in readings {
    records.put_le64(u64.wrap(reading.time))
    records.put_le16(u16(bits_of(reading, at)))
  }

  records
}

pub fn name_of(candidate: Int) -> Text { "plan{candidate}" }

pub fn file_of(listing: Int) -> Text { "event{listing}" }

pub fn index_file(listings: [Listing]) -> Text {
  var text = ""
  for at, listing in listings {
    text.add("recording file={file_of(at)} interval_s={short(listing.interval)}")
    if listing.is_binary { text.add(" format=binary") }
    if listing.least is some(watts) { text.add(" min_kw={short(watts, 3)}") }
    if listing.most is some(watts) { text.add(" max_kw={short(watts, 3)}") }
    text.add("\n")
  }

  text
}

fn gap_count(readings: [Reading], interval: Int) -> Int {
  List
    .filled_by(readings.size, at => model.follows_gap(readings, at, interval))
    .count(is_gap => is_gap)
}

// Returns the counts that the command gives if it refuses the recording for its gaps.
pub fn refusal(readings: [Reading], interval: Int) -> Text? {
  (gaps, steps) = (gap_count(readings, interval), readings.size - 1)
  if gaps <= steps - gaps { return none }
  "{gaps.with_noun("gap", "gaps")} in {steps.with_noun("step", "steps")}"
}

// The report has just one space between columns, so compare it with `unaligned` of the real one.
pub fn report(candidates: [Settings], readings: [Reading], interval: Int) -> Text {
  var text = "{readings.size.with_noun("sample", "samples")} from {short(readings[0].time)} s "
    + "to {short(readings[readings.size - 1].time)} s, "
    + "{readings.count(reading => reading.microhertz is none).with_commas()} without a reading, "
    + "{gap_count(readings, interval).with_noun("gap", "gaps")}\n"
  var comparison = "\nsettings sheds peak (kW) lost (kWh) longest outage (s) stages held back\n"
  for index, settings in candidates {
    result = model.replay(settings, readings, interval)
    held = held_back_lines(result, settings.stages.size)
    text.add("\n{name_of(index)}\n{section(result)}{held.join("")}")
    for Waiting { since, stage } in result.waiting {
      text.add("Stage {stage} was still waiting to trip at the end, since {short(since)} s.\n")
    }

    comparison.add("{name_of(index)} {comparison_row(result)} {held.size}\n")
  }

  if candidates.size > 1 { text + comparison } else { text }
}

pub fn library_report(candidates: [Settings], listings: [Listing]) -> Text {
  var text = "", miss_lines = "", waiting_lines = ""
  for at, listing in listings {
    text.add("Recording {file_of(at)}\n{report(candidates, listing.readings, listing.interval)}\n")
  }

  text.add("Totals for {listings.size} recording{if listings.size == 1 { "" } else { "s" }}\n")
  text.add("settings sheds peak (kW) lost (kWh) longest outage (s) stages held back misses\n")
  for index, settings in candidates {
    results = listings.map(listing => model.replay(settings, listing.readings, listing.interval))
    all = combined(results)
    held = held_back_lines(all, settings.stages.size)
    misses = misses_of(results, listings)
    text.add("{name_of(index)} {comparison_row(all)} {held.size} {misses.size}\n")
    for miss in misses { miss_lines.add("{name_of(index)} shed {miss}\n") }
    for at, result in results {
      if result.waiting.is_empty() { continue }
      waiting_lines.add("{name_of(index)} was still waiting to trip at the end of {file_of(at)}.\n")
    }
  }

  text + miss_lines + waiting_lines
}

// As though all of it had happened in one recording.
fn combined(results: [Result]) -> Result {
  Result {
    events: results.flat_map(result => result.events),
    peak: results.map(result => result.peak).max() else 0,
    microjoules: results.sum(result => result.microjoules),
    longest: results
      .filter_map(result => result.longest)
      .max_by(outage => outage.end - outage.start),
    left_off: results.sum(result => result.left_off),
    holds: results.flat_map(result => result.holds),
    waiting: results.flat_map(result => result.waiting),
  }
}

fn misses_of(results: [Result], listings: [Listing]) -> List<Text> {
  var misses = List<Text>()
  for at, Result { peak, .. } in results {
    place = "in {file_of(at)}: {short(peak, 3)} kW at the peak, against"
    (least, most) = (listings[at].least else 0, listings[at].most else peak)
    if peak < least {
      misses.push("too little {place} at least {short(least, 3)} kW.")
    }

    if peak > most { misses.push("too much {place} at most {short(most, 3)} kW.") }
  }

  misses
}

pub fn unaligned(text: Str) -> Text {
  text.lines().map(line => line.words().list().join(" ") + "\n").join("")
}

fn kilowatt_hours(result: Result) -> Text {
  fixed(Int((result.microjoules + 1_800_000_000) / 3_600_000_000), 3)
}

fn section(result: Result) -> Text {
  longest = result.longest else return "No load was shed.\n"
  var text = "time (s) event stage frequency (Hz) connected (kW)\n"
  for event in result.events {
    text.add("{fixed(event.time, 6)} {if event.is_shed { "shed" } else { "restore" }} ")
    text.add("{event.stage} {fixed(event.microhertz / 10, 5)} {fixed(event.connected, 3)}\n")
  }

  end = if longest.is_open { "the end of the recording" } else { "{short(longest.end)} s" }
  is_hidden = result.left_off > 0 and not longest.is_open
  text
    + "Load lost: {short(result.peak, 3)} kW at the peak, {kilowatt_hours(result)} kWh in all\n"
    + "Longest outage: {short(longest.end - longest.start)} s, "
    + "from {short(longest.start)} s to {end}"
    + if is_hidden { ", but load is still shed at the end\n" } else { "\n" }
}

fn held_back_lines(result: Result, stage_count: Int) -> List<Text> {
  var lines = List<Text>()
  for stage in 1..=stage_count {
    first = result.holds.first_where(hold => hold.stage == stage) else continue
    lines.push("Stage {stage} was held back by a milder stage, first at {short(first.time)} s.\n")
  }

  lines
}

fn comparison_row(result: Result) -> Text {
  length = match result.longest {
    some(outage) if result.left_off > 0 => "at least {fixed(outage.end - outage.start, 6)}"
    some(outage) => fixed(outage.end - outage.start, 6)
    none => "none"
  }

  sheds = result.events.count(event => event.is_shed)
  "{sheds} {fixed(result.peak, 3)} {kilowatt_hours(result)} {length}"
}
