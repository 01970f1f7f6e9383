// The text that the tool prints.
import printf
import unicode
import ./energy { Energy }
import ./outcome { Event, Outage, Outcome }
import ./recording { Summary }
import ./scorecard { Miss, Scorecard }
import ./study { Findings, Trial }
import ./totals { Totals }
import ./units { Kilowatts, Seconds, Time }

const comparison_headings: List<Text> = [
  "settings", "sheds", "peak (kW)", "lost (kWh)", "longest outage (s)", "stages held back",
]

pub fn text(findings: Findings) -> Text {
  // No report is given for a recording in which the gaps outnumber the other steps.
  proved require findings.summary.gaps <= (findings.summary.samples - 1) - findings.summary.gaps

  // Nor for one that says nothing of the frequency.
  proved require findings.summary.without_reading < findings.summary.samples

  var report = recording_line(findings.summary)
  for Trial { name, outcome } in findings.trials {
    report.add("\n{printf.replace_control_chars(name)}\n{events_and_totals(outcome)}")
    report.add(stage_lines(outcome.first_held_back, "was held back by a milder stage, first at"))
    report.add(stage_lines(outcome.waiting_since, "was still waiting to trip at the end, since"))
  }

  if findings.trials.size > 1 { report.add("\n{comparison_table(findings.trials)}") }
  report
}

// One recording's part of a library's report.
pub fn library_part(file: Str, findings: Findings) -> Text {
  "Recording {printf.replace_control_chars(file)}\n{text(findings)}\n"
}

// The end of a library's report.
pub fn library_totals(recordings: Int, cards: [Scorecard]) -> Text {
  rows = cards.map(card => comparison_row(card.name, card.totals) + ["{card.misses.size}"])
  var report = "Totals for {recordings.with_noun("recording", "recordings")}\n"
  report.add(named_rows(comparison_headings + ["misses"], rows))
  for card in cards {
    for miss in card.misses { report.add(miss_line(card.name, miss)) }
  }

  for card in cards {
    for file in card.ended_waiting { report.add(ended_waiting_line(card.name, file)) }
  }

  report
}

fn miss_line(name: Str, miss: Miss) -> Text {
  (amount, limit) = match miss.side {
    :too_little => ("too little", "at least")
    :too_much => ("too much", "at most")
  }

  printf.replace_control_chars("{name} shed {amount} in {miss.file}")
    + ": {kilowatts(miss.peak)} at the peak, against {limit} {kilowatts(miss.bound)}.\n"
}

fn ended_waiting_line(name: Str, file: Str) -> Text {
  printf.replace_control_chars("{name} was still waiting to trip at the end of {file}") + ".\n"
}

fn recording_line(summary: Summary) -> Text {
  "{summary.samples.with_noun("sample", "samples")} from {seconds(summary.start)} to {seconds(summary.end)}, "
    + "{summary.without_reading.with_commas()} without a reading, {summary.gaps.with_noun("gap", "gaps")}\n"
}

fn events_and_totals(outcome: Outcome) -> Text {
  longest = outcome.longest_outage else return "No load was shed.\n"
  event_table(outcome.events)
    + "Load lost: {kilowatts(outcome.peak_shed)} at the peak, {lost_kwh(outcome)} kWh in all\n"
    + "Longest outage: {outage_text(longest, outcome.ends_with_load_shed())}\n"
}

// A line for each stage that has a time, which ends in that time.
fn stage_lines(times: [Time?], phrase: Str) -> Text {
  var lines = ""
  for index, stage_time in times {
    if stage_time is some(time) { lines.add("Stage {index + 1} {phrase} {seconds(time)}.\n") }
  }

  lines
}

fn event_table(events: [Event]) -> Text {
  var rows: List<List<Text>> = [["time (s)", "event", "stage", "frequency (Hz)", "connected (kW)"]]
  for Event { sample, action, stage, connected } in events {
    // From 32 Hz up, five decimals show a half float exactly.
    rows.push(["{sample.time}", action.name, "{stage}", sample.hertz.to_fixed(5), "{connected}"])
  }

  unicode.format_table(rows, [:right, :left, :right, :right, :right])
}

fn comparison_table(trials: [Trial]) -> Text {
  rows = trials.map(trial => comparison_row(trial.name, Totals.of(trial.outcome)))
  named_rows(comparison_headings, rows)
}

fn comparison_row(name: Str, totals: Totals) -> List<Text> {
  longest = match totals.longest_outage {
    some(length) if totals.ends_with_load_shed => "at least {length}"
    some(length) => "{length}"
    none => "none"
  }

  lost = kilowatt_hours(totals.lost)
  [name, "{totals.sheds}", "{totals.peak_shed}", lost, longest, "{totals.held_back.size}"]
}

// The names in the first column are aligned left, and the figures right.
fn named_rows(headings: List<Text>, rows: List<List<Text>>) -> Text {
  alignments =
    List<unicode.Align>.filled_by(headings.size, column => if column == 0 { :left } else { :right })
  unicode.format_table([headings] + rows, alignments)
}

fn outage_text(outage: Outage, ends_with_load_shed: Bool) -> Text {
  end = if outage.is_open {
    "the end of the recording"
  } else if ends_with_load_shed {
    "{seconds(outage.end)}, but load is still shed at the end"
  } else {
    seconds(outage.end)
  }

  "{seconds(outage.length())}, from {seconds(outage.start)} to {end}"
}

fn lost_kwh(outcome: Outcome) -> Text { kilowatt_hours(Energy {}.plus(outcome.lost_microjoules)) }

// Rounds to the nearest watt-hour, which may not fit in a Decimal.
fn kilowatt_hours(energy: Energy) -> Text {
  watt_hours = energy.nearest_watt_hours()
  "{watt_hours / 1000}.{Int(watt_hours % 1000).zero_pad(3)}"
}

fn seconds(value: Seconds) -> Text { "{value} s".without_trailing_zeros() }

fn kilowatts(value: Kilowatts) -> Text { "{value} kW".without_trailing_zeros() }

test "energy is rounded to the nearest watt-hour" {
  expect lost_kwh(Outcome { lost_microjoules: 1_799_999_999 }) == "0.000"
  expect lost_kwh(Outcome { lost_microjoules: 1_800_000_000 }) == "0.001"
  expect lost_kwh(Outcome { lost_microjoules: i128(3_600_000_000_000) * Int.max_value() })
    == "9223372036854775807.000"
}

test "every count has its thousands grouped" {
  summary = Summary { start: 0, end: 100, samples: 3000, without_reading: 2000, gaps: 1000 }
  expect recording_line(summary)
    == "3,000 samples from 0 s to 100 s, 2,000 without a reading, 1,000 gaps\n"
}
