// The report names each stage that's still waiting to trip when a recording ends.
import server/scenarios { CommandResult, run_command, write_file }
import ../model { Recorder, SettingsPlan, Stretch }
import ../model_text
import ./command { with_tool }
import ./inputs { after_calm, example, lines_of, patient_settings, usual_settings }

// Returns the numbers of the stages that a report says are still waiting to trip.
fn waiting_stages(printed: Str) -> List<Int> {
  printed.lines().filter_map(line => match line.words().list() {
    ["Stage", number, "was", "still", ..] => number.to_int()
    else => none
  })
}

fn stages_shed(printed: Str) -> List<Int> {
  printed.lines().filter_map(line => match line.words().list() {
    [_, "shed", number, ..] => number.to_int()
    else => none
  })
}

test "the example doesn't pass as ridden through if it ends just before a trip" with scenarios {
  cut = example[..example.find_bytes("\n2.9,") else panic("the example has a sample at 2.9 s")]
  with_tool(() => {
    write_file("patient", patient_settings)
    expected = """
      29 samples from 0 s to 2.8 s, 0 without a reading, 0 gaps

      patient
      No load was shed.
      Stage 1 was still waiting to trip at the end, since 1.4 s.
      Stage 2 was still waiting to trip at the end, since 1.8 s.
      Stage 3 was still waiting to trip at the end, since 2.5 s.

      """
    expect run_command("-i 0.1 - patient", input: cut) == CommandResult { stdout: expected }
  })
}

test "stages that are still waiting to trip come last, and count from after a gap" with scenarios {
  with_tool(() => {
    write_file("event.csv", lines_of("0,0x5380 1,0x536c 3,0x536c 4,0x5360 5,0x5350 6,0x5350"))
    write_file(
      "backup.settings",
      """
        system load_kw=12000
        stage trip_hz=59.5 restore_hz=59.9 delay_s=10 load_kw=600
        stage trip_hz=59.3 restore_hz=59.8 delay_s=1 load_kw=1200
        stage trip_hz=58.5 restore_hz=59.7 delay_s=1 load_kw=1800
        """,
    )
    write_file("quick.settings", usual_settings(12000, [1, 5], [1200, 1200]))
    expected = """
      6 samples from 0 s to 6 s, 0 without a reading, 1 gap

      backup.settings
      No load was shed.
      Stage 2 was held back by a milder stage, first at 5 s.
      Stage 1 was still waiting to trip at the end, since 3 s.
      Stage 2 was still waiting to trip at the end, since 4 s.

      quick.settings
      time (s)  event  stage  frequency (Hz)  connected (kW)
      5.000000  shed       1        58.50000       10800.000
      Load lost: 1200 kW at the peak, 0.333 kWh in all
      Longest outage: 1 s, from 5 s to the end of the recording
      Stage 2 was still waiting to trip at the end, since 5 s.

      settings         sheds  peak (kW)  lost (kWh)  longest outage (s)  stages held back
      backup.settings      0      0.000       0.000                none                 1
      quick.settings       1   1200.000       0.333   at least 1.000000                 0

      """
    expect run_command("-i 1 event.csv backup.settings quick.settings")
      == CommandResult { stdout: expected }
  })
}

test "no stage is waiting to trip if the last sample has no reading" with scenarios {
  with_tool(() => {
    write_file(
      "events/index.txt",
      "recording file=dead.csv interval_s=1\nrecording file=cut.csv interval_s=1\n",
    )
    write_file("events/dead.csv", lines_of("0,0x5380 1,0x5340 2,0x5340 3,0x7e00"))
    write_file("events/cut.csv", lines_of("0,0x5380 1,0x5340 2,0x5340"))
    write_file("a.settings", usual_settings(1000, [5], [360]))
    expected = """
      Recording dead.csv
      4 samples from 0 s to 3 s, 1 without a reading, 0 gaps

      a.settings
      No load was shed.

      Recording cut.csv
      3 samples from 0 s to 2 s, 0 without a reading, 0 gaps

      a.settings
      No load was shed.
      Stage 1 was still waiting to trip at the end, since 1 s.

      Totals for 2 recordings
      settings    sheds  peak (kW)  lost (kWh)  longest outage (s)  stages held back  misses
      a.settings      0      0.000       0.000                none                 0       0
      a.settings was still waiting to trip at the end of cut.csv.

      """
    expect run_command("--library events a.settings") == CommandResult { stdout: expected }
  })
}

test "after the misses, a library names each recording that ended before a trip" with scenarios {
  with_tool(() => {
    write_file(
      "events/index.txt",
      """
        recording file=cut.csv interval_s=1 max_kw=0
        recording file=late.csv interval_s=1 min_kw=1200
        """,
    )
    write_file("events/cut.csv", lines_of("0,0x5380 1,0x5340 2,0x5340"))
    write_file("events/late.csv", lines_of("100,0x5380 101,0x5380 102,0x5360"))
    write_file(
      "slow.settings",
      "system load_kw=12000\nstage trip_hz=59.3 restore_hz=59.8 delay_s=3 load_kw=1200\n",
    )
    write_file("quick.settings", usual_settings(12000, [1, 5], [1200, 1200]))
    expected = """
      Recording cut.csv
      3 samples from 0 s to 2 s, 0 without a reading, 0 gaps

      slow.settings
      No load was shed.
      Stage 1 was still waiting to trip at the end, since 1 s.

      quick.settings
      time (s)  event  stage  frequency (Hz)  connected (kW)
      2.000000  shed       1        58.00000       10800.000
      Load lost: 1200 kW at the peak, 0.000 kWh in all
      Longest outage: 0 s, from 2 s to the end of the recording
      Stage 2 was still waiting to trip at the end, since 1 s.

      settings        sheds  peak (kW)  lost (kWh)  longest outage (s)  stages held back
      slow.settings       0      0.000       0.000                none                 0
      quick.settings      1   1200.000       0.000   at least 0.000000                 0

      Recording late.csv
      3 samples from 100 s to 102 s, 0 without a reading, 0 gaps

      slow.settings
      No load was shed.
      Stage 1 was still waiting to trip at the end, since 102 s.

      quick.settings
      No load was shed.
      Stage 1 was still waiting to trip at the end, since 102 s.

      settings        sheds  peak (kW)  lost (kWh)  longest outage (s)  stages held back
      slow.settings       0      0.000       0.000                none                 0
      quick.settings      0      0.000       0.000                none                 0

      Totals for 2 recordings
      settings        sheds  peak (kW)  lost (kWh)  longest outage (s)  stages held back  misses
      slow.settings       0      0.000       0.000                none                 0       1
      quick.settings      1   1200.000       0.000   at least 0.000000                 0       2
      slow.settings shed too little in late.csv: 0 kW at the peak, against at least 1200 kW.
      quick.settings shed too much in cut.csv: 1200 kW at the peak, against at most 0 kW.
      quick.settings shed too little in late.csv: 0 kW at the peak, against at least 1200 kW.
      slow.settings was still waiting to trip at the end of cut.csv.
      slow.settings was still waiting to trip at the end of late.csv.
      quick.settings was still waiting to trip at the end of cut.csv.
      quick.settings was still waiting to trip at the end of late.csv.

      """
    expect run_command("--library events slow.settings quick.settings")
      == CommandResult { stdout: expected }
  })
}

// This doesn't use the model's answers. It asks the command what happens if the last sample goes on
// past every delay.
test "the report names just the stages that would shed if the frequency stayed where it ends" (
  recorder: Recorder,
  plan: SettingsPlan,
  stretches: List<Stretch>,
) with scenarios {
  readings = model.readings_of(after_calm(stretches), recorder)
  last = readings[readings.size - 1]
  stay = List.filled_by(4, at => model.Reading {
    ..last,
    time: last.time + (at + 1) * recorder.interval,
  })

  arguments = "-i {model_text.short(recorder.interval)} - plan"
  with_tool(() => {
    write_file("plan", model_text.settings_file(model.settings_of(plan, recorder)))
    cut = run_command(arguments, input: model_text.text_recording(readings))
    whole = run_command(arguments, input: model_text.text_recording(readings + stay))
    expect cut.exit_code == 0 and whole.exit_code == 0
    expect stages_shed(cut.stdout) + waiting_stages(cut.stdout) == stages_shed(whole.stdout)
  })
}
