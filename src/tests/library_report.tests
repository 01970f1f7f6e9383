// A library's report has each recording's part, and then the totals and the misses.
import server/scenarios { CommandResult, run_command, write_file }
import ./command { with_library, with_tool }
import ./inputs { events_index, lines_of, record }

// Returns a library's report from its totals on.
fn totals_of(printed: CommandResult) -> Text {
  expect printed.exit_code == 0 and printed.stderr == ""
  "Totals{printed.stdout.cut_text("\n\nTotals").1 else panic("there are no totals")}"
}

test "a library's report begins with what each recording gives alone" with scenarios {
  files = each("fast.settings", "slow.settings fast.settings")
  with_library(() => {
    write_file("events/dip.bin", record(0, 0x5350) + record(2_000_000, 0x5350))
    write_file(
      "events/index.txt",
      "recording file=dip.bin interval_s=2 format=binary\n{events_index}",
    )
    parts = "Recording dip.bin\n{run_command("--binary -i 2 events/dip.bin {files}").stdout}\n"
      + "Recording storm.csv\n{run_command("-i 1 events/storm.csv {files}").stdout}\n"
      + "Recording fault.csv\n{run_command("-i 0.5 events/fault.csv {files}").stdout}\n"
    printed = run_command("--library events {files}")
    expect printed.exit_code == 0 and printed.stdout.starts_with(parts)
  })
}

test "no timer or shed carries over, and an open outage anywhere makes the longest at least"
    with scenarios {
  with_tool(() => {
    write_file(
      "events/index.txt",
      "recording file=first.csv interval_s=1\nrecording file=second.csv interval_s=1\n",
    )
    write_file("events/first.csv", lines_of("0,0x5380 1,0x5340 2,0x5340"))
    write_file(
      "events/second.csv",
      lines_of("3,0x5340 4,0x5340 5,0x5380 6,0x5378 7,0x5380 8,0x5380"),
    )
    write_file(
      "two.settings",
      """
        system load_kw=10000
        stage trip_hz=59.5 restore_hz=59.9 delay_s=1 load_kw=900
        stage trip_hz=59 restore_hz=59.8 delay_s=2 load_kw=1800
        """,
    )
    expected = """
      Recording first.csv
      3 samples from 0 s to 2 s, 0 without a reading, 0 gaps

      two.settings
      time (s)  event  stage  frequency (Hz)  connected (kW)
      2.000000  shed       1        58.00000        9100.000
      Load lost: 900 kW at the peak, 0.000 kWh in all
      Longest outage: 0 s, from 2 s to the end of the recording
      Stage 2 was still waiting to trip at the end, since 1 s.

      Recording second.csv
      6 samples from 3 s to 8 s, 0 without a reading, 0 gaps

      two.settings
      time (s)  event    stage  frequency (Hz)  connected (kW)
      4.000000  shed         1        58.00000        9100.000
      8.000000  restore      1        60.00000       10000.000
      Load lost: 900 kW at the peak, 1.000 kWh in all
      Longest outage: 4 s, from 4 s to 8 s

      Totals for 2 recordings
      settings      sheds  peak (kW)  lost (kWh)  longest outage (s)  stages held back  misses
      two.settings      2    900.000       1.000   at least 4.000000                 0       0
      two.settings was still waiting to trip at the end of first.csv.

      """
    expect run_command("--library events two.settings") == CommandResult { stdout: expected }
  })
}

test "a library of one recording has totals too" with scenarios {
  with_library(() => {
    write_file("events/index.txt", "recording file=fault.csv interval_s=0.5")
    expect totals_of(run_command("--library events slow.settings fast.settings")) == """
      Totals for 1 recording
      settings       sheds  peak (kW)  lost (kWh)  longest outage (s)  stages held back  misses
      slow.settings      0      0.000       0.000                none                 0       0
      fast.settings      1   1200.000       0.333            1.000000                 0       0

      """
  })
}

// Each recording loses 1.8e37 microjoules, and an i128 holds 1.7e38.
test "the largest losses add up exactly" with scenarios {
  with_tool(() => {
    write_file(
      "all",
      "system load_kw=9e15\nstage trip_hz=59.3 restore_hz=60 delay_s=0 load_kw=9e15",
    )
    var listed = ""
    for number in 0..20 {
      write_file("events/{number}", lines_of("-1e12,0x5340 0,0x5340 1e12,0x5340"))
      listed.add("recording file={number} interval_s=1e12\n")
    }

    write_file("events/index.txt", listed)
    expect totals_of(run_command("--library events all"))
      .contains(" 20  9000000000000000.000  100000000000000000000000000.000  at least ")
  })
}

test "a candidate can miss by shedding too little or too much" with scenarios {
  with_library(() => {
    expected = """
      Recording storm.csv
      8 samples from 100 s to 107 s, 0 without a reading, 0 gaps

      slow.settings
        time (s)  event    stage  frequency (Hz)  connected (kW)
      103.000000  shed         1        58.50000       10800.000
      107.000000  restore      1        60.00000       12000.000
      Load lost: 1200 kW at the peak, 1.333 kWh in all
      Longest outage: 4 s, from 103 s to 107 s

      fast.settings
        time (s)  event    stage  frequency (Hz)  connected (kW)
      102.000000  shed         1        58.50000       10800.000
      103.000000  shed         2        58.50000        9600.000
      106.000000  restore      2        60.00000       10800.000
      106.000000  restore      1        60.00000       12000.000
      Load lost: 2400 kW at the peak, 2.333 kWh in all
      Longest outage: 4 s, from 102 s to 106 s

      middle.settings
        time (s)  event    stage  frequency (Hz)  connected (kW)
      102.000000  shed         1        58.50000       10800.000
      103.000000  shed         2        58.50000        9600.000
      106.000000  restore      2        60.00000       10800.000
      106.000000  restore      1        60.00000       12000.000
      Load lost: 2400 kW at the peak, 2.333 kWh in all
      Longest outage: 4 s, from 102 s to 106 s

      settings         sheds  peak (kW)  lost (kWh)  longest outage (s)  stages held back
      slow.settings        1   1200.000       1.333            4.000000                 0
      fast.settings        2   2400.000       2.333            4.000000                 0
      middle.settings      2   2400.000       2.333            4.000000                 0

      Recording fault.csv
      6 samples from 0 s to 2.5 s, 0 without a reading, 0 gaps

      slow.settings
      No load was shed.

      fast.settings
      time (s)  event    stage  frequency (Hz)  connected (kW)
      1.000000  shed         1        59.00000       10800.000
      2.000000  restore      1        60.00000       12000.000
      Load lost: 1200 kW at the peak, 0.333 kWh in all
      Longest outage: 1 s, from 1 s to 2 s

      middle.settings
      No load was shed.

      settings         sheds  peak (kW)  lost (kWh)  longest outage (s)  stages held back
      slow.settings        0      0.000       0.000                none                 0
      fast.settings        1   1200.000       0.333            1.000000                 0
      middle.settings      0      0.000       0.000                none                 0

      Totals for 2 recordings
      settings         sheds  peak (kW)  lost (kWh)  longest outage (s)  stages held back  misses
      slow.settings        1   1200.000       1.333            4.000000                 0       1
      fast.settings        3   2400.000       2.667            4.000000                 0       1
      middle.settings      2   2400.000       2.333            4.000000                 0       0
      slow.settings shed too little in storm.csv: 1200 kW at the peak, against at least 2400 kW.
      fast.settings shed too much in fault.csv: 1200 kW at the peak, against at most 0 kW.

      """
    expect run_command("--library events slow.settings fast.settings middle.settings")
      == CommandResult { stdout: expected }
  })
}

test "a peak on a bound is no miss, and energy is rounded once" with scenarios {
  with_tool(() => {
    write_file(
      "events/index.txt",
      """
        recording file=a.csv interval_s=1 min_kw=1.44 max_kw=1.44
        recording file=b.csv interval_s=0.5 min_kw=1.441
        recording file=c.csv interval_s=1 min_kw=0 max_kw=1.439
        """,
    )
    write_file("events/a.csv", lines_of("0,0x5360 1,0x5380"))
    write_file("events/b.csv", lines_of("0,0x5360 0.5,0x5360 1,0x5380"))
    write_file("events/c.csv", lines_of("-5,0x5360 -4,0x5380"))
    write_file(
      "tiny.settings",
      """
        system load_kw=100
        stage trip_hz=59.5 restore_hz=59.9 delay_s=0 load_kw=1.44
        """,
    )
    expected = """
      Recording a.csv
      2 samples from 0 s to 1 s, 0 without a reading, 0 gaps

      tiny.settings
      time (s)  event    stage  frequency (Hz)  connected (kW)
      0.000000  shed         1        59.00000          98.560
      1.000000  restore      1        60.00000         100.000
      Load lost: 1.44 kW at the peak, 0.000 kWh in all
      Longest outage: 1 s, from 0 s to 1 s

      Recording b.csv
      3 samples from 0 s to 1 s, 0 without a reading, 0 gaps

      tiny.settings
      time (s)  event    stage  frequency (Hz)  connected (kW)
      0.000000  shed         1        59.00000          98.560
      1.000000  restore      1        60.00000         100.000
      Load lost: 1.44 kW at the peak, 0.000 kWh in all
      Longest outage: 1 s, from 0 s to 1 s

      Recording c.csv
      2 samples from -5 s to -4 s, 0 without a reading, 0 gaps

      tiny.settings
       time (s)  event    stage  frequency (Hz)  connected (kW)
      -5.000000  shed         1        59.00000          98.560
      -4.000000  restore      1        60.00000         100.000
      Load lost: 1.44 kW at the peak, 0.000 kWh in all
      Longest outage: 1 s, from -5 s to -4 s

      Totals for 3 recordings
      settings       sheds  peak (kW)  lost (kWh)  longest outage (s)  stages held back  misses
      tiny.settings      3      1.440       0.001            1.000000                 0       2
      tiny.settings shed too little in b.csv: 1.44 kW at the peak, against at least 1.441 kW.
      tiny.settings shed too much in c.csv: 1.44 kW at the peak, against at most 1.439 kW.

      """
    expect run_command("--library events tiny.settings") == CommandResult { stdout: expected }
  })
}

test "shedding nothing is a peak of 0, and a stage that's held back twice counts once"
    with scenarios {
  with_tool(() => {
    write_file(
      "events/index.txt",
      "# Events on file\r\n\r\nrecording interval_s=1 format=text file=mild.csv  # a feeder fault\r\n"
        + "recording min_kw=3000 file=deep.csv interval_s=1",
    )
    write_file("events/mild.csv", lines_of("0,0x5380 1,0x5360 2,0x5360 3,0x5380"))
    write_file("events/deep.csv", lines_of("0,0x5380 1,0x5340 2,0x5340 3,0x5380"))
    write_file(
      "backup.settings",
      """
        system load_kw=12000
        stage trip_hz=59.5 restore_hz=59.9 delay_s=10 load_kw=600
        stage trip_hz=59.3 restore_hz=59.8 delay_s=1 load_kw=1200
        stage trip_hz=58.9 restore_hz=59.7 delay_s=1 load_kw=1800
        """,
    )
    write_file("events/unlisted.csv", "not a recording\n")
    expected = """
      Recording mild.csv
      4 samples from 0 s to 3 s, 0 without a reading, 0 gaps

      backup.settings
      No load was shed.
      Stage 2 was held back by a milder stage, first at 2 s.

      Recording deep.csv
      4 samples from 0 s to 3 s, 0 without a reading, 0 gaps

      backup.settings
      No load was shed.
      Stage 2 was held back by a milder stage, first at 2 s.
      Stage 3 was held back by a milder stage, first at 2 s.

      Totals for 2 recordings
      settings         sheds  peak (kW)  lost (kWh)  longest outage (s)  stages held back  misses
      backup.settings      0      0.000       0.000                none                 2       1
      backup.settings shed too little in deep.csv: 0 kW at the peak, against at least 3000 kW.

      """
    expect run_command("--library events backup.settings") == CommandResult { stdout: expected }
  })
}

test "a name can't put control characters in the report" with scenarios {
  with_library(() => {
    write_file("events/a\u{1b}b", "0,0x5360")
    write_file("events/index.txt", "recording file=a\u{1b}b interval_s=1 min_kw=1")
    printed = run_command("--library events two").stdout
    expect printed.starts_with("Recording a\u{fffd}b\n")
    expect printed.contains("two shed too little in a\u{fffd}b: 0 kW")
    expect printed.ends_with("two was still waiting to trip at the end of a\u{fffd}b.\n")
  })
}
