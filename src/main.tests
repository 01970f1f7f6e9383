// These tests run the real main on a simulated machine.
import file_details
import random
import sim
import system
import unix { FileControl, FileInfo }
import server/scenarios { CommandResult, main_host, run_command, start_command, write_file }
import ./model { BoundPlan, ListingPlan, Recorder, SettingsPlan, StagePlan, Stretch, WaitPlan }
import ./model_text
import ./tests/command { mostly_gaps, refused, with_library, with_tool }
import ./tests/inputs { events_index, lines_of, one_stage, record }

// Runs the command on a recording as text and as binary, and returns what the model prints.
fn expect_model_report(recorder: Recorder, plans: [SettingsPlan], stretches: [Stretch]) -> Text {
  candidates = plans.map(plan => model.settings_of(plan, recorder))
  readings = model.readings_of(stretches, recorder)
  expected = match model_text.refusal(readings, recorder.interval) {
    some(counts) => mostly_gaps("recording", counts)
    none => CommandResult { stdout: model_text.report(candidates, readings, recorder.interval) }
  }

  with_tool(() => {
    var arguments = "-i {model_text.short(recorder.interval)} recording"
    for index, candidate in candidates {
      write_file(model_text.name_of(index), model_text.settings_file(candidate))
      arguments.add(" {model_text.name_of(index)}")
    }

    write_file("recording", model_text.text_recording(readings))
    printed = run_command(arguments)
    expect CommandResult { ..printed, stdout: model_text.unaligned(printed.stdout) } == expected

    write_file("recording", model_text.binary_recording(readings))
    expect run_command("--binary {arguments}") == printed
  })

  expected.stdout
}

test "the command prints the model's report" (
  recorder: Recorder,
  plan: SettingsPlan,
  rival: SettingsPlan?,
  stretches: List<Stretch>,
) with scenarios {
  var plans: List<SettingsPlan> = [plan]
  if rival is some(other) { plans.push(other) }
  _ = expect_model_report(recorder, plans, stretches)
}

// Generated recordings are short, and never fill a block.
test "the command prints the model's report for a recording of several blocks" with scenarios {
  var rng = random.new(5)
  stretches = List<Stretch>.filled_by(1400, _ => match rng.below(20) {
    0 => :nan
    1 => :dropout
    2 => :late(rng.below(3) - 1)
    3 => :early
    else => :hold(rng.below(5), rng.below(4))
  })

  mild = StagePlan {
    trip: 2,
    trip_nudge: 0,
    band: 1,
    restore_nudge: 0,
    delay: 3,
    delay_nudge: 0,
    feeder: :city,
    wait: none,
  }

  severe = StagePlan { ..mild, trip: 1, delay: 2, delay_nudge: 1, feeder: :street }
  plans = [
    SettingsPlan { first: mild, others: [severe], spare: 0 },
    SettingsPlan { first: StagePlan { ..mild, delay: 1 }, others: [severe, mild], spare: 1 },
    SettingsPlan {
      first: StagePlan { ..mild, delay: 1, wait: WaitPlan { intervals: 4, nudge: 1 } },
      others: [StagePlan { ..severe, wait: WaitPlan { intervals: 1, nudge: 0 } }],
      spare: 0,
    },
  ]
  expected = expect_model_report(each(Recorder.all), plans, stretches)
  expect expected.starts_with("4,") and expected.contains("restore 3")
  expect expected.contains("held back by")
}

test "a wrong command line or a missing file exits with 2" with scenarios {
  with_tool(() => {
    expect run_command("-i 1 x two") == refused(2, "x: no such file or folder")
    expect run_command("-i 1 dip x") == refused(2, "x: no such file or folder")
    result = run_command(each("dip two", "-i 0 dip two", "-i 0.0000001 dip two", "-i 1 dip"))
    expect result.exit_code == 2 and result.stdout == ""
  })
}

test "a report that can't be written exits with 3" with scenarios {
  with_tool(() => {
    process = start_command("-i 1 dip two")
    process.close_output()
    expect process.wait_for_exit(1m) == 3
  })
}

test "a library's report begins with what each recording gives alone" with scenarios {
  files = each("fast.settings", "slow.settings fast.settings")
  with_library(() => {
    write_file("events/dip.bin", record(0, 0x5350) + record(2_000_000, 0x5350))
    write_file(
      "events/index.txt",
      "recording file=dip.bin interval_s=2 format=binary\n{events_index}",
    )
    parts = "Recording dip.bin\n{run_command("--binary -i 2 events/dip.bin {files}").stdout}\n"
      + "Recording storm.csv\n{run_command("-i 1 events/storm.csv {files}").stdout}\n"
      + "Recording fault.csv\n{run_command("-i 0.5 events/fault.csv {files}").stdout}\n"
    printed = run_command("--library events {files}")
    expect printed.exit_code == 0 and printed.stdout.starts_with(parts)
  })
}

test "a library takes no interval, format or standard input" with scenarios {
  with_library(() => {
    expect run_command("--library -i 1 events two")
      == refused(2, "--interval can't be given with --library (see --help)")
    expect run_command("--library --binary events two")
      == refused(2, "--binary can't be given with --library (see --help)")
    expect run_command("--library - two")
      == refused(2, "--library needs a folder, and not - (see --help)")
    expect run_command("events two") == refused(2, "--interval is needed (see --help)")
    result = run_command(each("--library", "--library events"))
    expect result.exit_code == 2 and result.stdout == ""
  })
}

test "an index can't name a file outside its folder" with scenarios {
  with_library(() => {
    write_file("outside.csv", lines_of("0,0x5380 1,0x5380"))
    write_file("events/index.txt", events_index.replace("fault.csv", "../outside.csv"))
    expect run_command("--library events fast.settings") == refused(
      1,
      "events/index.txt: line 2: file must be the plain name of a file in the library's folder",
    )
  })
}

// Puts a link at `name`, and moves aside whatever was there.
fn put_link(name: Str, target: Str) {
  main_host().edit_disk(disk => with Fs, Disk, FileInfo, FileControl = edit disk {
    path = system.any_path(name)
    expect Fs.rename(:path(path), :path("{path}.old")) is :done | :failed(:missing)
    file_details.make_symlink(system.any_path(target), path)
  })
}

const most_file_operations = 50

// Runs the command, and puts a link at `name` just before each of its file operations in turn.
fn run_with_swap(arguments: Str, name: Str, target: Str) -> CommandResult {
  operation = each(1..=most_file_operations)
  (result, swap) = sim.pause_at_file_operation(
    operation,
    1m,
    () => run_command(arguments),
    _ => put_link(name, target),
  )

  if operation == most_file_operations { expect swap is none }  // So none was left out.
  result
}

// A link that changes during the run may give any number of lines on standard error.
fn is_report_or_unreadable(result: CommandResult, report: CommandResult) -> Bool {
  if result.exit_code == 0 { return result.stdout == report.stdout }
  result.exit_code == 2 and result.stdout == ""
}

test "an index's link can't be turned outward during the run" with scenarios {
  with_library(() => {
    write_file("events/in", events_index)
    write_file("out", "OUTSIDE")
    put_link("events/index.txt", "in")
    report = run_command("--library events two")
    expect report.exit_code == 0

    result = run_with_swap("--library events two", "events/index.txt", "../out")
    expect is_report_or_unreadable(result, report)
  })
}

// Each is a name on the way to the index or a recording, and a link to put there that leads out.
const swaps: List<(Text, Text)> = [
  ("events/index.txt", "../other/in"),
  ("events/index.txt", "/here/other/in"),
  ("events/index.txt", "linked.settings"),
  ("events/hop", "../other/in"),
  ("events/sub/in", "../../other/in"),
  ("events/sub", "../other"),
  ("events/storm.csv", "../other/storm.csv"),
  ("events/storm.csv", "linked.settings"),
  ("events/fault.csv", "/here/other/fault.csv"),
  ("events/sub/fault.csv", "../../other/fault.csv"),
]

// A library with plain files and links, beside a folder whose files have the same names.
fn with_linked_library(scene: fn()) {
  with_library(() => {
    write_file("events/sub/in", events_index)
    write_file("events/sub/fault.csv", lines_of("0,0x5380 0.5,0x5380"))
    put_link("events/index.txt", "hop")
    put_link("events/hop", "sub/in")
    put_link("events/fault.csv", "/here/events/sub/fault.csv")
    put_link("events/linked.settings", "../two")
    for name in ["in", "storm.csv", "fault.csv"] { write_file("other/{name}", "OUTSIDE") }
    scene()
  })
}

test "nothing outside a library is read, whichever of its names becomes a link, and whenever"
    with scenarios {
  (name, target) = each(swaps)
  with_linked_library(() => {
    arguments = "--library events events/linked.settings"
    report = run_command(arguments)
    expect report.exit_code == 0
    expect is_report_or_unreadable(run_with_swap(arguments, name, target), report)
  })
}

test "a run keeps to one folder, even if the way to that folder changes" with scenarios {
  (folder, name, target) = each(
    ("alias", "alias", "other"),
    ("events", "events", "other"),
    ("events/sub/..", "events/sub", "../other/sub"),
  )

  with_library(() => {
    put_link("alias", "events")
    write_file("events/sub/empty", "")
    write_file("other/sub/empty", "")
    for file in ["storm.csv", "fault.csv"] { write_file("other/{file}", "OUTSIDE") }
    report = run_command("--library {folder} two")
    expect report.exit_code == 0

    // The other folder has no index, so a run that begins there reads nothing.
    expect is_report_or_unreadable(run_with_swap("--library {folder} two", name, target), report)
  })
}

test "a library's folders needn't be listable" with scenarios {
  with_linked_library(() => {
    report = run_command("--library events two")
    expect report.exit_code == 0
    folder: Path = each("events", "events/sub")
    main_host().edit_disk(disk => with Fs, Disk, FileInfo, FileControl = edit disk {
      file_details.chmod(folder, 0o100)
    })

    expect run_command("--library events two") == report
  })
}

const one_shed_report = """
  4 samples from 0 s to 3 s, 0 without a reading, 0 gaps

  a.settings
  time (s)  event    stage  frequency (Hz)  connected (kW)
  1.000000  shed         1        58.00000         640.000
  3.000000  restore      1        60.00000        1000.000
  Load lost: 360 kW at the peak, 0.200 kWh in all
  Longest outage: 2 s, from 1 s to 3 s

  """

// Puts a recording that gives `one_shed_report` in each of these files.
fn with_one_shed_in(names: [Str], scene: fn()) {
  with_tool(() => {
    write_file("a.settings", one_stage)
    for name in names {
      write_file(name, lines_of("0,0x5340 1,0x5340 2,0x5380 3,0x5380"))
    }

    scene()
  })
}

fn one_shed_totals(recordings: Str, misses: Int) -> Text {
  """
    Totals for {recordings}
    settings    sheds  peak (kW)  lost (kWh)  longest outage (s)  stages held back  misses
    a.settings      1    360.000       0.200            2.000000                 0       {misses}

    """
}

test "the working folder may be a library" with scenarios {
  with_one_shed_in(["dip.csv"], () => {
    write_file("index.txt", "recording file=dip.csv interval_s=1 max_kw=0\n")
    stdout = "Recording dip.csv\n{one_shed_report}\n{one_shed_totals("1 recording", 1)}"
      + "a.settings shed too much in dip.csv: 360 kW at the peak, against at most 0 kW.\n"
    expect run_command("--library . a.settings") == CommandResult { stdout }
  })
}

test "a library's folder may be spelled by way of one below it" with scenarios {
  with_one_shed_in(["events/dip.csv"], () => {
    write_file("events/index.txt", "recording file=dip.csv interval_s=1 min_kw=360\n")
    for name in ["events/sub/index.txt", "index.txt"] { write_file(name, "OUTSIDE\n") }
    stdout = "Recording dip.csv\n{one_shed_report}\n{one_shed_totals("1 recording", 0)}"
    expect run_command("--library events/sub/.. a.settings") == CommandResult { stdout }
  })
}

test "a library's names aren't looked up in the working folder" with scenarios {
  with_one_shed_in(["2026/winter/.shedder", "calm.csv"], () => {
    write_file(
      "2026/winter/index.txt",
      "recording file=.shedder interval_s=1\nrecording file=calm.csv interval_s=1 max_kw=0\n",
    )
    write_file("2026/winter/calm.csv", lines_of("0,0x5380 1,0x5380"))
    write_file(".shedder", "OUTSIDE\n")
    stdout = "Recording .shedder\n{one_shed_report}\nRecording calm.csv\n"
      + "2 samples from 0 s to 1 s, 0 without a reading, 0 gaps\n\n"
      + "a.settings\nNo load was shed.\n\n{one_shed_totals("2 recordings", 0)}"
    expect run_command("--library 2026/winter/ a.settings") == CommandResult { stdout }
  })
}

test "nothing stands in for an index that's missing or is a folder" with scenarios {
  (elsewhere, reason) =
    each(("index.txt", "no such file or folder"), ("events/index.txt/in", "it's a folder"))

  with_one_shed_in(["dip.csv", "events/dip.csv"], () => {
    write_file(elsewhere, "recording file=dip.csv interval_s=1\n")
    expect run_command("--library events a.settings") == refused(2, "events/index.txt: {reason}")
  })
}

// Returns a library's report from its totals on.
fn totals_of(printed: CommandResult) -> Text {
  expect printed.exit_code == 0 and printed.stderr == ""
  "Totals{printed.stdout.cut_text("\n\nTotals").1 else panic("there are no totals")}"
}

test "no timer or shed carries over, and an open outage anywhere makes the longest at least"
    with scenarios {
  with_tool(() => {
    write_file(
      "events/index.txt",
      "recording file=first.csv interval_s=1\nrecording file=second.csv interval_s=1\n",
    )
    write_file("events/first.csv", lines_of("0,0x5380 1,0x5340 2,0x5340"))
    write_file(
      "events/second.csv",
      lines_of("3,0x5340 4,0x5340 5,0x5380 6,0x5378 7,0x5380 8,0x5380"),
    )
    write_file(
      "two.settings",
      """
        system load_kw=10000
        stage trip_hz=59.5 restore_hz=59.9 delay_s=1 load_kw=900
        stage trip_hz=59 restore_hz=59.8 delay_s=2 load_kw=1800
        """,
    )
    expected = """
      Recording first.csv
      3 samples from 0 s to 2 s, 0 without a reading, 0 gaps

      two.settings
      time (s)  event  stage  frequency (Hz)  connected (kW)
      2.000000  shed       1        58.00000        9100.000
      Load lost: 900 kW at the peak, 0.000 kWh in all
      Longest outage: 0 s, from 2 s to the end of the recording
      Stage 2 was still waiting to trip at the end, since 1 s.

      Recording second.csv
      6 samples from 3 s to 8 s, 0 without a reading, 0 gaps

      two.settings
      time (s)  event    stage  frequency (Hz)  connected (kW)
      4.000000  shed         1        58.00000        9100.000
      8.000000  restore      1        60.00000       10000.000
      Load lost: 900 kW at the peak, 1.000 kWh in all
      Longest outage: 4 s, from 4 s to 8 s

      Totals for 2 recordings
      settings      sheds  peak (kW)  lost (kWh)  longest outage (s)  stages held back  misses
      two.settings      2    900.000       1.000   at least 4.000000                 0       0
      two.settings was still waiting to trip at the end of first.csv.

      """
    expect run_command("--library events two.settings") == CommandResult { stdout: expected }
  })
}

test "a library of one recording has totals too" with scenarios {
  with_library(() => {
    write_file("events/index.txt", "recording file=fault.csv interval_s=0.5")
    expect totals_of(run_command("--library events slow.settings fast.settings")) == """
      Totals for 1 recording
      settings       sheds  peak (kW)  lost (kWh)  longest outage (s)  stages held back  misses
      slow.settings      0      0.000       0.000                none                 0       0
      fast.settings      1   1200.000       0.333            1.000000                 0       0

      """
  })
}

// Each recording loses 1.8e37 microjoules, and an i128 holds 1.7e38.
test "the largest losses add up exactly" with scenarios {
  with_tool(() => {
    write_file(
      "all",
      "system load_kw=9e15\nstage trip_hz=59.3 restore_hz=60 delay_s=0 load_kw=9e15",
    )
    var listed = ""
    for number in 0..20 {
      write_file("events/{number}", lines_of("-1e12,0x5340 0,0x5340 1e12,0x5340"))
      listed.add("recording file={number} interval_s=1e12\n")
    }

    write_file("events/index.txt", listed)
    expect totals_of(run_command("--library events all"))
      .contains(" 20  9000000000000000.000  100000000000000000000000000.000  at least ")
  })
}

test "a candidate can miss by shedding too little or too much" with scenarios {
  with_library(() => {
    expected = """
      Recording storm.csv
      8 samples from 100 s to 107 s, 0 without a reading, 0 gaps

      slow.settings
        time (s)  event    stage  frequency (Hz)  connected (kW)
      103.000000  shed         1        58.50000       10800.000
      107.000000  restore      1        60.00000       12000.000
      Load lost: 1200 kW at the peak, 1.333 kWh in all
      Longest outage: 4 s, from 103 s to 107 s

      fast.settings
        time (s)  event    stage  frequency (Hz)  connected (kW)
      102.000000  shed         1        58.50000       10800.000
      103.000000  shed         2        58.50000        9600.000
      106.000000  restore      2        60.00000       10800.000
      106.000000  restore      1        60.00000       12000.000
      Load lost: 2400 kW at the peak, 2.333 kWh in all
      Longest outage: 4 s, from 102 s to 106 s

      middle.settings
        time (s)  event    stage  frequency (Hz)  connected (kW)
      102.000000  shed         1        58.50000       10800.000
      103.000000  shed         2        58.50000        9600.000
      106.000000  restore      2        60.00000       10800.000
      106.000000  restore      1        60.00000       12000.000
      Load lost: 2400 kW at the peak, 2.333 kWh in all
      Longest outage: 4 s, from 102 s to 106 s

      settings         sheds  peak (kW)  lost (kWh)  longest outage (s)  stages held back
      slow.settings        1   1200.000       1.333            4.000000                 0
      fast.settings        2   2400.000       2.333            4.000000                 0
      middle.settings      2   2400.000       2.333            4.000000                 0

      Recording fault.csv
      6 samples from 0 s to 2.5 s, 0 without a reading, 0 gaps

      slow.settings
      No load was shed.

      fast.settings
      time (s)  event    stage  frequency (Hz)  connected (kW)
      1.000000  shed         1        59.00000       10800.000
      2.000000  restore      1        60.00000       12000.000
      Load lost: 1200 kW at the peak, 0.333 kWh in all
      Longest outage: 1 s, from 1 s to 2 s

      middle.settings
      No load was shed.

      settings         sheds  peak (kW)  lost (kWh)  longest outage (s)  stages held back
      slow.settings        0      0.000       0.000                none                 0
      fast.settings        1   1200.000       0.333            1.000000                 0
      middle.settings      0      0.000       0.000                none                 0

      Totals for 2 recordings
      settings         sheds  peak (kW)  lost (kWh)  longest outage (s)  stages held back  misses
      slow.settings        1   1200.000       1.333            4.000000                 0       1
      fast.settings        3   2400.000       2.667            4.000000                 0       1
      middle.settings      2   2400.000       2.333            4.000000                 0       0
      slow.settings shed too little in storm.csv: 1200 kW at the peak, against at least 2400 kW.
      fast.settings shed too much in fault.csv: 1200 kW at the peak, against at most 0 kW.

      """
    expect run_command("--library events slow.settings fast.settings middle.settings")
      == CommandResult { stdout: expected }
  })
}

test "a peak on a bound is no miss, and energy is rounded once" with scenarios {
  with_tool(() => {
    write_file(
      "events/index.txt",
      """
        recording file=a.csv interval_s=1 min_kw=1.44 max_kw=1.44
        recording file=b.csv interval_s=0.5 min_kw=1.441
        recording file=c.csv interval_s=1 min_kw=0 max_kw=1.439
        """,
    )
    write_file("events/a.csv", lines_of("0,0x5360 1,0x5380"))
    write_file("events/b.csv", lines_of("0,0x5360 0.5,0x5360 1,0x5380"))
    write_file("events/c.csv", lines_of("-5,0x5360 -4,0x5380"))
    write_file(
      "tiny.settings",
      """
        system load_kw=100
        stage trip_hz=59.5 restore_hz=59.9 delay_s=0 load_kw=1.44
        """,
    )
    expected = """
      Recording a.csv
      2 samples from 0 s to 1 s, 0 without a reading, 0 gaps

      tiny.settings
      time (s)  event    stage  frequency (Hz)  connected (kW)
      0.000000  shed         1        59.00000          98.560
      1.000000  restore      1        60.00000         100.000
      Load lost: 1.44 kW at the peak, 0.000 kWh in all
      Longest outage: 1 s, from 0 s to 1 s

      Recording b.csv
      3 samples from 0 s to 1 s, 0 without a reading, 0 gaps

      tiny.settings
      time (s)  event    stage  frequency (Hz)  connected (kW)
      0.000000  shed         1        59.00000          98.560
      1.000000  restore      1        60.00000         100.000
      Load lost: 1.44 kW at the peak, 0.000 kWh in all
      Longest outage: 1 s, from 0 s to 1 s

      Recording c.csv
      2 samples from -5 s to -4 s, 0 without a reading, 0 gaps

      tiny.settings
       time (s)  event    stage  frequency (Hz)  connected (kW)
      -5.000000  shed         1        59.00000          98.560
      -4.000000  restore      1        60.00000         100.000
      Load lost: 1.44 kW at the peak, 0.000 kWh in all
      Longest outage: 1 s, from -5 s to -4 s

      Totals for 3 recordings
      settings       sheds  peak (kW)  lost (kWh)  longest outage (s)  stages held back  misses
      tiny.settings      3      1.440       0.001            1.000000                 0       2
      tiny.settings shed too little in b.csv: 1.44 kW at the peak, against at least 1.441 kW.
      tiny.settings shed too much in c.csv: 1.44 kW at the peak, against at most 1.439 kW.

      """
    expect run_command("--library events tiny.settings") == CommandResult { stdout: expected }
  })
}

test "shedding nothing is a peak of 0, and a stage that's held back twice counts once"
    with scenarios {
  with_tool(() => {
    write_file(
      "events/index.txt",
      "# Events on file\r\n\r\nrecording interval_s=1 format=text file=mild.csv  # a feeder fault\r\n"
        + "recording min_kw=3000 file=deep.csv interval_s=1",
    )
    write_file("events/mild.csv", lines_of("0,0x5380 1,0x5360 2,0x5360 3,0x5380"))
    write_file("events/deep.csv", lines_of("0,0x5380 1,0x5340 2,0x5340 3,0x5380"))
    write_file(
      "backup.settings",
      """
        system load_kw=12000
        stage trip_hz=59.5 restore_hz=59.9 delay_s=10 load_kw=600
        stage trip_hz=59.3 restore_hz=59.8 delay_s=1 load_kw=1200
        stage trip_hz=58.9 restore_hz=59.7 delay_s=1 load_kw=1800
        """,
    )
    write_file("events/unlisted.csv", "not a recording\n")
    expected = """
      Recording mild.csv
      4 samples from 0 s to 3 s, 0 without a reading, 0 gaps

      backup.settings
      No load was shed.
      Stage 2 was held back by a milder stage, first at 2 s.

      Recording deep.csv
      4 samples from 0 s to 3 s, 0 without a reading, 0 gaps

      backup.settings
      No load was shed.
      Stage 2 was held back by a milder stage, first at 2 s.
      Stage 3 was held back by a milder stage, first at 2 s.

      Totals for 2 recordings
      settings         sheds  peak (kW)  lost (kWh)  longest outage (s)  stages held back  misses
      backup.settings      0      0.000       0.000                none                 2       1
      backup.settings shed too little in deep.csv: 0 kW at the peak, against at least 3000 kW.

      """
    expect run_command("--library events backup.settings") == CommandResult { stdout: expected }
  })
}

test "a name can't put control characters in the report" with scenarios {
  with_library(() => {
    write_file("events/a\u{1b}b", "0,0x5360")
    write_file("events/index.txt", "recording file=a\u{1b}b interval_s=1 min_kw=1")
    printed = run_command("--library events two").stdout
    expect printed.starts_with("Recording a\u{fffd}b\n")
    expect printed.contains("two shed too little in a\u{fffd}b: 0 kW")
    expect printed.ends_with("two was still waiting to trip at the end of a\u{fffd}b.\n")
  })
}

// Runs the command on a library, and returns what the model prints. The candidates' delays suit the
// first recording's interval.
fn expect_model_library(plans: [SettingsPlan], listed: [ListingPlan]) -> Text {
  candidates = plans.map(plan => model.settings_of(plan, listed[0].recorder))
  listings = listed.map(plan => model.listing_of(plan, candidates))
  var expected = CommandResult { stdout: model_text.library_report(candidates, listings) }
  for at, listing in listings {
    counts = model_text.refusal(listing.readings, listing.interval) else continue
    expected = mostly_gaps("events/{model_text.file_of(at)}", counts, "interval_s")
    break
  }

  with_tool(() => {
    var arguments = "--library events"
    for number, candidate in candidates {
      write_file(model_text.name_of(number), model_text.settings_file(candidate))
      arguments.add(" {model_text.name_of(number)}")
    }

    write_file("events/index.txt", model_text.index_file(listings))
    for at, listing in listings {
      path = "events/{model_text.file_of(at)}"
      if listing.is_binary {
        write_file(path, model_text.binary_recording(listing.readings))
      } else {
        write_file(path, model_text.text_recording(listing.readings))
      }
    }

    printed = run_command(arguments)
    expect CommandResult { ..printed, stdout: model_text.unaligned(printed.stdout) } == expected
  })

  expected.stdout
}

test "the command prints the model's report for a library" (
  plan: SettingsPlan,
  rival: SettingsPlan?,
  first: ListingPlan,
  others: List<ListingPlan>,
) with scenarios {
  var plans: List<SettingsPlan> = [plan], listed: List<ListingPlan> = [first]
  if rival is some(other) { plans.push(other) }
  listed.extend(others.first_items(3))
  _ = expect_model_library(plans, listed)
}

// Generated libraries are small, and often have a recording that's refused.
test "the command prints the model's report for a busy library" with scenarios {
  var rng = random.new(each(0..5))
  plans = List.filled_by(3, _ => SettingsPlan {
    first: random_stage(edit rng),
    others: List.filled_by(3, _ => random_stage(edit rng)),
    spare: 0,
  })

  listed = List.filled_by(30, _ => ListingPlan {
    recorder: Recorder.all[rng.below(Recorder.all.size)],
    stretches: List<Stretch>.filled_by(rng.below(9), _ => :hold(rng.below(5), rng.below(4))),
    is_binary: rng.below(2) == 0,
    least: BoundPlan { candidate: rng.below(3), nudge: rng.below(3) - 1 },
    most: BoundPlan { candidate: rng.below(3), nudge: rng.below(3) - 1 },
  })

  expected = expect_model_library(plans, listed)
  expect expected.contains("too little") and expected.contains("too much")
  expect expected.contains("held back by") and expected.contains("waiting to trip at the end of")
}

fn random_stage(edit rng: random.Rng) -> StagePlan {
  StagePlan {
    trip: rng.below(5),
    trip_nudge: 0,
    band: rng.below(4),
    restore_nudge: 0,
    delay: rng.below(4),
    delay_nudge: 0,
    feeder: model.Feeder.all[rng.below(model.Feeder.all.size)],
    wait: if rng.below(2) == 0 { none } else { WaitPlan { intervals: rng.below(5), nudge: 0 } },
  }
}
