// A library's files are found in its folder, and nothing outside that is read. test/links.sh tries
// every kind of link on the built program.
import file_details
import sim
import system
import unix { FileControl, FileInfo }
import server/scenarios { CommandResult, main_host, run_command, write_file }
import ./command { refused, with_library, with_tool }
import ./inputs { events_index, lines_of, one_stage }

const one_shed_report = """
  4 samples from 0 s to 3 s, 0 without a reading, 0 gaps

  a.settings
  time (s)  event    stage  frequency (Hz)  connected (kW)
  1.000000  shed         1        58.00000         640.000
  3.000000  restore      1        60.00000        1000.000
  Load lost: 360 kW at the peak, 0.200 kWh in all
  Longest outage: 2 s, from 1 s to 3 s

  """

// Puts a recording that gives `one_shed_report` in each of these files.
fn with_one_shed_in(names: [Str], scene: fn()) {
  with_tool(() => {
    write_file("a.settings", one_stage)
    for name in names {
      write_file(name, lines_of("0,0x5340 1,0x5340 2,0x5380 3,0x5380"))
    }

    scene()
  })
}

fn one_shed_totals(recordings: Str, misses: Int) -> Text {
  """
    Totals for {recordings}
    settings    sheds  peak (kW)  lost (kWh)  longest outage (s)  stages held back  misses
    a.settings      1    360.000       0.200            2.000000                 0       {misses}

    """
}

// Puts a link at `name`, and moves aside whatever was there.
fn put_link(name: Str, target: Str) {
  main_host().edit_disk(disk => with Fs, Disk, FileInfo, FileControl = edit disk {
    path = system.any_path(name)
    expect Fs.rename(:path(path), :path("{path}.old")) is :done | :failed(:missing)
    file_details.make_symlink(system.any_path(target), path)
  })
}

const most_file_operations = 50

// Runs the command, and puts a link at `name` just before each of its file operations in turn.
fn run_with_swap(arguments: Str, name: Str, target: Str) -> CommandResult {
  operation = each(1..=most_file_operations)
  (result, swap) = sim.pause_at_file_operation(
    operation,
    1m,
    () => run_command(arguments),
    _ => put_link(name, target),
  )

  if operation == most_file_operations { expect swap is none }  // So none was left out.
  result
}

// A link that changes during the run may give any number of lines on standard error.
fn is_report_or_unreadable(result: CommandResult, report: CommandResult) -> Bool {
  if result.exit_code == 0 { return result.stdout == report.stdout }
  result.exit_code == 2 and result.stdout == ""
}

// Each is a name on the way to the index or a recording, and a link to put there that leads out.
const swaps: List<(Text, Text)> = [
  ("events/index.txt", "../other/in"),
  ("events/index.txt", "/here/other/in"),
  ("events/index.txt", "linked.settings"),
  ("events/hop", "../other/in"),
  ("events/sub/in", "../../other/in"),
  ("events/sub", "../other"),
  ("events/storm.csv", "../other/storm.csv"),
  ("events/storm.csv", "linked.settings"),
  ("events/fault.csv", "/here/other/fault.csv"),
  ("events/sub/fault.csv", "../../other/fault.csv"),
]

// A library with plain files and links, beside a folder whose files have the same names.
fn with_linked_library(scene: fn()) {
  with_library(() => {
    write_file("events/sub/in", events_index)
    write_file("events/sub/fault.csv", lines_of("0,0x5380 0.5,0x5380"))
    put_link("events/index.txt", "hop")
    put_link("events/hop", "sub/in")
    put_link("events/fault.csv", "/here/events/sub/fault.csv")
    put_link("events/linked.settings", "../two")
    for name in ["in", "storm.csv", "fault.csv"] { write_file("other/{name}", "OUTSIDE") }
    scene()
  })
}

test "the working folder may be a library" with scenarios {
  with_one_shed_in(["dip.csv"], () => {
    write_file("index.txt", "recording file=dip.csv interval_s=1 max_kw=0\n")
    stdout = "Recording dip.csv\n{one_shed_report}\n{one_shed_totals("1 recording", 1)}"
      + "a.settings shed too much in dip.csv: 360 kW at the peak, against at most 0 kW.\n"
    expect run_command("--library . a.settings") == CommandResult { stdout }
  })
}

test "a library's folder may be spelled by way of one below it" with scenarios {
  with_one_shed_in(["events/dip.csv"], () => {
    write_file("events/index.txt", "recording file=dip.csv interval_s=1 min_kw=360\n")
    for name in ["events/sub/index.txt", "index.txt"] { write_file(name, "OUTSIDE\n") }
    stdout = "Recording dip.csv\n{one_shed_report}\n{one_shed_totals("1 recording", 0)}"
    expect run_command("--library events/sub/.. a.settings") == CommandResult { stdout }
  })
}

test "a library's names aren't looked up in the working folder" with scenarios {
  with_one_shed_in(["2026/winter/.shedder", "calm.csv"], () => {
    write_file(
      "2026/winter/index.txt",
      "recording file=.shedder interval_s=1\nrecording file=calm.csv interval_s=1 max_kw=0\n",
    )
    write_file("2026/winter/calm.csv", lines_of("0,0x5380 1,0x5380"))
    write_file(".shedder", "OUTSIDE\n")
    stdout = "Recording .shedder\n{one_shed_report}\nRecording calm.csv\n"
      + "2 samples from 0 s to 1 s, 0 without a reading, 0 gaps\n\n"
      + "a.settings\nNo load was shed.\n\n{one_shed_totals("2 recordings", 0)}"
    expect run_command("--library 2026/winter/ a.settings") == CommandResult { stdout }
  })
}

test "nothing stands in for an index that's missing or is a folder" with scenarios {
  (elsewhere, reason) =
    each(("index.txt", "no such file or folder"), ("events/index.txt/in", "it's a folder"))

  with_one_shed_in(["dip.csv", "events/dip.csv"], () => {
    write_file(elsewhere, "recording file=dip.csv interval_s=1\n")
    expect run_command("--library events a.settings") == refused(2, "events/index.txt: {reason}")
  })
}

test "a library's folders needn't be listable" with scenarios {
  with_linked_library(() => {
    report = run_command("--library events two")
    expect report.exit_code == 0
    folder: Path = each("events", "events/sub")
    main_host().edit_disk(disk => with Fs, Disk, FileInfo, FileControl = edit disk {
      file_details.chmod(folder, 0o100)
    })

    expect run_command("--library events two") == report
  })
}

test "an index can't name a file outside its folder" with scenarios {
  with_library(() => {
    write_file("outside.csv", lines_of("0,0x5380 1,0x5380"))
    write_file("events/index.txt", events_index.replace("fault.csv", "../outside.csv"))
    expect run_command("--library events fast.settings") == refused(
      1,
      "events/index.txt: line 2: file must be the plain name of a file in the library's folder",
    )
  })
}

test "an index's link can't be turned outward during the run" with scenarios {
  with_library(() => {
    write_file("events/in", events_index)
    write_file("out", "OUTSIDE")
    put_link("events/index.txt", "in")
    report = run_command("--library events two")
    expect report.exit_code == 0

    result = run_with_swap("--library events two", "events/index.txt", "../out")
    expect is_report_or_unreadable(result, report)
  })
}

test "nothing outside a library is read, whichever of its names becomes a link, and whenever"
    with scenarios {
  (name, target) = each(swaps)
  with_linked_library(() => {
    arguments = "--library events events/linked.settings"
    report = run_command(arguments)
    expect report.exit_code == 0
    expect is_report_or_unreadable(run_with_swap(arguments, name, target), report)
  })
}

test "a run keeps to one folder, even if the way to that folder changes" with scenarios {
  (folder, name, target) = each(
    ("alias", "alias", "other"),
    ("events", "events", "other"),
    ("events/sub/..", "events/sub", "../other/sub"),
  )

  with_library(() => {
    put_link("alias", "events")
    write_file("events/sub/empty", "")
    write_file("other/sub/empty", "")
    for file in ["storm.csv", "fault.csv"] { write_file("other/{file}", "OUTSIDE") }
    report = run_command("--library {folder} two")
    expect report.exit_code == 0

    // The other folder has no index, so a run that begins there reads nothing.
    expect is_report_or_unreadable(run_with_swap("--library {folder} two", name, target), report)
  })
}
