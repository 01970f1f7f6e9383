// Input that's malformed or can't be read gives the place of its first mistake, and no report.
import server/scenarios { run_command, write_file }
import ./command { refused, with_library, with_tool }
import ./inputs { dip, events_index, lines_of, one_stage, record }

test "bad input gives its place, and no report" with scenarios {
  with_tool(() => {
    expect run_command("-i 1 dip two bad")
      == refused(1, "bad: line 2: expected system or stage, but found stag")
    expect run_command("-i 1 dip empty") == refused(1, "empty: there is no system line")
    expect run_command("-i 1 empty two") == refused(1, "empty: there are no samples")
    expect run_command("-i 1 - two", input: dip + "\n12,0x5380")
      == refused(1, "standard input: line 14: the time isn't later than that of the sample before")
  })
}

test "a repeated time is refused by its file and line" with scenarios {
  with_tool(() => {
    write_file("event.csv", lines_of("0,0x5340 1,0x5340 1,0x5380"))
    write_file("a.settings", one_stage)
    expect run_command("-i 1 event.csv a.settings")
      == refused(1, "event.csv: line 3: the time isn't later than that of the sample before")
  })
}

test "a bad binary record is refused by its number" with scenarios {
  first = record(5, 0x5380)
  with_tool(() => {
    expect run_command("--binary -i 1 - two", input: first + first)
      == refused(1, "standard input: record 2: the time isn't later than that of the sample before")
    expect run_command("--binary -i 1 - two", input: concat([first, first[..9]]))
      == refused(1, "standard input: record 2: the recording ends partway through it")
    expect run_command("--binary -i 1 - two", input: record(Int.min_value(), 0)).stderr
      .contains("record 1: the time must be")
    expect run_command("--binary -i 1 empty two") == refused(1, "empty: there are no samples")
  })
}

test "a mistake gives no report, even after a block with a shed has been replayed" with scenarios {
  good = each(2047, 2048, 2049)
  seconds = List.filled_by(good + 9, at => if at == good { at - 1 } else { at })
  problem = "the time isn't later than that of the sample before"
  with_tool(() => {
    expect run_command("-i 1 - two", input: seconds.map(second => "{second},0x5350").join("\n"))
      == refused(1, "standard input: line {good + 1}: {problem}")
    records = seconds.flat_map(second => record(second * 1_000_000, 0x5350))
    expect run_command("--binary -i 1 - two", input: records)
      == refused(1, "standard input: record {good + 1}: {problem}")
  })
}

test "an interval_s of 0 is refused by its line in the index" with scenarios {
  with_tool(() => {
    write_file(
      "events/index.txt",
      "recording file=a.csv interval_s=1 min_kw=0\nrecording file=b.csv interval_s=0\n",
    )
    for name in ["a.csv", "b.csv"] { write_file("events/{name}", "0,0x5380\n") }
    problem = "interval_s must be a number above 0 and up to 1e12, with at most 6 decimals"
    expect run_command("--library events two") == refused(1, "events/index.txt: line 2: {problem}")
  })
}

test "a name that's listed twice is refused before any recording is read" with scenarios {
  with_library(() => {
    write_file(
      "events/index.txt",
      events_index.replace("fault", "lost")
        + "\nrecording file=storm.csv interval_s=1 min_kw=2400\n",
    )
    expect run_command("--library events fast.settings")
      == refused(1, "events/index.txt: line 3: storm.csv is already listed")
  })
}

test "a recording or an index that can't be read gives no report" with scenarios {
  with_library(() => {
    write_file("events/index.txt", events_index.replace("fault", "lost"))
    expect run_command("--library events fast.settings")
      == refused(2, "events/lost.csv: no such file or folder")
    expect run_command("--library x fast.settings")
      == refused(2, "x/index.txt: no such file or folder")
  })
}

test "the first failure is given, of the settings, the index and each recording in turn"
    with scenarios {
  with_library(() => {
    write_file("events/index.txt", "")
    expect run_command("--library events two bad")
      == refused(1, "bad: line 2: expected system or stage, but found stag")
    expect run_command("--library events two")
      == refused(1, "events/index.txt: there are no recordings")

    write_file("events/text", "0,0x5380\n0,0x5380")
    write_file("events/binary", record(0, 0x5380) + [0])
    text = "recording file=text interval_s=1\n"
    binary = "recording file=binary interval_s=1 format=binary\n"
    lost = "recording file=lost interval_s=1\n"
    write_file("events/index.txt", text + binary + lost)
    expect run_command("--library events two")
      == refused(1, "events/text: line 2: the time isn't later than that of the sample before")
    write_file("events/index.txt", binary + lost + text)
    expect run_command("--library events two")
      == refused(1, "events/binary: record 2: the recording ends partway through it")
    write_file("events/index.txt", lost + text + binary)
    expect run_command("--library events two") == refused(2, "events/lost: no such file or folder")
  })
}
