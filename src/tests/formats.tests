// Comments, headers and line ends in the text files, and the binary form of a recording.
import server/scenarios { CommandResult, run_command, write_file }
import ./command { refused, with_tool }
import ./inputs { dip, dip_report, lines_of, one_stage, record, two_stages }

const lone_cr = "there's a CR inside the line, and only LF or CR LF can end one"

type LineEnd = lf | cr_lf | cr | cr_cr_lf
type Layout { end: LineEnd, comment_end: LineEnd? }

table text_of(end: LineEnd) -> Str {
  :lf       => "\n"
  :cr_lf    => "\r\n"
  :cr       => "\r"
  :cr_cr_lf => "\r\r\n"
}

// Gives the first lines other ends, and puts a comment after some of them.
fn laid_out(text: Str, layouts: [Layout]) -> Text {
  var result = ""
  for index, line in text.lines() {
    layout = layouts.get(index) else Layout { end: :lf, comment_end: none }
    result.add("{line}{text_of(layout.end)}")
    if layout.comment_end is some(end) { result.add("# a note{text_of(end)}") }
  }

  result
}

test "a recording may have CR LF, a header, a comment, a blank line and no last line end"
    with scenarios {
  input = "time,frequency\r\n# feeder 7\r\n0,0x5340\r\n1,\r\n\r\n2,0x5340\r\n3,0x5340\r\n"
    + "4,0x5380\r\n5,0x5380"
  with_tool(() => {
    write_file("a.settings", one_stage)
    expected = """
      6 samples from 0 s to 5 s, 1 without a reading, 0 gaps

      a.settings
      time (s)  event    stage  frequency (Hz)  connected (kW)
      3.000000  shed         1        58.00000         640.000
      5.000000  restore      1        60.00000        1000.000
      Load lost: 360 kW at the peak, 0.200 kWh in all
      Longest outage: 2 s, from 3 s to 5 s

      """
    expect run_command("-i 1 - a.settings", input) == CommandResult { stdout: expected }
  })
}

test "a lone CR can't hide samples in a header or a comment" with scenarios {
  first = each("time,frequency", "# Feeder 7")
  with_tool(() => {
    expect run_command("-i 1 - two", input: "{first}\r0,0x5350\r1,0x5350\r2,\n3,0x5380\n")
      == refused(1, "standard input: line 1: {lone_cr}")
  })
}

test "a lone CR is refused in a comment after the first sample too" with scenarios {
  with_tool(() => {
    write_file("event.csv", "0,0x5380\n# dip\r1,0x5340\n")
    write_file("a.settings", one_stage)
    expect run_command("-i 1 event.csv a.settings") == refused(1, "event.csv: line 2: {lone_cr}")
  })
}

test "a lone CR can't hide a stage in a comment" with scenarios {
  with_tool(() => {
    write_file("mixed", two_stages.replace("load_kw=100\n", "load_kw=100 # mild\r"))
    expect run_command("-i 1 dip mixed") == refused(1, "mixed: line 2: {lone_cr}")
  })
}

test "a # can't cut a number short" with scenarios {
  with_tool(() => {
    write_file(
      "a.settings",
      "system load_kw=12000 # the island\nstage trip_hz=59.3 restore_hz=59.8 delay_s=1 load_kw=1#00\n",
    )
    expect run_command("-i 1 - a.settings", input: lines_of("0,0x5380 1,0x5380"))
      == refused(1, "a.settings: line 2: load_kw must be a number above 0, with at most 3 decimals")
  })
}

test "a name with a # in it is replayed, and keeps its bound" with scenarios {
  with_tool(() => {
    write_file(
      "events/index.txt",
      "#Events on file\nrecording interval_s=1 file=event#2 max_kw=0\t#min_kw=9 is only a comment\n",
    )
    write_file("events/event#2", lines_of("0,0x5340 1,0x5340 2,0x5380 3,0x5380"))
    write_file("events/event", lines_of("0,0x5380 1,0x5380"))
    write_file("a.settings", one_stage)
    expected = """
      Recording event#2
      4 samples from 0 s to 3 s, 0 without a reading, 0 gaps

      a.settings
      time (s)  event    stage  frequency (Hz)  connected (kW)
      1.000000  shed         1        58.00000         640.000
      3.000000  restore      1        60.00000        1000.000
      Load lost: 360 kW at the peak, 0.200 kWh in all
      Longest outage: 2 s, from 1 s to 3 s

      Totals for 1 recording
      settings    sheds  peak (kW)  lost (kWh)  longest outage (s)  stages held back  misses
      a.settings      1    360.000       0.200            2.000000                 0       1
      a.settings shed too much in event#2: 360 kW at the peak, against at most 0 kW.

      """
    expect run_command("--library events a.settings") == CommandResult { stdout: expected }
  })
}

test "a line that ends in a reading isn't a header" with scenarios {
  first = each("time,frequency0,0x5350", "time=0, 0x5350")
  with_tool(() => {
    expect run_command("-i 1 - two", input: "{first}\n1,0x5350\n") == refused(
      1,
      "standard input: line 1: the time must be seconds from -1e12 to 1e12, with at most 6 decimals",
    )
  })
}

test "comments and line ends never change a report, though a lone CR may be refused" (
  layouts: List<Layout>,
  in_settings: Bool,
) with scenarios {
  has_lone_cr = layouts.any(layout => layout.end is :cr or layout.comment_end == LineEnd.cr)
  with_tool(() => {
    if in_settings {
      write_file("two", laid_out(two_stages, layouts))
    } else {
      write_file("dip", laid_out(dip, layouts))
    }

    printed = run_command("-i 1 dip two")
    if has_lone_cr and printed.exit_code != 0 {
      expect printed.exit_code == 1 and printed.stdout == ""
    } else {
      expect printed == CommandResult { stdout: dip_report }
    }
  })
}

test "a binary recording gives the same report as a text one, across reads and blocks"
    with scenarios {
  var text = "", records = List<u8>()
  for second in -500..2000 {
    if second % 700 == 13 { continue }
    bits: u16 = if second % 97 == 0 { 0x7e00 } else if second % 300 > 290 { 0x5350 } else { 0x5380 }
    text.add("{second},0x{Int(bits).hex(4)}\n")
    records.append(record(second * 1_000_000, bits))
  }

  with_tool(() => {
    write_file("records", records)
    from_text = run_command("-i 1 - two", input: text)
    expect from_text.stdout.contains("restore")
    expect run_command("--binary -i 1 records two") == from_text
  })
}
