// Which samples count as readings, and that a recording without any is refused.
import server/scenarios { CommandResult, run_command, write_file }
import ../model
import ../model_text
import ./command { mostly_gaps, no_readings, refused, with_library, with_tool }
import ./inputs { fast_settings, lines_of, one_stage, record, usual_settings }

test "a recorder's dropout sheds nothing, as text or as binary" with scenarios {
  bits: u16 = each(0x0000, 0x8000, 0xd380)
  text = List.filled_by(4, tenth => "0.{tenth},0x{Int(bits).hex(4)}\n").join("") + "0.4,0x5380"
  records = [0, 1, 2, 3].flat_map(tenth => record(tenth * 100_000, bits)) + record(400_000, 0x5380)
  expected = "5 samples from 0 s to 0.4 s, 4 without a reading, 0 gaps\n\nfast\nNo load was shed.\n"
  with_tool(() => {
    write_file("fast", fast_settings)
    expect run_command("-i 0.1 - fast", input: text) == CommandResult { stdout: expected }
    expect run_command("--binary -i 0.1 - fast", input: records)
      == CommandResult { stdout: expected }
  })
}

test "zeros and negative frequencies are counted as without a reading" with scenarios {
  with_tool(() => {
    write_file(
      "event.csv",
      lines_of("0,0x5380 1,0x0000 2,0x0000 3,0x8000 4,0xd380 5,0xd380 6,0x5380"),
    )
    write_file(
      "fast.settings",
      """
        system load_kw=12000
        stage trip_hz=59.3 restore_hz=59.8 delay_s=1 load_kw=1200
        stage trip_hz=58.9 restore_hz=59.7 delay_s=1 load_kw=1800
        """,
    )
    expected = """
      7 samples from 0 s to 6 s, 5 without a reading, 0 gaps

      fast.settings
      No load was shed.

      """
    expect run_command("-i 1 event.csv fast.settings") == CommandResult { stdout: expected }
  })
}

test "the smallest frequency is a reading, and a zero starts the restore delay again"
    with scenarios {
  with_tool(() => {
    write_file("one.settings", usual_settings(10000, [1], [3600]))
    write_file("event.csv", lines_of("0,0x0001 1,0x0001 2,0x5380 3,0x0000 4,0x5380 5,0x5380"))
    expected = """
      6 samples from 0 s to 5 s, 1 without a reading, 0 gaps

      one.settings
      time (s)  event    stage  frequency (Hz)  connected (kW)
      1.000000  shed         1         0.00000        6400.000
      5.000000  restore      1        60.00000       10000.000
      Load lost: 3600 kW at the peak, 4.000 kWh in all
      Longest outage: 4 s, from 1 s to 5 s

      """
    expect run_command("-i 1 event.csv one.settings") == CommandResult { stdout: expected }
  })
}

test "an overflow restores nothing in the middle of a dip, as text or as binary" with scenarios {
  bits = List<u16>.filled(4, 0x5340) + List<u16>.filled(4, 0x7bff) + [0x5340]
  text = List.filled_by(bits.size, tenth => "0.{tenth},0x{Int(bits[tenth]).hex(4)}\n").join("")
  records = List.filled_by(bits.size, tenth => record(tenth * 100_000, bits[tenth])).join([])
  with_tool(() => {
    write_file("fast", fast_settings)
    printed = run_command("-i 0.1 - fast", input: text)
    expect printed.stdout.contains("4200 kW at the peak") and not printed.stdout.contains("restore")
    expect printed.stdout.starts_with("9 samples from 0 s to 0.8 s, 4 without a reading, 0 gaps\n")
    expect run_command("--binary -i 0.1 - fast", input: records) == printed
  })
}

// 0x63d0 is 1000 Hz, and 0x63d1 is 1000.5.
test "1000 Hz is a reading, and nothing above it is" with scenarios {
  with_tool(() => {
    write_file(
      "event.csv",
      lines_of("0,0x5340 1,0x5340 2,0x7bff 3,0x7bff 4,0x63d1 5,0x63d1 6,0x63d0 7,0x63d0"),
    )
    write_file("a.settings", one_stage)
    expected = """
      8 samples from 0 s to 7 s, 4 without a reading, 0 gaps

      a.settings
      time (s)  event    stage  frequency (Hz)  connected (kW)
      1.000000  shed         1        58.00000         640.000
      7.000000  restore      1      1000.00000        1000.000
      Load lost: 360 kW at the peak, 0.600 kWh in all
      Longest outage: 6 s, from 1 s to 7 s

      """
    expect run_command("-i 1 event.csv a.settings") == CommandResult { stdout: expected }
  })
}

test "a threshold may be above 1000 Hz, but an overflow doesn't trip it" with scenarios {
  with_tool(() => {
    write_file("high", one_stage.replace("59.3", "70000").replace("59.8", "80000"))
    expect run_command("-i 1 - high", input: lines_of("0,0x5380 1,0x63d1 2,0x7bff"))
      == CommandResult {
        stdout: "3 samples from 0 s to 2 s, 2 without a reading, 0 gaps\n\nhigh\nNo load was shed.\n",
      }
  })
}

test "one reading is enough for a report" with scenarios {
  with_tool(() => {
    write_file("event.csv", lines_of("0,0x5340 1,0x0000 2,0x0000 3,0x0000 4,0x0000"))
    write_file("a.settings", one_stage)
    expect run_command("-i 1 event.csv a.settings") == CommandResult {
      stdout: "5 samples from 0 s to 4 s, 4 without a reading, 0 gaps\n\na.settings\nNo load was shed.\n",
    }
  })
}

test "a recording is refused just when none of its samples is a reading" (
  first: Bool,
  others: List<Bool>,
) with scenarios {
  is_reading = [first] + others
  readings = List.filled_by(is_reading.size, at => model.Reading {
    time: at * 1_000_000,
    microhertz: if is_reading[at] { 60_000_000 } else { none },
  })

  with_tool(() => {
    write_file("events/text", model_text.text_recording(readings))
    write_file("events/binary", model_text.binary_recording(readings))
    for (format, flag) in [("text", ""), ("binary", "--binary ")] {
      write_file("events/index.txt", "recording file={format} interval_s=1 format={format}")
      for arguments in ["{flag}-i 1 events/{format} two", "--library events two"] {
        printed = run_command(arguments)
        if is_reading.has(true) {
          expect printed.exit_code == 0 and printed.stdout.contains("No load was shed.")
        } else {
          expect printed == no_readings("events/{format}")
        }
      }
    }
  })
}

test "a dead recorder doesn't pass as ridden through" with scenarios {
  with_library(() => {
    write_file("events/fault.csv", List.filled_by(200, at => "{at * 5}e-1,0x0000\n").join(""))
    expect run_command("--library events fast.settings") == no_readings("events/fault.csv")
    expect run_command("-i 0.5 events/fault.csv fast.settings") == no_readings("events/fault.csv")
  })
}

test "an overflow isn't the one reading that a recording needs" with scenarios {
  with_library(() => {
    write_file("events/fault.csv", lines_of("0,0x0000 0.5,0x7e00 1, 1.5,0x7bff"))
    expect run_command("--library events fast.settings") == no_readings("events/fault.csv")
  })
}

test "any other mistake is reported before there being no readings" with scenarios {
  with_tool(() => {
    expect run_command("-i 1 - bad", input: "0,")
      == refused(1, "bad: line 2: expected system or stage, but found stag")
    expect run_command("-i 1 - two", input: "0,\n0,")
      == refused(1, "standard input: line 2: the time isn't later than that of the sample before")
    expect run_command("--binary -i 1 - two", input: record(0, 0) + [0])
      == refused(1, "standard input: record 2: the recording ends partway through it")
    expect run_command("-i 1 - two", input: "0,\n2,")
      == mostly_gaps("standard input", "1 gap in 1 step")
  })
}
