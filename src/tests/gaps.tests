// A missing sample resets the timers, and a recording that's mostly gaps is refused.
import server/scenarios { CommandResult, run_command, write_file }
import ./command { mostly_gaps, refused, with_library, with_tool }
import ./inputs {
  dip, events_index, example, fast_settings, lines_of, record, two_stages, usual_settings,
}

test "a missing sample is found by --interval, is counted, and stops a trip" with scenarios {
  with_tool(() => {
    write_file("quick", two_stages.replace("delay_s=1", "delay_s=0.3"))
    expect run_command("-i 0.1 - quick", input: "0,0x5340\n0.1,0x5340\n0.3,0x5340").stdout
      == "3 samples from 0 s to 0.3 s, 0 without a reading, 1 gap\n\nquick\nNo load was shed.\n"
        + "Stage 1 was still waiting to trip at the end, since 0.3 s.\n"
        + "Stage 2 was still waiting to trip at the end, since 0.3 s.\n"
  })
}

test "a recording is refused if more than half of its steps are gaps" with scenarios {
  with_tool(() => {
    write_file("one.settings", usual_settings(10000, [1], [3600]))
    write_file("event.csv", lines_of("0,0x5380 1,0x5340 3,0x5340 5,0x5340"))
    expect run_command("-i 1 event.csv one.settings")
      == mostly_gaps("event.csv", "2 gaps in 3 steps")
    expect run_command("--binary -i 1 - two", input: record(0, 0x7e00) + record(1_500_001, 0x7e00))
      == mostly_gaps("standard input", "1 gap in 1 step")
  })
}

test "a recording is accepted if just half of its steps are gaps" with scenarios {
  with_tool(() => {
    write_file("one.settings", usual_settings(10000, [1], [3600]))
    write_file("event.csv", lines_of("0,0x5380 2,0x5340 4,0x5340 5.5,0x5340 6.5,0x5340"))
    expected = """
      5 samples from 0 s to 6.5 s, 0 without a reading, 2 gaps

      one.settings
      time (s)  event  stage  frequency (Hz)  connected (kW)
      5.500000  shed       1        58.00000        6400.000
      Load lost: 3600 kW at the peak, 1.000 kWh in all
      Longest outage: 1 s, from 5.5 s to the end of the recording

      """
    expect run_command("-i 1 event.csv one.settings") == CommandResult { stdout: expected }
  })
}

test "an interval that's too short can't hide the example's trips" with scenarios {
  with_tool(() => {
    write_file("fast", fast_settings)
    expect run_command("-i 0.05 - fast", input: example)
      == mostly_gaps("standard input", "198 gaps in 198 steps")
  })
}

test "a library's recording that's mostly gaps says to check interval_s" with scenarios {
  with_library(() => {
    write_file("events/index.txt", events_index.replace("0.5", "0.1"))
    expect run_command("--library events fast.settings")
      == mostly_gaps("events/fault.csv", "5 gaps in 5 steps", "interval_s")
  })
}

test "any other mistake is reported before too many gaps" with scenarios {
  with_tool(() => {
    expect run_command("-i 0.1 dip two bad")
      == refused(1, "bad: line 2: expected system or stage, but found stag")
    expect run_command("-i 0.1 - two", input: dip + "\n12,0x5380")
      == refused(1, "standard input: line 14: the time isn't later than that of the sample before")
    expect run_command("--binary -i 1 - two", input: record(0, 0) + record(9_000_000, 0) + [0])
      == refused(1, "standard input: record 3: the recording ends partway through it")
  })
}
