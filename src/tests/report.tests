// The events, the totals and the comparison in the report on one recording.
import server/scenarios { CommandResult, run_command, write_file }
import ../model { Recorder, SettingsPlan, Stretch }
import ../model_text
import ./command { with_tool }
import ./inputs { after_calm, dip, dip_report, lines_of, two_stages }

test "every shed and restore is printed, and then the totals" with scenarios {
  with_tool(() => {
    expect run_command("--interval 1 dip two") == CommandResult { stdout: dip_report }
    expect run_command("-i 1 - two", input: dip) == CommandResult { stdout: dip_report }
  })
}

test "a recording in which nothing trips" with scenarios {
  with_tool(() => {
    expect run_command("-i 1 - two", input: "0.5,0x5350").stdout
      == "1 sample from 0.5 s to 0.5 s, 0 without a reading, 0 gaps\n\ntwo\nNo load was shed.\n"
        + "Stage 1 was still waiting to trip at the end, since 0.5 s.\n"
        + "Stage 2 was still waiting to trip at the end, since 0.5 s.\n"
  })
}

test "an outage of one cycle counts in full" with scenarios {
  with_tool(() => {
    write_file(
      "instant",
      "system load_kw=3600\nstage trip_hz=59.3 restore_hz=59.8 delay_s=0 load_kw=3600",
    )
    expect run_command("-i 0.016667 - instant", input: "0,0x5340\n0.016667,0x5380").stdout
      .contains("Load lost: 3600 kW at the peak, 0.017 kWh in all\n")
  })
}

test "nothing switches on a threshold, and the first of two equal outages is the longest"
    with scenarios {
  with_tool(() => {
    write_file(
      "event.csv",
      lines_of("-4,0x5360 -3,0x5340 -2,0x5370 -1,0x5380 0,0x5360 1,0x5340 2,0x5370 3,0x5380"),
    )
    write_file(
      "a.settings",
      "system load_kw=1000\nstage trip_hz=59 restore_hz=59.5 delay_s=0 load_kw=360\n",
    )
    expected = """
      8 samples from -4 s to 3 s, 0 without a reading, 0 gaps

      a.settings
       time (s)  event    stage  frequency (Hz)  connected (kW)
      -3.000000  shed         1        58.00000         640.000
      -1.000000  restore      1        60.00000        1000.000
       1.000000  shed         1        58.00000         640.000
       3.000000  restore      1        60.00000        1000.000
      Load lost: 360 kW at the peak, 0.400 kWh in all
      Longest outage: 2 s, from -3 s to -1 s

      """
    expect run_command("--interval 1 event.csv a.settings") == CommandResult { stdout: expected }
  })
}

test "several candidates are replayed apart, and then compared" with scenarios {
  with_tool(() => {
    write_file("slow", two_stages.replace("delay_s=1", "delay_s=9"))
    write_file("stuck", two_stages.replace("59.6", "60"))
    expected = """

      slow
      No load was shed.
      Stage 2 was held back by a milder stage, first at 4 s.

      stuck
      time (s)  event  stage  frequency (Hz)  connected (kW)
      2.000000  shed       1        58.50000         900.000
      4.000000  shed       2        58.50000         639.500
      Load lost: 360.5 kW at the peak, 0.857 kWh in all
      Longest outage: 10 s, from 2 s to the end of the recording

      settings  sheds  peak (kW)  lost (kWh)  longest outage (s)  stages held back
      two           2    360.500       0.784           10.000000                 0
      slow          0      0.000       0.000                none                 1
      stuck         2    360.500       0.857  at least 10.000000                 0

      """
    expect run_command("-i 1 dip two slow stuck") == CommandResult { stdout: dip_report + expected }
  })
}

test "an outage that outlasts the recording says so" with scenarios {
  with_tool(() => {
    expect run_command("-i 1 - two", input: "0,0x5360\n1,0x5360\n2.25,0x5360").stdout
      .ends_with("Longest outage: 1.25 s, from 1 s to the end of the recording\n")
  })
}

test "a candidate that leaves load shed doesn't look like one that restores it" with scenarios {
  with_tool(() => {
    // Both stages shed at 1 s. At the last sample, `stuck` restores only its second.
    write_file("stuck", two_stages.replace("delay_s=2", "delay_s=1"))
    write_file("back", two_stages.replace("delay_s=2", "delay_s=1").replace("59.8", "59.6"))
    lines = run_command("-i 1 - stuck back", input: "0,0x5350\n1,0x5350\n2,0x5376\n3,0x5376").stdout
      .lines()
      .map(line => "{line}")
    expect lines.last_items(2) == [
      "stuck         2    360.500       0.200   at least 2.000000                 0",
      "back          2    360.500       0.200            2.000000                 0",
    ]
    expect lines.filter(line => line.starts_with("Longest")) == [
      "Longest outage: 2 s, from 1 s to 3 s, but load is still shed at the end",
      "Longest outage: 2 s, from 1 s to 3 s",
    ]
  })
}

test "an outage that has only just begun may yet be the longest" with scenarios {
  with_tool(() => {
    printed = run_command("-i 1 - two two", input: dip + "\n13,0x5360\n14,0x5360").stdout
    expect printed.ends_with(
      "two           3    360.500       0.784  at least 10.000000                 0\n"
    )
    expect printed.contains("10 s, from 2 s to 12 s, but load is still shed at the end\n")
  })
}

// This doesn't use the model's answers. It asks the command what happens once the grid recovers.
test "the report warns just when recording for longer would have changed it" (
  recorder: Recorder,
  plan: SettingsPlan,
  stretches: List<Stretch>,
) with scenarios {
  event = after_calm(stretches)
  recovery: List<Stretch> = [:hold(4, 3)]
  with_tool(() => {
    write_file("plan", model_text.settings_file(model.settings_of(plan, recorder)))
    reports = [event, event + recovery].map(
      played => run_command(
        "-i {model_text.short(recorder.interval)} - plan plan",
        input: model_text.text_recording(model.readings_of(played, recorder)),
      ).stdout
    )

    // The first line is about the recording itself.
    changes = reports[0].cut('\n').1 != reports[1].cut('\n').1
    expect reports[0].contains("the end") == changes

    // A stage that's waiting to trip has no effect on the other lines, or on their warnings.
    others = reports.map(
      printed => printed.lines()[1..]
        .filter(line => not line.contains("waiting to trip"))
        .join("\n")
    )
    expect others[0].contains("at least") == (others[0] != others[1])
    expect others[0].contains("the end") == (others[0] != others[1])
  })
}
