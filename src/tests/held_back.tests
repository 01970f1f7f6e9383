// The report names each stage that a milder one held back.
import server/scenarios { CommandResult, run_command, write_file }
import ../model { Recorder, SettingsPlan, Stretch }
import ../model_text
import ../units { Seconds }
import ./command { with_tool }
import ./inputs { after_calm, example, fast_settings, lines_of }

// The earliest time at which a report says that a stage was shed or held back.
fn first_mention(printed: Str, stage: Int) -> Seconds? {
  printed.lines()
    .filter_map(line => match line.words().list() {
      [time, "shed", number, ..] if number == "{stage}" => Seconds.read(time)
      ["Stage", number, "was", "held", .., time, "s."] if number == "{stage}" => Seconds.read(time)
      else => none
    })
    .min()
}

test "a slow mild stage can't hide the example's trips" with scenarios {
  backup = "stage trip_hz=59.5 restore_hz=59.9 delay_s=10 load_kw=600"
  with_tool(() => {
    write_file("backup", "{backup}\n{fast_settings}")
    expected = """
      199 samples from 0 s to 20 s, 1 without a reading, 1 gap

      backup
      No load was shed.
      Stage 2 was held back by a milder stage, first at 1.7 s.
      Stage 3 was held back by a milder stage, first at 2.1 s.
      Stage 4 was held back by a milder stage, first at 2.8 s.

      """
    expect run_command("-i 0.1 - backup", input: example) == CommandResult { stdout: expected }
  })
}

test "stages that were held back are named, and counted in the comparison" with scenarios {
  with_tool(() => {
    write_file(
      "event.csv",
      lines_of("0,0x5380 1,0x5360 2,0x5350 3,0x5350 4,0x5350 5,0x5380 6,0x5380 7,0x5380"),
    )
    write_file(
      "backup.settings",
      """
        system load_kw=12000
        stage trip_hz=59.5 restore_hz=59.9 delay_s=10 load_kw=600
        stage trip_hz=59.3 restore_hz=59.8 delay_s=1 load_kw=1200
        stage trip_hz=58.9 restore_hz=59.7 delay_s=1 load_kw=1800
        """,
    )
    write_file(
      "fast.settings",
      """
        system load_kw=12000
        stage trip_hz=59.3 restore_hz=59.8 delay_s=1 load_kw=1200
        stage trip_hz=58.9 restore_hz=59.7 delay_s=1 load_kw=1800
        """,
    )
    expected = """
      8 samples from 0 s to 7 s, 0 without a reading, 0 gaps

      backup.settings
      No load was shed.
      Stage 2 was held back by a milder stage, first at 2 s.
      Stage 3 was held back by a milder stage, first at 3 s.

      fast.settings
      time (s)  event    stage  frequency (Hz)  connected (kW)
      2.000000  shed         1        58.50000       10800.000
      3.000000  shed         2        58.50000        9000.000
      6.000000  restore      2        60.00000       10800.000
      6.000000  restore      1        60.00000       12000.000
      Load lost: 3000 kW at the peak, 2.833 kWh in all
      Longest outage: 4 s, from 2 s to 6 s

      settings         sheds  peak (kW)  lost (kWh)  longest outage (s)  stages held back
      backup.settings      0      0.000       0.000                none                 2
      fast.settings        2   3000.000       2.833            4.000000                 0

      """
    expect run_command("-i 1 event.csv backup.settings fast.settings")
      == CommandResult { stdout: expected }
  })
}

test "a stage that was held back is named once and in stage order, even if it shed later"
    with scenarios {
  with_tool(() => {
    write_file(
      "event.csv",
      lines_of(
        "0,0x5380 1,0x5340 2,0x5340 3,0x5340 4,0x5340 5,0x5380 6,0x5380 7,0x5380 8,0x5380 9,0x5340 10,0x5380"
      ),
    )
    write_file(
      "mixed.settings",
      """
        system load_kw=10000
        stage trip_hz=59.5 restore_hz=59.9 delay_s=3 load_kw=900
        stage trip_hz=59 restore_hz=59.8 delay_s=2 load_kw=900
        stage trip_hz=58.5 restore_hz=59.7 delay_s=0 load_kw=1800
        """,
    )
    expected = """
      11 samples from 0 s to 10 s, 0 without a reading, 0 gaps

      mixed.settings
      time (s)  event    stage  frequency (Hz)  connected (kW)
      4.000000  shed         1        58.00000        9100.000
      4.000000  shed         2        58.00000        8200.000
      4.000000  shed         3        58.00000        6400.000
      5.000000  restore      3        60.00000        8200.000
      7.000000  restore      2        60.00000        9100.000
      8.000000  restore      1        60.00000       10000.000
      Load lost: 3600 kW at the peak, 2.250 kWh in all
      Longest outage: 4 s, from 4 s to 8 s
      Stage 2 was held back by a milder stage, first at 3 s.
      Stage 3 was held back by a milder stage, first at 1 s.

      """
    expect run_command("-i 1 event.csv mixed.settings") == CommandResult { stdout: expected }
  })
}

test "a NaN or a gap starts the delay of a stage that would be held back again" with scenarios {
  with_tool(() => {
    write_file(
      "event.csv",
      lines_of("0,0x5340 1,0x5340 2,0x7e00 3,0x5340 4,0x5340 6,0x5340 7,0x5340 8,0x5340 9,0x5380"),
    )
    write_file(
      "two.settings",
      """
        system load_kw=10000
        stage trip_hz=59.5 restore_hz=59.9 delay_s=10 load_kw=900
        stage trip_hz=59 restore_hz=59.8 delay_s=2 load_kw=900
        """,
    )
    expected = """
      9 samples from 0 s to 9 s, 1 without a reading, 1 gap

      two.settings
      No load was shed.
      Stage 2 was held back by a milder stage, first at 8 s.

      """
    expect run_command("-i 1 event.csv two.settings") == CommandResult { stdout: expected }
  })
}

test "a stage that sheds just as its delay passes, or waits to restore, isn't held back"
    with scenarios {
  with_tool(() => {
    write_file(
      "event.csv",
      lines_of("0,0x5368 1,0x5340 2,0x5340 3,0x5340 4,0x5340 5,0x5380 6,0x5380 7,0x5380 8,0x5380"),
    )
    write_file(
      "slow.settings",
      """
        system load_kw=10000
        stage trip_hz=59.5 restore_hz=59.9 delay_s=1 load_kw=900
        stage trip_hz=59 restore_hz=59.8 delay_s=3 load_kw=900
        """,
    )
    write_file(
      "tie.settings",
      """
        system load_kw=10000
        stage trip_hz=59.5 restore_hz=59.9 delay_s=2 load_kw=900
        stage trip_hz=59 restore_hz=59.8 delay_s=1 load_kw=900
        """,
    )
    expected = """
      9 samples from 0 s to 8 s, 0 without a reading, 0 gaps

      slow.settings
      time (s)  event    stage  frequency (Hz)  connected (kW)
      1.000000  shed         1        58.00000        9100.000
      4.000000  shed         2        58.00000        8200.000
      8.000000  restore      2        60.00000        9100.000
      8.000000  restore      1        60.00000       10000.000
      Load lost: 1800 kW at the peak, 2.750 kWh in all
      Longest outage: 7 s, from 1 s to 8 s

      tie.settings
      time (s)  event    stage  frequency (Hz)  connected (kW)
      2.000000  shed         1        58.00000        9100.000
      2.000000  shed         2        58.00000        8200.000
      6.000000  restore      2        60.00000        9100.000
      7.000000  restore      1        60.00000       10000.000
      Load lost: 1800 kW at the peak, 2.250 kWh in all
      Longest outage: 5 s, from 2 s to 7 s

      settings       sheds  peak (kW)  lost (kWh)  longest outage (s)  stages held back
      slow.settings      2   1800.000       2.750            7.000000                 0
      tie.settings       2   1800.000       2.250            5.000000                 0

      """
    expect run_command("-i 1 event.csv slow.settings tie.settings")
      == CommandResult { stdout: expected }
  })
}

// This doesn't use the model's answers. A stage that's replayed alone waits for no other, and
// trips at the same time with or without its `restore_after_s`.
test "each stage is first shed or held back just when an independent relay would trip" (
  recorder: Recorder,
  plan: SettingsPlan,
  stretches: List<Stretch>,
) with scenarios {
  chosen = model.settings_of(plan, recorder)
  readings = model.readings_of(after_calm(stretches), recorder)
  arguments = "-i {model_text.short(recorder.interval)} recording plan"
  with_tool(() => {
    write_file("recording", model_text.text_recording(readings))
    write_file("plan", model_text.settings_file(chosen))
    together = run_command(arguments)
    expect together.exit_code == 0
    for index, stage in chosen.stages {
      for single in [stage, model.Stage { ..stage, wait: none }] {
        write_file("plan", model_text.settings_file(model.Settings { ..chosen, stages: [single] }))
        alone = run_command(arguments)
        expect first_mention(together.stdout, index + 1) == first_mention(alone.stdout, 1)
      }
    }
  })
}
