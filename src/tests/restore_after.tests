// A stage's `restore_after_s` puts off its restore, and never cuts its delay short.
import server/scenarios { CommandResult, run_command, write_file }
import ./command { refused, with_tool }
import ./inputs { dip_report, lines_of, one_stage, two_stages }

test "waits that run side by side bring the stages back one at a time" with scenarios {
  with_tool(() => {
    write_file(
      "event.csv",
      lines_of(
        "0,0x5380 0.5,0x5340 1,0x5340 1.5,0x5340 2,0x5380 2.5,0x5380 3,0x5380 "
          + "3.5,0x5380 4,0x5380 4.5,0x5380 5,0x5380 5.5,0x5380 6,0x5380 6.5,0x5380 "
          + "7,0x5380 7.5,0x5380 8,0x5380 8.5,0x5380"
      ),
    )
    write_file(
      "plain.settings",
      """
        system load_kw=12000
        stage trip_hz=59.3 restore_hz=59.8 delay_s=0.5 load_kw=1200
        stage trip_hz=58.9 restore_hz=59.8 delay_s=0.5 load_kw=1200
        stage trip_hz=58.5 restore_hz=59.8 delay_s=0.5 load_kw=1800
        """,
    )
    write_file(
      "staggered.settings",
      """
        system load_kw=12000
        stage trip_hz=59.3 restore_hz=59.8 delay_s=0.5 load_kw=1200 restore_after_s=6
        stage trip_hz=58.9 restore_hz=59.8 delay_s=0.5 load_kw=1200 restore_after_s=4
        stage trip_hz=58.5 restore_hz=59.8 delay_s=0.5 load_kw=1800 restore_after_s=2
        """,
    )
    expected = """
      18 samples from 0 s to 8.5 s, 0 without a reading, 0 gaps

      plain.settings
      time (s)  event    stage  frequency (Hz)  connected (kW)
      1.000000  shed         1        58.00000       10800.000
      1.000000  shed         2        58.00000        9600.000
      1.000000  shed         3        58.00000        7800.000
      2.500000  restore      3        60.00000        9600.000
      2.500000  restore      2        60.00000       10800.000
      2.500000  restore      1        60.00000       12000.000
      Load lost: 4200 kW at the peak, 1.750 kWh in all
      Longest outage: 1.5 s, from 1 s to 2.5 s

      staggered.settings
      time (s)  event    stage  frequency (Hz)  connected (kW)
      1.000000  shed         1        58.00000       10800.000
      1.000000  shed         2        58.00000        9600.000
      1.000000  shed         3        58.00000        7800.000
      4.000000  restore      3        60.00000        9600.000
      6.000000  restore      2        60.00000       10800.000
      8.000000  restore      1        60.00000       12000.000
      Load lost: 4200 kW at the peak, 5.500 kWh in all
      Longest outage: 7 s, from 1 s to 8 s

      settings            sheds  peak (kW)  lost (kWh)  longest outage (s)  stages held back
      plain.settings          3   4200.000       1.750            1.500000                 0
      staggered.settings      3   4200.000       5.500            7.000000                 0

      """
    expect run_command("-i 0.5 event.csv plain.settings staggered.settings")
      == CommandResult { stdout: expected }
  })
}

test "a dip, a NaN or a gap starts restore_after_s over" with scenarios {
  with_tool(() => {
    write_file(
      "event.csv",
      lines_of(
        "0,0x5340 1,0x5340 2,0x5380 3,0x5380 4,0x5380 5,0x5370 6,0x5380 "
          + "7,0x5380 8,0x5380 9,0x7e00 10,0x5380 11,0x5380 12,0x5380 14,0x5380 "
          + "15,0x5380 16,0x5380 17,0x5380 18,0x5380"
      ),
    )
    write_file("a.settings", "{one_stage} restore_after_s=3")
    expected = """
      18 samples from 0 s to 18 s, 1 without a reading, 1 gap

      a.settings
       time (s)  event    stage  frequency (Hz)  connected (kW)
       1.000000  shed         1        58.00000         640.000
      17.000000  restore      1        60.00000        1000.000
      Load lost: 360 kW at the peak, 1.600 kWh in all
      Longest outage: 16 s, from 1 s to 17 s

      """
    expect run_command("-i 1 event.csv a.settings") == CommandResult { stdout: expected }
  })
}

test "a stage without restore_after_s waits for its turn behind one that has it" with scenarios {
  with_tool(() => {
    write_file(
      "event.csv",
      lines_of("0,0x5340 1,0x5340 2,0x5380 3,0x5380 4,0x5380 5,0x5380 6,0x5380 7,0x5380"),
    )
    write_file(
      "a.settings",
      """
        system load_kw=1000
        stage trip_hz=59.3 restore_hz=59.8 delay_s=1 load_kw=360
        stage trip_hz=58.9 restore_hz=59.8 delay_s=1 load_kw=180 restore_after_s=3.000001
        """,
    )
    expected = """
      8 samples from 0 s to 7 s, 0 without a reading, 0 gaps

      a.settings
      time (s)  event    stage  frequency (Hz)  connected (kW)
      1.000000  shed         1        58.00000         640.000
      1.000000  shed         2        58.00000         460.000
      6.000000  restore      2        60.00000         640.000
      6.000000  restore      1        60.00000        1000.000
      Load lost: 540 kW at the peak, 0.750 kWh in all
      Longest outage: 5 s, from 1 s to 6 s

      """
    expect run_command("-i 1 event.csv a.settings") == CommandResult { stdout: expected }
  })
}

test "tripping and being held back go by delay_s, whatever the wait to restore" with scenarios {
  with_tool(() => {
    write_file(
      "event.csv",
      lines_of(
        "0,0x5340 1,0x5340 2,0x5340 3,0x5380 4,0x5380 5,0x5380 6,0x5380 "
          + "7,0x5380 8,0x5360 9,0x5360 10,0x5360 11,0x5380 12,0x5380"
      ),
    )
    write_file(
      "a.settings",
      """
        system load_kw=1000
        stage trip_hz=59.3 restore_hz=59.8 delay_s=2 load_kw=360 restore_after_s=4
        stage trip_hz=58.9 restore_hz=59.8 delay_s=1 load_kw=180 restore_after_s=1
        """,
    )
    expected = """
      13 samples from 0 s to 12 s, 0 without a reading, 0 gaps

      a.settings
       time (s)  event    stage  frequency (Hz)  connected (kW)
       2.000000  shed         1        58.00000         640.000
       2.000000  shed         2        58.00000         460.000
       4.000000  restore      2        60.00000         640.000
       7.000000  restore      1        60.00000        1000.000
      10.000000  shed         1        59.00000         640.000
      Load lost: 540 kW at the peak, 0.800 kWh in all
      Longest outage: 5 s, from 2 s to 7 s, but load is still shed at the end
      Stage 2 was held back by a milder stage, first at 1 s.

      """
    expect run_command("-i 1 event.csv a.settings") == CommandResult { stdout: expected }
  })
}

test "restore_after_s can't bring a stage back before its full delay" with scenarios {
  wait = each("0", "0.999999", "1")
  with_tool(() => {
    write_file("two", two_stages.replace("stage ", "stage restore_after_s={wait} "))
    expect run_command("-i 1 dip two") == CommandResult { stdout: dip_report }
  })
}

test "a restore_after_s that's shorter than delay_s is accepted, and the stage waits for delay_s"
    with scenarios {
  with_tool(() => {
    write_file(
      "event.csv",
      lines_of("0,0x5340 1,0x5340 2,0x5340 3,0x5340 4,0x5380 5,0x5380 6,0x5380 7,0x5380 8,0x5380"),
    )
    write_file("a.settings", one_stage.replace("delay_s=1", "delay_s=3 restore_after_s=1"))
    expected = """
      9 samples from 0 s to 8 s, 0 without a reading, 0 gaps

      a.settings
      time (s)  event    stage  frequency (Hz)  connected (kW)
      3.000000  shed         1        58.00000         640.000
      7.000000  restore      1        60.00000        1000.000
      Load lost: 360 kW at the peak, 0.400 kWh in all
      Longest outage: 4 s, from 3 s to 7 s

      """
    expect run_command("-i 1 event.csv a.settings") == CommandResult { stdout: expected }
  })
}

test "in a library, a stage whose restore_after_s outlasts the recording counts as still shed"
    with scenarios {
  with_tool(() => {
    write_file(
      "events/index.txt",
      """
        recording file=short.csv interval_s=1 min_kw=360
        recording file=long.csv interval_s=60 max_kw=0
        """,
    )
    write_file(
      "events/short.csv",
      lines_of("0,0x5340 1,0x5340 2,0x5380 3,0x5380 4,0x5380 5,0x5380"),
    )
    write_file(
      "events/long.csv",
      lines_of("0,0x5340 60,0x5340 120,0x5380 180,0x5380 240,0x5380 300,0x5380"),
    )
    write_file("a.settings", "{one_stage} restore_after_s=120")
    expected = """
      Recording short.csv
      6 samples from 0 s to 5 s, 0 without a reading, 0 gaps

      a.settings
      time (s)  event  stage  frequency (Hz)  connected (kW)
      1.000000  shed       1        58.00000         640.000
      Load lost: 360 kW at the peak, 0.400 kWh in all
      Longest outage: 4 s, from 1 s to the end of the recording

      Recording long.csv
      6 samples from 0 s to 300 s, 0 without a reading, 0 gaps

      a.settings
        time (s)  event    stage  frequency (Hz)  connected (kW)
       60.000000  shed         1        58.00000         640.000
      240.000000  restore      1        60.00000        1000.000
      Load lost: 360 kW at the peak, 18.000 kWh in all
      Longest outage: 180 s, from 60 s to 240 s

      Totals for 2 recordings
      settings    sheds  peak (kW)  lost (kWh)   longest outage (s)  stages held back  misses
      a.settings      2    360.000      18.400  at least 180.000000                 0       1
      a.settings shed too much in long.csv: 360 kW at the peak, against at most 0 kW.

      """
    expect run_command("--library events a.settings") == CommandResult { stdout: expected }
  })
}

test "a malformed or repeated restore_after_s is refused by its file, line and name"
    with scenarios {
  with_tool(() => {
    write_file("event.csv", lines_of("0,0x5380 1,0x5380"))
    write_file("a.settings", "{one_stage} restore_after_s=5min\n")
    expect run_command("-i 1 event.csv a.settings") == refused(
      1,
      "a.settings: line 2: restore_after_s must be a number from 0 to 1e12, with at most 6 decimals",
    )
    write_file("a.settings", "{one_stage} restore_after_s=60 restore_after_s=60\n")
    expect run_command("-i 1 event.csv a.settings")
      == refused(1, "a.settings: line 2: restore_after_s is given more than once")
  })
}

test "restore_after_s doesn't stand in for delay_s" with scenarios {
  with_tool(() => {
    write_file("event.csv", "0,0x5380\n")
    write_file("a.settings", one_stage.replace(" delay_s=1", "") + " restore_after_s=3\n")
    expect run_command("-i 1 event.csv a.settings")
      == refused(1, "a.settings: line 2: delay_s is missing")
  })
}
