// What the tests in this folder share. They run the real main on a simulated machine.
import server/scenarios { CommandResult, write_file }
import ../main
import ./inputs { dip, events_index, lines_of, two_stages, usual_settings }

// The machine starts with these files.
pub fn with_tool(scene: fn()) {
  files = [
    ("dip", dip.bytes),
    ("two", two_stages.bytes),
    ("bad", "\nstag".bytes),
    ("empty", "".bytes),
  ]
  scenarios.run(main.main, autostart: false, files: files, scene)
}

pub fn refused(exit_code: u8, message: Str) -> CommandResult {
  CommandResult { exit_code, stderr: "shedder: {message}\n" }
}

pub fn mostly_gaps(name: Str, counts: Str, to_check: Str = "--interval") -> CommandResult {
  refused(1, "{name}: most steps between samples are gaps ({counts}), so check {to_check}")
}

pub fn no_readings(name: Str) -> CommandResult {
  refused(1, "{name}: there are samples, but no readings")
}

// The machine also has a library in the folder `events`, and three candidates for it.
pub fn with_library(scene: fn()) {
  storm = "100,0x5380 101,0x5360 102,0x5350 103,0x5350 104,0x5360 105,0x5380 106,0x5380 107,0x5380"
  fault = "0,0x5380 0.5,0x5360 1,0x5360 1.5,0x5380 2,0x5380 2.5,0x5380"
  with_tool(() => {
    write_file("events/index.txt", events_index)
    write_file("events/storm.csv", lines_of(storm))
    write_file("events/fault.csv", lines_of(fault))
    write_file("slow.settings", usual_settings(12000, [2, 3], [1200, 1200]))
    write_file("middle.settings", usual_settings(12000, [1, 1], [1200, 1200]))
    write_file("fast.settings", usual_settings(12000, [0.5, 0.5], [1200, 1200]))
    scene()
  })
}
