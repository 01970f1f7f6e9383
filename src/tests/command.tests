// What the tests in this folder share. They run the real main on a simulated machine.
import server/scenarios { CommandResult }
import ../main
import ./inputs { dip, two_stages }

// The machine starts with these files.
pub fn with_tool(scene: fn()) {
  files = [
    ("dip", dip.bytes),
    ("two", two_stages.bytes),
    ("bad", "\nstag".bytes),
    ("empty", "".bytes),
  ]
  scenarios.run(main.main, autostart: false, files: files, scene)
}

pub fn refused(exit_code: u8, message: Str) -> CommandResult {
  CommandResult { exit_code, stderr: "shedder: {message}\n" }
}

pub fn mostly_gaps(name: Str, counts: Str, to_check: Str = "--interval") -> CommandResult {
  refused(1, "{name}: most steps between samples are gaps ({counts}), so check {to_check}")
}

pub fn no_readings(name: Str) -> CommandResult {
  refused(1, "{name}: there are samples, but no readings")
}
