// shedder --interval SECONDS RECORDING SETTINGS
//
// Nothing is printed until the whole recording has been read, so bad input never gives a report.
import cli
import io
import system
import ./outcome { Outcome }
import ./recording { Decoder, Summary }
import ./relay { Relay }
import ./replay { Switch }
import ./report
import ./sample { Sample }
import ./settings { Settings }
import ./units { Interval }

// Replays recorded grid frequency through underfrequency load-shedding stages.
data Options {
  recording: cli.FileOrDash,  // lines such as 12.5,0x5380, or - for standard input
  settings: cli.File,         // the stages to try
  interval: Interval,         // the time between samples, by which missing ones are found
}

Options is cli.Cli {
  recording as "RECORDING", settings as "SETTINGS", interval as "-i --interval SECONDS"
}

type BadInput { message: Text }

fn read_settings(file: cli.File) -> Settings {
  text = io.read_text(file.path())
  settings.parse(text) catch e {
    place = if e.line_number is some(number) { ": line {number}" } else { "" }
    fail BadInput { message: "{file.text()}{place}: {e.message}" }
  }
}

fn read_recording(options: Options, on_block: fn([Sample])) -> Summary {
  name = options.recording.file()?.text() else "standard input"
  var decoder = Decoder(options.interval), line_number = 0
  io.reader_or_stdin(options.recording.path()).each_line(f: line => {
    line_number += 1
    decoder.add_line(line, on_block)
  }) catch recording.Problem(problem) {
    fail BadInput { message: "{name}: line {line_number}: {problem.message}" }
  }

  decoder.finish(on_block) catch problem { fail BadInput { message: "{name}: {problem.message}" } }
}

fn run(options: Options) -> Text {
  chosen = read_settings(options.settings)
  var relay = Relay(chosen.stages, options.interval), switches = List<Switch>()
  summary = read_recording(options, block => replay.skip_through(edit relay, block, edit switches))
  outcome = Outcome.of(chosen, switches, summary.end)
  "{report.recording_line(summary)}\n{report.events_and_totals(outcome)}"
}

fn report_error(exit_code: u8, message: Str) -> u8 {
  io.report(exit_code, "shedder: {system.unquoted_line(message)}")
}

fn main() -> u8 {
  options = cli.read<Options>("shedder") catch e { return cli.report(e) }
  text = run(options) catch failure {
    return match failure {
      BadInput(bad) => report_error(1, bad.message)
      io.Error(e) => report_error(2, e.unquoted())
    }
  }

  io.write_stdout(text) catch e {
    return report_error(3, "the report is incomplete: {e.unquoted()}")
  }

  0
}
