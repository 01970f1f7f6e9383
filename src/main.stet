// shedder [--binary] --interval SECONDS RECORDING SETTINGS...
// shedder --library FOLDER SETTINGS...
//
// Nothing is printed until every recording has been read, so bad input never gives a report.
import cli
import io
import system
import ./input_files { BadInput, nothing_failed }
import ./library_run { LibraryRun }
import ./single_run { SingleRun }
import ./units { Interval }

// Replays recorded grid frequency through underfrequency load-shedding stages.
data Options {
  source: cli.FileOrDash,  // lines such as 12.5,0x5380, or - for standard input
  settings: Files,  // the stages to try, with a file for each candidate
  interval: Interval?,  // the time between samples, by which missing ones are found
  binary: Bool,  // read 10-byte records: i64 microseconds and a half float, little-endian
  library: Bool,  // RECORDING is a folder, whose index.txt lists the recordings and their intervals
}

Options is cli.Cli {
  source as "RECORDING", settings as "SETTINGS", interval as "-i --interval SECONDS"
}

type Files = List<cli.File> where it.size > 0

type Run = single(SingleRun) | library(LibraryRun)

// Fails if the options don't go together.
fn run_of(options: Options) -> Run {
  // It's the kind of run that was asked for, with just what was given.
  claim if succeeds {
    match result {
      :single(run) => not options.library
        and identical(run.recording, options.source)
        and (run.format is :binary) == options.binary
        and run.interval == options.interval
        and identical(run.settings_files, options.settings)
      :library(run) => options.library
        and identical(some(run.folder), options.source.file())
        and identical(run.settings_files, options.settings)
    }
  }

  if options.library {
    if options.interval is not none { fail misuse("--interval can't be given with --library") }
    if options.binary { fail misuse("--binary can't be given with --library") }
    folder = options.source.file() else fail misuse("--library needs a folder, and not -")
    return :library(LibraryRun { folder, settings_files: options.settings })
  }

  :single(SingleRun {
    recording: options.source,
    format: if options.binary { :binary } else { :text },
    interval: options.interval else fail misuse("--interval is needed"),
    settings_files: options.settings,
  })
}

fn misuse(message: LogLine) -> cli.Error { cli.invalid("shedder", message) }

fn Run.report(self) -> Text {
  // The text is this run's own report, and nothing is printed on the way.
  claim never uses Console
  claim if succeeds {
    match self {
      :single(run) => any SingleRun.report(given) returned text {
        identical(given, run) and result == text
      }
      :library(run) => any LibraryRun.report(given) returned text {
        identical(given, run) and result == text
      }
    }
  }

  claim if succeeds { nothing_failed() }

  match self {
    :single(run) => run.report()
    :library(run) => run.report()
  }
}

fn report_error(exit_code: u8, message: Str) -> u8 {
  io.report(exit_code, "shedder: {system.unquoted_line(message)}")
}

pub fn main() -> u8 {
  claim before Run.report(started) {
    any run_of returned asked { identical(started, asked) }
  }

  // Only a finished report is written, and a failure never exits with 0.
  claim before io.write_stdout(bytes) {
    any Run.report returned text { bytes == text.bytes }
  }

  claim if Run.report failed _ { result != 0 }
  claim if io.write_stdout failed _ { result != 0 }

  run = run_of(cli.read<Options>("shedder")) catch e { return cli.report(e) }
  text = run.report() catch failure {
    return match failure {
      BadInput(bad) => report_error(1, bad.message)
      io.Error(e) => report_error(2, e.unquoted())
    }
  }

  io.write_stdout(text) catch e {
    return report_error(3, "the report is incomplete: {e.unquoted()}")
  }

  0
}
