// shedder [--binary] --interval SECONDS RECORDING SETTINGS...
// shedder --library FOLDER SETTINGS...
//
// Nothing is printed until every recording has been read, so bad input never gives a report.
import cli
import io
import system
import ./index { Entry }
import ./input_files { BadInput, nothing_failed, read_candidates, read_index, study_recording }
import ./library_files { Library }
import ./recording { Format }
import ./report
import ./scorecard { Scorecard }
import ./study { Candidate, Findings, Study }
import ./units { Interval }

// Replays recorded grid frequency through underfrequency load-shedding stages.
data Options {
  recording: cli.FileOrDash,  // lines such as 12.5,0x5380, or - for standard input
  settings: Files,  // the stages to try, with a file for each candidate
  interval: Interval?,  // the time between samples, by which missing ones are found
  binary: Bool,  // read 10-byte records: i64 microseconds and a half float, little-endian
  library: Bool,  // RECORDING is a folder, whose index.txt lists the recordings and their intervals
}
  where library or interval is not none, "--interval is needed",
    not library or interval is none, "--interval can't be given with --library",
    not (library and binary), "--binary can't be given with --library",
    not library or recording.file() is not none, "--library needs a folder, and not -"

Options is cli.Cli {
  recording as "RECORDING", settings as "SETTINGS", interval as "-i --interval SECONDS"
}

type Files = List<cli.File> where it.size > 0

fn run_alone(options: Options) -> Text {
  // The study is of the interval that was asked for, with a candidate for each file.
  claim before Study.finish(finished) {
    finished.decoder.interval == options.interval
      and finished.candidates.size == options.settings.size
  }

  // The text is the report of that study.
  claim if succeeds {
    any Study.finish returned findings { result == report.text(findings) }
  }

  claim if succeeds { nothing_failed() }

  candidates = read_candidates(options.settings)
  interval = options.interval else panic("Options has an interval unless it's for a library")
  format: Format = if options.binary { :binary } else { :text }
  name = options.recording.file()?.text() else "standard input"
  input = io.reader_or_stdin(options.recording.path())
  report.text(study_recording(input, format, interval, candidates, name, "--interval"))
}

fn study_listed(library: Library, entry: Entry, candidates: [Candidate]) -> Findings {
  // It's replayed as the index says.
  claim before study_recording(_, format, interval, tried, _, _) {
    format == entry.format and interval == entry.interval and identical(tried, candidates)
  }

  claim if succeeds {
    any study_recording returned findings { identical(result, findings) }
  }

  claim if succeeds { result.has_trial_of_each(candidates) and nothing_failed() }

  file = library.open_recording(system.decode_file_name(entry.file))
  name = file.name
  study_recording(file.into_reader(), entry.format, entry.interval, candidates, name, "interval_s")
}

fn run_library(options: Options) -> Text {
  // Every recording is replayed through the same candidates.
  claim before study_listed(_, _, tried) {
    last read_candidates returned candidates_read and identical(tried, candidates_read)
  }

  // A part is written from its own recording's findings, and those are what the scorecards get.
  claim before report.library_part(file, printed) {
    last study_listed(_, listed, _) returned findings
      and file == listed.file
      and identical(printed, findings)
  }

  claim before scorecard.score_recording(_, entry, scored) {
    last study_listed(_, listed, _) returned findings
      and entry == listed
      and identical(scored, findings)
  }

  // The totals have a scorecard for each settings file, which has had every recording in the index.
  claim before report.library_totals(count, scorecards) {
    scorecards.size == options.settings.size
      and last read_index returned listed
      and count == listed.size
      and every card in scorecards { card.entries == listed }
  }

  // No report is given if the index or any recording is refused, or can't be read.
  claim if succeeds { nothing_failed() }

  candidates = read_candidates(options.settings)
  folder = options.recording.path() else panic("Options has a folder if it's for a library")
  library = Library(folder)
  entries = read_index(library)
  var text = "", cards = candidates.map(candidate => Scorecard(candidate.name))
  for at, entry in entries {
    invariant cards.size == candidates.size and every i, card in cards {
      card.name == candidates[i].name and card.entries == entries[..at]
    }

    findings = study_listed(library, entry, candidates)
    text.add(report.library_part(entry.file, findings))
    scorecard.score_recording(edit cards, entry, findings)
  }

  text.add(report.library_totals(entries.size, cards))
  text
}

fn run(options: Options) -> Text {
  // The text is the kind of report that was asked for, and nothing is printed on the way.
  claim never uses Console
  claim if succeeds {
    if options.library {
      any run_library(given) returned text { identical(given, options) and result == text }
    } else {
      any run_alone(given) returned text { identical(given, options) and result == text }
    }
  }

  // Nothing that was refused, or couldn't be read, is passed over.
  claim if succeeds { nothing_failed() }

  if options.library { run_library(options) } else { run_alone(options) }
}

fn report_error(exit_code: u8, message: Str) -> u8 {
  io.report(exit_code, "shedder: {system.unquoted_line(message)}")
}

pub fn main() -> u8 {
  // Only a finished report is written, and a failure never exits with 0.
  claim before io.write_stdout(bytes) {
    any run returned text { bytes == text.bytes }
  }

  claim if run failed _ { result != 0 }
  claim if io.write_stdout failed _ { result != 0 }

  options = cli.read<Options>("shedder") catch e { return cli.report(e) }
  text = run(options) catch failure {
    return match failure {
      BadInput(bad) => report_error(1, bad.message)
      io.Error(e) => report_error(2, e.unquoted())
    }
  }

  io.write_stdout(text) catch e {
    return report_error(3, "the report is incomplete: {e.unquoted()}")
  }

  0
}
