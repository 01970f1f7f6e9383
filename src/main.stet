// shedder [--binary] --interval SECONDS RECORDING SETTINGS...
// shedder --library FOLDER SETTINGS...
//
// Nothing is printed until every recording has been read, so bad input never gives a report.
import cli
import io
import system
import ./fields { FileError }
import ./index { Entry }
import ./library_files { Library }
import ./recording { Format, record_size }
import ./report
import ./scorecard { Scorecard }
import ./settings { Settings }
import ./study { Candidate, Findings, Study }
import ./units { Interval }

// Replays recorded grid frequency through underfrequency load-shedding stages.
data Options {
  recording: cli.FileOrDash,  // lines such as 12.5,0x5380, or - for standard input
  settings: Files,  // the stages to try, with a file for each candidate
  interval: Interval?,  // the time between samples, by which missing ones are found
  binary: Bool,  // read 10-byte records: i64 microseconds and a half float, little-endian
  library: Bool,  // RECORDING is a folder, whose index.txt lists the recordings and their intervals
}
  where library or interval is not none, "--interval is needed",
    not library or interval is none, "--interval can't be given with --library",
    not (library and binary), "--binary can't be given with --library",
    not library or recording.file() is not none, "--library needs a folder, and not -"

Options is cli.Cli {
  recording as "RECORDING", settings as "SETTINGS", interval as "-i --interval SECONDS"
}

type Files = List<cli.File> where it.size > 0

type BadInput { message: Text }

fn mistake_in(name: Str, error: FileError) -> BadInput {
  place = if error.line_number is some(number) { ": line {number}" } else { "" }
  BadInput { message: "{name}{place}: {error.message}" }
}

fn read_settings(file: cli.File) -> Settings {
  text = io.read_text(file.path())
  settings.parse(text) catch e { fail mistake_in(file.text(), e) }
}

fn read_candidates(files: [cli.File]) -> List<Candidate> {
  claim if succeeds {
    result.size == files.size and settings.parse never failed and io.read_text never failed
  }

  files.map(file => Candidate { name: file.text(), settings: read_settings(file) })
}

fn read_index(library: Library) -> List<Entry> {
  claim if succeeds {
    index.parse never failed and Library.open_index never failed and io.File.read_all never failed
  }

  file = library.open_index()
  text = file.read_all().into_text() else fail file.error(:not_utf8)
  index.parse(text) catch e { fail mistake_in(file.name, e) }
}

fn read_lines(take input: io.Reader, name: Str, edit study: Study) {
  claim study.has_setup_of(old study)
  claim if succeeds {
    Study.add_line never failed and io.Reader.each_line never failed and io.Reader.fill never failed
  }

  var line_number = 0
  input.each_line(f: line => {
    line_number += 1
    study.add_line(line)
  }) catch recording.Problem(problem) {
    fail BadInput { message: "{name}: line {line_number}: {problem.message}" }
  }
}

fn read_records(take input: io.Reader, name: Str, edit study: Study) {
  claim study.has_setup_of(old study)
  claim if succeeds {
    Study.add_records never failed and io.Reader.fill never failed
  }

  {
    while input.fill(record_size) >= record_size {
      size = input.buffered().size / record_size * record_size
      study.add_records(input.buffered()[..size])
      input.skip(size)
    }

    if not input.buffered().is_empty() { fail recording.Problem.cut_short }
  } catch recording.Problem(problem) {
    fail BadInput { message: "{name}: record {study.decoder.seen.samples + 1}: {problem.message}" }
  }
}

// Replays one recording from its start. The names are those to use in a message.
// It's inline so that `read_records` has two callers and stays apart, where its loop is 6% faster.
inline fn replay(
  take input: io.Reader,
  format: Format,
  interval: Interval,
  candidates: [Candidate],
  name: Str,
  interval_name: Str,
) -> Findings {
  // There's one new study, of just these candidates and this interval, and it gives the result.
  claim before Study.finish(finished) {
    finished.decoder.interval == interval and identical(finished.candidates, candidates)
  }

  claim if succeeds {
    Study.new.calls.size == 1 and any Study.finish returned findings { identical(result, findings) }
  }

  claim if succeeds { result.has_trial_of_each(candidates) }

  claim if succeeds {
    Study.add_line never failed
      and Study.add_records never failed
      and Study.finish never failed
      and io.Reader.each_line never failed
      and io.Reader.fill never failed
  }

  var study = Study(candidates, interval)
  match format {
    :text => read_lines(input, name, edit study)
    :binary => read_records(input, name, edit study)
  }

  study.finish() catch failure {
    message: Text = match failure {
      recording.Problem(problem) => problem.message
      recording.MostlyGaps(counts) => counts.message(interval_name)
    }

    fail BadInput { message: "{name}: {message}" }
  }
}

fn run_alone(options: Options) -> Text {
  // The study is of the interval that was asked for, with a candidate for each file.
  claim before Study.finish(finished) {
    finished.decoder.interval == options.interval
      and finished.candidates.size == options.settings.size
  }

  // The text is the report of that study.
  claim if succeeds {
    any Study.finish returned findings { result == report.text(findings) }
  }

  candidates = read_candidates(options.settings)
  interval = options.interval else panic("Options has an interval unless it's for a library")
  format: Format = if options.binary { :binary } else { :text }
  name = options.recording.file()?.text() else "standard input"
  input = io.reader_or_stdin(options.recording.path())
  report.text(replay(input, format, interval, candidates, name, "--interval"))
}

fn replay_listed(library: Library, entry: Entry, candidates: [Candidate]) -> Findings {
  // It's replayed as the index says.
  claim before replay(_, format, interval, tried, _, _) {
    format == entry.format and interval == entry.interval and identical(tried, candidates)
  }

  claim if succeeds {
    any replay returned findings { identical(result, findings) }
  }

  claim if succeeds { result.has_trial_of_each(candidates) }

  claim if succeeds {
    Study.add_line never failed
      and Study.add_records never failed
      and Study.finish never failed
      and Library.open_recording never failed
      and io.Reader.each_line never failed
      and io.Reader.fill never failed
  }

  file = library.open_recording(system.decode_file_name(entry.file))
  name = file.name
  replay(file.into_reader(), entry.format, entry.interval, candidates, name, "interval_s")
}

fn run_library(options: Options) -> Text {
  // Every recording is replayed through the same candidates.
  claim before replay_listed(_, _, tried) {
    last read_candidates returned candidates_read and identical(tried, candidates_read)
  }

  // A part is written from its own recording's findings, and those are what the scorecards get.
  claim before report.library_part(file, printed) {
    last replay_listed(_, listed, _) returned findings
      and file == listed.file
      and identical(printed, findings)
  }

  claim before scorecard.score_recording(_, entry, scored) {
    last replay_listed(_, listed, _) returned findings
      and entry == listed
      and identical(scored, findings)
  }

  // The totals have a scorecard for each settings file, which has had every recording in the index.
  claim before report.library_totals(count, scorecards) {
    scorecards.size == options.settings.size
      and last read_index returned listed
      and count == listed.size
      and every card in scorecards { card.entries == listed }
  }

  // No report is given if the index or any recording is refused, or can't be read.
  claim if succeeds {
    settings.parse never failed
      and index.parse never failed
      and Study.add_line never failed
      and Study.add_records never failed
      and Study.finish never failed
      and io.read_text never failed
      and Library.new never failed
      and read_index never failed
      and Library.open_index never failed
      and io.File.read_all never failed
      and Library.open_recording never failed
      and io.Reader.each_line never failed
      and io.Reader.fill never failed
  }

  candidates = read_candidates(options.settings)
  folder = options.recording.path() else panic("Options has a folder if it's for a library")
  library = Library(folder)
  entries = read_index(library)
  var text = "", cards = candidates.map(candidate => Scorecard(candidate.name))
  for at, entry in entries {
    invariant cards.size == candidates.size and every i, card in cards {
      card.name == candidates[i].name and card.entries == entries[..at]
    }

    findings = replay_listed(library, entry, candidates)
    text.add(report.library_part(entry.file, findings))
    scorecard.score_recording(edit cards, entry, findings)
  }

  text.add(report.library_totals(entries.size, cards))
  text
}

fn run(options: Options) -> Text {
  // The text is the kind of report that was asked for, and nothing is printed on the way.
  claim never uses Console
  claim if succeeds {
    if options.library {
      any run_library(given) returned text { identical(given, options) and result == text }
    } else {
      any run_alone(given) returned text { identical(given, options) and result == text }
    }
  }

  // Nothing that was refused, or couldn't be read, is passed over.
  claim if succeeds {
    settings.parse never failed
      and Study.add_line never failed
      and Study.add_records never failed
      and io.Reader.each_line never failed
      and io.Reader.fill never failed
  }

  if options.library { run_library(options) } else { run_alone(options) }
}

fn report_error(exit_code: u8, message: Str) -> u8 {
  io.report(exit_code, "shedder: {system.unquoted_line(message)}")
}

pub fn main() -> u8 {
  // Only a finished report is written, and a failure never exits with 0.
  claim before io.write_stdout(bytes) {
    any run returned text { bytes == text.bytes }
  }

  claim if run failed _ { result != 0 }
  claim if io.write_stdout failed _ { result != 0 }

  options = cli.read<Options>("shedder") catch e { return cli.report(e) }
  text = run(options) catch failure {
    return match failure {
      BadInput(bad) => report_error(1, bad.message)
      io.Error(e) => report_error(2, e.unquoted())
    }
  }

  io.write_stdout(text) catch e {
    return report_error(3, "the report is incomplete: {e.unquoted()}")
  }

  0
}
