// Reads the settings, a library's index and the recordings, and says where a mistake in one is.
import cli
import io
import ./fields { FileError }
import ./index { Entry }
import ./library_files { Library }
import ./recording { Format, record_size }
import ./settings { Settings }
import ./study { Candidate, Findings, Study }
import ./units { Interval }

pub data BadInput { message: Text }

// No input has been refused, and no file has failed to open or to be read. A run that succeeds has
// to meet this. Its helpers claim this same list, even where they make only some of the calls.
pub spec fn nothing_failed() -> Bool {
  settings.parse never failed
    and index.parse never failed
    and read_index never failed
    and Study.add_line never failed
    and Study.add_records never failed
    and Study.finish never failed
    and Library.new never failed
    and Library.open_index never failed
    and Library.open_recording never failed
    and io.read_text never failed
    and io.reader_or_stdin never failed
    and io.File.read_all never failed
    and io.Reader.each_line never failed
    and io.Reader.fill never failed
}

fn mistake_in(name: Str, error: FileError) -> BadInput {
  place = if error.line_number is some(number) { ": line {number}" } else { "" }
  BadInput { message: "{name}{place}: {error.message}" }
}

fn read_settings(file: cli.File) -> Settings {
  text = io.read_text(file.path())
  settings.parse(text) catch e { fail mistake_in(file.text(), e) }
}

pub fn read_candidates(files: [cli.File]) -> List<Candidate> {
  claim if succeeds { result.size == files.size and nothing_failed() }

  files.map(file => Candidate { name: file.text(), settings: read_settings(file) })
}

pub fn read_index(library: Library) -> List<Entry> {
  claim if succeeds { nothing_failed() }

  file = library.open_index()
  text = file.read_all().into_text() else fail file.error(:not_utf8)
  index.parse(text) catch e { fail mistake_in(file.name, e) }
}

fn read_lines(take input: io.Reader, name: Str, edit study: Study) {
  claim study.has_setup_of(old study)
  claim if succeeds { nothing_failed() }

  var line_number = 0
  input.each_line(f: line => {
    line_number += 1
    study.add_line(line)
  }) catch recording.Problem(problem) {
    fail BadInput { message: "{name}: line {line_number}: {problem.message}" }
  }
}

fn read_records(take input: io.Reader, name: Str, edit study: Study) {
  claim study.has_setup_of(old study)
  claim if succeeds { nothing_failed() }

  {
    while input.fill(record_size) >= record_size {
      size = input.buffered().size / record_size * record_size
      study.add_records(input.buffered()[..size])
      input.skip(size)
    }

    if not input.buffered().is_empty() { fail recording.Problem.cut_short }
  } catch recording.Problem(problem) {
    fail BadInput { message: "{name}: record {study.decoder.seen.samples + 1}: {problem.message}" }
  }
}

// Replays one recording from its start. The names are those to use in a message.
// It's inline so that `read_records` has two callers and stays apart, where its loop is 6% faster.
pub inline fn study_recording(
  take input: io.Reader,
  format: Format,
  interval: Interval,
  candidates: [Candidate],
  name: Str,
  interval_name: Str,
) -> Findings {
  // There's one new study, of just these candidates and this interval, and it gives the result.
  claim before Study.finish(finished) {
    finished.decoder.interval == interval and identical(finished.candidates, candidates)
  }

  claim if succeeds {
    Study.new.calls.size == 1 and any Study.finish returned findings { identical(result, findings) }
  }

  claim if succeeds { result.has_trial_of_each(candidates) and nothing_failed() }

  var study = Study(candidates, interval)
  match format {
    :text => read_lines(input, name, edit study)
    :binary => read_records(input, name, edit study)
  }

  study.finish() catch failure {
    message: Text = match failure {
      recording.Problem(problem) => problem.message
      recording.MostlyGaps(counts) => counts.message(interval_name)
    }

    fail BadInput { message: "{name}: {message}" }
  }
}
