// A run on one recording.
import cli
import io
import ./input_files { nothing_failed, read_candidates, study_recording }
import ./recording { Format }
import ./report
import ./study { Study }
import ./units { Interval }

pub data SingleRun {
  recording: cli.FileOrDash,
  format: Format,
  interval: Interval,
  settings_files: List<cli.File>,
}

pub fn SingleRun.report(self) -> Text {
  // The study is of the interval that was asked for, with a candidate for each file.
  claim before Study.finish(finished) {
    finished.decoder.interval == @interval and finished.candidates.size == @settings_files.size
  }

  // The text is the report of that study.
  claim if succeeds {
    any Study.finish returned findings { result == report.text(findings) }
  }

  claim if succeeds { nothing_failed() }

  candidates = read_candidates(@settings_files)
  name = @recording.file()?.text() else "standard input"
  input = io.reader_or_stdin(@recording.path())
  report.text(study_recording(input, @format, @interval, candidates, name, "--interval"))
}
