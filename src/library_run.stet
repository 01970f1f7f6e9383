// A run on each recording that a library's index lists.
import cli
import system
import ./index { Entry }
import ./input_files { nothing_failed, read_candidates, read_index, study_recording }
import ./library_files { Library }
import ./report
import ./scorecard { Scorecard }
import ./study { Candidate, Findings }

pub data LibraryRun { folder: cli.File, settings_files: List<cli.File> }

pub fn LibraryRun.report(self) -> Text {
  // Every recording is replayed through the same candidates.
  claim before study_listed(_, _, tried) {
    last read_candidates returned candidates_read and identical(tried, candidates_read)
  }

  // A part is written from its own recording's findings, and those are what the scorecards get.
  claim before report.library_part(file, printed) {
    last study_listed(_, listed, _) returned findings
      and file == listed.file
      and identical(printed, findings)
  }

  claim before scorecard.score_recording(_, entry, scored) {
    last study_listed(_, listed, _) returned findings
      and entry == listed
      and identical(scored, findings)
  }

  // The totals have a scorecard for each settings file, which has had every recording in the index.
  claim before report.library_totals(count, scorecards) {
    scorecards.size == @settings_files.size
      and last read_index returned listed
      and count == listed.size
      and every card in scorecards { card.entries == listed }
  }

  // No report is given if the index or any recording is refused, or can't be read.
  claim if succeeds { nothing_failed() }

  candidates = read_candidates(@settings_files)
  library = Library(@folder.path())
  entries = read_index(library)
  var text = "", cards = candidates.map(candidate => Scorecard(candidate.name))
  for at, entry in entries {
    invariant cards.size == candidates.size and every i, card in cards {
      card.name == candidates[i].name and card.entries == entries[..at]
    }

    findings = study_listed(library, entry, candidates)
    text.add(report.library_part(entry.file, findings))
    scorecard.score_recording(edit cards, entry, findings)
  }

  text.add(report.library_totals(entries.size, cards))
  text
}

fn study_listed(library: Library, entry: Entry, candidates: [Candidate]) -> Findings {
  // It's replayed as the index says.
  claim before study_recording(_, format, interval, tried, _, _) {
    format == entry.format and interval == entry.interval and identical(tried, candidates)
  }

  claim if succeeds {
    any study_recording returned findings { identical(result, findings) }
  }

  claim if succeeds { result.has_trial_of_each(candidates) and nothing_failed() }

  file = library.open_recording(system.decode_file_name(entry.file))
  name = file.name
  study_recording(file.into_reader(), entry.format, entry.interval, candidates, name, "interval_s")
}
