// How one candidate has done over a library's recordings.
import ./index { Entry }
import ./outcome { Outcome }
import ./study { Findings }
import ./totals { Totals }
import ./units { Kilowatts }

pub type Side = too_little | too_much

// In the recording `file`, the peak that was shed was on the wrong side of `bound`.
pub data Miss { file: Text, peak: Kilowatts, side: Side, bound: Kilowatts }

// It keeps none of the events, so a library can have any number of recordings. `entries` is
// the recordings so far, and only proofs keep it.
pub type Scorecard {
  pub readonly name: Text,
  pub readonly totals: Totals,
  pub readonly misses: List<Miss>,
  pub readonly ended_waiting: List<Text>,  // The recordings that end with a stage waiting to trip.
  pub readonly entries: ProofOnly<List<Entry>>,
}
  claim lists_misses(@misses, @entries, @totals.outcomes)
  claim lists_ended_waiting(@ended_waiting, @entries, @totals.outcomes)

// There's one miss for each recording whose peak is outside its bounds, in order, and no other.
spec fn lists_misses(misses: [Miss], entries: [Entry], outcomes: [Outcome]) -> Bool {
  decreases entries.size
  claim if result { entries.size == outcomes.size }

  entry = entries.last() else return misses.size == 0 and outcomes.size == 0
  if outcomes.size == 0 { return false }
  peak = outcomes[outcomes.size - 1].peak_shed
  (earlier_entries, earlier_outcomes) = (entries[..entries.size - 1], outcomes[..outcomes.size - 1])
  if is_within(peak, entry) {
    return lists_misses(misses, earlier_entries, earlier_outcomes)
  }

  miss = misses.last() else return false
  is_true_of(miss, entry, peak)
    and lists_misses(misses[..misses.size - 1], earlier_entries, earlier_outcomes)
}

spec fn is_within(peak: Kilowatts, entry: Entry) -> Bool {
  (entry.bounds.least else peak) <= peak <= (entry.bounds.most else peak)
}

// Nobody is told to shed more where they shed too much, or the other way around.
spec fn is_true_of(miss: Miss, entry: Entry, peak: Kilowatts) -> Bool {
  miss.file == entry.file and miss.peak == peak and match miss.side {
    :too_little => entry.bounds.least == miss.bound and peak < miss.bound
    :too_much => entry.bounds.most == miss.bound and peak > miss.bound
  }
}

// The files are those of the recordings that end with a stage waiting to trip, in order.
spec fn lists_ended_waiting(files: [Text], entries: [Entry], outcomes: [Outcome]) -> Bool {
  decreases entries.size

  entry = entries.last() else return files.size == 0
  outcome = outcomes.last() else return false
  (earlier_entries, earlier_outcomes) = (entries[..entries.size - 1], outcomes[..outcomes.size - 1])
  if every since in outcome.waiting_since { since is none } {
    return lists_ended_waiting(files, earlier_entries, earlier_outcomes)
  }

  files.last() is some(file)
    and file == entry.file
    and lists_ended_waiting(files[..files.size - 1], earlier_entries, earlier_outcomes)
}

pub fn Scorecard.new(name: Str) -> Scorecard {
  claim result.name == name and result.entries.size == 0

  Scorecard { name, totals: Totals(), misses: [], ended_waiting: [], entries: proof_only([]) }
}

fn Scorecard.add(edit self, entry: Entry, outcome: Outcome) {
  claim @name == old @name and @entries == old @entries + [entry]
  claim identical(@totals.outcomes, old @totals.outcomes + [outcome])

  @totals.add(outcome)
  if miss_of(entry, outcome.peak_shed) is some(miss) { @misses.push(miss) }
  if outcome.ends_waiting_to_trip() { @ended_waiting.push(entry.file) }
  @entries = proof_only(@entries + [entry])
}

// Adds each of one recording's trials to its own candidate's card.
pub fn score_recording(edit cards: List<Scorecard>, entry: Entry, findings: Findings) {
  proved require findings.trials.size == cards.size
  proved require every i, card in cards { card.name == findings.trials[i].name }
  claim cards.size == old cards.size
  claim every i, card in cards {
    card.name == (old cards)[i].name
      and card.entries == (old cards)[i].entries + [entry]
      and identical(
        card.totals.outcomes,
        (old cards)[i].totals.outcomes + [findings.trials[i].outcome],
      )
  }

  for i, edit card in cards { card.add(entry, findings.trials[i].outcome) }
}

fn miss_of(entry: Entry, peak: Kilowatts) -> Miss? {
  if entry.bounds.least is some(bound) and peak < bound {
    Miss { file: entry.file, peak, side: :too_little, bound }
  } else if entry.bounds.most is some(bound) and peak > bound {
    Miss { file: entry.file, peak, side: :too_much, bound }
  } else {
    none
  }
}
