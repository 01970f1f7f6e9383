// How one candidate has done over a library's recordings.
import ./index { Entry }
import ./outcome { Outcome }
import ./totals { Totals }
import ./units { Kilowatts }

pub type Side = too_little | too_much

// In the recording `file`, the peak that was shed was on the wrong side of `bound`.
pub data Miss { file: Text, peak: Kilowatts, side: Side, bound: Kilowatts }

// It keeps none of the events, so a library can have any number of recordings.
pub type Scorecard {
  pub readonly name: Text,
  pub readonly totals: Totals,
  pub readonly misses: List<Miss>,
}

pub fn Scorecard.new(name: Str) -> Scorecard { Scorecard { name, totals: Totals(), misses: [] } }

pub fn Scorecard.add(edit self, entry: Entry, outcome: Outcome) {
  @totals.add(outcome)
  if miss_of(entry, outcome.peak_shed) is some(miss) { @misses.push(miss) }
}

fn miss_of(entry: Entry, peak: Kilowatts) -> Miss? {
  if entry.bounds.least is some(bound) and peak < bound {
    Miss { file: entry.file, peak, side: :too_little, bound }
  } else if entry.bounds.most is some(bound) and peak > bound {
    Miss { file: entry.file, peak, side: :too_much, bound }
  } else {
    none
  }
}
