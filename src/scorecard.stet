// How one candidate has done over a library's recordings.
import ./outcome { Outcome }
import ./totals { Totals }

// It keeps none of the events, so a library can have any number of recordings.
pub type Scorecard { pub readonly name: Text, pub readonly totals: Totals }

pub fn Scorecard.new(name: Str) -> Scorecard { Scorecard { name, totals: Totals() } }

pub fn Scorecard.add(edit self, outcome: Outcome) { @totals.add(outcome) }
