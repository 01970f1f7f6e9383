// One candidate's totals over some recordings, which make a row of a comparison.
import ./energy { Energy }
import ./outcome { Outcome }
import ./units { Kilowatts, Seconds }

pub type Totals {
  pub readonly sheds: Int = 0,
  pub readonly peak_shed: Kilowatts = 0,
  pub readonly lost: Energy = Energy {},
  pub readonly longest_outage: Seconds? = none,
  pub readonly ends_with_load_shed: Bool = false,  // In any of the recordings.
  pub readonly held_back: Set<Int> = Set(),        // Each stage's index.
}

pub fn Totals.new() -> Totals { Totals {} }

pub fn Totals.of(outcome: Outcome) -> Totals {
  var totals = Totals()
  totals.add(outcome)
  totals
}

pub fn Totals.add(edit self, outcome: Outcome) {
  @sheds += outcome.events.count(event => event.action is :shed)
  @peak_shed = max(@peak_shed, outcome.peak_shed)
  @lost = @lost.plus(outcome.lost_microjoules)
  if outcome.longest_outage is some(outage) {
    @longest_outage = max(@longest_outage else outage.length(), outage.length())
  }

  if outcome.ends_with_load_shed() { @ends_with_load_shed = true }
  for index, first in outcome.first_held_back {
    if first is not none { @held_back.add(index) }
  }
}
