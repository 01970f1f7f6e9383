// One candidate's totals over some recordings, which make a row of a comparison.
import ./energy { Energy }
import ./outcome { Outcome }
import ./units { Kilowatts, Seconds }

// `outcomes` is all that have been added, and only proofs keep it.
pub type Totals {
  pub readonly sheds: Int = 0,
  pub readonly peak_shed: Kilowatts = 0,
  pub readonly lost: Energy = Energy {},
  pub readonly longest_outage: Seconds? = none,
  pub readonly ends_with_load_shed: Bool = false,  // In any of the recordings.
  pub readonly held_back: Set<Int> = Set(),        // Each stage's index.
  pub readonly outcomes: ProofOnly<List<Outcome>> = proof_only([]),
}
  claim @sheds == @outcomes.sum(outcome => outcome.events.count(event => event.action is :shed))
  claim is_largest_peak(@peak_shed, @outcomes)
  claim @lost.in_microjoules() == @outcomes.sum(outcome => outcome.lost_microjoules)
  claim is_longest_outage(@longest_outage, @outcomes)
  claim @ends_with_load_shed == any outcome in @outcomes { outcome.ends_with_load_shed() }
  claim every index: Int {
    @held_back.has(index) == any outcome in @outcomes { was_held_back(index, outcome) }
  }

spec fn is_largest_peak(peak: Kilowatts, outcomes: [Outcome]) -> Bool {
  (every outcome in outcomes { outcome.peak_shed <= peak })
    and (peak == 0 or any outcome in outcomes { outcome.peak_shed == peak })
}

spec fn is_longest_outage(longest: Seconds?, outcomes: [Outcome]) -> Bool {
  length = longest else return every outcome in outcomes { outcome.longest_outage is none }
  (every outcome in outcomes {
    if outcome.longest_outage is some(outage) { outage.end - outage.start <= length }
  })
    and any outcome in outcomes {
      outcome.longest_outage is some(outage) and outage.end - outage.start == length
    }
}

spec fn was_held_back(index: Int, outcome: Outcome) -> Bool {
  0 <= index < outcome.first_held_back.size and outcome.first_held_back[index] is not none
}

pub fn Totals.new() -> Totals {
  claim result.outcomes.size == 0

  Totals {}
}

pub fn Totals.of(outcome: Outcome) -> Totals {
  claim identical(result.outcomes, [outcome])

  var totals = Totals()
  totals.add(outcome)
  totals
}

pub fn Totals.add(edit self, outcome: Outcome) {
  claim identical(@outcomes, old @outcomes + [outcome])

  @sheds += outcome.events.count(event => event.action is :shed)
  @peak_shed = max(@peak_shed, outcome.peak_shed)
  @lost = @lost.plus(outcome.lost_microjoules)
  if outcome.longest_outage is some(outage) {
    @longest_outage = max(@longest_outage else outage.length(), outage.length())
  }

  if outcome.ends_with_load_shed() { @ends_with_load_shed = true }
  for index, first in outcome.first_held_back {
    invariant every stage: Int {
      @held_back.has(stage)
        == ((old @held_back).has(stage) or (stage < index and was_held_back(stage, outcome)))
    }

    if first is not none { @held_back.add(index) }
  }

  @outcomes = proof_only(@outcomes + [outcome])
}
