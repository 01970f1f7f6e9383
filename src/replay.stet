// Replays samples through a relay, and lists what it switched.
import ./relay { Relay }
import ./sample { Sample }

// At this sample, the number of shed stages went from `shed_before` to `shed_after`.
pub data Switch { sample: Sample, shed_before: Size, shed_after: Size }

// A recording can be passed in pieces, with the same relay and list for each.
pub fn step_through(edit relay: Relay, samples: [Sample], edit switches: List<Switch>) {
  for sample in samples { step_and_log(edit relay, sample, edit switches) }
}

fn step_and_log(edit relay: Relay, sample: Sample, edit switches: List<Switch>) {
  shed_before = relay.shed_count
  relay.step(sample)
  if relay.shed_count != shed_before {
    switches.push(Switch { sample, shed_before, shed_after: relay.shed_count })
  }
}
