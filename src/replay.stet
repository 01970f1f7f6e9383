// Replays samples through a relay, and lists what it switched.
import ./relay { Relay }
import ./sample { Sample }

// At this sample, the number of shed stages went from `shed_before` to `shed_after`.
pub data Switch { sample: Sample, shed_before: Size, shed_after: Size }

// A recording can be passed in pieces, with the same relay and list for each.
pub fn step_through(edit relay: Relay, samples: [Sample], edit switches: List<Switch>) {
  for sample in samples { step_and_log(edit relay, sample, edit switches) }
}

// The grid is steady nearly all of the time, so this only steps through the disturbances.
pub fn skip_through(edit relay: Relay, samples: [Sample], edit switches: List<Switch>) {
  claim same as step_through

  var at: Size = 0
  while at < samples.size {
    invariant identical(relay, step_through.after(at).relay)
    invariant identical(switches, step_through.after(at).switches)

    spec start = relay
    end = at + relay.skip_steady(samples[at..])

    // Stepping through those samples would only have moved the relay's clock.
    prove every i in at + 1..end + 1 {
      start.is_waiting_until(samples[i - 1].time, step_through.after(i).relay)
        and identical(step_through.after(i).switches, switches)
    }

    if end == samples.size { return }
    step_and_log(edit relay, samples[end], edit switches)
    at = end + 1
  }
}

fn step_and_log(edit relay: Relay, sample: Sample, edit switches: List<Switch>) {
  shed_before = relay.shed_count
  relay.step(sample)
  if relay.shed_count != shed_before {
    switches.push(Switch { sample, shed_before, shed_after: relay.shed_count })
  }
}
