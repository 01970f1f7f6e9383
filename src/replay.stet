// Replays samples through a relay, and lists what it switched.
part proofs/replay_log

import ./relay { Relay, has_seen, is_step, step_is_right, timers_show_waiting }
import ./rules { are_waiting_since, is_in_time_order, is_right_move, stayed_below }
import ./sample { Sample }
import ./settings { Stage }
import ./units { Interval, Time }

// At this sample, the number of shed stages went from `shed_before` to `shed_after`.
pub data Switch { sample: Sample, shed_before: Size, shed_after: Size }

pub spec fn shed_count_after(switches: [Switch]) -> Int {
  if switches.size == 0 { 0 } else { switches[switches.size - 1].shed_after }
}

// Each switch starts where the one before left off.
pub spec fn is_chain(switches: [Switch], stage_count: Int) -> Bool {
  every i, switch in switches {
    switch.shed_after <= stage_count
      and switch.shed_before == if i == 0 { 0 } else { switches[i - 1].shed_after }
  }
}

// The list has a switch for just those samples at which the rules call for one, in their order.
pub spec fn is_right_log(
  switches: [Switch],
  history: [Sample],
  stages: [Stage],
  interval: Interval,
) -> Bool {
  decreases history.size

  sample = history.last() else return switches.size == 0
  now = shed_count_after(switches)
  if switches.last() is some(switch) and identical(switch.sample, sample) {
    earlier = switches[..switches.size - 1]
    return switch.shed_before == shed_count_after(earlier)
      and switch.shed_before != now
      and is_right_move(history, stages, interval, switch.shed_before, now)
      and is_right_log(earlier, history[..history.size - 1], stages, interval)
  }

  is_right_move(history, stages, interval, now, now)
    and is_right_log(switches, history[..history.size - 1], stages, interval)
}

// How many stages are shed once any switch at `time` has happened.
pub spec fn shed_count_at(switches: [Switch], time: Time) -> Int {
  switch = switches.last() else return 0
  if switch.sample.time <= time { return switch.shed_after }
  shed_count_at(switches[..switches.size - 1], time)
}

// The stage has stayed below its threshold for its delay at sample `at`, and is left connected.
pub spec fn is_held_back(
  index: Int,
  at: Int,
  switches: [Switch],
  history: [Sample],
  stages: [Stage],
  interval: Interval,
) -> Bool {
  opaque

  0 <= index < stages.size
    and 0 <= at < history.size
    and stayed_below(history[..at + 1], stages[index], interval)
    and index >= shed_count_at(switches, history[at].time)
}

// Each stage has the time of the first sample at which it was held back, or none if it never was.
pub spec fn are_first_holds(
  times: [Time?],
  switches: [Switch],
  history: [Sample],
  stages: [Stage],
  interval: Interval,
) -> Bool {
  opaque

  times.size == stages.size and every index, first in times {
    (every at in 0..history.size {
      if is_held_back(index, at, switches, history, stages, interval) {
        first is some(time) and time <= history[at].time
      }
    })
      and if first is some(time) {
        any at in 0..history.size {
          history[at].time == time and is_held_back(index, at, switches, history, stages, interval)
        }
      }
  }
}

// `history` is every sample that it has been given, and only proofs keep it.
pub type Replay {
  pub readonly relay: Relay,
  pub readonly switches: List<Switch>,
  pub readonly history: ProofOnly<List<Sample>>,
}
  claim if is_in_time_order(@history) {
    is_right_log(@switches, @history, @relay.stages, @relay.interval)
  }
  claim if is_in_time_order(@history) { is_chain(@switches, @relay.stages.size) }
  claim if is_in_time_order(@history) {
    are_first_holds(@relay.first_held_back, @switches, @history, @relay.stages, @relay.interval)
  }
  claim has_replayed(@relay, @switches, @history)

pub fn Replay.new(take stages: List<Stage>, interval: Interval) -> Replay {
  claim identical(result.relay.stages, old stages) and result.relay.interval == interval
  claim result.history.size == 0

  Replay { relay: Relay(stages, interval), switches: [], history: proof_only([]) }
}

// A recording can be passed in pieces.
pub fn Replay.add(edit self, samples: [Sample]) {
  claim identical(@history, old @history + samples)
  claim identical(@relay.stages, old @relay.stages) and @relay.interval == old @relay.interval

  skip_through(edit @relay, samples, edit @switches, @history)
  @history = proof_only(@history + samples)
  proof replayed_is_right(@relay, @switches, @history)
}

// For each stage that's still waiting to trip, the time from which its delay is running.
pub fn Replay.waiting_since(self) -> List<Time?> {
  claim if is_in_time_order(@history) and @history.size > 0 {
    are_waiting_since(result, @history, @relay.stages, @relay.interval, shed_count_after(@switches))
  }

  times = @relay.waiting_since()
  proof if is_in_time_order(@history) and @history.size > 0 {
    timers_show_waiting(@relay, @history, times)
  }

  times
}

// `earlier` is the samples that came before these.
fn step_through(
  edit relay: Relay,
  samples: [Sample],
  edit switches: List<Switch>,
  earlier: ProofOnly<List<Sample>>,
) {
  claim identical(relay.stages, old relay.stages) and relay.interval == old relay.interval
  claim if has_replayed(old relay, old switches, earlier) {
    has_replayed(relay, switches, earlier + samples)
  }

  for at, sample in samples {
    invariant if has_replayed(old relay, old switches, earlier) {
      has_replayed(relay, switches, earlier + samples[..at])
    }

    spec before = relay
    spec logged = switches
    step_and_log(edit relay, sample, edit switches)
    proof step_keeps_log(before, logged, earlier + samples[..at], sample, relay, switches)
  }
}

// The grid is steady nearly all of the time, so this only steps through the disturbances.
fn skip_through(
  edit relay: Relay,
  samples: [Sample],
  edit switches: List<Switch>,
  _earlier: ProofOnly<List<Sample>>,
) {
  claim same as step_through

  var at: Size = 0
  while at < samples.size {
    invariant identical(relay, step_through.after(at).relay)
    invariant identical(switches, step_through.after(at).switches)

    spec start = relay
    end = at + relay.skip_steady(samples[at..])

    // Stepping through those samples would only have moved the relay's clock.
    prove every i in at + 1..end + 1 {
      start.is_idle_until(samples[i - 1].time, step_through.after(i).relay)
        and identical(step_through.after(i).switches, switches)
    }

    if end == samples.size { return }
    step_and_log(edit relay, samples[end], edit switches)
    at = end + 1
  }
}

fn step_and_log(edit relay: Relay, sample: Sample, edit switches: List<Switch>) {
  shed_before = relay.shed_count
  relay.step(sample)
  if relay.shed_count != shed_before {
    switches.push(Switch { sample, shed_before, shed_after: relay.shed_count })
  }
}
