// The proof that a replay's list of switches is right.
part of replay

spec fn has_replayed(relay: Relay, switches: [Switch], history: [Sample]) -> Bool {
  opaque

  if is_in_time_order(history) {
    has_seen(relay, history)
      and relay.shed_count == shed_count_after(switches)
      and is_chain(switches, relay.stages.size)
      and is_right_log(switches, history, relay.stages, relay.interval)
      and are_first_holds(relay.first_held_back, switches, history, relay.stages, relay.interval)
  }
}

// Opening `has_replayed` here keeps the proof of `Replay.add` quick.
proof fn replayed_is_right(relay: Relay, switches: [Switch], history: [Sample]) {
  require has_replayed(relay, switches, history)
  claim if is_in_time_order(history) {
    is_chain(switches, relay.stages.size)
      and is_right_log(switches, history, relay.stages, relay.interval)
      and are_first_holds(relay.first_held_back, switches, history, relay.stages, relay.interval)
  }
}

proof fn step_keeps_log(
  before: Relay,
  logged: [Switch],
  history: [Sample],
  sample: Sample,
  after: Relay,
  switches: [Switch],
) {
  require is_step(before, sample, after)
  require if after.shed_count == before.shed_count {
    identical(switches, logged)
  } else {
    identical(
      switches,
      logged + [Switch { sample, shed_before: before.shed_count, shed_after: after.shed_count }],
    )
  }

  claim if has_replayed(before, logged, history) {
    has_replayed(after, switches, history + [sample])
  }

  if has_replayed(before, logged, history) and is_in_time_order(history + [sample]) {
    step_is_right(before, history + [sample], after)
    last_switch_is_past(logged, history, before.stages, before.interval)

    // Nothing changes at the earlier samples, and the new one goes by the new count of shed stages.
    prove every index in 0..before.stages.size {
      every at in 0..history.size {
        is_held_back(index, at, switches, history + [sample], before.stages, before.interval)
          == is_held_back(index, at, logged, history, before.stages, before.interval)
      }
    }

    prove every index, stage in before.stages {
      is_held_back(
        index,
        history.size,
        switches,
        history + [sample],
        before.stages,
        before.interval,
      ) == (index >= after.shed_count and stayed_below(history + [sample], stage, before.interval))
    }
  }
}

proof fn last_switch_is_past(
  switches: [Switch],
  history: [Sample],
  stages: [Stage],
  interval: Interval,
) {
  require is_right_log(switches, history, stages, interval), is_in_time_order(history)
  decreases history.size
  claim if switches.last() is some(switch) {
    history.size > 0 and switch.sample.time <= history[history.size - 1].time
  }

  if history.size > 0
      and switches.last() is some(switch)
      and not identical(switch.sample, history[history.size - 1]) {
    last_switch_is_past(switches, history[..history.size - 1], stages, interval)
  }
}
