// The proof that each step of a relay follows the rules in rules.stet.
part of relay

// `history` ends with the sample that the relay steps through.
pub proof fn step_is_right(before: Relay, history: [Sample], after: Relay) {
  require history.size > 0, is_in_time_order(history)
  require has_seen(before, history[..history.size - 1])
  require is_step(before, history[history.size - 1], after)
  claim has_seen(after, history)
  claim is_right_move(history, before.stages, before.interval, before.shed_count, after.shed_count)
  claim every i, stage in before.stages {
    if before.first_held_back[i] is none
        and i >= after.shed_count
        and stayed_below(history, stage, before.interval) {
      after.first_held_back[i] == history[history.size - 1].time
    } else {
      after.first_held_back[i] == before.first_held_back[i]
    }
  }

  prove every i in 0..before.stages.size {
    is_due_after(before, i, history[history.size - 1])
      == if i < before.shed_count {
        stayed_above(history, before.stages[i], before.interval)
      } else {
        stayed_below(history, before.stages[i], before.interval)
      }
  } by {
    due_means_stayed(before, history, i)
  }
}

// Where the unbroken run of samples that call for a switch begins. It's the history's size if the
// last sample doesn't call for one.
spec fn run_start(history: [Sample], stage: Stage, is_shed: Bool, interval: Interval) -> Int {
  decreases history.size
  claim 0 <= result <= history.size

  count = history.size
  if count == 0 or not calls_for_switch(stage, is_shed, history[count - 1].hertz) { return count }
  if count > 1 and is_gap(history[count - 2].time, history[count - 1].time, interval) {
    return count - 1
  }

  run_start(history[..count - 1], stage, is_shed, interval)
}

// This is the heart of the proof: each timer holds the time at which its run of samples began.
pub spec fn has_seen(relay: Relay, history: [Sample]) -> Bool {
  (if history.size == 0 {
    relay.last_time is none
  } else {
    relay.last_time == history[history.size - 1].time
  }) and every i in 0..relay.stages.size { has_timed(relay, history, i) }
}

spec fn has_timed(relay: Relay, history: [Sample], index: Int) -> Bool {
  require 0 <= index < relay.stages.size

  first = run_start(history, relay.stages[index], index < relay.shed_count, relay.interval)
  if first == history.size {
    relay.timers[index] is none
  } else {
    relay.timers[index] == history[first].time
  }
}

proof fn run_is_longest(history: [Sample], stage: Stage, is_shed: Bool, interval: Interval) {
  decreases history.size

  spec count = history.size
  spec first = run_start(history, stage, is_shed, interval)
  claim every i in first..count { calls_for_switch(stage, is_shed, history[i].hertz) }
  claim every i in first + 1..count { not is_gap(history[i - 1].time, history[i].time, interval) }
  claim first == 0
    or not calls_for_switch(stage, is_shed, history[first - 1].hertz)
    or (first < count and is_gap(history[first - 1].time, history[first].time, interval))

  if count > 0 {
    run_is_longest(history[..count - 1], stage, is_shed, interval)
  }
}

proof fn due_means_stayed(relay: Relay, history: [Sample], index: Int) {
  require history.size > 0, is_in_time_order(history), 0 <= index < relay.stages.size
  require has_seen(relay, history[..history.size - 1])
  claim is_due_after(relay, index, history[history.size - 1])
    == if index < relay.shed_count {
      stayed_above(history, relay.stages[index], relay.interval)
    } else {
      stayed_below(history, relay.stages[index], relay.interval)
    }

  run_is_longest(history, relay.stages[index], index < relay.shed_count, relay.interval)
}

pub proof fn timers_show_waiting(relay: Relay, history: [Sample], times: [Time?]) {
  require history.size > 0, has_seen(relay, history), times == relay.waiting_since()
  claim are_waiting_since(times, history, relay.stages, relay.interval, relay.shed_count)

  prove every i in relay.shed_count..relay.stages.size {
    is_below_since(relay.timers[i], history, relay.stages[i], relay.interval)
  } by {
    run_is_longest(history, relay.stages[i], false, relay.interval)
  }
}

// A stage's timer once it has taken the sample in, and before any stage switches.
spec fn timer_after(relay: Relay, index: Int, sample: Sample) -> Time? {
  require 0 <= index < relay.stages.size

  if not calls_for_switch(relay.stages[index], index < relay.shed_count, sample.hertz) {
    return none
  }

  if relay.last_time is some(last) and is_gap(last, sample.time, relay.interval) {
    return sample.time
  }

  relay.timers[index] else sample.time
}

spec fn is_due_after(relay: Relay, index: Int, sample: Sample) -> Bool {
  require 0 <= index < relay.stages.size

  timer_after(relay, index, sample) is some(start)
    and sample.time - start >= time_to_switch(relay.stages[index], index < relay.shed_count)
}

// All that one step does.
pub spec fn is_step(before: Relay, sample: Sample, after: Relay) -> Bool {
  (was, now) = (before.shed_count, after.shed_count)
  identical(after.stages, before.stages)
    and after.interval == before.interval
    and after.last_time == sample.time
    and (every i in 0..before.stages.size {
      if (i < was) == (i < now) {
        after.timers[i] == timer_after(before, i, sample)
      } else {
        after.timers[i] is none and is_due_after(before, i, sample)
      }
    })
    and (every i in 0..before.stages.size {
      if before.first_held_back[i] is none
          and i >= max(was, now)
          and is_due_after(before, i, sample) {
        after.first_held_back[i] == sample.time
      } else {
        after.first_held_back[i] == before.first_held_back[i]
      }
    })
    and (if was <= now < before.stages.size { not is_due_after(before, now, sample) })
    and (if 0 < now <= was { not is_due_after(before, now - 1, sample) })
}
