// The rules of NOTES.md, stated about a whole recording with no mention of timers, and their proof.
part of relay

// No sample is missing from `first` to the end.
spec fn is_unbroken(history: [Sample], first: Int, interval: Interval) -> Bool {
  every i in 1..history.size {
    if i > first {
      2 * (history[i].time.units - history[i - 1].time.units) <= 3 * interval.units
    }
  }
}

// The frequency is below the stage's threshold in every sample of the last `delay` seconds or more.
spec fn stayed_below(history: [Sample], stage: Stage, interval: Interval) -> Bool {
  any first in 0..history.size {
    history[history.size - 1].time - history[first].time >= stage.delay
      and is_unbroken(history, first, interval)
      and every i in first..history.size { history[i].hertz < stage.trip_hz }
  }
}

// The same, for being above the stage's restore band.
spec fn stayed_above(history: [Sample], stage: Stage, interval: Interval) -> Bool {
  any first in 0..history.size {
    history[history.size - 1].time - history[first].time >= stage.delay
      and is_unbroken(history, first, interval)
      and every i in first..history.size { history[i].hertz > stage.restore_hz }
  }
}

spec fn is_in_time_order(history: [Sample]) -> Bool {
  every i in 0..history.size {
    every j in 0..i { history[j].time < history[i].time }
  }
}

// Steps a new relay through any history, and returns how many stages were shed before and after its
// last sample. It's here only for its claims, which so cover each sample of every recording.
pub fn last_step(stages: List<Stage>, interval: Interval, history: [Sample]) -> (Size, Size) {
  require not history.is_empty()
  proved require is_in_time_order(history)

  claim result.0 <= stages.size and result.1 <= stages.size

  // A stage trips only after the frequency has stayed below its threshold for its own delay.
  claim every i in result.0..result.1 { stayed_below(history, stages[i], interval) }

  // A stage restores only after the frequency has stayed above its band for its full delay.
  claim every i in result.1..result.0 { stayed_above(history, stages[i], interval) }

  // A NaN never causes a trip or a restore.
  claim if history[history.size - 1].hertz.is_nan() { result.1 == result.0 }

  // No stage whose turn it is is left connected, or left shed, once its delay has passed.
  claim if result.1 < stages.size { not stayed_below(history, stages[result.1], interval) }
  claim if result.1 > 0 { not stayed_above(history, stages[result.1 - 1], interval) }

  var relay = Relay(stages, interval)
  last = history.size - 1
  for count in 0..last {
    // This is the heart of the proof: each timer holds the time at which its run of samples began.
    invariant has_seen(relay, history, count)

    relay.step(history[count])
  }

  spec before_last = relay
  shed_before = relay.shed_count
  relay.step(history[last])
  prove every i in 0..stages.size {
    is_due_after(before_last, i, history[last])
      == if i < shed_before {
        stayed_above(history, stages[i], interval)
      } else {
        stayed_below(history, stages[i], interval)
      }
  } by {
    due_means_stayed(before_last, history, i)
  }

  (shed_before, relay.shed_count)
}

// Where the unbroken run of samples that call for a switch begins, among the first `count`. It's
// `count` if the last of those doesn't call for one.
spec fn run_start(
  history: [Sample],
  count: Int,
  stage: Stage,
  is_shed: Bool,
  interval: Interval,
) -> Int {
  require 0 <= count <= history.size
  decreases count
  claim 0 <= result <= count

  if count == 0 or not calls_for_switch(stage, is_shed, history[count - 1].hertz) { return count }
  if count > 1 and is_gap(history[count - 2].time, history[count - 1].time, interval) {
    return count - 1
  }

  run_start(history, count - 1, stage, is_shed, interval)
}

// The relay's timers are those of the first `count` samples.
spec fn has_seen(relay: Relay, history: [Sample], count: Int) -> Bool {
  0 <= count <= history.size
    and (if count == 0 {
      relay.last_time is none
    } else {
      relay.last_time == history[count - 1].time
    })
    and every i in 0..relay.stages.size { has_timed(relay, history, count, i) }
}

spec fn has_timed(relay: Relay, history: [Sample], count: Int, index: Int) -> Bool {
  require 0 <= count <= history.size, 0 <= index < relay.stages.size

  first = run_start(history, count, relay.stages[index], index < relay.shed_count, relay.interval)
  if first == count {
    relay.timers[index] is none
  } else {
    relay.timers[index] == history[first].time
  }
}

proof fn run_is_longest(
  history: [Sample],
  count: Int,
  stage: Stage,
  is_shed: Bool,
  interval: Interval,
) {
  require 0 <= count <= history.size
  decreases count

  spec first = run_start(history, count, stage, is_shed, interval)
  claim every i in first..count { calls_for_switch(stage, is_shed, history[i].hertz) }
  claim every i in first + 1..count { not is_gap(history[i - 1].time, history[i].time, interval) }
  claim first == 0
    or not calls_for_switch(stage, is_shed, history[first - 1].hertz)
    or (first < count and is_gap(history[first - 1].time, history[first].time, interval))

  if count > 0 { run_is_longest(history, count - 1, stage, is_shed, interval) }
}

proof fn due_means_stayed(relay: Relay, history: [Sample], index: Int) {
  require history.size > 0, is_in_time_order(history), 0 <= index < relay.stages.size
  require has_seen(relay, history, history.size - 1)
  claim is_due_after(relay, index, history[history.size - 1])
    == if index < relay.shed_count {
      stayed_above(history, relay.stages[index], relay.interval)
    } else {
      stayed_below(history, relay.stages[index], relay.interval)
    }

  run_is_longest(
    history,
    history.size,
    relay.stages[index],
    index < relay.shed_count,
    relay.interval,
  )
}

// A stage's timer once it has taken the sample in, and before any stage switches.
spec fn timer_after(relay: Relay, index: Int, sample: Sample) -> Time? {
  require 0 <= index < relay.stages.size

  if not calls_for_switch(relay.stages[index], index < relay.shed_count, sample.hertz) {
    return none
  }

  if relay.last_time is some(last) and is_gap(last, sample.time, relay.interval) {
    return sample.time
  }

  relay.timers[index] else sample.time
}

spec fn is_due_after(relay: Relay, index: Int, sample: Sample) -> Bool {
  require 0 <= index < relay.stages.size

  timer_after(relay, index, sample) is some(start)
    and sample.time - start >= relay.stages[index].delay
}

// All that one step does.
spec fn is_step(before: Relay, sample: Sample, after: Relay) -> Bool {
  (was, now) = (before.shed_count, after.shed_count)
  identical(after.stages, before.stages)
    and after.interval == before.interval
    and after.last_time == sample.time
    and (every i in 0..before.stages.size {
      if (i < was) == (i < now) {
        after.timers[i] == timer_after(before, i, sample)
      } else {
        after.timers[i] is none and is_due_after(before, i, sample)
      }
    })
    and (if was <= now < before.stages.size { not is_due_after(before, now, sample) })
    and (if 0 < now <= was { not is_due_after(before, now - 1, sample) })
}
