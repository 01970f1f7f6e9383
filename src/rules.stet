// The rules of NOTES.md for when a stage switches, stated about a recording's samples with no
// mention of timers. Only claims use them, and they call none of the code that they judge.
import ./sample { Sample }
import ./settings { Stage }
import ./units { Interval, Time }

pub spec fn is_in_time_order(history: [Sample]) -> Bool {
  every i in 0..history.size {
    every j in 0..i { history[j].time < history[i].time }
  }
}

// A sample is missing between these two.
pub spec fn are_apart(earlier: Sample, later: Sample, interval: Interval) -> Bool {
  2 * (later.time.units - earlier.time.units) > 3 * interval.units
}

// No sample is missing from `first` to the end.
spec fn is_unbroken(history: [Sample], first: Int, interval: Interval) -> Bool {
  every i in 1..history.size {
    if i > first { not are_apart(history[i - 1], history[i], interval) }
  }
}

// The frequency is below the stage's threshold in every sample of the last `delay` seconds or more.
pub spec fn stayed_below(history: [Sample], stage: Stage, interval: Interval) -> Bool {
  any first in 0..history.size {
    history[history.size - 1].time - history[first].time >= stage.delay
      and is_unbroken(history, first, interval)
      and every i in first..history.size { history[i].hertz < stage.trip_hz }
  }
}

// The same, for being above the stage's restore band, and for `restore_after` too if it has one.
pub spec fn stayed_above(history: [Sample], stage: Stage, interval: Interval) -> Bool {
  any first in 0..history.size {
    held = history[history.size - 1].time - history[first].time
    held >= stage.delay
      and (if stage.restore_after is some(wait) { held >= wait })
      and is_unbroken(history, first, interval)
      and every i in first..history.size { history[i].hertz > stage.restore_hz }
  }
}

// `since` is when the frequency last went below the stage's threshold, or else came back from a
// NaN or a gap to be below it. It's none if the last sample isn't below.
pub spec fn is_below_since(
  since: Time?,
  history: [Sample],
  stage: Stage,
  interval: Interval,
) -> Bool {
  opaque

  last = history.last() else return false
  time = since else return not (last.hertz < stage.trip_hz)
  any first in 0..history.size {
    history[first].time == time
      and is_unbroken(history, first, interval)
      and (every i in first..history.size { history[i].hertz < stage.trip_hz })
      and if first > 0 and history[first - 1].hertz < stage.trip_hz {
        are_apart(history[first - 1], history[first], interval)
      }
  }
}

// Each stage that's connected after the last sample has the time since which it's been below its
// threshold, and no other has a time.
pub spec fn are_waiting_since(
  times: [Time?],
  history: [Sample],
  stages: [Stage],
  interval: Interval,
  shed_count: Int,
) -> Bool {
  times.size == stages.size and every i, since in times {
    if i < shed_count { since is none } else { is_below_since(since, history, stages[i], interval) }
  }
}

// It's right for the number of shed stages to go from `was` to `now` at the last sample.
pub spec fn is_right_move(
  history: [Sample],
  stages: [Stage],
  interval: Interval,
  was: Int,
  now: Int,
) -> Bool {
  opaque

  history.size > 0
    and 0 <= was <= stages.size
    and 0 <= now <= stages.size
    // A stage trips only after the frequency has stayed below its threshold for its own delay.
    and (every i in was..now { stayed_below(history, stages[i], interval) })
    // A stage restores only after the frequency has stayed above its band for its full delay,
    // and for any wait of its own.
    and (every i in now..was { stayed_above(history, stages[i], interval) })
    // A NaN never causes a trip or a restore.
    and (if history[history.size - 1].hertz.is_nan() { now == was })
    // No stage whose turn it is is left connected, or left shed, once it has waited that long.
    and (if now < stages.size { not stayed_below(history, stages[now], interval) })
    and (if now > 0 { not stayed_above(history, stages[now - 1], interval) })
}
