// The load-shedding state machine, one sample at a time.
part proofs/relay_rules

import ./rules {
  are_waiting_since, is_below_since, is_in_time_order, is_right_move, stayed_above, stayed_below,
}
import ./sample { Sample, is_gap }
import ./settings { Stage }
import ./units { Delay, Interval, Time }

// The first `shed_count` stages are shed and the rest are connected, so no other order can even be
// stored. Each stage has one timer, which runs toward a trip while the stage is connected and
// toward a restore while it's shed. A timer holds the time that it started, or none if it isn't
// running.
pub type Relay {
  pub readonly stages: List<Stage>,
  pub readonly interval: Interval,
  pub readonly shed_count: Size,
  pub readonly first_held_back: List<Time?>,  // For each stage, or none if it never has been.
  timers: List<Time?>,
  last_time: Time?,
} where timers.size == stages.size, first_held_back.size == stages.size, shed_count <= stages.size

// Every stage starts out connected.
pub fn Relay.new(take stages: List<Stage>, interval: Interval) -> Relay {
  timers = List<Time?>.filled(stages.size, none)
  first_held_back = List<Time?>.filled(stages.size, none)
  Relay { stages, interval, shed_count: 0, first_held_back, timers, last_time: none }
}

pub fn Relay.step(edit self, sample: Sample) {
  claim never allocates
  claim never frees
  claim never panics
  claim is_step(old self, sample, self)
  claim if (old self).is_steady(sample) { (old self).is_idle_until(sample.time, self) }

  // A NaN resets every timer. So does a gap, after which only this sample can start one.
  claim if sample.hertz.is_nan() {
    every timer in @timers { timer is none }
  }

  claim if (old @last_time) is some(last) and is_gap(last, sample.time, @interval) {
    every timer in @timers { timer is none or timer == sample.time }
  }

  @run_timers(sample)
  @shed_due_stages(sample.time)
  @note_held_back_stages(sample.time)
  @restore_due_stages(sample.time)
}

// A NaN compares as neither above nor below, so it stops every timer.
fn calls_for_switch(stage: Stage, is_shed: Bool, hertz: F64) -> Bool {
  if is_shed { hertz > stage.restore_hz } else { hertz < stage.trip_hz }
}

// A stage's own wait can put off its restore, but never cuts its delay short (NOTES.md, rule 2).
fn time_to_switch(stage: Stage, is_shed: Bool) -> Delay {
  if is_shed and stage.restore_after is some(wait) { max(wait, stage.delay) } else { stage.delay }
}

// A timer runs whether or not it's that stage's turn.
fn Relay.run_timers(edit self, sample: Sample) {
  follows_gap = @last_time is some(last) and is_gap(last, sample.time, @interval)
  @last_time = sample.time
  for index in 0..@stages.size {
    if not calls_for_switch(@stages[index], index < @shed_count, sample.hertz) {
      @timers[index] = none
    } else if follows_gap or @timers[index] is none {
      @timers[index] = sample.time
    }
  }
}

fn Relay.is_due(self, index: Size, is_shed: Bool, now: Time) -> Bool {
  require index < @stages.size

  @timers[index] is some(start) and now - start >= time_to_switch(@stages[index], is_shed)
}

fn Relay.shed_due_stages(edit self, now: Time) {
  while @shed_count < @stages.size and @is_due(@shed_count, is_shed: false, now) {
    @timers[@shed_count] = none
    @shed_count += 1
  }
}

// After the sheds, a connected stage that's still due is held back by a milder one.
fn Relay.note_held_back_stages(edit self, now: Time) {
  for index in @shed_count..@stages.size {
    if @is_due(index, is_shed: false, now) and @first_held_back[index] is none {
      @first_held_back[index] = now
    }
  }
}

fn Relay.restore_due_stages(edit self, now: Time) {
  while @shed_count > 0 and @is_due(@shed_count - 1, is_shed: true, now) {
    @shed_count -= 1
    @timers[@shed_count] = none
  }
}

// For each stage, when its delay to trip began, or none if it's shed or that isn't running.
pub fn Relay.waiting_since(self) -> List<Time?> {
  List<Time?>.filled_by(@stages.size, index => if index < @shed_count {
    none
  } else {
    @timers[index]
  })
}

// A sample is steady if no timer is running and it starts none. Then only the clock moves.
pub spec fn Relay.is_steady(self, sample: Sample) -> Bool {
  every i in 0..@stages.size {
    @timers[i] is none and not calls_for_switch(@stages[i], i < @shed_count, sample.hertz)
  }
}

// `later` is this relay with only its clock moved.
pub spec fn Relay.is_idle_until(self, time: Time, later: Relay) -> Bool {
  identical(later, Relay { ..self, last_time: time })
}

// Passes over the steady samples at the start of `samples`, and returns how many there were.
pub fn Relay.skip_steady(edit self, samples: [Sample]) -> Size {
  claim never allocates
  claim never frees
  claim result <= samples.size
  claim every i in 0..result { (old self).is_steady(samples[i]) }
  claim if result < samples.size { not (old self).is_steady(samples[result]) }
  claim if result == 0 {
    identical(self, old self)
  } else {
    (old self).is_idle_until(samples[result - 1].time, self)
  }

  if @timers.any(timer => timer is not none) { return 0 }

  (low, high) = @calm_range()
  count = samples.find_where(sample => sample.hertz < low or sample.hertz > high) else samples.size
  if count > 0 { @last_time = samples[count - 1].time }
  count
}

// Returns the lowest and the highest frequency at which no stage calls for a switch.
fn Relay.calm_range(self) -> (F64, F64) {
  claim every hertz: F64 {
    (hertz < result.0 or hertz > result.1)
      == any i in 0..@stages.size { calls_for_switch(@stages[i], i < @shed_count, hertz) }
  }

  var low = -F64.infinity(), high = F64.infinity()
  for index, stage in @stages {
    invariant not low.is_nan() and not high.is_nan()

    if index < @shed_count {
      if stage.restore_hz < high { high = stage.restore_hz }
    } else if stage.trip_hz > low {
      low = stage.trip_hz
    }
  }

  (low, high)
}
