// A slow model of SPEC.md, which has no timers and looks back over the samples instead. It counts
// in whole microseconds, microhertz and watts, and calls none of the program's code.

// A few values of each, so that ties and samples that are exactly on a threshold are common.
pub type Level = Int where 0 <= it <= 4
pub type Small = Int where 0 <= it <= 3
pub type Nudge = Int where -1 <= it <= 1

// The interval, and the time of the first sample.
pub table Recorder | interval: Int | start: Int {
  each_cycle       | 16_667        | 0
  fifty_a_second   | 20_000        | 1_700_000_000_000_001
  ten_a_second     | 100_000       | -250_000
  each_second      | 1_000_000     | -3_000_000
  scada            | 4_000_000     | 86_399_999_999
  each_microsecond | 1             | -2
}

// The largest loses a watt-hour in a microsecond, so that any slip in a time shows in the report.
pub table Feeder | watts: Int {
  city           | 3_600_000_000
  town           | 3_600_000
  street         | 260_501
  lamp           | 1
}

// A stage's `restore_after_s`, which may be shorter than its delay, as long, or longer.
pub data WaitPlan { intervals: Level, nudge: Nudge }

pub data StagePlan {
  trip: Level,
  trip_nudge: Nudge,
  band: Small,
  restore_nudge: Nudge,
  delay: Small,
  delay_nudge: Nudge,
  feeder: Feeder,
  wait: WaitPlan?,
}

pub data SettingsPlan { first: StagePlan, others: List<StagePlan>, spare: Small }

// `late` puts the next sample at the very edge of a gap.
pub type Stretch = hold(Level, Small) | nan | dropout | late(Nudge) | early

// Each bound is on, or a watt off, the peak of one of the candidates.
pub data BoundPlan { candidate: Small, nudge: Nudge }

pub data ListingPlan {
  recorder: Recorder,
  stretches: List<Stretch>,
  is_binary: Bool,
  least: BoundPlan?,
  most: BoundPlan?,
}

// One of a library's recordings, with its bounds in watts.
pub data Listing {
  readings: List<Reading>,
  interval: Int,
  is_binary: Bool,
  least: Int?,
  most: Int?,
}

pub data Stage { trip: Int, restore: Int, delay: Int, load: Int, wait: Int? }
pub data Settings { system_load: Int, stages: List<Stage> }
pub data Reading { time: Int, microhertz: Int? }
pub data Event { time: Int, microhertz: Int, is_shed: Bool, stage: Int, connected: Int }
pub data Outage { start: Int, end: Int, is_open: Bool }

// There's one for every reading at which a stage is held back.
pub data Hold { time: Int, stage: Int }

// A stage that's still waiting to trip after the last reading.
pub data Waiting { since: Int, stage: Int }

pub data Result {
  events: List<Event>,
  peak: Int,
  microjoules: i128,
  longest: Outage?,
  left_off: Int,
  holds: List<Hold>,
  waiting: List<Waiting>,
}

// From 32 to 64 Hz, half floats are this far apart.
pub const half_step = 31_250

// The half floats from 59.25 Hz up.
fn microhertz_of(level: Int) -> Int { 59_250_000 + level * half_step }

pub fn settings_of(plan: SettingsPlan, recorder: Recorder) -> Settings {
  var plans = copy plan.others.first_items(5)
  plans.push(plan.first)
  stages = plans.map(stage => {
    trip = microhertz_of(stage.trip) + stage.trip_nudge
    Stage {
      trip,
      restore: max(trip, microhertz_of(stage.trip + stage.band) + stage.restore_nudge),
      delay: max(0, stage.delay * recorder.interval + stage.delay_nudge),
      load: stage.feeder.watts,
      wait: stage.wait.map(wait => max(0, wait.intervals * recorder.interval + wait.nudge)),
    }
  })

  Settings {
    system_load: stages.sum(stage => stage.load) + plan.spare * 500_250,
    stages: stages.sorted_by(stage => -stage.trip),
  }
}

// There's always at least one reading.
pub fn readings_of(stretches: [Stretch], recorder: Recorder) -> List<Reading> {
  interval = recorder.interval
  var readings: List<Reading> = [Reading { time: recorder.start, microhertz: 60_000_000 }]
  var wait = interval
  for stretch in stretches {
    var values = List<Int?>()
    match stretch {
      // Reach below the lowest thresholds and above the highest bands too.
      :hold(0, extra) => values.grow_by(1 + extra * 2, microhertz_of(-9))
      :hold(4, extra) => values.grow_by(1 + extra * 2, microhertz_of(9))
      :hold(level, extra) => values.grow_by(1 + extra * 2, microhertz_of(level))
      :nan => values.push(none)
      :dropout => wait += interval
      :late(nudge) => wait = max(1, interval * 3 / 2 + nudge)
      :early => wait = max(1, interval / 3)
    }

    for microhertz in values {
      readings.push(Reading { time: readings[readings.size - 1].time + wait, microhertz })
      wait = interval
    }
  }

  readings
}

pub fn listing_of(plan: ListingPlan, candidates: [Settings]) -> Listing {
  readings = readings_of(plan.stretches, plan.recorder)
  interval = plan.recorder.interval
  peaks = candidates.map(settings => replay(settings, readings, interval).peak)
  var least = plan.least.map(bound => watts_of(bound, peaks))
  var most = plan.most.map(bound => watts_of(bound, peaks))
  if least is some(low) and most is some(high) and low > high { swap(edit least, edit most) }
  Listing { readings, interval, is_binary: plan.is_binary, least, most }
}

fn watts_of(bound: BoundPlan, peaks: [Int]) -> Int {
  max(0, peaks[bound.candidate % peaks.size] + bound.nudge)
}

pub fn follows_gap(readings: [Reading], at: Int, interval: Int) -> Bool {
  at > 0 and readings[at].time - readings[at - 1].time > interval + interval / 2
}

// Looks back from the last reading, for one that's `delay` old with nothing amiss since.
fn has_stayed(readings: [Reading], interval: Int, delay: Int, passes: fn(Int) -> Bool) -> Bool {
  now = readings[readings.size - 1].time
  for at in reverse 0..readings.size {
    microhertz = readings[at].microhertz else return false
    if not passes(microhertz) { return false }
    if now - readings[at].time >= delay { return true }
    if follows_gap(readings, at, interval) { return false }
  }

  false
}

// Looks back from the last reading, for the time of the earliest with nothing amiss since.
fn below_since(readings: [Reading], interval: Int, trip: Int) -> Int? {
  var since: Int? = none
  for at in reverse 0..readings.size {
    if (readings[at].microhertz else break) >= trip { break }
    since = readings[at].time
    if follows_gap(readings, at, interval) { break }
  }

  since
}

pub fn replay(settings: Settings, readings: [Reading], interval: Int) -> Result {
  stages = settings.stages
  var result = Result {
    events: [],
    peak: 0,
    microjoules: 0,
    longest: none,
    left_off: 0,
    holds: [],
    waiting: [],
  }

  var is_shed = List.filled(stages.size, false), connected = settings.system_load
  for at, Reading { time, microhertz: reading } in readings {
    // Count the time that has just passed.
    if at > 0 {
      result.microjoules += i128(settings.system_load - connected) * (time - readings[at - 1].time)
    }

    microhertz = reading else continue
    for i, stage in stages {
      if is_shed[i] or is_shed[..i].has(false) { continue }
      if has_stayed(readings[..at + 1], interval, stage.delay, seen => seen < stage.trip) {
        is_shed[i] = true
        connected -= stage.load
        result.events.push(Event { time, microhertz, is_shed: true, stage: i + 1, connected })
      }
    }

    result.peak = max(result.peak, settings.system_load - connected)

    for i, stage in stages {
      if is_shed[i] { continue }
      if has_stayed(readings[..at + 1], interval, stage.delay, seen => seen < stage.trip) {
        result.holds.push(Hold { time, stage: i + 1 })
      }
    }

    for i, stage in reverse stages {
      if not is_shed[i] or is_shed[i + 1..].has(true) { continue }
      if stage.wait is some(wait)
          and not has_stayed(readings[..at + 1], interval, wait, seen => seen > stage.restore) {
        continue
      }

      if has_stayed(readings[..at + 1], interval, stage.delay, seen => seen > stage.restore) {
        is_shed[i] = false
        connected += stage.load
        result.events.push(Event { time, microhertz, is_shed: false, stage: i + 1, connected })
      }
    }
  }

  for i, stage in stages {
    if not is_shed[i] and below_since(readings, interval, stage.trip) is some(since) {
      result.waiting.push(Waiting { since, stage: i + 1 })
    }
  }

  result.left_off = settings.system_load - connected
  result.longest = outages_of(result.events, readings[readings.size - 1].time)
    .sorted_by(outage => (outage.start - outage.end, outage.end, outage.is_open))
    .first()
  result
}

// Each shed lasts until that stage's next event, or else until `end`.
fn outages_of(events: [Event], end: Int) -> List<Outage> {
  var outages = List<Outage>()
  for at, shed in events {
    if not shed.is_shed { continue }
    restore = events[at + 1..].first_where(event => event.stage == shed.stage)
    outages.push(Outage { start: shed.time, end: restore?.time else end, is_open: restore is none })
  }

  outages
}
