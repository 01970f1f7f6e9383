// A slow model of SPEC.md, which has no timers and looks back over the samples instead. It works in
// small whole numbers, and calls none of the program's code.

// A few values of each, so that ties and samples that are exactly on a threshold are common.
pub type Level = Int where 56 <= it <= 60
pub type Small = Int where 0 <= it <= 3
pub data StagePlan { trip: Level, band: Small, delay: Small, extra_load: Small }
pub type Stretch = hold(Level, Small) | nan | dropout

pub data Stage { trip: Int, restore: Int, delay: Int, load: Int }
pub data Reading { second: Int, hertz: Int? }
pub data Event { second: Int, is_shed: Bool, stage: Int, connected: Int }
pub data Result { events: List<Event>, peak: Int, kilojoules: Int, longest_outage: Int? }

pub const system_load = 10_000

pub fn stages_of(first: StagePlan, others: [StagePlan]) -> List<Stage> {
  var plans = copy others.first_items(5)
  plans.push(first)
  plans.sorted_by(plan => -plan.trip).map(plan => Stage {
    trip: plan.trip,
    restore: plan.trip + plan.band,
    delay: plan.delay,
    load: 100 + 300 * plan.extra_load,
  })
}

// One reading a second, apart from the dropouts. There's always at least one.
pub fn readings_of(stretches: [Stretch]) -> List<Reading> {
  var readings: List<Reading> = [Reading { second: -3, hertz: 60 }], second = -2
  for stretch in stretches {
    match stretch {
      :hold(level, extra) => for _ in 0..=extra * 2 {
        // Reach above the highest bands too.
        readings.push(Reading { second, hertz: if level == 60 { 63 } else { level } })
        second += 1
      }
      :nan => {
        readings.push(Reading { second, hertz: none })
        second += 1
      }
      :dropout => second += 1
    }
  }

  readings
}

// Whether there's a reading that passes the test for each second of the delay that ends now.
fn has_stayed(readings: [Reading], now: Int, delay: Int, passes: fn(Int) -> Bool) -> Bool {
  recent = readings.filter(reading => now - delay <= reading.second <= now)
  recent.size == delay + 1 and recent.all(reading => reading.hertz is some(hertz) and passes(hertz))
}

pub fn replay(stages: [Stage], readings: [Reading]) -> Result {
  var result = Result { events: [], peak: 0, kilojoules: 0, longest_outage: none }
  var is_shed = List.filled(stages.size, false), seconds_off = List.filled(stages.size, 0)
  var connected = system_load
  for now in readings[0].second..=readings[readings.size - 1].second {
    // Count the second that has just passed.
    result.kilojoules += system_load - connected
    for i in 0..stages.size {
      seconds_off[i] = if is_shed[i] { seconds_off[i] + 1 } else { 0 }
    }

    for i, stage in stages {
      if is_shed[i] or is_shed[..i].has(false) { continue }
      if has_stayed(readings, now, stage.delay, hertz => hertz < stage.trip) {
        is_shed[i] = true
        connected -= stage.load
        result.events.push(Event { second: now, is_shed: true, stage: i + 1, connected })
      }
    }

    result.peak = max(result.peak, system_load - connected)
    if is_shed.has(true) {
      result.longest_outage = max(result.longest_outage else 0, seconds_off.max() else 0)
    }

    for i, stage in reverse stages {
      if not is_shed[i] or is_shed[i + 1..].has(true) { continue }
      if has_stayed(readings, now, stage.delay, hertz => hertz > stage.restore) {
        is_shed[i] = false
        connected += stage.load
        result.events.push(Event { second: now, is_shed: false, stage: i + 1, connected })
      }
    }
  }

  result
}
