// What the events and totals have to be, for the claims of `Outcome.of`.
part of outcome

// How many stages are shed once the event has happened, and how many were before it.
pub spec fn Event.shed_after(self) -> Int {
  if @action is :shed { @stage } else { @stage - 1 }
}

pub spec fn Event.shed_before(self) -> Int {
  if @action is :shed { @stage - 1 } else { @stage }
}

pub spec fn left_shed(events: [Event]) -> Int {
  if events.size == 0 { 0 } else { events[events.size - 1].shed_after() }
}

// Each event sheds the mildest stage that's connected, or restores the most severe one that's shed.
pub spec fn is_in_stage_order(events: [Event]) -> Bool {
  every i, event in events {
    event.shed_before() == if i == 0 { 0 } else { events[i - 1].shed_after() }
  }
}

pub spec fn never_goes_back(events: [Event]) -> Bool {
  every i in 1..events.size { events[i - 1].sample.time <= events[i].sample.time }
}

// The watts that are still on while the first `count` stages are shed.
spec fn load_left(settings: Settings, count: Int) -> Int {
  require 0 <= count <= settings.stages.size

  settings.system_load.units - settings.stages[..count].sum(stage => stage.load.units)
}

pub spec fn has_right_loads(events: [Event], settings: Settings) -> Bool {
  every event in events {
    1 <= event.stage <= settings.stages.size
      and event.connected.units == load_left(settings, event.shed_after())
  }
}

// The events are those of each switch in turn: one at its sample for each stage that it moved.
pub spec fn lists_switches(events: [Event], switches: [Switch]) -> Bool {
  decreases switches.size

  switch = switches.last() else return events.size == 0
  first = events.size - (switch.shed_after - switch.shed_before).abs()
  first >= 0
    and lists_switches(events[..first], switches[..switches.size - 1])
    and every i in first..events.size { is_part_of(events[i], switch, i - first) }
}

spec fn is_part_of(event: Event, switch: Switch, position: Int) -> Bool {
  identical(event.sample, switch.sample)
    and if switch.shed_after > switch.shed_before {
      event.action is :shed and event.stage == switch.shed_before + 1 + position
    } else {
      event.action is :restore and event.stage == switch.shed_before - position
    }
}

// The totals are those of the listed events, in a recording that runs until `end`.
pub spec fn has_right_totals(outcome: Outcome, settings: Settings, end: Time) -> Bool {
  is_peak(outcome.peak_shed, outcome.events, settings)
    and outcome.lost_microjoules == lost_until(outcome.events, settings, end.units)
    and is_first_longest(outcome.longest_outage, outages(outcome.events, end))
}

spec fn load_off(event: Event, settings: Settings) -> Int {
  settings.system_load.units - event.connected.units
}

spec fn is_peak(peak: Kilowatts, events: [Event], settings: Settings) -> Bool {
  (every event in events { load_off(event, settings) <= peak.units })
    and if events.size == 0 {
      peak == 0
    } else {
      any event in events { load_off(event, settings) == peak.units }
    }
}

// The load that each event leaves off, times the microseconds until the next event or `time`.
spec fn lost_until(events: [Event], settings: Settings, time: Int) -> Int {
  decreases events.size

  event = events.last() else return 0
  lost_until(events[..events.size - 1], settings, event.sample.time.units)
    + load_off(event, settings) * (time - event.sample.time.units)
}

// Each restore ends an outage, and then each stage that's still shed has one that's open.
spec fn outages(events: [Event], end: Time) -> [Outage] {
  closed_outages(events) + open_outages(events, left_shed(events), end)
}

spec fn open_outages(events: [Event], count: Int, end: Time) -> [Outage] {
  decreases count

  if count <= 0 { return [] }
  open_outages(events, count - 1, end)
    + [Outage { start: last_shed_time(events, count), end, is_open: true }]
}

spec fn closed_outages(events: [Event]) -> [Outage] {
  event = events.last() else return []
  earlier = events[..events.size - 1]
  if event.action is :shed { return closed_outages(earlier) }
  start = last_shed_time(earlier, event.stage)
  closed_outages(earlier) + [Outage { start, end: event.sample.time, is_open: false }]
}

// By the order of the events, this is only asked of a stage that has been shed.
spec fn last_shed_time(events: [Event], stage: Int) -> Time {
  event = events.last() else return 0
  if event.action is :shed and event.stage == stage { return event.sample.time }
  last_shed_time(events[..events.size - 1], stage)
}

spec fn is_first_longest(longest: Outage?, all: [Outage]) -> Bool {
  opaque

  chosen = longest else return all.size == 0
  (every other in all { other.end - other.start <= chosen.end - chosen.start })
    and any at in 0..all.size {
      all[at] == chosen
        and every i in 0..at { all[i].end - all[i].start < chosen.end - chosen.start }
    }
}
