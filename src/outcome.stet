// What a replay meant for the customers: each stage's sheds and restores, and their totals.
import ./replay { Switch, is_chain, shed_count_after }
import ./sample { Sample }
import ./settings { Settings }
import ./units { Kilowatts, Seconds, Time }

pub type Action = shed | restore

// `stage` counts from 1, and `connected` is the load that's left on after the event.
pub data Event { sample: Sample, action: Action, stage: Int, connected: Kilowatts }

// A time during which one stage was shed. If it's open, the recording ended first.
pub data Outage { start: Time, end: Time, is_open: Bool }

pub fn Outage.length(self) -> Seconds { @end - @start }

pub data Outcome {
  events: List<Event> = [],
  peak_shed: Kilowatts = 0,
  lost_microjoules: i128 = 0,  // Watts times microseconds, so that the sum is exact.
  longest_outage: Outage? = none,
}

// How many stages are shed once the event has happened, and how many were before it.
pub spec fn Event.shed_after(self) -> Int {
  if @action is :shed { @stage } else { @stage - 1 }
}

pub spec fn Event.shed_before(self) -> Int {
  if @action is :shed { @stage - 1 } else { @stage }
}

pub spec fn left_shed(events: [Event]) -> Int {
  if events.size == 0 { 0 } else { events[events.size - 1].shed_after() }
}

// Each event sheds the mildest stage that's connected, or restores the most severe one that's shed.
pub spec fn is_in_stage_order(events: [Event]) -> Bool {
  every i, event in events {
    event.shed_before() == if i == 0 { 0 } else { events[i - 1].shed_after() }
  }
}

// The watts that are still on while the first `count` stages are shed.
spec fn load_left(settings: Settings, count: Int) -> Int {
  require 0 <= count <= settings.stages.size

  settings.system_load.units - settings.stages[..count].sum(stage => stage.load.units)
}

pub spec fn has_right_loads(events: [Event], settings: Settings) -> Bool {
  every event in events {
    1 <= event.stage <= settings.stages.size
      and event.connected.units == load_left(settings, event.shed_after())
  }
}

// The events are those of each switch in turn: one at its sample for each stage that it moved.
pub spec fn lists_switches(events: [Event], switches: [Switch]) -> Bool {
  decreases switches.size

  switch = switches.last() else return events.size == 0
  first = events.size - (switch.shed_after - switch.shed_before).abs()
  first >= 0
    and lists_switches(events[..first], switches[..switches.size - 1])
    and every i in first..events.size { is_part_of(events[i], switch, i - first) }
}

spec fn is_part_of(event: Event, switch: Switch, position: Int) -> Bool {
  identical(event.sample, switch.sample)
    and if switch.shed_after > switch.shed_before {
      event.action is :shed and event.stage == switch.shed_before + 1 + position
    } else {
      event.action is :restore and event.stage == switch.shed_before - position
    }
}

// `end` is the time of the recording's last sample.
pub fn Outcome.of(settings: Settings, switches: [Switch], end: Time) -> Outcome {
  proved require is_chain(switches, settings.stages.size)
  claim lists_switches(result.events, switches)
  claim is_in_stage_order(result.events)
  claim has_right_loads(result.events, settings)

  var tally = Tally {
    settings,
    outcome: Outcome {},
    connected: settings.system_load,
    shed_times: [],
  }

  for at, switch in switches {
    invariant identical(tally.settings, settings)
    invariant tally.shed_times.size == shed_count_after(switches[..at])
    invariant lists_switches(tally.outcome.events, switches[..at])

    spec earlier = tally.outcome.events
    tally.add(switch)
    prove identical(tally.outcome.events[..earlier.size], earlier)
    prove identical(switches[..at + 1][..at], switches[..at])
  }

  tally.finish(end)
}

// The outcome so far. `shed_times` says when each of the stages that are now shed went off.
type Tally { settings: Settings, outcome: Outcome, connected: Kilowatts, shed_times: List<Time> }
  claim @shed_times.size == left_shed(@outcome.events) and @shed_times.size <= @settings.stages.size
  claim @connected.units == load_left(@settings, @shed_times.size)
  claim is_in_stage_order(@outcome.events)
  claim has_right_loads(@outcome.events, @settings)

fn Tally.add(edit self, switch: Switch) {
  proved require switch.shed_before == @shed_times.size, switch.shed_after <= @settings.stages.size
  claim identical(@settings, old @settings) and @shed_times.size == switch.shed_after
  claim has_added_events(old @outcome.events, switch, @shed_times.size, @outcome.events)

  while @shed_times.size != switch.shed_after {
    invariant identical(@settings, old @settings)
    invariant min(switch.shed_before, switch.shed_after)
      <= @shed_times.size
      <= max(switch.shed_before, switch.shed_after)
    invariant has_added_events(old @outcome.events, switch, @shed_times.size, @outcome.events)

    if @shed_times.size < switch.shed_after {
      @shed(switch.sample)
    } else {
      @restore(switch.sample)
    }
  }
}

// `after` is `before`, and then the switch's events as far as leaves `count` stages shed.
spec fn has_added_events(before: [Event], switch: Switch, count: Int, after: [Event]) -> Bool {
  after.size == before.size + (count - switch.shed_before).abs()
    and identical(after[..before.size], before)
    and every i in before.size..after.size { is_part_of(after[i], switch, i - before.size) }
}

fn Tally.shed(edit self, sample: Sample) {
  proved require @shed_times.size < @settings.stages.size

  index = @shed_times.size
  @connected -= @settings.stages[index].load
  @shed_times.push(sample.time)
  @outcome.peak_shed = max(@outcome.peak_shed, @settings.system_load - @connected)
  @outcome.events.push(Event { sample, action: :shed, stage: index + 1, connected: @connected })
}

fn Tally.restore(edit self, sample: Sample) {
  proved require @shed_times.size > 0

  start = @shed_times.pop() else panic("a stage is shed before it's restored")
  index = @shed_times.size
  load = @settings.stages[index].load
  @connected += load
  @outcome.add_outage(load, Outage { start, end: sample.time, is_open: false })
  @outcome.events.push(Event { sample, action: :restore, stage: index + 1, connected: @connected })
}

fn Tally.finish(take self, end: Time) -> Outcome {
  var outcome = take @outcome
  for index, start in @shed_times {
    outcome.add_outage(@settings.stages[index].load, Outage { start, end, is_open: true })
  }

  outcome
}

// Of outages that are equally long, the one that ended first is kept.
fn Outcome.add_outage(edit self, load: Kilowatts, outage: Outage) {
  @lost_microjoules += i128(load.units) * outage.length().units
  if @longest_outage is some(longest) and longest.length() >= outage.length() { return }
  @longest_outage = outage
}
