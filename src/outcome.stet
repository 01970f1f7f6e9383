// What a replay meant for the customers: each stage's sheds and restores, and their totals.
part outcome_rules, proofs/outcome_totals

import ./replay { Replay, Switch, is_chain, shed_count_after }
import ./sample { Sample }
import ./settings { Settings, Stage }
import ./units { Kilowatts, Seconds, Time }

pub type Action = shed | restore

// `stage` counts from 1, and `connected` is the load that's left on after the event.
pub data Event { sample: Sample, action: Action, stage: Int, connected: Kilowatts }

// A time during which one stage was shed. If it's open, the recording ended first.
pub data Outage { start: Time, end: Time, is_open: Bool }

pub fn Outage.length(self) -> Seconds { @end - @start }

pub data Outcome {
  events: List<Event> = [],
  peak_shed: Kilowatts = 0,
  lost_microjoules: i128 = 0,  // Watts times microseconds, so that the sum is exact.
  longest_outage: Outage? = none,
  first_held_back: List<Time?> = [],  // For each stage, or none if it never was.
  waiting_since: List<Time?> = [],    // For each stage, or none if it doesn't end waiting to trip.
}

// Then the totals are only those so far. Stage 1 is the last to restore.
pub fn Outcome.ends_with_load_shed(self) -> Bool {
  @events.last() is some(event) and (event.action is :shed or event.stage > 1)
}

// Then more might have been shed, had the recording gone on.
pub fn Outcome.ends_waiting_to_trip(self) -> Bool { @waiting_since.any(since => since is not none) }

// `end` is the time of the recording's last sample.
pub fn Outcome.of(settings: Settings, replay: Replay, end: Time) -> Outcome {
  proved require is_chain(replay.switches, settings.stages.size)
  claim lists_switches(result.events, replay.switches)
  claim is_in_stage_order(result.events)
  claim left_shed(result.events) == shed_count_after(replay.switches)
  claim has_right_loads(result.events, settings)
  claim has_right_totals(result, settings, end)
  claim result.first_held_back == replay.relay.first_held_back
  claim result.waiting_since == replay.waiting_since()

  var tally = Tally {
    settings,
    outcome: Outcome {},
    connected: settings.system_load,
    shed_times: [],
  }

  for at, switch in replay.switches {
    // The tally is where the switches so far have left the relay, so the next one starts there.
    invariant tally.shed_times.size == shed_count_after(replay.switches[..at])

    tally.add(switch)
  }

  Outcome {
    ..tally.finish(end),
    first_held_back: replay.relay.first_held_back,
    waiting_since: replay.waiting_since(),
  }
}

// The outcome so far. `shed_times` says when each of the stages that are now shed went off.
type Tally { settings: Settings, outcome: Outcome, connected: Kilowatts, shed_times: List<Time> }
  claim @shed_times.size == left_shed(@outcome.events) and @shed_times.size <= @settings.stages.size
  claim @connected.units == load_left(@settings, @shed_times.size)
  claim is_in_stage_order(@outcome.events)
  claim has_right_loads(@outcome.events, @settings)
  claim is_peak(@outcome.peak_shed, @outcome.events, @settings)
  claim @outcome.lost_microjoules + lost_while_open(@settings.stages, @shed_times, 0)
    == lost_until(@outcome.events, @settings, 0)
  claim every i, start in @shed_times { start == last_shed_time(@outcome.events, i + 1) }
  claim is_first_longest(@outcome.longest_outage, closed_outages(@outcome.events))

fn Tally.add(edit self, switch: Switch) {
  proved require switch.shed_before == @shed_times.size, switch.shed_after <= @settings.stages.size
  claim identical(@settings, old @settings) and @shed_times.size == switch.shed_after
  claim has_added_events(old @outcome.events, switch, @shed_times.size, @outcome.events)

  while @shed_times.size != switch.shed_after {
    invariant min(switch.shed_before, switch.shed_after)
      <= @shed_times.size
      <= max(switch.shed_before, switch.shed_after)

    if @shed_times.size < switch.shed_after {
      @shed(switch.sample)
    } else {
      @restore(switch.sample)
    }
  }
}

// `after` is `before`, and then the switch's events as far as leaves `count` stages shed.
spec fn has_added_events(before: [Event], switch: Switch, count: Int, after: [Event]) -> Bool {
  after.size == before.size + (count - switch.shed_before).abs()
    and identical(after[..before.size], before)
    and every i in before.size..after.size { is_part_of(after[i], switch, i - before.size) }
}

fn Tally.shed(edit self, sample: Sample) {
  proved require @shed_times.size < @settings.stages.size

  proof loss_at(self, sample.time.units)
  index = @shed_times.size
  @connected -= @settings.stages[index].load
  @shed_times.push(sample.time)
  @outcome.peak_shed = max(@outcome.peak_shed, @settings.system_load - @connected)
  @outcome.events.push(Event { sample, action: :shed, stage: index + 1, connected: @connected })
}

fn Tally.restore(edit self, sample: Sample) {
  proved require @shed_times.size > 0

  proof loss_at(self, sample.time.units)
  start = @shed_times.pop() else panic("a stage is shed before it's restored")
  index = @shed_times.size
  load = @settings.stages[index].load
  @connected += load
  @outcome.add_outage(load, Outage { start, end: sample.time, is_open: false })
  @outcome.events.push(Event { sample, action: :restore, stage: index + 1, connected: @connected })
  prove identical(@outcome.events[..@outcome.events.size - 1], old @outcome.events)
  proof open_loss_grows(@settings.stages, @shed_times, sample.time.units)
}

fn Tally.finish(take self, end: Time) -> Outcome {
  claim identical(result.events, old @outcome.events)
  claim has_right_totals(result, old @settings, end)

  proof loss_at(self, end.units)
  spec closed = @outcome
  Tally { settings, outcome: unfinished, shed_times, .. } = take self
  var outcome = unfinished
  for index, start in shed_times {
    invariant identical(outcome.events, closed.events) and outcome.peak_shed == closed.peak_shed
    invariant outcome.lost_microjoules
      == closed.lost_microjoules + lost_while_open(settings.stages, shed_times[..index], end.units)
    invariant is_first_longest(
      outcome.longest_outage,
      closed_outages(outcome.events) + open_outages(outcome.events, index, end),
    )

    outcome.add_outage(settings.stages[index].load, Outage { start, end, is_open: true })
  }

  outcome
}

// Of outages that are equally long, the one that ended first is kept.
fn Outcome.add_outage(edit self, load: Kilowatts, outage: Outage) {
  @lost_microjoules += i128(load.units) * outage.length().units
  if @longest_outage is some(longest) and longest.length() >= outage.length() { return }
  @longest_outage = outage
}
