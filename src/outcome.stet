// What a replay meant for the customers: each stage's sheds and restores, and their totals.
import ./replay { Switch }
import ./sample { Sample }
import ./settings { Settings }
import ./units { Kilowatts, Seconds, Time }

pub type Action = shed | restore

// `stage` counts from 1, and `connected` is the load that's left on after the event.
pub data Event { sample: Sample, action: Action, stage: Int, connected: Kilowatts }

// A time during which one stage was shed. If it's open, the recording ended first.
pub data Outage { start: Time, end: Time, is_open: Bool }

pub fn Outage.length(self) -> Seconds { @end - @start }

pub data Outcome {
  events: List<Event> = [],
  peak_shed: Kilowatts = 0,
  lost_microjoules: i128 = 0,  // Watts times microseconds, so that the sum is exact.
  longest_outage: Outage? = none,
}

// `end` is the time of the recording's last sample.
pub fn Outcome.of(settings: Settings, switches: [Switch], end: Time) -> Outcome {
  var outcome = Outcome {}, connected: Kilowatts = settings.system_load
  var shed_times = List<Time>()  // When each of the stages that are now shed went off.
  for Switch { sample, shed_before, shed_after } in switches {
    for index in shed_before..shed_after {
      connected -= settings.stages[index].load
      shed_times.push(sample.time)
      outcome.peak_shed = max(outcome.peak_shed, settings.system_load - connected)
      outcome.events.push(Event { sample, action: :shed, stage: index + 1, connected })
    }

    for index in reverse shed_after..shed_before {
      load = settings.stages[index].load
      connected += load
      start = shed_times.pop() else panic("a stage is shed before it's restored")
      outcome.add_outage(load, Outage { start, end: sample.time, is_open: false })
      outcome.events.push(Event { sample, action: :restore, stage: index + 1, connected })
    }
  }

  for index, start in shed_times {
    outcome.add_outage(settings.stages[index].load, Outage { start, end, is_open: true })
  }

  outcome
}

// Of outages that are equally long, the one that ended first is kept.
fn Outcome.add_outage(edit self, load: Kilowatts, outage: Outage) {
  @lost_microjoules += i128(load.units) * outage.length().units
  if @longest_outage is some(longest) and longest.length() >= outage.length() { return }
  @longest_outage = outage
}
