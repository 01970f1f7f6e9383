// The proof that an outcome's totals are those of its events.
part of outcome

// The energy that the stages which are still shed have lost by `time`.
spec fn lost_while_open(stages: [Stage], shed_times: [Time], time: Int) -> Int {
  require shed_times.size <= stages.size
  decreases shed_times.size

  start = shed_times.last() else return 0
  index = shed_times.size - 1
  lost_while_open(stages, shed_times[..index], time)
    + stages[index].load.units * (time - start.units)
}

proof fn open_loss_grows(stages: [Stage], shed_times: [Time], time: Int) {
  require shed_times.size <= stages.size
  decreases shed_times.size
  claim lost_while_open(stages, shed_times, time)
    == lost_while_open(stages, shed_times, 0)
      + time * stages[..shed_times.size].sum(stage => stage.load.units)

  if shed_times.size > 0 {
    open_loss_grows(stages, shed_times[..shed_times.size - 1], time)
  }
}

// The tally's claim is about time 0, and both of its sides grow at the same rate from there.
proof fn loss_at(tally: Tally, time: Int) {
  claim tally.outcome.lost_microjoules
      + lost_while_open(tally.settings.stages, tally.shed_times, time)
    == lost_until(tally.outcome.events, tally.settings, time)

  open_loss_grows(tally.settings.stages, tally.shed_times, time)
}

pub proof fn totals_are_bounded(outcome: Outcome, settings: Settings, start: Time, end: Time) {
  require has_right_loads(outcome.events, settings), has_right_totals(outcome, settings, end)
  require never_goes_back(outcome.events), start <= end
  require every event in outcome.events { start <= event.sample.time <= end }
  claim every event in outcome.events { 0 <= event.connected <= settings.system_load }
  claim 0 <= outcome.peak_shed <= settings.system_load
  claim 0 <= outcome.lost_microjoules <= settings.system_load.units * (end.units - start.units)

  loss_is_bounded(outcome.events, settings, start.units, end.units)
}

proof fn loss_is_bounded(events: [Event], settings: Settings, start: Int, end: Int) {
  require never_goes_back(events), start <= end
  require every event in events {
    0 <= event.connected <= settings.system_load and start <= event.sample.time.units
  }

  require if events.last() is some(event) { event.sample.time.units <= end }
  decreases events.size
  claim 0 <= lost_until(events, settings, end) <= settings.system_load.units * (end - start)

  event = events.last() else return
  loss_is_bounded(events[..events.size - 1], settings, start, event.sample.time.units)
}
