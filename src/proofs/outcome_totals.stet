// The proof that an outcome's totals are those of its events.
part of outcome

// The energy that the stages which are still shed have lost by `time`.
spec fn lost_while_open(stages: [Stage], shed_times: [Time], time: Int) -> Int {
  require shed_times.size <= stages.size
  decreases shed_times.size

  start = shed_times.last() else return 0
  index = shed_times.size - 1
  lost_while_open(stages, shed_times[..index], time)
    + stages[index].load.units * (time - start.units)
}

proof fn open_loss_grows(stages: [Stage], shed_times: [Time], time: Int) {
  require shed_times.size <= stages.size
  decreases shed_times.size
  claim lost_while_open(stages, shed_times, time)
    == lost_while_open(stages, shed_times, 0)
      + time * stages[..shed_times.size].sum(stage => stage.load.units)

  if shed_times.size > 0 {
    open_loss_grows(stages, shed_times[..shed_times.size - 1], time)
  }
}

// The tally's claim is about time 0, and both of its sides grow at the same rate from there.
proof fn loss_at(tally: Tally, time: Int) {
  claim tally.outcome.lost_microjoules
      + lost_while_open(tally.settings.stages, tally.shed_times, time)
    == lost_until(tally.outcome.events, tally.settings, time)

  open_loss_grows(tally.settings.stages, tally.shed_times, time)
}
