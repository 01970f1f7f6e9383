// The proof that a right list of switches gives events that each have a cause.
part of study

proof fn events_have_causes(
  events: [Event],
  switches: [Switch],
  history: [Sample],
  stages: [Stage],
  interval: Interval,
) {
  require is_in_time_order(history)
  require is_right_log(switches, history, stages, interval), lists_switches(events, switches)
  decreases history.size
  claim every event in events { has_cause(event, history, stages, interval) }
  claim if events.size > 0 {
    history.size > 0 and events[events.size - 1].sample.time <= history[history.size - 1].time
  }

  claim never_goes_back(events)

  sample = history.last() else return
  earlier = history[..history.size - 1]
  if switches.last() is some(switch) and identical(switch.sample, sample) {
    first = events.size - (switch.shed_after - switch.shed_before).abs()
    events_have_causes(events[..first], switches[..switches.size - 1], earlier, stages, interval)
  } else {
    events_have_causes(events, switches, earlier, stages, interval)
  }
}

proof fn restores_are_not_hasty(
  events: [Event],
  history: [Sample],
  stages: [Stage],
  interval: Interval,
) {
  require is_in_time_order(history)
  require every event in events { has_cause(event, history, stages, interval) }
  claim every event in events { not is_hasty_restore(event, history, stages) }
}
