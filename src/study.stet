// One pass over a recording, which replays it through every candidate's settings.
part proofs/study_events

import ./outcome {
  Event, Outcome, has_right_loads, has_right_totals, is_in_stage_order, left_shed, lists_switches,
  never_goes_back, totals_are_bounded,
}
import ./recording {
  Decoder, Summary, comes_after, gap_count, has_added_records, holds_no_sample, is_summary_of,
  parse_sample, record_size,
}
import ./replay { Replay, Switch, are_first_holds, is_right_log }
import ./rules { are_waiting_since, is_in_time_order, stayed_above, stayed_below }
import ./sample { Sample }
import ./settings { Settings, Stage }
import ./units { Interval, Time }

// One settings file.
pub data Candidate { name: Text, settings: Settings }

// How the candidate of this name did in one recording.
pub data Trial { name: Text, outcome: Outcome }

// What a finished study found. A recording that's mostly gaps, or has no readings, gives none.
pub type Findings { pub readonly summary: Summary, pub readonly trials: List<Trial> }
  claim 2 * @summary.gaps <= @summary.samples - 1
  claim @summary.without_reading < @summary.samples

pub spec fn Findings.has_trial_of_each(self, candidates: [Candidate]) -> Bool {
  @trials.size == candidates.size
    and every i, candidate in candidates { @trials[i].name == candidate.name }
}

// There's a replay for each candidate.
pub type Study {
  pub readonly candidates: List<Candidate>,
  pub readonly decoder: Decoder,
  replays: List<Replay>,
}
  claim @replays.size == @candidates.size

  // Each replay has its own candidate's stages, and the interval by which gaps are counted.
  claim every i, replay in @replays {
    identical(replay.relay.stages, @candidates[i].settings.stages)
      and replay.relay.interval == @decoder.interval
  }

  // Each has been given every sample once and in order, up to the block that's being filled.
  claim every replay in @replays {
    identical(replay.history + @decoder.block, @decoder.accepted)
  }

pub fn Study.new(take candidates: List<Candidate>, interval: Interval) -> Study {
  claim identical(result.candidates, old candidates) and result.decoder.interval == interval
  claim result.decoder.accepted.size == 0

  replays = candidates.map(candidate => Replay(candidate.settings.stages, interval))
  Study { candidates, decoder: Decoder(interval), replays }
}

pub spec fn Study.has_setup_of(self, other: Study) -> Bool {
  identical(@candidates, other.candidates) and @decoder.interval == other.decoder.interval
}

// Takes one line of a text recording.
pub fn Study.add_line(edit self, line: [u8]) {
  claim @has_setup_of(old self)

  // The line's sample is taken once, and is refused only if it's malformed or out of order.
  spec earlier = old @decoder.accepted
  claim if holds_no_sample(line, earlier) {
    succeeds and identical(@decoder.accepted, earlier)
  } else if parse_sample(line.trim()) returns sample and comes_after(sample.time, earlier) {
    succeeds and identical(@decoder.accepted, earlier + [sample])
  } else {
    fails
  }

  @decoder.add_line(line, block => replay_block(edit @replays, block))
}

// Takes some whole records of a binary recording.
pub fn Study.add_records(edit self, records: [u8]) {
  claim @has_setup_of(old self)
  claim if succeeds {
    has_added_records(old @decoder.accepted, records, records.size / record_size, @decoder.accepted)
  }

  @decoder.add_records(records, block => replay_block(edit @replays, block))
}

pub fn Study.finish(take self) -> Findings {
  spec samples = old @decoder.accepted
  spec interval = old @decoder.interval
  spec has_reading = any sample in samples { not sample.hertz.is_nan() }
  claim fails == (not has_reading or 2 * gap_count(samples, interval) > samples.size - 1)
  claim if succeeds { is_summary_of(result.summary, samples, interval) }
  claim if succeeds {
    result.has_trial_of_each(old @candidates) and every i, candidate in old @candidates {
      is_right_outcome(result.trials[i].outcome, candidate.settings, samples, interval)
    }
  }

  Study { candidates, decoder, replays: unfinished } = take self
  var replays = unfinished
  summary = decoder.finish(block => replay_block(edit replays, block))
  trials = List.filled_by(candidates.size, i => Trial {
    name: candidates[i].name,
    outcome: outcome_of(candidates[i].settings, replays[i], summary.end),
  })

  Findings { summary, trials }
}

// All that's proved of an outcome, for a recording with these samples.
spec fn is_right_outcome(
  outcome: Outcome,
  settings: Settings,
  samples: [Sample],
  interval: Interval,
) -> Bool {
  opaque

  events = outcome.events
  (any switches: List<Switch> {
    is_right_log(switches, samples, settings.stages, interval)
      and lists_switches(events, switches)
      and are_first_holds(outcome.first_held_back, switches, samples, settings.stages, interval)
  })
    and are_waiting_since(
      outcome.waiting_since,
      samples,
      settings.stages,
      interval,
      left_shed(events),
    )
    and not hides_a_dip(outcome, samples, settings.stages)
    and (every event in events { has_cause(event, samples, settings.stages, interval) })
    and (every event in events { not is_hasty_restore(event, samples, settings.stages) })
    and never_goes_back(events)
    and is_in_stage_order(events)
    and has_right_loads(events, settings)
    and samples.size > 0
    and has_right_totals(outcome, settings, samples[samples.size - 1].time)
    and is_possible(outcome, settings, samples)
}

// The recording ends below a threshold, and yet the outcome gives no sign of it. This doesn't go by
// rules.stet.
spec fn hides_a_dip(outcome: Outcome, samples: [Sample], stages: [Stage]) -> Bool {
  samples.last() is some(last)
    and (any stage in stages { last.hertz < stage.trip_hz })
    and not outcome.ends_with_load_shed()
    and not outcome.ends_waiting_to_trip()
}

// No load or energy is negative, or is more than the whole system has over the whole recording.
spec fn is_possible(outcome: Outcome, settings: Settings, samples: [Sample]) -> Bool {
  require samples.size > 0

  microseconds = samples[samples.size - 1].time.units - samples[0].time.units
  (every event in outcome.events { 0 <= event.connected <= settings.system_load })
    and 0 <= outcome.peak_shed <= settings.system_load
    and 0 <= outcome.lost_microjoules <= settings.system_load.units * microseconds
}

// Nobody is cut off, or put back on a weak grid, without cause. This doesn't go by the switches.
spec fn has_cause(event: Event, samples: [Sample], stages: [Stage], interval: Interval) -> Bool {
  any at in 0..samples.size { is_caused_at(event, samples, at, stages, interval) }
}

spec fn is_caused_at(
  event: Event,
  samples: [Sample],
  at: Int,
  stages: [Stage],
  interval: Interval,
) -> Bool {
  opaque

  0 <= at < samples.size
    and identical(event.sample, samples[at])
    and 0.0 < event.sample.hertz <= 1000.0
    and 1 <= event.stage <= stages.size
    and match event.action {
      :shed => stayed_below(samples[..at + 1], stages[event.stage - 1], interval)
      :restore => stayed_above(samples[..at + 1], stages[event.stage - 1], interval)
    }
}

// Load comes back within its stage's `restore_after` of a weak or unknown frequency, or of the
// start of the recording. This goes by the clock alone, and not by rules.stet.
spec fn is_hasty_restore(event: Event, samples: [Sample], stages: [Stage]) -> Bool {
  opaque

  now = event.sample.time
  event.action is :restore
    and stages.get(event.stage - 1) is some(stage)
    and stage.restore_after is some(wait)
    and any i, sample in samples {
      (i == 0 and now - sample.time < wait)
        or (0 <= now - sample.time <= wait and not (sample.hertz > stage.restore_hz))
    }
}

fn outcome_of(settings: Settings, replay: Replay, end: Time) -> Outcome {
  proved require is_in_time_order(replay.history), identical(replay.relay.stages, settings.stages)
  proved require replay.history.last()?.time == end
  claim is_right_outcome(result, settings, replay.history, replay.relay.interval)

  outcome = Outcome.of(settings, replay, end)
  proof events_have_causes(
    outcome.events, replay.switches, replay.history, settings.stages, replay.relay.interval,
  )
  proof restores_are_not_hasty(
    outcome.events, replay.history, settings.stages, replay.relay.interval,
  )
  proof totals_are_bounded(outcome, settings, replay.history[0].time, end)
  outcome
}

fn replay_block(edit replays: List<Replay>, block: [Sample]) {
  claim replays.size == old replays.size
  claim every i, replay in replays {
    identical(replay.history, (old replays)[i].history + block)
      and identical(replay.relay.stages, (old replays)[i].relay.stages)
      and replay.relay.interval == (old replays)[i].relay.interval
  }

  for edit replay in replays { replay.add(block) }
}
