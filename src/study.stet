// One pass over a recording, which replays it through every candidate's settings.
import ./outcome { Outcome }
import ./recording {
  Decoder, Summary, comes_after, has_added_records, holds_no_sample, parse_sample, record_size,
}
import ./replay { Replay }
import ./sample { Sample }
import ./settings { Settings }
import ./units { Interval }

// One settings file.
pub data Candidate { name: Text, settings: Settings }

// There's a replay for each candidate.
pub type Study {
  pub readonly candidates: List<Candidate>,
  pub readonly decoder: Decoder,
  replays: List<Replay>,
}
  claim @replays.size == @candidates.size

  // Each replay has its own candidate's stages, and the interval by which gaps are counted.
  claim every i, replay in @replays {
    identical(replay.relay.stages, @candidates[i].settings.stages)
      and replay.relay.interval == @decoder.interval
  }

  // Each has been given every sample once and in order, up to the block that's being filled.
  claim every replay in @replays {
    identical(replay.history + @decoder.block, @decoder.accepted)
  }

pub fn Study.new(take candidates: List<Candidate>, interval: Interval) -> Study {
  claim identical(result.candidates, old candidates) and result.decoder.interval == interval
  claim result.decoder.accepted.size == 0

  replays = candidates.map(candidate => Replay(candidate.settings.stages, interval))
  Study { candidates, decoder: Decoder(interval), replays }
}

pub spec fn Study.has_setup_of(self, other: Study) -> Bool {
  identical(@candidates, other.candidates) and @decoder.interval == other.decoder.interval
}

// Takes one line of a text recording.
pub fn Study.add_line(edit self, line: [u8]) {
  claim @has_setup_of(old self)

  // The line's sample is taken once, and is refused only if it's malformed or out of order.
  spec earlier = old @decoder.accepted
  claim if holds_no_sample(line, earlier) {
    succeeds and identical(@decoder.accepted, earlier)
  } else if parse_sample(line.trim()) returns sample and comes_after(sample.time, earlier) {
    succeeds and identical(@decoder.accepted, earlier + [sample])
  } else {
    fails
  }

  @decoder.add_line(line, block => add_to_each(edit @replays, block))
}

// Takes some whole records of a binary recording.
pub fn Study.add_records(edit self, records: [u8]) {
  claim @has_setup_of(old self)
  claim if succeeds {
    has_added_records(old @decoder.accepted, records, records.size / record_size, @decoder.accepted)
  }

  @decoder.add_records(records, block => add_to_each(edit @replays, block))
}

// Returns each candidate's name and outcome.
pub fn Study.finish(take self) -> (Summary, List<(Text, Outcome)>) {
  Study { candidates, decoder, replays: unfinished } = take self
  var replays = unfinished
  summary = decoder.finish(block => add_to_each(edit replays, block))
  outcomes = List.filled_by(
    candidates.size,
    i => (candidates[i].name, Outcome.of(candidates[i].settings, replays[i].switches, summary.end)),
  )
  (summary, outcomes)
}

fn add_to_each(edit replays: List<Replay>, block: [Sample]) {
  claim replays.size == old replays.size
  claim every i, replay in replays {
    identical(replay.history, (old replays)[i].history + block)
      and identical(replay.relay.stages, (old replays)[i].relay.stages)
      and replay.relay.interval == (old replays)[i].relay.interval
  }

  for edit replay in replays { replay.add(block) }
}
