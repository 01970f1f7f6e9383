// One pass over a recording, which replays it through every candidate's settings.
import ./outcome { Outcome }
import ./recording { Decoder, Summary }
import ./replay { Replay }
import ./sample { Sample }
import ./settings { Settings }
import ./units { Interval }

// One settings file.
pub data Candidate { name: Text, settings: Settings }

// There's a replay for each candidate.
pub type Study {
  pub readonly candidates: List<Candidate>,
  pub readonly decoder: Decoder,
  replays: List<Replay>,
}
  claim @replays.size == @candidates.size

  // Each replay has its own candidate's stages, and the interval by which gaps are counted.
  claim every i, replay in @replays {
    identical(replay.relay.stages, @candidates[i].settings.stages)
      and replay.relay.interval == @decoder.interval
  }

  // Each has been given every sample once and in order, up to the block that's being filled.
  claim every replay in @replays {
    identical(replay.history + @decoder.block, @decoder.accepted)
  }

pub fn Study.new(take candidates: List<Candidate>, interval: Interval) -> Study {
  claim identical(result.candidates, old candidates) and result.decoder.interval == interval
  claim result.decoder.accepted.size == 0

  replays = candidates.map(candidate => Replay(candidate.settings.stages, interval))
  Study { candidates, decoder: Decoder(interval), replays }
}

// Takes one line of a text recording.
pub fn Study.add_line(edit self, line: [u8]) {
  @decoder.add_line(line, block => add_to_each(edit @replays, block))
}

// Takes some whole records of a binary recording.
pub fn Study.add_records(edit self, records: [u8]) {
  @decoder.add_records(records, block => add_to_each(edit @replays, block))
}

// Returns each candidate's name and outcome.
pub fn Study.finish(take self) -> (Summary, List<(Text, Outcome)>) {
  Study { candidates, decoder, replays: unfinished } = take self
  var replays = unfinished
  summary = decoder.finish(block => add_to_each(edit replays, block))
  outcomes = List.filled_by(
    candidates.size,
    i => (candidates[i].name, Outcome.of(candidates[i].settings, replays[i].switches, summary.end)),
  )
  (summary, outcomes)
}

fn add_to_each(edit replays: List<Replay>, block: [Sample]) {
  claim replays.size == old replays.size
  claim every i, replay in replays {
    identical(replay.history, (old replays)[i].history + block)
      and identical(replay.relay.stages, (old replays)[i].relay.stages)
      and replay.relay.interval == (old replays)[i].relay.interval
  }

  for edit replay in replays { replay.add(block) }
}
