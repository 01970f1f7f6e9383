import ./model { Recorder, SettingsPlan, Stretch }
import ./settings { Stage }
import ./units { Interval, Load }

fn outcome_of(
  settings: Settings,
  samples: [Sample],
  interval: Interval = 1,
  cut: Size = 0,
) -> Outcome {
  var run = Replay(settings.stages, interval)
  run.add(samples[..cut])
  run.add(samples[cut..])
  Outcome.of(settings, run, samples[samples.size - 1].time)
}

fn hertz_of(microhertz: Int) -> F64 { F64(microhertz) / 1e6 }

test "the events and totals match the model, wherever the recording is cut in two" (
  recorder: Recorder,
  plan: SettingsPlan,
  stretches: List<Stretch>,
  cut: u16,
) {
  chosen = model.settings_of(plan, recorder)
  readings = model.readings_of(stretches, recorder)
  expected = model.replay(chosen, readings, recorder.interval)

  settings = Settings {
    system_load: Kilowatts.units(chosen.system_load),
    stages: chosen.stages.map(stage => Stage {
      trip_hz: hertz_of(stage.trip),
      restore_hz: hertz_of(stage.restore),
      delay: Seconds.units(stage.delay),
      load: Kilowatts.units(stage.load),
      restore_after: stage.wait.map(wait => Seconds.units(wait)),
    }),
  }

  samples = readings.map(reading => Sample {
    time: Seconds.units(reading.time),
    hertz: reading.microhertz.map(hertz_of) else F64.nan(),
  })

  outcome = outcome_of(settings, samples, Seconds.units(recorder.interval), Int(cut) % samples.size)

  expect outcome.events.map(
    event => (event.sample.time.units, event.action is :shed, event.stage, event.connected.units)
  ) == expected.events.map(event => (event.time, event.is_shed, event.stage, event.connected))
  expect outcome.peak_shed.units == expected.peak
  expect outcome.lost_microjoules == expected.microjoules
  expect outcome.longest_outage.map(
    outage => (outage.start.units, outage.end.units, outage.is_open)
  ) == expected.longest.map(outage => (outage.start, outage.end, outage.is_open))
  expect outcome.first_held_back.map(first => first?.units) == List.filled_by(
    chosen.stages.size,
    index => expected.holds.first_where(hold => hold.stage == index + 1)?.time,
  )
  expect outcome.waiting_since.map(since => since?.units) == List.filled_by(
    chosen.stages.size,
    index => expected.waiting.first_where(waiting => waiting.stage == index + 1)?.since,
  )
}

fn one_instant_stage(load: Load) -> Settings {
  Settings {
    system_load: load,
    stages: [Stage { trip_hz: 59.0, restore_hz: 59.5, delay: 0, load }],
  }
}

fn each_second(readings: [F64]) -> List<Sample> {
  List.filled_by(readings.size, second => Sample { time: Time(second), hertz: readings[second] })
}

test "of two outages that are equally long, the first is the longest" {
  outcome = outcome_of(one_instant_stage(5), each_second([58.0, 60.0, 58.0, 60.0]))
  expect outcome.longest_outage == Outage { start: 0, end: 1, is_open: false }
}

test "an outage that ends at the last sample comes before an equally long one that's still open" {
  quick = Stage { trip_hz: 59.0, restore_hz: 59.5, delay: 0, load: 1 }
  settings = Settings { system_load: 2, stages: [Stage { ..quick, restore_hz: 60.0 }, quick] }
  outcome = outcome_of(settings, each_second([58.0, 60.0]))
  expect outcome.longest_outage == Outage { start: 0, end: 1, is_open: false }
}

test "a stage that's still shed counts up to the last sample" {
  outcome = outcome_of(one_instant_stage(5), each_second([58.0, 60.0, 58.0, 58.0, F64.nan()]))
  expect outcome.longest_outage == Outage { start: 2, end: 4, is_open: true }
  expect outcome.lost_microjoules == 15_000_000_000
}

test "the largest load, lost for the longest time, doesn't overflow" {
  samples = [
    Sample { time: -1_000_000_000_000, hertz: 58.0 },
    Sample { time: 1_000_000_000_000, hertz: 60.0 },
  ]
  outcome = outcome_of(one_instant_stage(Kilowatts.units(Int.max_value())), samples)
  expect outcome.lost_microjoules == i128(Int.max_value()) * 2_000_000_000_000_000_000
}
