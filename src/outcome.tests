import ./model { StagePlan, Stretch }
import ./relay { Relay }
import ./replay
import ./settings { Stage }
import ./units { Delay, Load }

fn outcome_of(settings: Settings, samples: [Sample], cut: Size = 0) -> Outcome {
  var relay = Relay(settings.stages, 1), switches = List<Switch>()
  replay.skip_through(edit relay, samples[..cut], edit switches)
  replay.skip_through(edit relay, samples[cut..], edit switches)
  Outcome.of(settings, switches, samples[samples.size - 1].time)
}

test "the events and totals match the model, wherever the recording is cut in two" (
  first: StagePlan,
  others: List<StagePlan>,
  stretches: List<Stretch>,
  cut: u16,
) {
  stages = model.stages_of(first, others)
  readings = model.readings_of(stretches)
  expected = model.replay(stages, readings)

  settings = Settings {
    system_load: Load(model.system_load),
    stages: stages.map(stage => Stage {
      trip_hz: F64(stage.trip),
      restore_hz: F64(stage.restore),
      delay: Delay(stage.delay),
      load: Load(stage.load),
    }),
  }

  samples = readings.map(reading => Sample {
    time: Time(reading.second),
    hertz: reading.hertz.map(hertz => F64(hertz)) else F64.nan(),
  })

  outcome = outcome_of(settings, samples, Int(cut) % samples.size)

  expect outcome.events.map(
    event => (event.sample.time.units, event.action is :shed, event.stage, event.connected)
  )
    == expected.events.map(
      event => (event.second * 1_000_000, event.is_shed, event.stage, Kilowatts(event.connected))
    )
  expect outcome.peak_shed == Kilowatts(expected.peak)
  expect outcome.lost_microjoules == i128(expected.kilojoules) * 1_000_000_000
  expect outcome.longest_outage.map(outage => outage.length())
    == expected.longest_outage.map(seconds => Seconds(seconds))
}

fn one_instant_stage(load: Load) -> Settings {
  Settings {
    system_load: load,
    stages: [Stage { trip_hz: 59.0, restore_hz: 59.5, delay: 0, load }],
  }
}

fn each_second(readings: [F64]) -> List<Sample> {
  List.filled_by(readings.size, second => Sample { time: Time(second), hertz: readings[second] })
}

test "of two outages that are equally long, the first is the longest" {
  outcome = outcome_of(one_instant_stage(5), each_second([58.0, 60.0, 58.0, 60.0]))
  expect outcome.longest_outage == Outage { start: 0, end: 1, is_open: false }
}

test "a stage that's still shed counts up to the last sample" {
  outcome = outcome_of(one_instant_stage(5), each_second([58.0, 60.0, 58.0, 58.0, F64.nan()]))
  expect outcome.longest_outage == Outage { start: 2, end: 4, is_open: true }
  expect outcome.lost_microjoules == 15_000_000_000
}

test "the largest load, lost for the longest time, doesn't overflow" {
  samples = [
    Sample { time: -1_000_000_000_000, hertz: 58.0 },
    Sample { time: 1_000_000_000_000, hertz: 60.0 },
  ]
  outcome = outcome_of(one_instant_stage(Kilowatts.units(Int.max_value())), samples)
  expect outcome.lost_microjoules == i128(Int.max_value()) * 2_000_000_000_000_000_000
}
