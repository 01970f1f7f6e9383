import ./units { Delay }

const nan = F64.nan()

fn mild(delay: Delay) -> Stage { Stage { trip_hz: 59.0, restore_hz: 59.5, delay, load: 1 } }
fn severe(delay: Delay) -> Stage { Stage { trip_hz: 58.0, restore_hz: 58.5, delay, load: 1 } }
fn restoring_after(stage: Stage, wait: Delay) -> Stage { Stage { ..stage, restore_after: wait } }

// Steps through one reading a second, in which 0 stands for a sample that isn't there at all.
// Returns the number of stages that are shed after each second.
fn shed_counts(stages: List<Stage>, readings: [F64]) -> Text {
  var relay = Relay(stages, 1), counts = ""
  for second, hertz in readings {
    if hertz != 0.0 { relay.step(Sample { time: Time(second), hertz }) }
    counts.add("{relay.shed_count}")
  }

  counts
}

test "a stage trips and restores as soon as its delay has passed" {
  expect shed_counts([mild(2)], [60.0, 58.9, 58.9, 58.9, 59.6, 59.6, 59.6]) == "0001110"
  expect shed_counts([mild(1.000001)], [58.9, 58.9, 58.9]) == "001"
  expect shed_counts([mild(0)], [58.9, 59.6, 58.9]) == "101"
}

test "nothing switches inside the band, or on its edges" {
  hertz = each(59.0, 59.25, 59.5)
  expect shed_counts([mild(0)], [hertz, 58.9, hertz]) == "011"
}

test "a recovery, a NaN or a missing sample starts the trip delay again" {
  upset = each(59.0, nan, 0.0)
  expect shed_counts([mild(2)], [58.0, 58.0, upset, 58.0, 58.0, 58.0]) == "000001"
}

test "a dip, a NaN or a missing sample starts the restore delay again" {
  upset = each(59.5, nan, 0.0)
  expect shed_counts([mild(2)], [58.0, 58.0, 58.0, 60.0, 60.0, upset, 60.0, 60.0, 60.0])
    == "001111110"
}

test "a NaN switches nothing, even with no delay" {
  expect shed_counts([mild(0)], [nan, 58.0, nan, 60.0]) == "0110"
}

test "the stages' timers run side by side" {
  expect shed_counts([mild(1), severe(2)], [57.0, 57.0, 57.0]) == "012"
}

test "a severe stage waits for a slower mild one to shed" {
  expect shed_counts([mild(3), severe(1)], [57.0, 57.0, 57.0, 57.0]) == "0002"
  expect shed_counts([mild(3), severe(1)], [57.0, 57.0, 57.0, 58.5]) == "0001"
}

test "a mild stage waits for a slower severe one to restore" {
  expect shed_counts([mild(0), severe(2)], [57.0, 57.0, 57.0, 60.0, 60.0, 60.0]) == "112220"
}

test "a stage restores as soon as its own wait has passed, which isn't added to its delay" {
  readings = [58.0, 58.0, 60.0, 60.0, 60.0, 60.0, 60.0]
  expect shed_counts([restoring_after(mild(1), 3)], readings) == "0111100"
  expect shed_counts([restoring_after(mild(1), 3.000001)], readings) == "0111110"
  expect shed_counts([restoring_after(mild(1), 1e12)], readings) == "0111111"
  expect shed_counts([restoring_after(mild(0), 0)], readings) == "1100000"
}

test "a wait that's no longer than the delay changes neither the trip nor the restore" {
  wait: Delay = each(0, 1, 2)
  expect shed_counts([restoring_after(mild(2), wait)], [58.0, 58.0, 58.0, 60.0, 60.0, 60.0])
    == "001110"
}

test "a dip, a NaN or a missing sample starts a stage's own wait again" {
  upset = each(58.0, 59.5, nan, 0.0)
  expect shed_counts([restoring_after(mild(0), 2)], [58.0, 60.0, 60.0, upset, 60.0, 60.0, 60.0])
    == "1111110"
}

test "the stages' waits run side by side, and they still restore in reverse order" {
  readings = [57.0, 60.0, 60.0, 60.0, 60.0]
  expect shed_counts([restoring_after(mild(0), 3), restoring_after(severe(0), 2)], readings)
    == "22210"
  expect shed_counts([restoring_after(mild(0), 2), restoring_after(severe(0), 3)], readings)
    == "22220"
}

test "a skip stops at the first sample that would start a timer, and never passes a running one" {
  var relay = Relay([mild(0), severe(5)], 1)
  samples = [60.0, nan, 59.0, 58.9, 59.5, 58.0, 57.9, 59.0].map(hertz => Sample { time: 0, hertz })
  expect relay.skip_steady(samples) == 3
  relay.step(samples[3])
  expect relay.skip_steady(samples[4..]) == 2
  expect relay.skip_steady(samples) == 0
  relay.step(samples[6])
  expect relay.skip_steady(samples[7..]) == 0
}
