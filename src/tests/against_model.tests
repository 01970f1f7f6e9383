// All that the command prints is compared with the report of the slow model in model.tests.
import random
import server/scenarios { CommandResult, run_command, write_file }
import ../model { BoundPlan, ListingPlan, Recorder, SettingsPlan, StagePlan, Stretch, WaitPlan }
import ../model_text
import ./command { mostly_gaps, with_tool }

fn one_or_two(plan: SettingsPlan, rival: SettingsPlan?) -> List<SettingsPlan> {
  if rival is some(other) { [plan, other] } else { [plan] }
}

// Writes each candidate's settings file, and passes on their names as the command takes them.
fn with_candidates(candidates: [model.Settings], scene: fn(Str)) {
  names = List.filled_by(candidates.size, number => model_text.name_of(number))
  with_tool(() => {
    for number, candidate in candidates {
      write_file(names[number], model_text.settings_file(candidate))
    }

    scene(names.join(" "))
  })
}

// The model doesn't line up its columns.
fn unaligned(printed: CommandResult) -> CommandResult {
  CommandResult { ..printed, stdout: model_text.unaligned(printed.stdout) }
}

// Runs the command on a recording as text and as binary, and returns what the model prints.
fn expect_model_report(recorder: Recorder, plans: [SettingsPlan], stretches: [Stretch]) -> Text {
  candidates = plans.map(plan => model.settings_of(plan, recorder))
  readings = model.readings_of(stretches, recorder)
  expected = match model_text.refusal(readings, recorder.interval) {
    some(counts) => mostly_gaps("recording", counts)
    none => CommandResult { stdout: model_text.report(candidates, readings, recorder.interval) }
  }

  with_candidates(candidates, files => {
    arguments = "-i {model_text.short(recorder.interval)} recording {files}"
    write_file("recording", model_text.text_recording(readings))
    printed = run_command(arguments)
    expect unaligned(printed) == expected

    write_file("recording", model_text.binary_recording(readings))
    expect run_command("--binary {arguments}") == printed
  })

  expected.stdout
}

// Runs the command on a library, and returns what the model prints. The candidates' delays suit the
// first recording's interval.
fn expect_model_library(plans: [SettingsPlan], listed: [ListingPlan]) -> Text {
  candidates = plans.map(plan => model.settings_of(plan, listed[0].recorder))
  listings = listed.map(plan => model.listing_of(plan, candidates))
  var expected = CommandResult { stdout: model_text.library_report(candidates, listings) }
  for at, listing in listings {
    counts = model_text.refusal(listing.readings, listing.interval) else continue
    expected = mostly_gaps("events/{model_text.file_of(at)}", counts, "interval_s")
    break
  }

  with_candidates(candidates, files => {
    write_file("events/index.txt", model_text.index_file(listings))
    for at, listing in listings {
      path = "events/{model_text.file_of(at)}"
      if listing.is_binary {
        write_file(path, model_text.binary_recording(listing.readings))
      } else {
        write_file(path, model_text.text_recording(listing.readings))
      }
    }

    expect unaligned(run_command("--library events {files}")) == expected
  })

  expected.stdout
}

fn random_stage(edit rng: random.Rng) -> StagePlan {
  StagePlan {
    trip: rng.below(5),
    trip_nudge: 0,
    band: rng.below(4),
    restore_nudge: 0,
    delay: rng.below(4),
    delay_nudge: 0,
    feeder: model.Feeder.all[rng.below(model.Feeder.all.size)],
    wait: if rng.below(2) == 0 { none } else { WaitPlan { intervals: rng.below(5), nudge: 0 } },
  }
}

test "the command prints the model's report" (
  recorder: Recorder,
  plan: SettingsPlan,
  rival: SettingsPlan?,
  stretches: List<Stretch>,
) with scenarios {
  _ = expect_model_report(recorder, one_or_two(plan, rival), stretches)
}

// Generated recordings are short, and never fill a block.
test "the command prints the model's report for a recording of several blocks" with scenarios {
  var rng = random.new(5)
  stretches = List<Stretch>.filled_by(1400, _ => match rng.below(20) {
    0 => :nan
    1 => :dropout
    2 => :late(rng.below(3) - 1)
    3 => :early
    else => :hold(rng.below(5), rng.below(4))
  })

  mild = StagePlan {
    trip: 2,
    trip_nudge: 0,
    band: 1,
    restore_nudge: 0,
    delay: 3,
    delay_nudge: 0,
    feeder: :city,
    wait: none,
  }

  severe = StagePlan { ..mild, trip: 1, delay: 2, delay_nudge: 1, feeder: :street }
  plans = [
    SettingsPlan { first: mild, others: [severe], spare: 0 },
    SettingsPlan { first: StagePlan { ..mild, delay: 1 }, others: [severe, mild], spare: 1 },
    SettingsPlan {
      first: StagePlan { ..mild, delay: 1, wait: WaitPlan { intervals: 4, nudge: 1 } },
      others: [StagePlan { ..severe, wait: WaitPlan { intervals: 1, nudge: 0 } }],
      spare: 0,
    },
  ]
  expected = expect_model_report(each(Recorder.all), plans, stretches)
  expect expected.starts_with("4,") and expected.contains("restore 3")
  expect expected.contains("held back by")
}

test "the command prints the model's report for a library" (
  plan: SettingsPlan,
  rival: SettingsPlan?,
  first: ListingPlan,
  others: List<ListingPlan>,
) with scenarios {
  _ = expect_model_library(one_or_two(plan, rival), [first] + others.first_items(3))
}

// Generated libraries are small, and often have a recording that's refused.
test "the command prints the model's report for a busy library" with scenarios {
  var rng = random.new(each(0..5))
  plans = List.filled_by(3, _ => SettingsPlan {
    first: random_stage(edit rng),
    others: List.filled_by(3, _ => random_stage(edit rng)),
    spare: 0,
  })

  listed = List.filled_by(30, _ => ListingPlan {
    recorder: Recorder.all[rng.below(Recorder.all.size)],
    stretches: List<Stretch>.filled_by(rng.below(9), _ => :hold(rng.below(5), rng.below(4))),
    is_binary: rng.below(2) == 0,
    least: BoundPlan { candidate: rng.below(3), nudge: rng.below(3) - 1 },
    most: BoundPlan { candidate: rng.below(3), nudge: rng.below(3) - 1 },
  })

  expected = expect_model_library(plans, listed)
  expect expected.contains("too little") and expected.contains("too much")
  expect expected.contains("held back by") and expected.contains("waiting to trip at the end of")
}
