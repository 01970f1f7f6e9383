// The settings file: the system's load, and the stages that shed it.
import ./fields { LineError, each_line, in_whole_file, optional_value_of, refuse_unknown, value_of }
import ./units { Delay, Kilowatts, Load, Seconds }

// The restore band runs from `trip_hz` up to `restore_hz`, and includes both.
pub data Stage {
  trip_hz: F64,
  restore_hz: F64,
  delay: Delay,
  load: Load,
  restore_after: Delay? = none,
} where trip_hz <= restore_hz

// The stages are in the order that they shed.
pub data Settings { system_load: Load, stages: List<Stage> }
  where every i in 1..stages.size { stages[i].trip_hz <= stages[i - 1].trip_hz },
    stages.sum(stage => i128(stage.load.units)) <= system_load.units

// Every threshold with this many places is either exactly a half float, or far enough from each of
// them that rounding it to an F64 can't change a comparison.
type Hertz = Decimal(6)

pub fn parse(text: Str) -> Settings {
  var system_load: Load? = none, stages = List<Stage>()
  each_line(text, (keyword, fields) => match keyword {
    "system" if system_load is none => system_load = parse_system(fields)
    "system" => fail LineError { message: "there is already a system line" }
    "stage" => stages.push(parse_stage(fields, stages.last()))
    else => fail LineError { message: "expected system or stage, but found {keyword}" }
  })

  load = system_load else fail in_whole_file("there is no system line")
  if stages.is_empty() { fail in_whole_file("there are no stages") }
  if stages.sum(stage => i128(stage.load.units)) > load.units {
    fail in_whole_file("the stages drop more load than the system has")
  }

  Settings { system_load: load, stages }
}

fn parse_system(fields: [Str]) -> Load {
  refuse_unknown(fields, ["load_kw"])
  load_field(fields)
}

fn parse_stage(fields: [Str], previous: Stage?) -> Stage {
  refuse_unknown(fields, ["trip_hz", "restore_hz", "delay_s", "load_kw", "restore_after_s"])
  trip_hz = frequency_field(fields, "trip_hz")
  restore_hz = frequency_field(fields, "restore_hz")
  if not (trip_hz <= restore_hz) { fail LineError { message: "restore_hz is below trip_hz" } }
  if previous is some(milder) and trip_hz > milder.trip_hz {
    fail LineError { message: "trip_hz is above that of the stage before, which sheds first" }
  }

  delay = delay_field(fields, "delay_s") else fail LineError { message: "delay_s is missing" }
  load = load_field(fields)
  Stage { trip_hz, restore_hz, delay, load, restore_after: delay_field(fields, "restore_after_s") }
}

fn frequency_field(fields: [Str], name: Str) -> F64 {
  if Hertz.read(value_of(fields, name)) is some(hertz) and hertz > 0 { return F64(hertz) }
  fail LineError { message: "{name} must be a number above 0, with at most 6 decimals" }
}

// Returns none if the field isn't there.
fn delay_field(fields: [Str], name: Str) -> Delay? {
  value = try optional_value_of(fields, name)
  if Seconds.read(value) is some(seconds) and Delay.of(seconds) is some(delay) { return delay }
  fail LineError { message: "{name} must be a number from 0 to 1e12, with at most 6 decimals" }
}

fn load_field(fields: [Str]) -> Load {
  if Kilowatts.read(value_of(fields, "load_kw")) is some(load) and load > 0 { return load }
  fail LineError { message: "load_kw must be a number above 0, with at most 3 decimals" }
}
