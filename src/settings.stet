// The settings file: the system's load, and the stages that shed it.
import ./fields {
  Field, LineError, each_line, in_whole_file, optional_field, refuse_unknown, required_field,
}
import ./units { Delay, Kilowatts, Load, Seconds }

// The restore band runs from `trip_hz` up to `restore_hz`, and includes both.
pub data Stage {
  trip_hz: F64,
  restore_hz: F64,
  delay: Delay,
  load: Load,
  restore_after: Delay? = none,
} where trip_hz <= restore_hz

// The stages are in the order that they shed.
pub data Settings { system_load: Load, stages: List<Stage> }
  where every i in 1..stages.size { stages[i].trip_hz <= stages[i - 1].trip_hz },
    stages.sum(stage => i128(stage.load.units)) <= system_load.units

// Every threshold with this many places is either exactly a half float, or far enough from each of
// them that rounding it to an F64 can't change a comparison.
type Hertz = Decimal(6)

pub fn parse(text: Str) -> Settings {
  var system_load: Load? = none, stages = List<Stage>()
  each_line(text, (keyword, fields) => match keyword {
    "system" if system_load is none => system_load = parse_system(fields)
    "system" => fail LineError { message: "there is already a system line" }
    "stage" => stages.push(parse_stage(fields, stages.last()))
    else => fail LineError { message: "expected system or stage, but found {keyword}" }
  })

  load = system_load else fail in_whole_file("there is no system line")
  if stages.is_empty() { fail in_whole_file("there are no stages") }
  if stages.sum(stage => i128(stage.load.units)) > load.units {
    fail in_whole_file("the stages drop more load than the system has")
  }

  Settings { system_load: load, stages }
}

fn parse_system(fields: [Str]) -> Load {
  refuse_unknown(fields, ["load_kw"])
  parse_load(required_field(fields, "load_kw"))
}

fn parse_stage(fields: [Str], previous: Stage?) -> Stage {
  refuse_unknown(fields, ["trip_hz", "restore_hz", "delay_s", "load_kw", "restore_after_s"])
  trip_hz = parse_frequency(required_field(fields, "trip_hz"))
  restore_hz = parse_frequency(required_field(fields, "restore_hz"))
  if not (trip_hz <= restore_hz) { fail LineError { message: "restore_hz is below trip_hz" } }
  if previous is some(milder) and trip_hz > milder.trip_hz {
    fail LineError { message: "trip_hz is above that of the stage before, which sheds first" }
  }

  delay = parse_delay(required_field(fields, "delay_s"))
  load = parse_load(required_field(fields, "load_kw"))
  restore_after = optional_field(fields, "restore_after_s").map(parse_delay)
  Stage { trip_hz, restore_hz, delay, load, restore_after }
}

fn parse_frequency(field: Field) -> F64 {
  field.number("above 0", (hertz: Hertz) => if hertz > 0 { F64(hertz) } else { none })
}

fn parse_delay(field: Field) -> Delay {
  field.number("from 0 to 1e12", (seconds: Seconds) => Delay.of(seconds))
}

fn parse_load(field: Field) -> Load { field.number("above 0", (load: Kilowatts) => Load.of(load)) }
