// One reading of the grid's frequency.
import half { F16 }
import ./units { Interval, Time }

// No grid runs faster than this.
const max_hertz = 1000.0

// `hertz` is NaN if the recorder had no reading.
pub data Sample { time: Time, hertz: F64 } where hertz.is_nan() or 0.0 < hertz <= max_hertz

pub fn Sample.without_reading(time: Time) -> Sample { Sample { time, hertz: F64.nan() } }

// An overflow, a zero or a negative number is a fault in the recorder, so it counts as no reading.
pub fn Sample.from_half(time: Time, bits: u16) -> Sample {
  hertz = F64(F16.from_bits(bits).to_f32())
  if 0.0 < hertz <= max_hertz { Sample { time, hertz } } else { Sample.without_reading(time) }
}

// Returns whether a sample is missing between two that follow each other in a recording. Half an
// interval is allowed for jitter and for rounded timestamps.
pub fn is_gap(earlier: Time, later: Time, interval: Interval) -> Bool {
  (later - earlier) * 2 > interval * 3
}
