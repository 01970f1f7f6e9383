// Recordings and settings that several of the command's tests use.
import ../model { Stretch }
import ../units { Kilowatts, Seconds }

// Puts each word on a line of its own.
pub fn lines_of(words: Str) -> Text { words.replace(" ", "\n") + "\n" }

// One sample of a binary recording.
pub fn record(microseconds: Int, bits: u16) -> List<u8> {
  concat([u64.wrap(microseconds).le_bytes(), bits.le_bytes()])
}

// Settings with a mild stage, and then a severe one if there's a second delay and load.
pub fn usual_settings(system_kw: Int, delays_s: [Seconds], loads_kw: [Kilowatts]) -> Text {
  require delays_s.size == loads_kw.size, delays_s.size <= 2

  bands = ["trip_hz=59.3 restore_hz=59.8", "trip_hz=58.9 restore_hz=59.6"]
  var text = "system load_kw={system_kw}"
  for index, delay in delays_s {
    text.add("\nstage {bands[index]} delay_s={delay.text().without_trailing_zeros()}")
    text.add(" load_kw={loads_kw[index].text().without_trailing_zeros()}")
  }

  text
}

pub const one_stage = usual_settings(1000, delays_s: [1], loads_kw: [360])
pub const two_stages = usual_settings(1000, delays_s: [1, 2], loads_kw: [100, 260.5])

// 0x5380 is 60 Hz, 0x5376 is 59.6875, 0x5360 is 59 and 0x5350 is 58.5.
pub const dip = """
  time,frequency
  0,0x5380
  1,0x5360
  2,0x5350
  3,0x5350
  4,0x5350
  5,0x5376
  6,0x7e00
  7,0x5376
  9,0x5376
  10,0x5376
  11,0x5380
  12,0x5380
  """

// What `dip` gives with `two_stages`.
pub const dip_report = """
  12 samples from 0 s to 12 s, 1 without a reading, 1 gap

  two
   time (s)  event    stage  frequency (Hz)  connected (kW)
   2.000000  shed         1        58.50000         900.000
   4.000000  shed         2        58.50000         639.500
  11.000000  restore      2        60.00000         900.000
  12.000000  restore      1        60.00000        1000.000
  Load lost: 360.5 kW at the peak, 0.784 kWh in all
  Longest outage: 10 s, from 2 s to 12 s

  """

pub const example: [u8] = embed "../../examples/generator-loss.csv"
pub const fast_settings: Str = embed "../../examples/fast.settings"
pub const patient_settings: Str = embed "../../examples/patient.settings"

// Two events, one that needs 2400 kW shed and one that should be ridden through.
pub const events_index = """
  recording file=storm.csv interval_s=1 min_kw=2400
  recording file=fault.csv interval_s=0.5 max_kw=0
  """

// Begins with enough steady samples that the recording isn't refused, however many gaps follow.
pub fn after_calm(stretches: [Stretch]) -> List<Stretch> {
  List<Stretch>.filled(stretches.size, :hold(4, 0)) + stretches
}
