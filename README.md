# shedder

When a grid's frequency falls too far, a relay disconnects customers to save it. It does so in *stages*.
Each stage *sheds* some load once the frequency has been low for a while, and *restores* it once the
frequency has recovered. shedder replays a recording of the frequency through those stages, so that a
protection engineer can compare candidate settings on the same event. Shedding doesn't change the
recorded frequency, so the replay can't show whether the grid would have been saved.

## Running it

Give it the time between samples, a recording, and a settings file for each candidate:

    stet build -o tmp/shedder
    tmp/shedder --interval 0.1 examples/generator-loss.csv examples/*.settings

That prints each shed and restore with the load still connected, and then the totals:

    199 samples from 0 s to 20 s, 1 without a reading, 1 gap

    examples/fast.settings
     time (s)  event    stage  frequency (Hz)  connected (kW)
     1.700000  shed         1        58.93750       10800.000
     2.100000  shed         2        58.62500        9600.000
     2.800000  shed         3        58.43750        7800.000
     8.800000  restore      3        59.65625        9600.000
     9.500000  restore      2        59.75000       10800.000
    10.500000  restore      1        59.81250       12000.000
    15.500000  shed         1        59.06250       10800.000
    16.600000  restore      1        59.96875       12000.000
    Load lost: 4200 kW at the peak, 8.767 kWh in all
    Longest outage: 8.8 s, from 1.7 s to 10.5 s

    examples/patient.settings
     time (s)  event    stage  frequency (Hz)  connected (kW)
     2.900000  shed         1        58.43750       10800.000
     3.800000  shed         2        58.53125        9600.000
    11.200000  restore      2        59.87500       10800.000
    11.700000  restore      1        59.90625       12000.000
    Load lost: 2400 kW at the peak, 5.400 kWh in all
    Longest outage: 8.8 s, from 2.9 s to 11.7 s

    settings                   sheds  peak (kW)  lost (kWh)  longest outage (s)  stages held back
    examples/fast.settings         4   4200.000       8.767            8.800000                 0
    examples/patient.settings      2   2400.000       5.400            8.800000                 0

If a stage is still shed when the recording ends, the totals count up to the last sample, and the
comparison gives the longest outage as "at least".

The exit code is 0 after a report, 1 if an input is refused, 2 for a wrong command line or a file that
can't be read, and 3 if the report can't be written.

## Settings

    # The load with every stage connected, and then the stages from mildest to most severe.
    system load_kw=12000
    stage trip_hz=59.3 restore_hz=59.8 delay_s=0.3 load_kw=1200 restore_after_s=300
    stage trip_hz=58.9 restore_hz=59.7 delay_s=0.3 load_kw=1200

A stage trips, and sheds its load, once the frequency has been below `trip_hz` for `delay_s`. It restores
once the frequency has been above `restore_hz` for `delay_s`, or for the optional `restore_after_s` if
that's longer. Between the two thresholds is its band, where nothing changes.

Stages shed in the file's order and restore in reverse, so one whose delay has passed may have to wait
for its turn. The report warns of two cases where a stage that's below its `trip_hz` hasn't shed:

    Stage 2 was held back by a milder stage, first at 1.7 s.
    Stage 1 was still waiting to trip at the end, since 1.4 s.

A stage is *held back* if its delay has passed but a milder stage hasn't shed. An independent relay would
have tripped then. A stage is *still waiting to trip* if it's connected when the recording ends below its
`trip_hz`, so a longer recording might have shed more.

## Recordings

A recording has a line for each sample: the time in seconds, a comma, and the frequency as a half float's
bits, written as `0x` and four hex digits. So `12.5,0x5380` is 60 Hz at 12.5 s. Name `-` to read standard
input. With `--binary`, each sample is 10 bytes: a signed 64-bit time in microseconds and then the half
float, both little-endian.

There's a *gap* wherever two samples are more than one and a half intervals apart. A sample has no
*reading* if its frequency is empty, a NaN, zero or less, or above 1000 Hz. Either one resets every
stage's timer. A recording is refused if it has no readings, or if more than half of its steps from one
sample to the next are gaps, as they are when the interval is too short.

## A library of recordings

    tmp/shedder --library examples examples/*.settings

That replays each recording that the folder's `index.txt` lists, and takes no `--interval` or `--binary`.
The index has a line for each recording:

    recording file=storm.csv interval_s=0.1 min_kw=2400
    recording file=fault.bin interval_s=0.02 format=binary max_kw=0

`file` is a plain name in that folder, and `format` is `text`, the default, or `binary`. `min_kw` and
`max_kw` are optional bounds on the peak load that a candidate should shed, so `max_kw=0` means that the
event should be ridden through. A peak outside them is a *miss*, which doesn't change the exit code.

The report has what each recording gives alone, and ends with the totals, the misses, and any recordings
that ended with a stage still waiting to trip:

    Totals for 1 recording
    settings                   sheds  peak (kW)  lost (kWh)  longest outage (s)  stages held back  misses
    examples/fast.settings         4   4200.000       8.767            8.800000                 0       0
    examples/patient.settings      2   2400.000       5.400            8.800000                 0       1
    examples/patient.settings shed too little in generator-loss.csv: 2400 kW at the peak, against at least 3000 kW.

The sheds and the energy are sums, and the peak and the outage are the largest in any recording.

The program may read only what its command line names. So a library's index or recording may be a link
only if that stays inside the folder at every step. One that leads out gives exit code 2 and no report.

## Limits

- From 32 to 64 Hz, half floats are 0.03125 Hz apart, so thresholds closer than that may act alike.
- Every frequency above zero and up to 1000 Hz is a reading, however unlikely. A recorder that writes a
  tiny number when it loses the signal can shed every stage, and one that writes 1000 Hz can restore them.
- One reading is enough for a report, since a real blackout can leave most samples without one. So a
  recorder that dies early can pass as ridden through, and only the count of such samples shows it.
- An interval that's too long is trusted, since some recorders speed up during a disturbance. Missing
  samples then go unnoticed.
- A library's bounds judge how much was shed, and not how soon. Shedding enough too late is no miss.
- A hard link or a mount in a library's folder counts as inside it. On Linux, reading a library needs /proc.
- A week at 50 samples a second takes about a second as text, or 0.2 s as binary. A library of 50,000
  copies of the example takes about 2 s and 110 MB, for a report of 84 MB.
- Memory doesn't grow with the number of samples, but each line is held whole. A recording with CR line
  ends is all one line, so one of 69 MB takes 66 MB before it's refused. The report is also held until the
  end, at about 330 bytes for each event.

NOTES.md has the finer rules.

## What's proved

These hold for any settings and any recording. They start from the decoded samples and settings, and end
at the events and totals that are handed to the report. Most of the claims are in src/study.stet.

- Every candidate is replayed through each accepted sample once and in time order, with its own stages
  and the interval that was given.
- A stage trips only after the frequency has stayed below its threshold for its delay. It restores only
  after the frequency has stayed above its band for its delay and for any `restore_after_s`. It does
  either as soon as it has waited that long and it's its turn.
- A NaN or a gap resets every timer, and nothing switches at a NaN. Every shed and restore is at a
  frequency above zero and no higher than 1000 Hz.
- The events are all of those sheds and restores and no others, in time order. Each sheds the mildest
  stage that's connected or restores the most severe one that's shed, and has the load that's left on.
- The stages that were held back, and those that are still waiting to trip, are all found with the right
  times, and no others are. A recording that ends below any `trip_hz` always has a stage that's waiting,
  or load that's still shed.
- The peak, the energy before it's rounded and the longest outage are exactly those of the events. No
  load or energy is negative, or more than the whole system has over the whole recording.
- The first and last times, and the counts of samples, gaps and samples without a reading, are right.
- Only blank lines, comments and headers are skipped. Any other line of a recording adds its sample, or
  is refused if it's malformed or out of order. Each binary record that's accepted adds one sample.
- The check on a recording as a whole refuses it just when it has no readings or is mostly gaps.
- Once settings, an index or a recording have been refused, or couldn't be opened or read, no report is
  written and the exit code isn't 0.
- In a library, each recording is replayed afresh through the same candidates, and counts once in their
  totals. The totals, the misses and the recordings that ended with a stage waiting to trip are exactly
  those of the replays.
- Skipping steady stretches gives the same state and the same switches as stepping through every sample.
- The relay's step for a sample never allocates, frees or panics. Listing an event afterward may allocate.

Apart from the relay's step, the proofs are about runs that finish, and don't rule out a panic.

The proofs rely on some checks that are made at run time. The stages must go from mild to severe, have
bands the right way up and drop no more than the system's load. Each sample must be a NaN or a frequency
above zero and up to 1000 Hz, and `min_kw` can't be above `max_kw`.

## What's only tested

- Good input gets a report. The proofs only say when there must be none.
- The report's text is right, with its warnings and its rounding of energy. It's compared with that of an
  independent model on generated recordings and libraries, as text and as binary.
- The right files are read, each to its end and in its own format.
- Settings, indexes and samples mean what this page says, and malformed ones are refused. The messages,
  their exit codes and which mistake comes first are tested too.
- All 65,536 half floats are decoded correctly. Each that isn't a reading becomes a NaN, which is how it
  comes under the proofs.
- Nothing outside a library's folder is read, even while links change. Where each file really is gets
  checked once it's open, before any of it is read.

`stet prove` proves the claims, and `stet test --scripts` runs the tests. Those of the whole command are in
src/tests, with a file for each subject, and the scripts in test/ try the built program.
