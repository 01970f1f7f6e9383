# shedder

Replays recorded grid frequency through underfrequency load-shedding stages, so that you can compare
candidate relay settings on the same event. It prints each shed and restore with the load still
connected, the load lost and the longest outage. The replay is open-loop: shedding doesn't change the
recorded frequency.

    stet build -o tmp/shedder
    tmp/shedder --interval 0.1 examples/generator-loss.csv examples/*.settings

That prints:

    199 samples from 0 s to 20 s, 1 without a reading, 1 gap

    examples/fast.settings
     time (s)  event    stage  frequency (Hz)  connected (kW)
     1.700000  shed         1        58.93750       10800.000
     2.100000  shed         2        58.62500        9600.000
     2.800000  shed         3        58.43750        7800.000
     8.800000  restore      3        59.65625        9600.000
     9.500000  restore      2        59.75000       10800.000
    10.500000  restore      1        59.81250       12000.000
    15.500000  shed         1        59.06250       10800.000
    16.600000  restore      1        59.96875       12000.000
    Load lost: 4200 kW at the peak, 8.767 kWh in all
    Longest outage: 8.8 s, from 1.7 s to 10.5 s

    examples/patient.settings
     time (s)  event    stage  frequency (Hz)  connected (kW)
     2.900000  shed         1        58.43750       10800.000
     3.800000  shed         2        58.53125        9600.000
    11.200000  restore      2        59.87500       10800.000
    11.700000  restore      1        59.90625       12000.000
    Load lost: 2400 kW at the peak, 5.400 kWh in all
    Longest outage: 8.8 s, from 2.9 s to 11.7 s

    settings                   sheds  peak (kW)  lost (kWh)  longest outage (s)  stages held back
    examples/fast.settings         4   4200.000       8.767            8.800000                 0
    examples/patient.settings      2   2400.000       5.400            8.800000                 0

If a stage is still shed when the recording ends, the totals count up to the last sample. The line on
the longest outage then says so, and the comparison gives it as "at least".

A stage is *still waiting to trip* if it's connected after the last sample, and that sample is a reading
below its `trip_hz`. That includes one that's held back. After a candidate's other lines, the report has
one for each such stage, with the time from which its delay is running:

    Stage 1 was still waiting to trip at the end, since 1.4 s.

It exits with 0 after a report, 1 for a mistake in a recording, a settings file or a library's index, or
a recording that's mostly gaps or has no readings, 2 for a wrong command line or a file that can't be
read, and 3 if the report can't be written.

## Settings

    # The load with every stage connected, and then the stages from mildest to most severe.
    system load_kw=12000
    stage trip_hz=59.3 restore_hz=59.8 delay_s=0.3 load_kw=1200
    stage trip_hz=58.9 restore_hz=59.7 delay_s=0.3 load_kw=1200

A stage sheds once the frequency has been below `trip_hz` for `delay_s`, and restores once it has been
above `restore_hz` for `delay_s`. Between the two is its restore band, where nothing changes. Stages
shed in the file's order and restore in reverse, and one whose delay has passed waits for its turn.

A `#` begins a comment only at the start of a line or after white space. Anywhere else it's part of its
word, so `load_kw=1#00` is malformed, and a library's index can have `file=event#2`.

To bring a stage's load back later than that, give it the optional field `restore_after_s`, which is
written like `delay_s` and may come anywhere among its fields:

    stage trip_hz=59.3 restore_hz=59.8 delay_s=0.1 load_kw=1200 restore_after_s=300

That stage still trips after 0.1 s, but restores once the frequency has been above `restore_hz` for
300 s. The wait isn't added to `delay_s`, and **never cuts it short**: a stage whose `restore_after_s` is
less than its `delay_s` waits for `delay_s`. A sample that isn't above `restore_hz`, a sample without a
reading or a gap starts the wait over. It runs while the stage waits for its turn, so waits of 300, 240
and 180 s on stages 1, 2 and 3 bring them back a minute apart. A stage that's still waiting when the
recording ends counts as still shed.

A stage is *held back* if it has waited out its `delay_s` below `trip_hz`, but stays connected because a
milder one hasn't shed. An independent relay would have tripped then. After a candidate's totals, the
report has a line for each such stage, even if it shed later, and the comparison counts them:

    Stage 2 was held back by a milder stage, first at 1.7 s.

From 32 to 64 Hz, half floats are 0.03125 Hz apart, so thresholds closer than that may act alike.

## Recordings

A recording has a line for each sample: the time in seconds, a comma, and the half float's bits as
`0x` and four hex digits. `12.5,0x5380` is 60 Hz at 12.5 s. Name `-` to read standard input. With
`--binary`, each sample is 10 bytes: a signed 64-bit time in microseconds and then the half float,
both little-endian.

`--interval` is the recorder's time between samples. A sample is missing wherever two are more than
one and a half intervals apart, which the report counts as a gap. A gap resets every timer, and so does
a sample without a reading: a NaN, an infinity, a zero, a negative frequency, one above 1000 Hz or an
empty one. **Every frequency above zero and up to 1000 Hz is a reading,** however unlikely. So a recorder
that writes a tiny number when it loses the signal can still shed every stage, and one that writes
1000 Hz can restore them. Settings may have thresholds above 1000 Hz.

A recording is refused if more than half of its steps from one sample to the next are gaps, as they
are when the interval is too short. An interval that's too long is trusted, since some recorders speed
up during a disturbance, so missing samples then go unnoticed.

A recording that has samples but not one reading is refused too. **One reading is enough,** since a real
blackout can leave most samples without one. So a recorder that dies just after it starts can still pass
as ridden through, and only the report's count of samples without a reading shows it.

A week at 50 samples a second takes about a second as text, or 0.2 s as binary. Memory doesn't grow
with the recording, but the report is held until the end, at about 330 bytes for each event.

## A library of recordings

    tmp/shedder --library examples examples/*.settings

That replays each recording that the folder's `index.txt` lists, and takes no `--interval` or `--binary`.
The index is written like settings, with a line for each recording:

    recording file=storm.csv interval_s=0.1 min_kw=2400
    recording file=fault.bin interval_s=0.02 format=binary max_kw=0

`file` is a plain name in that folder, and may be listed only once. `interval_s` is that recording's
`--interval`, and `format` is `text`, the default, or `binary`. `min_kw` and `max_kw` are optional bounds
on the peak load that a candidate should shed, so `max_kw=0` means that the event should be ridden
through. **The bounds judge how much was shed, and not how soon.** A candidate that sheds enough, but too
late to save the grid, has no miss.

Each recording starts with every stage connected and no timer running. The report gives its name and
just what a run on it alone prints, and ends with the totals:

    Totals for 1 recording
    settings                   sheds  peak (kW)  lost (kWh)  longest outage (s)  stages held back  misses
    examples/fast.settings         4   4200.000       8.767            8.800000                 0       0
    examples/patient.settings      2   2400.000       5.400            8.800000                 0       1
    examples/patient.settings shed too little in generator-loss.csv: 2400 kW at the peak, against at least 3000 kW.

The sheds and the energy are sums, and the peak and the outage are the largest in any recording. The
outage is "at least" if load is still shed at the end of any of them. A stage that was held back in
several counts once. A *miss* is a recording where the peak is below `min_kw` or above `max_kw`, and
doesn't change the exit code.

After all of the misses comes a line for each candidate and recording that ends with a stage still waiting
to trip, by candidate and then by recording. That's no miss, but a longer recording might have had one:

    patient.settings was still waiting to trip at the end of cut.csv.

After a failure, only the first is printed, taking the settings, then the index, then each recording in
turn. Recordings are read one at a time, and only the report's text and the totals are kept. 50,000
copies of the example take about 2 s and 110 MB, for a report of 84 MB.

### Links

The program may read only what its command line names. In a library, the index or a recording may be a
link, which is followed just when it **stays inside the folder at every step.** So `events/index.txt` may be
linked to `in` or `sub/in`, but not to `../events/in`.

An absolute link starts inside if it begins with the folder's full path with links resolved, or with the
path on the command line if that's absolute. No other spelling counts. So if `alias` is linked to `events`,
`--library alias` refuses an absolute link that's spelled through `alias`, and giving the full path of
`alias` follows it.

A link that leads out gives no report, exit code 2 and one line, even if nothing is at its far end:

    shedder: events/index.txt: access is denied

Nothing outside the folder is read even if links change during the run, though such a run may give more
lines, or another reason. A hard link or a mount in the folder counts as inside it. On Linux, reading a
library needs /proc.

The folder itself may be a link, and may be spelled in any way. A run keeps to the folder that it began in,
and exits with 2 if the path then leads to a file outside that. Settings files, and a recording that's
replayed alone, may be links to anywhere.

## What's proved

These hold for any settings and any recording. They start from the decoded samples and settings, and end
at the events and totals that are handed to the report. Parsing the files and writing the report's text
are only tested. Most of the claims are in src/study.stet, and the rules that they use are in
src/rules.stet, src/replay.stet and src/outcome_rules.stet.

- Every candidate is replayed through each accepted sample once and in time order, with its own stages
  and the `--interval` or `interval_s` that was given.
- A stage trips only after the frequency has stayed below its threshold for its delay, and restores
  only after it has stayed above its band for its delay and for any `restore_after_s`, with no dip, NaN
  or gap in between.
- A stage switches as soon as it has waited that long and it's its turn. So `restore_after_s` isn't added
  to the delay, and doesn't change the time that a connected stage needs to trip.
- No stage comes back within its `restore_after_s` of a NaN or of a sample that isn't above its band.
- A NaN or a gap resets every timer, and nothing switches at a NaN. Every shed and restore is at a
  frequency above zero and no higher than 1000 Hz.
- The events are all of those sheds and restores and no others, in time order. Each sheds the mildest
  stage that's connected or restores the most severe one that's shed, and has the load that's left on.
- Every stage that was held back is given with the time of the first sample at which it was, and no
  other stage is.
- Every stage that's still waiting to trip at the end is given with the time from which its delay is
  running, and no other stage is. A recording that ends below any `trip_hz` always has such a stage, or
  load that's still shed.
- The peak, the energy before it's rounded and the longest outage are exactly those of the events. No
  load or energy is negative, or more than the whole system has over the whole recording.
- The first and last times, and the counts of samples, gaps and samples without a reading, are right.
- Only blank lines, comments and headers are skipped. Any other line of a recording adds its sample, or
  is refused if it's malformed or out of order. Each binary record that's accepted adds one sample.
- No report is written if a recording has no samples, has no readings, or has gaps in more than half of
  its steps. The check that's made once it has been read refuses nothing else.
- If a settings file, a line or a record is refused, or a read of the recording fails, no report is
  written and the exit code isn't 0 (src/main.stet).
- The relay's step for a sample never allocates, frees or panics (src/relay.stet). Adding a shed or a
  restore to the list afterward may allocate.
- Skipping steady stretches gives the same state and the same switches as stepping through every
  sample (src/replay.stet).

For a library (src/main.stet, src/scorecard.stet, src/totals.stet):

- Each recording is replayed afresh through the same candidates, at its own `interval_s`. Its part of
  the report is written from that replay alone, and the same results go into the totals.
- Each candidate's totals cover every recording in the index once. The sheds and the energy are the exact
  sums, the peak and the outage are the largest, and the stages held back are those of any recording.
- A candidate has one miss for each recording where its peak is outside the bounds, in the index's order,
  and no other. Each has that recording's name, the peak and the bound that it broke.
- Each candidate has the name of each recording that ends with one of its stages still waiting to trip, in
  the index's order, and no other.
- No report is written once the index or a recording has been refused, or couldn't be opened or read.

Apart from the relay's step, the proofs are about runs that finish, and don't rule out a panic. They say
when there must be no report. That good input does get one is only tested.

## What's only tested

- The report's text, and that the energy in it is rounded to the nearest watt-hour. All that the command
  prints is compared with an independent model's report, for text and binary recordings with intervals
  from 1 µs to 4 s, with jitter, and with thresholds, delays and waits that are just on or off a sample's.
- A library's text: that it has each part in order, as a run on that recording alone prints it, and then
  the totals, the misses and the recordings that ended before a trip. That's compared with the model's
  report too.
- What an index means, which ones are refused, that each entry opens its own file, and the order of
  failures.
- Which links in a library's folder are followed, and that any other gives its one line and exit code 2.
- That nothing outside a library's folder is read while links change. Where each file really is gets
  checked once it's open, before any of it is read.
- That the report first mentions each stage, as shed or held back, just when it would trip alone.
- That the report names as waiting just the stages that would shed if the last sample went on.
- That the report says so when load is still shed at the end, and only then, in a library's totals too.
- Reading the files: that a recording is read as text or binary as `--binary` or `format` says, that each
  line and record reaches the decoder, that each candidate has its own file's settings, and that a binary
  recording which stops partway through a record is refused.
- What the text of a setting or a sample means, which texts are malformed, and that good binary records
  are accepted. The shortcut for the usual line is tested against the general parser.
- The messages for a recording that's mostly gaps or has no readings, their exit code of 1, and that other
  mistakes come first.
- That comments and line ends don't change what a file means, and that a `#` inside a word stays in it.
- Decoding half floats, for all 65,536 of them. That includes turning zeros, negative numbers,
  infinities and all else above 1000 Hz into NaNs, which is how they come under the rules above.

That the stages go from mild to severe, have bands the right way up and drop no more than the system's
load is checked at run time, and the proofs rely on that check. They also rely on a check that each
sample is a NaN or a frequency above zero and up to 1000 Hz, and one that `min_kw` isn't above `max_kw`.
