# Notes

## Open questions
None.

## Rules that must always hold
1. A stage trips only after the frequency has stayed below its threshold for its own delay, `delay_s`.
2. A stage restores only after the frequency has stayed above its restore band for its full delay,
   with no dip in between. If it has a `restore_after_s`, it never restores before the frequency has
   stayed there for that long either.
3. Stages shed in order and restore in reverse, so a later stage is never shed while an earlier one
   is connected. That's the owner's reading of SPEC.md's sentence on the order.
4. A stage that has waited as long as rule 1 or 2 asks, and whose turn it is, switches at that very
   sample.
5. A sample that's missing or has no reading resets every pending timer, and never causes a trip or a
   restore. A NaN, a frequency of zero or less and one above 1000 Hz aren't readings.
6. The report lists every shed and restore, and its totals are those of the events that it lists.
7. The report names every stage that was held back, at the first sample where it was, and every stage
   that's still waiting to trip when a recording ends. It says neither of any other stage.
8. No report is given if any settings file, index or recording is malformed or can't be read, or if
   any recording has no readings or has gaps in most of its steps.
9. Each recording's part of a library's report is just what it gives alone, whatever else the library
   holds.
10. A library's totals are those of its parts, and a miss is reported exactly when a peak is outside
    its recording's bounds.
11. Nothing outside a library's folder is ever read as its index or as one of its recordings, even if
    links change during the run.

## Other rules

### Stages
- A sample that's exactly on `trip_hz` or `restore_hz` is inside the band.
- A delay or a `restore_after_s` runs from the first sample that's past the threshold, and ends at the
  first sample that's at least that much later. If it's 0, that's the same sample.
- A stage's timer runs while it waits for its turn, so several stages can switch at one sample.
- The sample after a gap counts as usual, and can start a timer.
- Every stage is connected when a recording starts.
- A shed stage stays shed through samples without a reading, and through a gap of any length. That
  time counts toward the totals.

### The report
- Being held back is judged after a sample's sheds, so a stage that sheds at the very sample where
  its delay passes isn't held back. Nor is one that waits to restore. One that sheds later still is.
- A stage that's held back at the last sample, or whose delay only begins there, is still waiting to
  trip, since the start of that delay. None is if that sample has no reading, however deep the dip before.
- After a candidate's totals come its held-back stages and then those waiting to trip, each in stage order.
- An outage is one stage's time from its shed to its restore, or else to the last sample. Of equally
  long ones, the one that ended first is reported, and one that is still open comes last. Its line says
  so if any load is still shed at the end.
- Energy is summed exactly, and rounded to the nearest watt-hour only to print it. So a library's
  total can differ from the sum of the figures that are printed in its parts.
- In a library's totals, the outage is "at least" if any recording ends with load shed, and a stage that
  was held back in several counts once. The misses, and the recordings that ended with a stage waiting
  to trip, each go by candidate and then in the index's order. Such an ending is no miss.
- The counts of samples, gaps and recordings have commas between their thousands.

### What's accepted
- Settings are refused if there's no stage, a stage's `trip_hz` is above that of the one before or
  above its own `restore_hz`, or the stages drop more than the system's load. Equal values are allowed,
  and so are thresholds above 1000 Hz.
- Times, delays and frequencies have at most 6 decimals, and loads at most 3. A finer number is
  refused and never rounded. Times are within 1e12 s of zero, and may be negative.
- In settings or an index, a line's fields may come in any order. A `#` begins a comment only at the start
  of a line or after a space, a tab or a form feed. So `load_kw=1#00` is malformed, and `file=event#2` is
  a name.
- An index has no quoting, so it can't list a name with a space in it. Names are compared exactly, and
  one that's listed twice is refused at its second line.
- Settings or an index that aren't UTF-8 count as a file that can't be read.
- A recording is refused if it has no samples, or a time isn't later than the one before. A single
  sample is enough, and samples without a reading count as samples.
- A text recording may have blank lines, lines that begin with `#`, and before its first sample header
  lines, which begin with `time` and don't end in a reading such as `0x5380`.
- Lines of a recording, of settings or of an index end in LF or CR LF. A line with a CR inside it is
  refused, even if it's a comment or a header.
- A file needn't end with a line end. So a recording that's cut just after a comma is accepted, and so
  are settings or an index that are cut inside their last number. A binary recording that stops partway
  through a record is refused.
- Only the first failure is printed, taking the settings, then the index, then each recording in turn.
  In a recording, any other mistake comes before its being mostly gaps, and that comes before its having
  no readings. The refusal for gaps gives the counts of gaps and of steps.

### Links
- A library's folder may be a link, and may be spelled in any way. A run keeps to the folder that it began
  in, and exits with 2 if the path then leads to a file outside that. Settings files, and a recording
  that's replayed alone, may be links to anywhere.
- A link that leaves a library gives the one line `shedder: PATH: access is denied`, even if it comes back,
  as `../events/in` does, or nothing is at its far end. One that's broken before it would leave, as
  `lost/../../out` is, is reported as broken.
- An absolute link starts inside a library only if it begins with the folder's full path with links
  resolved, or with the path on the command line if that's absolute. They're compared a name at a time,
  so an extra `/` or `./` makes no difference.
- A library's file that's removed or replaced just as it's opened counts as one that can't be read. A run
  in which links change may give more lines, or another reason.
