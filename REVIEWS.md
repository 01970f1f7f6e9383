# Reviews

## 2027-01-07, at 67e0c24

**No bug was found.**

### What was tried
All of it ran on the built program.
- 3,000 generated runs against a model written for this review, comparing each word of the report:
  text and binary, alone and in libraries, with thresholds, delays, `restore_after_s` and gaps on or
  just off their edges, and recordings of several blocks. None differed.
- Odd text: byte-order marks, line ends, signs, exponents, NULs, the largest times and loads, and file
  names with control characters or bytes that aren't UTF-8.
- Recordings cut inside a line or a record, links in and out of a library, named pipes, input that comes
  a byte at a time, a signal or a failed read partway through, a full disk, and the report as input.
- Size: a week at 50 samples a second (1.2 s as text, 0.2 s as binary, 13 MB), a million events (0.6 s,
  335 MB), 100,000 stages, 10,000 candidates and 50,000 recordings (each about a second or less).

### For the owner to decide
Each of these follows README.md and NOTES.md, and exits with 0, but could mislead an engineer.

New, or weightier since libraries and `restore_after_s` came:
1. **A `restore_after_s` that's shorter than `delay_s` is ignored without a warning.** With `delay_s=5
   restore_after_s=1` and a recovery at 8 s, the stage restores at 13 s, where the ticket's words give
   9 s. This is the open question in NOTES.md. Should it be obeyed, refused or mentioned in the report?
2. **A recording with no readings passes as ridden through.** If every sample is `0x0000` and the index
   says `max_kw=0`, the totals show no miss. Only that recording's first line hints at it, among perhaps
   thousands. Should such a recording be refused, or be counted in the totals?
3. **Settings that are cut inside their last number are accepted.** That was settled, but a line may now
   end in a wait. `restore_after_s=300` cut to `30` turned 30.7 kWh lost into 3.7 kWh, so the damaged
   candidate looked best. A recording that's cut at the end of a line is accepted as a shorter one too.

Settled earlier, and still so:

4. **Gaps in exactly half of the steps can hide every trip.** 15 s at 58 Hz, in steps of 0.1 s and 0.2 s
   by turns, gives "No load was shed" with examples/fast.settings at `--interval 0.1`.
5. **An interval that's too long hides missing samples.** At `--interval 200`, two samples that are 300 s
   apart are enough to end a wait of 300 s.
6. **A tiny frequency is a reading.** Four samples of `0x0001`, 0.1 s apart, shed all 4200 kW of
   examples/fast.settings, at a frequency that's printed as 0.00000.

### Noticed
A link that leads out of a library is refused with exit code 2, as it should be, and so is one that leads
out and back in. But the runtime first prints advice on editing package.stet, which a user can't follow.

## 2027-01-07, a second review, at d96f33a

**No bug was found.** The code is the same as in the review above, so this one looked elsewhere.

### What was tried
All of it ran on the built program.
- 60,000 libraries with a damaged recording, index or settings file, against a parser written for this
  review. The same 52,237 were refused, and each of the others gave the report of its tidied, binary form.
- Every positive finite half float against thresholds on it or a microhertz to either side, and 20,000
  spellings of a time (exponents, padding, values that would wrap) against exact arithmetic.
- Some 430 names in an index, many spellings of the folder and of the options, and files joined to
  themselves.
- Streams: `<(...)`, sockets, terminals that hang up, pipes that are closed or don't block, a stall of
  65 s, stopping and continuing, and a signal or a size limit while the report is written.
- A recording that's replaced or deleted during the run (the old one's report), or emptied (exit code 2).
- Sizes together: 1,000 recordings by 1,000 candidates (7 s, 851 MB for a report of 791 MB), 200 days
  in a library (37 s, 18 MB), a day with timers running through 100 candidates of 15 stages (11 to 27 s),
  and a mistake at line 2,200,000,001.

### For the owner to decide
The six above still stand. These also follow README.md and NOTES.md and exit with 0, but could mislead.

7. **A recording that ends during a dip passes as ridden through.** End the example at 2.8 s, where it's
   at 58.4 Hz and one sample from a trip. examples/patient.settings then gives "No load was shed" and
   meets `max_kw=0`, though it sheds 2400 kW in the whole event. The report warns of load that's still
   shed at the end. Should it also warn of a stage that's still timing toward a trip?
8. **A huge frequency is a reading, and restores load.** Four samples of `0x7bff` (65504 Hz, the largest
   half float) in the middle of a 58 Hz dip bring back all 4200 kW of examples/fast.settings. README.md
   warns only of tiny values. Should there be a plausible range?
9. **Binary times in milliseconds hide every trip.** The example, written that way, gives "No load was
   shed" and no gaps at `--interval 0.1`. Only "from 0 s to 0.02 s" hints at it. This is gap 5 by another
   road. Should the report speak up when no step comes near the interval?
10. **A `#` inside a name in an index can pick another file.** With both `event` and `event#2` in the
    folder, `recording interval_s=0.1 file=event#2 max_kw=0` replays `event`, and drops the bound as part
    of a comment. So 4200 kW is shed with no miss. Should a `#` in the middle of a word be refused?

### Noticed
- README.md says that memory doesn't grow with the recording, but a line is held whole. A week whose
  lines end in CR alone is rightly refused, but only after it has taken 458 MB.
- A recording that's overwritten in place during the run gives a report, and no warning that it changed.
