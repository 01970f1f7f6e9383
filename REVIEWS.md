# Reviews

## 2027-01-07, at 67e0c24

**No bug was found.**

### What was tried
All of it ran on the built program.
- 3,000 generated runs against a model written for this review, comparing each word of the report:
  text and binary, alone and in libraries, with thresholds, delays, `restore_after_s` and gaps on or
  just off their edges, and recordings of several blocks. None differed.
- Odd text: byte-order marks, line ends, signs, exponents, NULs, the largest times and loads, and file
  names with control characters or bytes that aren't UTF-8.
- Recordings cut inside a line or a record, links in and out of a library, named pipes, input that comes
  a byte at a time, a signal or a failed read partway through, a full disk, and the report as input.
- Size: a week at 50 samples a second (1.2 s as text, 0.2 s as binary, 13 MB), a million events (0.6 s,
  335 MB), 100,000 stages, 10,000 candidates and 50,000 recordings (each about a second or less).

### For the owner to decide
Each of these follows README.md and NOTES.md, and exits with 0, but could mislead an engineer.

New, or weightier since libraries and `restore_after_s` came:
1. **A `restore_after_s` that's shorter than `delay_s` is ignored without a warning.** With `delay_s=5
   restore_after_s=1` and a recovery at 8 s, the stage restores at 13 s, where the ticket's words give
   9 s. This is the open question in NOTES.md. Should it be obeyed, refused or mentioned in the report?
2. **A recording with no readings passes as ridden through.** If every sample is `0x0000` and the index
   says `max_kw=0`, the totals show no miss. Only that recording's first line hints at it, among perhaps
   thousands. Should such a recording be refused, or be counted in the totals?
3. **Settings that are cut inside their last number are accepted.** That was settled, but a line may now
   end in a wait. `restore_after_s=300` cut to `30` turned 30.7 kWh lost into 3.7 kWh, so the damaged
   candidate looked best. A recording that's cut at the end of a line is accepted as a shorter one too.

Settled earlier, and still so:

4. **Gaps in exactly half of the steps can hide every trip.** 15 s at 58 Hz, in steps of 0.1 s and 0.2 s
   by turns, gives "No load was shed" with examples/fast.settings at `--interval 0.1`.
5. **An interval that's too long hides missing samples.** At `--interval 200`, two samples that are 300 s
   apart are enough to end a wait of 300 s.
6. **A tiny frequency is a reading.** Four samples of `0x0001`, 0.1 s apart, shed all 4200 kW of
   examples/fast.settings, at a frequency that's printed as 0.00000.

### Noticed
A link that leads out of a library is refused with exit code 2, as it should be, and so is one that leads
out and back in. But the runtime first prints advice on editing package.stet, which a user can't follow.
