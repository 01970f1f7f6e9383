# Notes

## Open questions
1. **Which way does the order of the stages run?** SPEC.md says that stages shed in order of
   increasing severity and restore in reverse, "so a later stage is never connected while an earlier
   one is shed". The two halves conflict: once stage 1 has shed alone, stage 2 is connected while an
   earlier stage is shed. The program follows the first half, so a later stage is never *shed* while
   an earlier one is *connected*.
2. **Should a severe stage wait for a milder one that has a longer delay?** Here it waits, since that
   is the only way to keep both the order and each stage's own delay. Independent relays in the field
   wouldn't wait, so for such settings the replay sheds later than they would.
3. **Is "the load lost" power or energy?** The report gives both: the most load that was off at once,
   and the energy that wasn't served.

## Rules that must always hold
1. A stage trips only after the frequency has stayed below its threshold for its own delay.
2. A stage restores only after the frequency has stayed above its restore band for its full delay,
   with no dip in between.
3. Stages shed in order and restore in reverse, so a stage is never shed while a milder one is
   connected.
4. A NaN or missing sample resets every pending timer, and never causes a trip or a restore.
5. A stage that has waited out its delay, and whose turn it is, switches at that very sample.
6. The report lists every shed and restore, and its totals are those of the events that it lists.
7. A damaged recording or settings file is refused, and never gives a report that looks complete.
