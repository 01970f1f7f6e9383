#!/bin/sh
# Runs the built program, $PROGRAM, on a small recording. It starts in an empty folder.
set -eu

printf 'system load_kw=1000\nstage trip_hz=59.3 restore_hz=59.8 delay_s=1 load_kw=360\n' > settings
printf '0,0x5360\n1,0x5360\n2,0x5380\n3,0x5380\n' > recording
cat > expected <<'END'
4 samples from 0 s to 3 s, 0 without a reading, 0 gaps

settings
time (s)  event    stage  frequency (Hz)  connected (kW)
1.000000  shed         1        59.00000         640.000
3.000000  restore      1        60.00000        1000.000
Load lost: 360 kW at the peak, 0.200 kWh in all
Longest outage: 2 s, from 1 s to 3 s
END
"$PROGRAM" --interval 1 recording settings > out
diff expected out

code=0
echo '0,60.0' | "$PROGRAM" --interval 1 - settings > out 2> err || code=$?
test "$code" = 1
test ! -s out
grep -q 'line 1: the frequency must be' err
