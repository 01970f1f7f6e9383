#!/bin/sh
# Runs the built program, $PROGRAM, on a library of 5,000 recordings, with few files open at once.
set -eux

mkdir events
python3 - <<'END'
import struct

# Each has 58 Hz for 2 s, which sheds 360 kW for 2 s. The binary ones should be ridden through.
samples = list(enumerate([0x5340, 0x5340, 0x5380, 0x5380]))
with open("events/index.txt", "w") as index:
    for n in range(2500):
        index.write(f"recording file={n}.csv interval_s=1 min_kw=360\n")
        index.write(f"recording file={n}.bin interval_s=1 format=binary max_kw=0\n")
        with open(f"events/{n}.csv", "w") as text:
            text.writelines(f"{second},0x{bits:04x}\n" for second, bits in samples)
        with open(f"events/{n}.bin", "wb") as binary:
            binary.writelines(struct.pack("<qH", second * 10**6, bits) for second, bits in samples)
END

printf 'system load_kw=1000\nstage trip_hz=59.3 restore_hz=59.8 delay_s=1 load_kw=360\n' > settings
(ulimit -n 64; "$PROGRAM" --library events settings > out)
test "$(grep -c '^Recording ' out)" = 5000
grep -qx 'Totals for 5,000 recordings' out
grep -Eqx 'settings +5000 +360.000 +1000.000 +2.000000 +0 +2500' out
test "$(grep -c '^settings shed too much in [0-9]*.bin: 360 kW' out)" = 2500

# The folder may be spelled in any way, and the index may be a named pipe.
"$PROGRAM" --library /dev/fd/3 settings 3< events | diff out -
mv events/index.txt index
mkfifo events/index.txt
timeout 60 sh -c 'cat index > events/index.txt' &
"$PROGRAM" --library events settings | diff out -
wait
