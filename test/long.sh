#!/bin/sh
# Pipes a day at 50 samples a second through the built program, $PROGRAM, as text and as binary.
# The frequency is 58 Hz for the first 10 s of each hour, and otherwise 60 Hz.
set -eux

day() {
  python3 - "$1" <<'END'
import struct, sys

for hour in range(24):
    samples = [(hour * 180_000 + i, 0x5340 if i < 500 else 0x5380) for i in range(180_000)]
    if sys.argv[1] == "text":
        parts = [b"%d.%02d,0x%04x\n" % (n // 50, n % 50 * 2, bits) for n, bits in samples]
    else:
        parts = [struct.pack("<qH", n * 20_000, bits) for n, bits in samples]
    sys.stdout.buffer.write(b"".join(parts))
END
}

cat > settings <<'END'
system load_kw=1000
stage trip_hz=59.3 restore_hz=59.8 delay_s=0.3 load_kw=360
stage trip_hz=58.9 restore_hz=59.8 delay_s=2 load_kw=180
END

day text | "$PROGRAM" --interval 0.02 - settings > from_text
day binary | "$PROGRAM" --binary --interval 0.02 - settings > from_binary
diff from_text from_binary

# Each hour, stage 1 is off from 0.3 s to 12 s and stage 2 from 2 s to 12 s, which loses 1.67 kWh.
grep -qx '4,320,000 samples from 0 s to 86399.98 s, 0 without a reading, 0 gaps' from_text
test "$(grep -c ' shed ' from_text)" = 48
test "$(grep -c ' restore ' from_text)" = 48
grep -qx 'Load lost: 540 kW at the peak, 40.080 kWh in all' from_text
grep -qx 'Longest outage: 11.7 s, from 0.3 s to 12 s' from_text

# With waits of 300 s and 240 s, stage 1 is off until 310 s and stage 2 until 250 s, for 43.37 kWh.
sed -e '2s/$/ restore_after_s=300/' -e '3s/$/ restore_after_s=240/' settings > staggered
day binary | "$PROGRAM" --binary --interval 0.02 - staggered > waited
test "$(grep -c ' restore ' waited)" = 48
grep -qx 'Load lost: 540 kW at the peak, 1040.880 kWh in all' waited
grep -qx 'Longest outage: 309.7 s, from 0.3 s to 310 s' waited
