test "each half float above 0 and up to 1000 is decoded as IEEE 754 says, and no other is a reading" {
  for bits in 0..=0xffff {
    exponent = (bits >> 10) & 31
    fraction = bits & 1023
    hertz = Sample.from_half(0, u16(bits)).hertz
    steps = if exponent == 0 { fraction } else { (1024 + fraction) << (exponent - 1) }
    if exponent == 31 or bits == 0 or bits >= 0x8000 or steps > 1000 * 16_777_216 {
      expect hertz.is_nan()
    } else {
      expect hertz * 16_777_216.0 == F64(steps)
    }
  }
}

test "the usual grid frequencies" {
  expect Sample.from_half(0, 0x5240).hertz == 50.0
  expect Sample.from_half(0, 0x5380).hertz == 60.0
  expect Sample.from_half(0, 0x537f).hertz == 59.96875
}

test "a gap is more than one and a half intervals" {
  expect not is_gap(1, 1.03, 0.02)
  expect is_gap(1, 1.030001, 0.02)
  expect is_gap(-1_000_000_000_000, 1_000_000_000_000, 1_000_000_000_000)
}
