import ./tests/helpers { highest }

test "it agrees with std's gcd" (a: Size, b: Size, factor: u8) {
  scale = Int(factor) / 2
  expect common_divisor(a * scale, b * scale) == (a * scale).gcd(b * scale)
}

// Consecutive Fibonacci numbers take the most steps, and these are the largest that fit.
test common_divisor {
  4_660_046_610_375_530_309, 7_540_113_804_746_346_429 => 1
  7_540_113_804_746_346_429, 4_660_046_610_375_530_309 => 1
  highest, 0 => highest
  0, highest => highest
  0, 0       => 0
}
