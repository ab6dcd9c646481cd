import ./tests/helpers { highest, lowest }

expect Turn(2, 8) == Turn.degrees(90)
expect Turn(0, 7) == Turn(0)
expect "{Turn(-6, 8)} {Turn(4, 2)} {Turn(0, 3)}" == "-3/4 2 0"
expect Turn(lowest, 2).numerator == lowest / 2

expect Turn(1, 6).plus(Turn(1, 3)) == Turn(1, 2)
expect Turn(1, 6).minus(Turn(1, 3)) == Turn(-1, 6)
expect Turn(1, 6).times(-9) == Turn(-3, 2)

test "fractions that floats can't tell apart are ordered" {
  smaller = Turn(highest - 2, highest - 1)
  larger = Turn(highest - 1, highest)
  expect smaller.is_less_than(larger)
  expect not larger.is_less_than(smaller) and not larger.is_less_than(larger)
}

test "arithmetic that doesn't fit fails" {
  expect Turn(1, highest).plus(Turn(1, 2)) fails FractionOverflow {}
  expect Turn(highest).plus(Turn(1)) fails FractionOverflow {}
  expect Turn(0).minus(Turn(lowest)) fails FractionOverflow {}
  expect Turn(lowest).times(-1) fails FractionOverflow {}
}

test "two fractions need a common denominator, even if the answer would reduce" {
  // The sum is 1 / (15 << 57), and the difference is 1 / (15 << 59).
  expect Turn(1, 3 << 60).plus(Turn(1, 5 << 60)) fails FractionOverflow {}
  expect Turn(1, 3 << 60).minus(Turn(1, 5 << 60)) fails FractionOverflow {}
}

test "a numerator only has to fit once it's reduced" {
  expect Turn(highest, 2).plus(Turn(highest, 2)) == Turn(highest)
  expect Turn(highest, 4).times(4) == Turn(highest)
}

test "every result is in lowest terms" (a: i16, b: u16, c: i16, d: u16) {
  left = Turn(a, Int(b) + 1)
  right = Turn(c, Int(d) + 1)
  for turn in [left, left.plus(right), left.minus(right), left.times(c)] {
    expect turn.numerator.gcd(turn.denominator) == 1
  }

  expect left.plus(right).minus(right) == left
}

test "a measured angle is rounded to the nearest step" {
  expect Turn.nearest(1.57, 360) == Turn(1, 4)
  expect Turn.nearest(-1.58, 360) == Turn.degrees(-91)  // It is -90.53 degrees.
  expect Turn.nearest(0.0 / 0.0, 360) is none
  expect Turn.nearest(1e300, 360) is none
  expect Turn(1, 2).radians() == tau / 2.0
}

test "radians keep an angle's sign and its whole turns" {
  expect Turn(-9, 4).radians() == -2.25 * tau
  expect Turn.nearest(-2.25 * tau, 4) == Turn(-9, 4)
}

test "an angle within half a step of a step is rounded to it" (step: i32, size: u32, error: i8) {
  steps_per_turn = Int(size) + 1
  angle = Turn(step, steps_per_turn)

  // The error is up to 128/257 of a step, either way.
  measured = angle.radians() + F64(error) / 257.0 * tau / F64(steps_per_turn)
  expect Turn.nearest(measured, steps_per_turn) == angle
}
