// Lemmas about divisors. None of this is compiled.

part of divisors

proof fn euclid_divides(a: Int, b: Int) {
  require a >= 0, b >= 0
  decreases b

  spec divisor = euclid(a, b)

  claim 0 <= divisor <= max(a, b)
  claim if a > 0 or b > 0 { divisor > 0 and a % divisor == 0 and b % divisor == 0 }

  if b > 0 {
    euclid_divides(b, a % b)
    prove a == (a / b * (b / divisor) + a % b / divisor) * divisor
  }
}
