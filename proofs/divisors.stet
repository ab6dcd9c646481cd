// Lemmas about divisors. None of this is compiled.

part of divisors

internal proof fn euclid_divides(a: Int, b: Int) {
  require a >= 0, b >= 0
  decreases b

  spec divisor = euclid(a, b)

  claim 0 <= divisor <= max(a, b)
  claim if a > 0 or b > 0 { divisor > 0 and a % divisor == 0 and b % divisor == 0 }

  if b > 0 { euclid_divides(b, a % b) }
}

internal proof fn euclid_scales(a: Int, b: Int, scale: Int) {
  require a >= 0, b >= 0, scale > 0
  decreases b

  claim euclid(a * scale, b * scale) == euclid(a, b) * scale

  if b > 0 { euclid_scales(b, a % b, scale) }
}

// Adding multiples of one number to the other changes none of their common divisors.
internal proof fn euclid_ignores_multiples(a: Int, b: Int, times: Int) {
  require a > 0, b >= 0, b + times * a >= 0

  claim euclid(a, b + times * a) == euclid(a, b)

  euclid_commutes(a, b + times * a)
}

internal proof fn euclid_commutes(a: Int, b: Int) {
  require a >= 0, b >= 0

  claim euclid(a, b) == euclid(b, a)
}

internal proof fn lcm_is_a_multiple(a: Int, b: Int) {
  require a > 0, b > 0

  claim 0 < lcm(a, b) <= a * b and lcm(a, b) % a == 0 and lcm(a, b) % b == 0

  euclid_divides(a, b)
}

internal proof fn lcm_is_least(a: Int, b: Int, multiple: Int) {
  require a > 0, b > 0, multiple > 0, multiple % a == 0, multiple % b == 0

  claim 0 < lcm(a, b) <= multiple and multiple % lcm(a, b) == 0

  euclid_divides(a, b)
  euclid_scales(a, b, multiple)
  euclid_scales(multiple / b, multiple / a, a * b)
  prove a * multiple == multiple / b * (a * b) and b * multiple == multiple / a * (a * b)
  prove euclid(a, b) * multiple == euclid(multiple / b, multiple / a) * (a * b)
  prove a * b == lcm(a, b) * euclid(a, b)
  prove multiple == euclid(multiple / b, multiple / a) * lcm(a, b)
}

internal proof fn lcm_shrinks(divisor: Int, multiple: Int) {
  require divisor > 0, multiple > 0, multiple % divisor == 0

  claim every other: Int {
    if other > 0 {
      lcm(other, divisor) <= lcm(other, multiple) and lcm(divisor, other) <= lcm(multiple, other)
    }
  } by {
    lcm_is_a_multiple(other, multiple)
    lcm_is_least(other, divisor, lcm(other, multiple))
    lcm_is_least(divisor, other, lcm(multiple, other))
  }
}

// If a number has no divisor in common with one factor of its multiple, it divides the other.
internal proof fn divides_other_factor(divisor: Int, coprime: Int, factor: Int) {
  require divisor > 0, coprime >= 0, factor > 0, euclid(divisor, coprime) == 1
  require (coprime * factor) % divisor == 0

  claim factor % divisor == 0

  spec quotient = coprime * factor / divisor
  euclid_scales(divisor, coprime, factor)
  euclid_scales(factor, quotient, divisor)

  // Both sides are the greatest common divisor of the factor's multiples by the other two.
  prove factor == euclid(factor, quotient) * divisor
}

internal proof fn reducing_leaves_no_divisor(a: Int, b: Int) {
  require a > 0, b >= 0

  spec divisor = euclid(a, b)

  claim divisor > 0 and euclid(a / divisor, b / divisor) == 1

  euclid_divides(a, b)
  euclid_scales(a / divisor, b / divisor, divisor)
}

internal proof fn reducing_a_fraction(numerator: Int, denominator: Int) {
  require denominator > 0

  spec rest = numerator.floor_mod(denominator)
  spec divisor = euclid(rest, denominator)

  claim divisor > 0
    and denominator / divisor > 0
    and euclid(denominator / divisor, (numerator / divisor).floor_mod(denominator / divisor)) == 1

  claim numerator / divisor * denominator == numerator * (denominator / divisor)

  euclid_divides(rest, denominator)
  reducing_leaves_no_divisor(denominator, rest)
  spec reduced = numerator.floor_div(denominator) * (denominator / divisor) + rest / divisor
  prove numerator / divisor == reduced
  prove reduced.floor_mod(denominator / divisor) == rest / divisor
}
