// Greatest common divisors, in a bounded number of steps.

must not panic

part proofs/divisors

// This is Euclid's algorithm, in at most 63 passes. Int.gcd gives the same answers, but promises no
// limit. It's the only loop that a rotation runs, so rotations claim how often they call it.
internal fn common_divisor(first: Int, second: Int) -> Int {
  require first >= 0, second >= 0

  claim result == euclid(first, second)
  claim 0 <= result <= max(first, second)
  claim if first > 0 or second > 0 { result > 0 and first % result == 0 and second % result == 0 }

  proof euclid_divides(first, second)

  // Each pass takes at least one bit off b.
  var a = first, b = second
  for bits in reverse 0..63 {
    invariant a >= 0 and 0 <= b < 1 << bits
    invariant euclid(a, b) == euclid(first, second)

    if b == 0 { return a }
    a %= b
    if a == 0 { return b }
    b %= a
  }

  a
}

// The greatest common divisor of two numbers that aren't negative, however large they are.
internal spec fn euclid(a: Int, b: Int) -> Int {
  decreases max(b, 0)

  if a < 0 or b <= 0 { a } else { euclid(b, a % b) }
}

// The least common multiple of two positive numbers.
internal spec fn lcm(a: Int, b: Int) -> Int { a / max(euclid(a, b), 1) * b }
