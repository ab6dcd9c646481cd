// Exact fractions of a turn, which serve both as angles and as amounts of rotation.

must not panic

part proofs/turn

import math { tau }
import ./divisors { common_divisor, euclid, lcm }

// A fraction is always in lowest terms, so == compares values. It may be negative or more than a
// whole turn. It isn't Ordered, because < would compare the fields and not the values.
pub type Turn { pub readonly numerator: Int, pub readonly denominator: Int } where denominator > 0
  claim euclid(@denominator, @past_zero()) == 1

pub Turn is Shown {
  fn text(self) -> Text {
    if @denominator == 1 { "{@numerator}" } else { "{@numerator}/{@denominator}" }
  }
}

// An exact answer would need a numerator or a common denominator that doesn't fit in an Int.
pub data FractionOverflow {}

pub FractionOverflow is Shown {
  fn text(self) -> Text { "an exact fraction of a turn would need more than 64 bits" }
}

pub fn Turn.new(numerator: Int, denominator: Int = 1) -> Turn {
  require denominator > 0

  claim result.equals(numerator, denominator)
  claim denominator % result.denominator == 0

  divisor = common_divisor(numerator.floor_mod(denominator), denominator)
  proof divisors.reducing_a_fraction(numerator, denominator)
  Turn { numerator: numerator / divisor, denominator: denominator / divisor }
}

pub fn Turn.degrees(degrees: Int) -> Turn {
  claim result.equals(degrees, 360)

  Turn(degrees, 360)
}

// Rounds a measured angle to the nearest of a turn's equal steps. Returns none if the angle isn't
// finite, or is too many steps for an Int.
pub fn Turn.nearest(radians: F64, steps_per_turn: Int) -> Turn? {
  require steps_per_turn > 0

  Turn(try (radians / tau * F64(steps_per_turn)).round().to_int(), steps_per_turn)
}

// The result is rounded, so it suits drawing and not further arithmetic.
pub fn Turn.radians(self) -> F64 { F64(@numerator) / F64(@denominator) * tau }

pub fn Turn.is_less_than(self, other: Turn) -> Bool {
  claim result == (@numerator * other.denominator < other.numerator * @denominator)

  i128(@numerator) * other.denominator < i128(other.numerator) * @denominator
}

pub fn Turn.plus(self, other: Turn) -> Turn fails FractionOverflow {
  spec numerator = @numerator * other.denominator + other.numerator * @denominator
  spec denominator = @denominator * other.denominator

  claim if succeeds { result.equals(numerator, denominator) }
  claim if fits(numerator) and fits(denominator) { succeeds }

  ticks = common_multiple(@denominator, other.denominator)
  proof smaller_terms_fit(@in_ticks(ticks) + other.in_ticks(ticks), ticks, numerator, denominator)
  from_i128(@in_ticks(ticks) + other.in_ticks(ticks), ticks)
}

pub fn Turn.minus(self, other: Turn) -> Turn fails FractionOverflow {
  spec numerator = @numerator * other.denominator - other.numerator * @denominator
  spec denominator = @denominator * other.denominator

  claim if succeeds { result.equals(numerator, denominator) }
  claim if fits(numerator) and fits(denominator) { succeeds }

  ticks = common_multiple(@denominator, other.denominator)
  proof smaller_terms_fit(@in_ticks(ticks) - other.in_ticks(ticks), ticks, numerator, denominator)
  from_i128(@in_ticks(ticks) - other.in_ticks(ticks), ticks)
}

pub fn Turn.times(self, factor: Int) -> Turn fails FractionOverflow {
  claim if succeeds { result.equals(@numerator * factor, @denominator) }
  claim if fits(@numerator * factor) { succeeds }

  from_i128(i128(@numerator) * factor, @denominator)
}

// The package computes in ticks, which are equal parts of a turn that are small enough for every
// fraction at hand to be a whole number of them. This returns that number.
internal fn Turn.in_ticks(self, ticks: Int) -> i128 {
  proved require ticks > 0 and ticks % @denominator == 0

  claim result * @denominator == @numerator * ticks

  i128(@numerator) * (ticks / @denominator)
}

// Returns the tick that this angle lies in, counting from angle 0 and ignoring whole turns.
internal fn Turn.tick(self, ticks: Int) -> Int {
  require ticks > 0

  claim 0 <= result < ticks
  claim result * @denominator <= @past_zero() * ticks < (result + 1) * @denominator
  claim if ticks % @denominator == 0 { result * @denominator == @past_zero() * ticks }

  Int(i128(@numerator.floor_mod(@denominator)) * ticks / @denominator)
}

// How many ticks make a turn.
internal type Ticks = Int where it > 0

// Returns the least common multiple.
internal fn common_multiple(a: Int, b: Int) -> Ticks fails FractionOverflow {
  require a > 0, b > 0

  claim if succeeds { 0 < result <= a * b and result % a == 0 and result % b == 0 }
  claim if a * b <= Int.max_value() { succeeds }
  claim if lcm(a, b) <= Int.max_value() { succeeds and result == lcm(a, b) } else { fails }

  (a / common_divisor(a, b)).checked_mul(b) else fail FractionOverflow {}
}

fn from_i128(numerator: i128, denominator: Int) -> Turn fails FractionOverflow {
  require denominator > 0

  claim if succeeds { result.equals(numerator, denominator) }
  claim if fits(numerator) { succeeds }

  divisor = common_divisor(Int(numerator.floor_mod(denominator)), denominator)
  reduced = Int.of(numerator / divisor) else fail FractionOverflow {}
  proof divisors.reducing_a_fraction(numerator, denominator)
  Turn { numerator: reduced, denominator: denominator / divisor }
}

internal spec fn fits(term: Int) -> Bool { Int.min_value() <= term <= Int.max_value() }

// Whether this has the same value as numerator / denominator.
pub spec fn Turn.equals(self, numerator: Int, denominator: Int) -> Bool {
  @numerator * denominator == numerator * @denominator
}

// The numerator that's left once whole turns are taken away.
pub spec fn Turn.past_zero(self) -> Int { @numerator.floor_mod(@denominator) }
