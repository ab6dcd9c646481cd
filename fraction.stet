// Fractions with no limit on their terms, for stating claims. They share no code with Turn's
// arithmetic, and none of this is compiled.

part proofs/fraction

import ./turn { Turn }

internal spec data Fraction { top: Int, bottom: Int } where bottom > 0

internal spec fn exact(turn: Turn) -> Fraction {
  Fraction { top: turn.numerator, bottom: turn.denominator }
}

internal spec fn Fraction.plus(self, other: Fraction) -> Fraction {
  Fraction { top: @top * other.bottom + other.top * @bottom, bottom: @bottom * other.bottom }
}

internal spec fn Fraction.minus(self, other: Fraction) -> Fraction {
  Fraction { top: @top * other.bottom - other.top * @bottom, bottom: @bottom * other.bottom }
}

// Whether two fractions are equal once whole turns are taken away.
internal spec fn Fraction.is_same_angle(self, other: Fraction) -> Bool {
  @top.floor_mod(@bottom) * other.bottom == other.top.floor_mod(other.bottom) * @bottom
}

// Whether this angle is in one of `count` equal parts of the circle, the first of which starts
// at 0.
internal spec fn Fraction.is_in_part(self, index: Int, count: Int) -> Bool {
  index * @bottom <= @top.floor_mod(@bottom) * count < (index + 1) * @bottom
}

// Whether this angle, less whole turns, is below a length.
internal spec fn Fraction.is_within(self, length: Fraction) -> Bool {
  @top.floor_mod(@bottom) * length.bottom < length.top * @bottom
}
