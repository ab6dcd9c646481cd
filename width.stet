// Widths, which are exact fractions of a cell.

must not panic

import ./arc { Outline }
import ./turn { Turn }

// A width isn't an angle, so one width serves for every ring. It may be negative or above 1. It's
// always in lowest terms, so == compares values.
pub type Width { pub readonly numerator: Int, pub readonly denominator: Int } where denominator > 0

pub fn Width.new(numerator: Int, denominator: Int = 1) -> Width {
  require denominator > 0

  claim result.numerator * denominator == numerator * result.denominator

  reduced = Turn(numerator, denominator)
  Width { numerator: reduced.numerator, denominator: reduced.denominator }
}

// Whether an arc is at least this fraction of a cell, in a ring of `count` cells.
internal fn Width.fits_in(self, outline: Outline, count: Size) -> Bool {
  claim result == (outline.size * count * @denominator >= @numerator * outline.ticks)

  // The arc is size * count / ticks cells long. Multiplying that by the denominator too would take
  // three factors, so the other side is divided by it.
  i128(outline.size) * count > (i128(@numerator) * outline.ticks - 1).floor_div(@denominator)
}
