// Lemmas about fractions of a turn. None of this is compiled.

part of turn

// The same fraction over a smaller denominator has a numerator that's no further from 0.
proof fn smaller_terms_fit(top: Int, bottom: Int, numerator: Int, denominator: Int) {
  require 0 < bottom <= denominator, top * denominator == numerator * bottom

  claim if fits(numerator) { fits(top) }
}
