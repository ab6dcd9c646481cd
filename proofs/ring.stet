// Lemmas about rings. None of this is compiled.

part of ring

proof fn one_cell_covers(ring: Ring, index: Int, tick: Int) {
  require 0 <= index < ring.count, 0 <= tick < ring.ticks

  claim ring.arc(index).covers(tick)
    == (index == ticks_from(ring.offset, tick, ring.ticks) / ring.width)
}

// Adding an amount in a finer ring's ticks gives the same fraction as adding it exactly.
proof fn sum_in_ticks(ring: Ring, amount: Turn, scale: Int, added: Int, offset: Int) {
  spec ticks = ring.ticks * scale
  spec sum = ring.offset * scale + added

  require scale > 0, added * amount.denominator == amount.past_zero() * ticks
  require offset == if sum < ticks { sum } else { sum - ticks }

  claim offset * (ring.ticks * amount.denominator) == ring.turned(amount) * ticks

  exact = ring.offset * amount.denominator + amount.past_zero() * ring.ticks
  prove sum * amount.denominator == exact * scale
  prove (sum < ticks) == (exact < ring.ticks * amount.denominator)
  prove offset * amount.denominator == ring.turned(amount) * scale
}

proof fn cancel(a: Int, b: Int, divisor: Int, numerator: Int, denominator: Int) {
  require divisor > 0, a % divisor == 0, b % divisor == 0, a * denominator == numerator * b

  claim (a / divisor) * denominator == numerator * (b / divisor)
}
