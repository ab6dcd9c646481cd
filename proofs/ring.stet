// Lemmas about rings. None of this is compiled.

part of ring

// Adding an amount in a finer ring's ticks gives the same fraction as adding it exactly.
proof fn sum_in_ticks(ring: Ring, amount: Turn, scale: Int, added: Int, offset: Int) {
  spec ticks = ring.ticks * scale
  spec sum = ring.offset * scale + added

  require scale > 0, added * amount.denominator == amount.past_zero() * ticks
  require offset == if sum < ticks { sum } else { sum - ticks }

  claim offset * (ring.ticks * amount.denominator) == ring.turned(amount) * ticks
}

proof fn cancel(a: Int, b: Int, divisor: Int, numerator: Int, denominator: Int) {
  require divisor > 0, a % divisor == 0, b % divisor == 0, a * denominator == numerator * b

  claim (a / divisor) * denominator == numerator * (b / divisor)
}

// Whether a cell shares a tick with the range low..high, which may run past angle 0.
spec fn reaches(cell: Arc, low: Int, high: Int) -> Bool {
  end = cell.first + cell.size
  (low < end and cell.first < high) or cell.first + cell.ticks < high or low + cell.ticks < end
}

proof fn widening_is_harmless(span: Arc, cell: Arc, low: Int, high: Int) {
  require span.size > 0, cell.size > 0
  require low * span.ticks <= span.first * cell.ticks < (low + 1) * span.ticks
  require (high - 1) * span.ticks < (span.first + span.size) * cell.ticks <= high * span.ticks

  claim span.overlaps(cell) == reaches(cell, low, high)
}

proof fn cells_reached(ring: Ring, index: Int, low: Int, high: Int, reach: Int) {
  require 0 <= index < ring.count, 0 <= low < ring.ticks, low < high

  spec from = ticks_from(ring.offset, low, ring.ticks)

  require (reach - 1) * ring.width < from % ring.width + high - low <= reach * ring.width

  claim reaches(ring.arc(index), low, high)
    == (ticks_from(from / ring.width, index, ring.count) < reach)
}
