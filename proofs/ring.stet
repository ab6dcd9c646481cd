// Lemmas about rings. None of this is compiled.

part of ring

// Adding an amount in a finer ring's ticks gives the same fraction as adding it exactly.
proof fn sum_in_ticks(ring: Ring, amount: Turn, scale: Int, added: Int, offset: Int) {
  spec ticks = ring.ticks * scale
  spec sum = ring.offset * scale + added

  require scale > 0, added * amount.denominator == amount.past_zero() * ticks
  require offset == if sum < ticks { sum } else { sum - ticks }

  claim offset * (ring.ticks * amount.denominator) == ring.rotated_offset(amount) * ticks
}

proof fn cancel(a: Int, b: Int, divisor: Int, numerator: Int, denominator: Int) {
  require divisor > 0, a % divisor == 0, b % divisor == 0, a * denominator == numerator * b

  claim (a / divisor) * denominator == numerator * (b / divisor)
}

// Whether a cell shares a tick with the range low..high, which may run past angle 0.
spec fn reaches(cell: Outline, low: Int, high: Int) -> Bool {
  end = cell.first + cell.size
  (low < end and cell.first < high) or cell.first + cell.ticks < high or low + cell.ticks < end
}

proof fn rounding_out_is_harmless(span: Outline, cell: Outline, low: Int, high: Int) {
  require span.size > 0, cell.size > 0
  require low * span.ticks <= span.first * cell.ticks < (low + 1) * span.ticks
  require (high - 1) * span.ticks < (span.first + span.size) * cell.ticks <= high * span.ticks

  claim span.overlaps(cell) == reaches(cell, low, high)
}

proof fn cells_reached(ring: Ring, index: Int, low: Int, high: Int, reach: Int) {
  require 0 <= index < ring.count, 0 <= low < ring.ticks, low < high

  spec from = ticks_from(ring.offset, low, ring.ticks)

  require (reach - 1) * ring.cell_size
    < from % ring.cell_size + high - low
    <= reach * ring.cell_size

  claim reaches(ring.outline(index), low, high)
    == (ticks_from(from / ring.cell_size, index, ring.count) < reach)
}

internal spec fn Ring.outlines(self) -> List<Outline> {
  claim result.size == @count and every index, cell in result { cell == @outline(index) }

  range_list(0, @count).map(index => @outline(index))
}

internal proof fn cells_divide_the_circle(ring: Ring) {
  claim arc.divide_the_circle(ring.outlines())

  prove every angle: Fraction {
    ring.outlines().count(cell => cell.holds_fraction(angle)) == 1
  } by {
    one_cell_holds(ring, angle)
  }
}

proof fn one_cell_holds(ring: Ring, angle: Fraction) {
  claim ring.outlines().count(cell => cell.holds_fraction(angle)) == 1

  spec tick = angle.top.floor_mod(angle.bottom) * ring.ticks / angle.bottom
  spec found = ticks_from(ring.offset, tick, ring.ticks) / ring.cell_size
  prove every index in 0..ring.count {
    ring.outline(index).holds_fraction(angle) == (index == found)
  } by {
    arc.holds_fraction_by_tick(ring.outline(index), angle, tick)
  }

  only_one_counts(ring.outlines(), found, angle)
}

proof fn only_one_counts(arcs: [Outline], found: Int, angle: Fraction) {
  require every index, one in arcs { one.holds_fraction(angle) == (index == found) }
  decreases arcs.size

  claim arcs.count(one => one.holds_fraction(angle)) == if 0 <= found < arcs.size { 1 } else { 0 }

  if arcs.size > 0 { only_one_counts(arcs[..arcs.size - 1], found, angle) }
}
