// Lemmas about a ring's shape. None of this is compiled.

part of shape

// Adding an amount in a finer ring's ticks gives the same fraction as adding it exactly.
proof fn sum_in_ticks(shape: Shape, amount: Turn, scale: Int, added: Int, offset: Int) {
  spec ticks = shape.ticks * scale
  spec sum = shape.offset * scale + added

  require scale > 0, added * amount.denominator == amount.past_zero() * ticks
  require offset == if sum < ticks { sum } else { sum - ticks }

  claim offset * (shape.ticks * amount.denominator) == shape.rotated_offset(amount) * ticks
}

proof fn cancel(a: Int, b: Int, divisor: Int, numerator: Int, denominator: Int) {
  require divisor > 0, a % divisor == 0, b % divisor == 0, a * denominator == numerator * b

  claim (a / divisor) * denominator == numerator * (b / divisor)
}

// Whether a cell shares a tick with the range low..high, which may run past angle 0.
spec fn reaches(cell_outline: Outline, low: Int, high: Int) -> Bool {
  end = cell_outline.first + cell_outline.size
  (low < end and cell_outline.first < high)
    or cell_outline.first + cell_outline.ticks < high
    or low + cell_outline.ticks < end
}

proof fn rounding_out_is_harmless(outline: Outline, cell_outline: Outline, low: Int, high: Int) {
  require outline.size > 0, cell_outline.size > 0
  require low * outline.ticks <= outline.first * cell_outline.ticks < (low + 1) * outline.ticks
  require (high - 1) * outline.ticks
    < (outline.first + outline.size) * cell_outline.ticks
    <= high * outline.ticks

  claim outline.overlaps(cell_outline) == reaches(cell_outline, low, high)
}

proof fn cells_reached(shape: Shape, index: Int, low: Int, high: Int, reach: Int) {
  require 0 <= index < shape.count, 0 <= low < shape.ticks, low < high

  spec from = ticks_from(shape.offset, low, shape.ticks)

  require (reach - 1) * shape.cell_size
    < from % shape.cell_size + high - low
    <= reach * shape.cell_size

  claim reaches(shape.outline(index), low, high)
    == (ticks_from(from / shape.cell_size, index, shape.count) < reach)
}

internal spec fn Shape.outlines(self) -> List<Outline> {
  claim result.size == @count and every index, one in result { one == @outline(index) }

  range_list(0, @count).map(index => @outline(index))
}

internal proof fn cells_divide_the_circle(shape: Shape) {
  claim arc.divide_the_circle(shape.outlines())

  prove every angle: Fraction {
    shape.outlines().count(one => one.holds_fraction(angle)) == 1
  } by {
    one_cell_holds(shape, angle)
  }
}

proof fn one_cell_holds(shape: Shape, angle: Fraction) {
  claim shape.outlines().count(one => one.holds_fraction(angle)) == 1

  spec tick = angle.top.floor_mod(angle.bottom) * shape.ticks / angle.bottom
  spec found = ticks_from(shape.offset, tick, shape.ticks) / shape.cell_size
  prove every index in 0..shape.count {
    shape.outline(index).holds_fraction(angle) == (index == found)
  } by {
    arc.holds_fraction_by_tick(shape.outline(index), angle, tick)
  }

  only_one_counts(shape.outlines(), found, angle)
}

proof fn only_one_counts(outlines: [Outline], found: Int, angle: Fraction) {
  require every index, one in outlines { one.holds_fraction(angle) == (index == found) }
  decreases outlines.size

  claim outlines.count(one => one.holds_fraction(angle))
    == if 0 <= found < outlines.size { 1 } else { 0 }

  if outlines.size > 0 { only_one_counts(outlines[..outlines.size - 1], found, angle) }
}
