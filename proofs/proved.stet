// Lemmas for the laws in proved.stet. None of this is in a user's program.

part of proved

// A ring's rotation, in the ring's own ticks.
spec fn offset_of(grid: Grid<Int>, ring: Int) -> Fraction {
  zero = grid.outline(Cell(ring, 0))
  Fraction { top: zero.first, bottom: zero.ticks }
}

proof fn rotation_is_the_offset(grid: Grid<Int>, ring: Int) {
  require grid.has_ring(ring)

  claim exact(grid.rotation(ring)).is_same_angle(offset_of(grid, ring))

  fraction.whole_turns_apart(exact(grid.rotation(ring)), offset_of(grid, ring), 0)
}

// Whether an arc is one of `count` equal cells, the first of which starts at the offset.
spec fn is_nth_cell(outline: Outline, offset: Fraction, index: Int, count: Int) -> Bool {
  edge = offset.top + index * outline.size
  0 <= index < count
    and 0 <= offset.top < offset.bottom
    and offset.bottom == outline.ticks
    and outline.ticks == count * outline.size
    and outline.first == if edge < outline.ticks { edge } else { edge - outline.ticks }
}

proof fn nth_cell_has_its_ends(
  span: Arc,
  outline: Outline,
  offset: Fraction,
  index: Int,
  count: Int,
) {
  require is_nth_cell(outline, offset, index, count), span.outline.is_same_as(outline)

  spec edge = offset.plus(Fraction { top: index, bottom: count })

  claim span.length().equals(1, count)
  claim exact(span.start()).is_same_angle(edge)

  spec first = Fraction { top: outline.first, bottom: outline.ticks }
  prove span.outline.size * count == span.outline.ticks
  fraction.whole_turns_apart(exact(span.start()), first, 0)
  fraction.whole_turns_apart(first, edge, if outline.first < offset.top { -1 } else { 0 })
}

proof fn nth_cell_holds_its_part(
  outline: Outline,
  offset: Fraction,
  index: Int,
  count: Int,
  angle: Turn,
) {
  require is_nth_cell(outline, offset, index, count)

  claim outline.holds(angle) == exact(angle).minus(offset).is_in_part(index, count)

  spec wrapped = Fraction { top: angle.past_zero(), bottom: angle.denominator }
  spec gap = wrapped.minus(offset)
  spec position = if gap.top < 0 { gap.top + gap.bottom } else { gap.top }
  spec cell_size = outline.size * angle.denominator
  prove gap.top.floor_mod(gap.bottom) == position
  prove gap.bottom == cell_size * count
  scaling_keeps_order(index * cell_size, position, count)
  scaling_keeps_order((index + 1) * cell_size, position, count)
  prove outline.holds(angle) == (index * cell_size <= position < (index + 1) * cell_size)
  fraction.same_angles_add_alike(exact(angle), wrapped, offset, offset)
}

proof fn scaling_keeps_order(a: Int, b: Int, scale: Int) {
  require scale > 0

  claim (a <= b) == (a * scale <= b * scale)
}

// Each cell overlaps the other or neither does, and both find the same shared arc.
proof fn cells_meet_alike_from_both_sides(grid: Grid<Int>, cell: Cell, other: Cell) {
  require grid.has(cell), grid.has(other)

  spec overlaps = grid.outline(cell).overlaps(grid.outline(other))

  claim overlaps == grid.outline(other).overlaps(grid.outline(cell))
  claim if are_adjacent(cell.ring, other.ring) and overlaps {
    grid.shared_arc(cell, other) == grid.shared_arc(other, cell)
  }
}

// In a ring of `count` cells, an arc is size * count / ticks cells long.
proof fn length_in_cells(part: Arc, least: Width, whole: Arc, count: Int) {
  require count > 0, whole.length().equals(1, count)

  claim is_at_least(part, least, whole)
    == (part.outline.size * count * least.denominator >= least.numerator * part.outline.ticks)

  spec length = part.length()
  spec cells = length.numerator * count * least.denominator
  scaling_keeps_order(least.numerator * length.denominator, cells, whole.length().numerator)
  scaling_keeps_order(least.numerator * length.denominator, cells, part.outline.ticks)
  scaling_keeps_order(
    least.numerator * part.outline.ticks,
    part.outline.size * count * least.denominator,
    length.denominator,
  )
}

// Each `offset_after` lemma restates what one kind of rotation claims of the ring's private shape.
proof fn offset_after_rotate(from: Fraction, to: Fraction, amount: Turn) {
  spec whole = from.bottom * amount.denominator
  spec sum = from.top * amount.denominator + amount.past_zero() * from.bottom

  require to.top * whole == (if sum < whole { sum } else { sum - whole }) * to.bottom

  claim to.is_same_angle(from.plus(exact(amount)))

  spec laps = amount.numerator.floor_div(amount.denominator) + if sum < whole { 0 } else { 1 }
  fraction.whole_turns_apart(to, from.plus(exact(amount)), -laps)
}

proof fn offset_after_set_rotation(from: Fraction, to: Fraction, angle: Turn) {
  require to.top * angle.denominator == angle.past_zero() * to.bottom

  claim to.is_same_angle(from.plus(exact(angle).minus(from)))

  spec laps = angle.numerator.floor_div(angle.denominator)
  fraction.whole_turns_apart(to, from.plus(exact(angle).minus(from)), -laps)
}

proof fn offset_after_rotate_cells(
  from: Fraction,
  to: Fraction,
  cells: Int,
  count: Int,
  cell_size: Int,
) {
  require count > 0, from.bottom == count * cell_size, to.bottom == from.bottom

  spec edge = from.top + cells.floor_mod(count) * cell_size

  require to.top == if edge < from.bottom { edge } else { edge - from.bottom }

  claim to.is_same_angle(from.plus(Fraction { top: cells, bottom: count }))

  spec laps = cells.floor_div(count) + if edge < from.bottom { 0 } else { 1 }
  fraction.whole_turns_apart(to, from.plus(Fraction { top: cells, bottom: count }), -laps)
}

// The same move, between any other two fractions that stand for the same angles.
proof fn same_move(from: Fraction, to: Fraction, amount: Fraction, a: Fraction, b: Fraction) {
  require to.is_same_angle(from.plus(amount)), a.is_same_angle(from), b.is_same_angle(to)

  claim b.is_same_angle(a.plus(amount))

  fraction.same_angles_add_alike(from, a, amount, amount)
  fraction.same_angles_chain(b, to, from.plus(amount))
}

proof fn cell_moves_with_its_ring(
  before: Grid<Int>,
  after: Grid<Int>,
  cell: Cell,
  amount: Fraction,
  from: Turn,
  to: Turn,
) {
  require before.has(cell), after.has(cell)

  spec count = before.cell_count(cell.ring)

  require after.cell_count(cell.ring) == count
  require is_moved_by(amount, before.rotation(cell.ring), after.rotation(cell.ring))

  claim is_moved_by(amount, before.arc(cell).start(), after.arc(cell).start())
  claim if is_moved_by(amount, from, to) { after.arc(cell).has(to) == before.arc(cell).has(from) }

  spec earlier = exact(before.rotation(cell.ring))
  spec later = exact(after.rotation(cell.ring))
  spec share = Fraction { top: cell.index, bottom: count }
  cells_are_equal_parts(before, cell, from)
  cells_are_equal_parts(after, cell, to)

  fraction.moving_a_sum(earlier, later, amount, share)
  same_move(
    earlier.plus(share),
    later.plus(share),
    amount,
    exact(before.arc(cell).start()),
    exact(after.arc(cell).start()),
  )

  if is_moved_by(amount, from, to) {
    fraction.moving_both_keeps_the_gap(exact(from), exact(to), earlier, later, amount)
    fraction.same_angles_are_in_one_part(
      exact(to).minus(later),
      exact(from).minus(earlier),
      cell.index,
      count,
    )
  }
}

spec fn ticks_of(grid: Grid<Int>, ring: Int) -> Int { grid.outline(Cell(ring, 0)).ticks }

// A ring has the fewest ticks possible, so they divide any denominator of its edges.
proof fn ticks_are_fewest(grid: Grid<Int>, ring: Int, denominator: Int) {
  require grid.has_ring(ring), denominator > 0, has_edges_on(grid, ring, denominator)

  claim denominator % ticks_of(grid, ring) == 0

  spec zero = grid.outline(Cell(ring, 0))
  spec rotation = grid.rotation(ring)
  spec per_cell = denominator / grid.cell_count(ring)
  spec offset = rotation.numerator * denominator / rotation.denominator
  prove zero.first * denominator == offset * zero.ticks
  prove zero.first * per_cell == offset * zero.size
  divisors.divides_other_factor(zero.size, zero.first, per_cell)
}

// The ticks that a ring needs while it's turned.
spec fn ticks_for(how: Rotation, grid: Grid<Int>, ring: Int) -> Int {
  match how {
    :by_amount(amount) => lcm(ticks_of(grid, ring), amount.denominator)
    :by_cells(_) => 1
    :to_angle(angle) => lcm(grid.cell_count(ring), angle.denominator)
  }
}

proof fn serving_makes_room(
  grid: Grid<Int>,
  ring: Int,
  how: Rotation,
  denominator: Int,
  other: Int,
) {
  require grid.has_ring(ring)

  spec ticks = ticks_for(how, grid, ring)

  claim if serves(denominator, grid, ring, how, other) {
    ticks <= denominator
      and if grid.has_ring(other) {
        lcm(ticks, ticks_of(grid, other)) <= denominator
          and lcm(ticks_of(grid, other), ticks) <= denominator
      }
  }

  if serves(denominator, grid, ring, how, other) {
    if how is :by_amount(amount) {
      ticks_are_fewest(grid, ring, denominator)
      divisors.lcm_is_least(ticks_of(grid, ring), amount.denominator, denominator)
    }

    if how is :to_angle(angle) {
      divisors.lcm_is_least(grid.cell_count(ring), angle.denominator, denominator)
    }

    if grid.has_ring(other) {
      divisors.lcm_is_least(ticks, ticks_of(grid, other), denominator)
      divisors.lcm_is_least(ticks_of(grid, other), ticks, denominator)
    }
  }
}

// Whether the grid has these counts, and needs no finer ticks than a cell's share of a step.
spec fn is_on_steps(grid: Grid<Int>, counts: [Int], steps: Int) -> Bool {
  grid.ring_count() == counts.size and every ring, count in counts {
    grid.cell_count(ring) == count and (steps * count) % ticks_of(grid, ring) == 0
  }
}

// One pass of the loop in `turning_by_steps_is_never_refused`.
fn turn_by_steps(edit grid: Grid<Int>, ring: Int, how: Rotation, steps: Int, counts: [Int]) {
  require grid.has_ring(ring), steps > 0
  proved require is_in_steps(how, steps), is_on_steps(grid, counts, steps)

  claim if steps_fit(steps, counts) { succeeds }
  claim is_on_steps(grid, counts, steps)

  proof if how is :by_amount(amount) {
    steps_make_room(grid, counts, steps, ring, ticks_of(grid, ring), amount.denominator)
  }

  proof if how is :to_angle(angle) {
    steps_make_room(grid, counts, steps, ring, counts[ring], angle.denominator)
  }

  apply(edit grid, ring, how)
}

proof fn steps_make_room(
  grid: Grid<Int>,
  counts: [Int],
  steps: Int,
  ring: Int,
  ticks: Int,
  denominator: Int,
) {
  require grid.has_ring(ring), steps > 0, is_on_steps(grid, counts, steps)
  require ticks > 0, (steps * counts[ring]) % ticks == 0, denominator > 0, steps % denominator == 0

  spec needed = lcm(ticks, denominator)

  claim every fewer: Int {
    if fewer > 0 and needed % fewer == 0 { (steps * counts[ring]) % fewer == 0 }
  }

  claim if steps_fit(steps, counts) { grid.has_room(ring, needed) }

  divisors.lcm_is_least(ticks, denominator, steps * counts[ring])

  if ring > 0 {
    two_rings_fit(ticks_of(grid, ring - 1), needed, steps, counts[ring - 1], counts[ring])
  }

  if ring + 1 < counts.size {
    two_rings_fit(needed, ticks_of(grid, ring + 1), steps, counts[ring], counts[ring + 1])
  }
}

proof fn two_rings_fit(inner_ticks: Int, outer_ticks: Int, steps: Int, inner: Int, outer: Int) {
  require inner_ticks > 0, outer_ticks > 0, steps > 0, inner > 0, outer > 0
  require (steps * inner) % inner_ticks == 0, (steps * outer) % outer_ticks == 0

  claim lcm(inner_ticks, outer_ticks) <= steps * inner * outer

  divisors.lcm_is_least(inner_ticks, outer_ticks, steps * inner * outer)
}

proof fn ends_meet_in_any_ticks(a: Arc, fine_a: Outline, b: Arc, fine_b: Outline) {
  require a.outline.is_same_as(fine_a), b.outline.is_same_as(fine_b), fine_a.ticks == fine_b.ticks

  spec sum = fine_a.first + fine_a.size
  spec end = if sum < fine_a.ticks { sum } else { sum - fine_a.ticks }

  claim a.end().equals(b.start().numerator, b.start().denominator) == (end == fine_b.first)

  spec coarse = a.outline.first + a.outline.size
  prove coarse % a.outline.ticks
    == if coarse < a.outline.ticks { coarse } else { coarse - a.outline.ticks }
  equal_numerators(a.end(), b.start(), end, fine_b.first, fine_a.ticks)
}

// Two fractions are equal just when their numerators are, over a common denominator.
proof fn equal_numerators(a: Turn, b: Turn, of_a: Int, of_b: Int, ticks: Int) {
  require ticks > 0, a.equals(of_a, ticks), b.equals(of_b, ticks)

  claim a.equals(b.numerator, b.denominator) == (of_a == of_b)
}

proof fn denominator_is_least(a: Turn, b: Turn) {
  require a.equals(b.numerator, b.denominator)

  claim a.denominator <= b.denominator

  divisors.divides_other_factor(a.denominator, a.past_zero(), b.denominator)
}

proof fn sum_is_of_the_values(grid: Grid<Int>, ring: Int) {
  require grid.has_ring(ring)

  claim sum_of(grid, ring) == rings.values_of(grid, ring).sum()
}

proof fn lengths_add_up(overlaps: [Overlap], sizes: [Int], ticks: Int) {
  require ticks > 0, sizes.size == overlaps.size
  require every at, found in overlaps { found.length.equals(sizes[at], ticks) }
  decreases sizes.size

  claim length_of(overlaps).top * ticks == sizes.sum() * length_of(overlaps).bottom

  spec last = sizes.size - 1
  if last >= 0 { lengths_add_up(overlaps[..last], sizes[..last], ticks) }
}
