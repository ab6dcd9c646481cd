// Lemmas about units. None of this is compiled.

part of units

// How many whole ticks a unit is from the start of its arc.
spec fn step_of(part: Int, parts: Int, size: Int) -> Int {
  (2 * part + 1) * size / (2 * max(parts, 1))
}

// The first unit that's at least so many ticks from that start.
spec fn first_unit_from(ticks: Int, parts: Int, size: Int) -> Int {
  (parts * ticks + (size - 1) / 2) / max(size, 1)
}

proof fn units_are_in_order(part: Int, parts: Int, size: Int, ticks: Int) {
  require 0 <= part < parts, size > 0, ticks >= 0

  claim (step_of(part, parts, size) < ticks) == (part < first_unit_from(ticks, parts, size))

  // Both sides say that the middle of the part comes before that many ticks.
  prove (step_of(part, parts, size) < ticks) == ((2 * part + 1) * size < 2 * parts * ticks)
}

proof fn unit_is_in_its_tick(part: Int, parts: Int, along: Outline, within: Outline) {
  require 0 <= part < parts, along.size > 0, along.ticks == within.ticks

  spec step = step_of(part, parts, along.size)

  claim 0 <= step < along.size
  claim within.holds_fraction(middle_of(part, parts, along))
    == within.holds_tick(along.tick_at(step))

  spec angle = middle_of(part, parts, along)
  spec tick = along.tick_at(step)
  spec rest = if along.first + step < along.ticks { angle.top } else { angle.top - angle.bottom }
  prove tick * (2 * parts) <= rest < (tick + 1) * (2 * parts)
  prove angle.top.floor_mod(angle.bottom) == rest
  arc.holds_fraction_by_tick(within, angle, tick)
}

proof fn count_of_two_ranges(size: Int, head: Int, from: Int, to: Int) {
  require 0 <= head <= from <= to, size >= 0
  decreases size

  claim range_list(0, size).count(part => part < head or from <= part < to)
    == min(head, size) + min(to, size) - min(from, size)

  if size > 0 { count_of_two_ranges(size - 1, head, from, to) }
}

proof fn units_in_pieces(
  amount: Int,
  along: Outline,
  within: Outline,
  parts: Int,
  pieces: arc.Pieces,
) {
  require along.size > 0, along.ticks == within.ticks, parts == max(amount, -amount)
  require pieces.to <= along.size
  require every step in 0..along.size { pieces.has(step) == within.holds_tick(along.tick_at(step)) }

  spec head = first_unit_from(pieces.head, parts, along.size)
  spec from = first_unit_from(pieces.from, parts, along.size)
  spec to = first_unit_from(pieces.to, parts, along.size)

  claim 0 <= head <= from <= to <= parts
  claim units_in(amount, along, within)
    == if amount < 0 { from - to - head } else { head + to - from }

  prove every part in 0..parts {
    within.holds_fraction(middle_of(part, parts, along)) == (part < head or from <= part < to)
  } by {
    unit_is_in_its_tick(part, parts, along, within)
    units_are_in_order(part, parts, along.size, pieces.head)
    units_are_in_order(part, parts, along.size, pieces.from)
    units_are_in_order(part, parts, along.size, pieces.to)
  }

  count_of_two_ranges(parts, head, from, to)
  count_same(
    range_list(0, parts),
    part => within.holds_fraction(middle_of(part, parts, along)),
    part => part < head or from <= part < to,
  )
}

proof fn same_arcs_have_the_same_middles(part: Int, parts: Int, a: Outline, b: Outline) {
  require a.is_same_as(b)

  claim middle_of(part, parts, a).is_same_angle(middle_of(part, parts, b))

  fraction.whole_turns_apart(middle_of(part, parts, a), middle_of(part, parts, b), 0)
}

// It makes no difference to the units how fine either arc's ticks are.
internal proof fn same_arcs_share_alike(
  amount: Int,
  along: Outline,
  same_along: Outline,
  within: Outline,
  same_within: Outline,
) {
  require along.is_same_as(same_along), within.is_same_as(same_within)

  claim units_in(amount, along, within) == units_in(amount, same_along, same_within)

  spec parts = max(amount, -amount)
  prove every part in 0..parts {
    within.holds_fraction(middle_of(part, parts, along))
      == same_within.holds_fraction(middle_of(part, parts, same_along))
  } by {
    same_arcs_have_the_same_middles(part, parts, along, same_along)
    arc.same_angles_are_held_alike(
      within,
      middle_of(part, parts, along),
      middle_of(part, parts, same_along),
    )
    arc.same_arcs_hold_fractions_alike(within, same_within, middle_of(part, parts, same_along))
  }

  count_same(
    range_list(0, parts),
    part => within.holds_fraction(middle_of(part, parts, along)),
    part => same_within.holds_fraction(middle_of(part, parts, same_along)),
  )
}

proof fn units_need_an_overlap(amount: Int, along: Outline, within: Outline) {
  require along.size > 0 or amount == 0

  claim along.overlaps(within) or units_in(amount, along, within) == 0

  spec parts = max(amount, -amount)
  prove every part in 0..parts {
    along.overlaps(within) or not within.holds_fraction(middle_of(part, parts, along))
  } by {
    if within.holds_fraction(middle_of(part, parts, along)) {
      arc.shared_fraction_means_overlap(along, within, middle_of(part, parts, along))
    }
  }
}

internal proof fn same_arcs_total_alike(shape: Shape, values: [Int], a: Outline, b: Outline) {
  require values.size == shape.count, a.is_same_as(b)

  claim total_in(shape, values, a) == total_in(shape, values, b)

  prove every index in 0..values.size {
    units_of_cell(shape, values, index, a) == units_of_cell(shape, values, index, b)
  } by {
    same_arcs_share_alike(values[index], shape.outline(index), shape.outline(index), a, b)
  }
}

// A sum over some different indexes is the sum over them all, with the others left out.
proof fn sum_over_some(indexes: [Int], count: Int, term: fn(Int) -> Int) {
  require every index in indexes { 0 <= index < count }
  require has_no_repeats(indexes)
  decreases indexes.size

  claim indexes.sum(term)
    == range_list(0, count).sum(index => if indexes.has(index) { term(index) } else { 0 })

  if indexes.last() is some(last) {
    rest = indexes[..indexes.size - 1]
    sum_over_some(rest, count, term)
    sum_differs_at(
      range_list(0, count),
      last,
      index => if indexes.has(index) { term(index) } else { 0 },
      index => if rest.has(index) { term(index) } else { 0 },
    )
  }
}

// So it's the whole sum, if the others add nothing.
proof fn others_add_nothing(indexes: [Int], count: Int, term: fn(Int) -> Int) {
  require every index in indexes { 0 <= index < count }
  require has_no_repeats(indexes)
  require every index in 0..count { indexes.has(index) or term(index) == 0 }

  claim indexes.sum(term) == range_list(0, count).sum(term)

  sum_over_some(indexes, count, term)
}

// Each unit is in exactly one of the arcs.
internal proof fn no_unit_is_lost(amount: Int, along: Outline, outlines: [Outline]) {
  require arc.divide_the_circle(outlines)

  claim outlines.sum(within => units_in(amount, along, within)) == amount

  spec parts = max(amount, -amount)
  spec worth = if amount < 0 { -1 } else { 1 }
  prove every part in 0..parts {
    outlines.count(within => within.holds_fraction(middle_of(part, parts, along))) == 1
  }

  sum_by_rows_or_columns(
    outlines,
    range_list(0, parts),
    (within, part) => if within.holds_fraction(middle_of(part, parts, along)) { 1 } else { 0 },
    within => worth * units_in(amount, along, within),
    _ => 1,
  )
}

internal proof fn totals_add_up(shape: Shape, values: [Int], outlines: [Outline]) {
  require values.size == shape.count, arc.divide_the_circle(outlines)

  claim outlines.sum(outline => total_in(shape, values, outline)) == values.sum()

  prove every index in 0..values.size {
    outlines.sum(outline => units_of_cell(shape, values, index, outline)) == values[index]
  } by {
    no_unit_is_lost(values[index], shape.outline(index), outlines)
  }

  sum_by_rows_or_columns(
    outlines,
    range_list(0, values.size),
    (outline, index) => units_of_cell(shape, values, index, outline),
    outline => total_in(shape, values, outline),
    index => values[index],
  )
}

proof fn sums_grow_alike(
  before: [Int],
  after: [Int],
  outlines: [Outline],
  added: fn(Outline) -> Int,
) {
  require before.size == outlines.size, after.size == outlines.size
  require every index, value in before { after[index] == value + added(outlines[index]) }
  decreases outlines.size

  claim after.sum() == before.sum() + outlines.sum(added)

  spec last = outlines.size - 1
  if last >= 0 {
    sums_grow_alike(before[..last], after[..last], outlines[..last], added)
  }
}

internal proof fn overlap_counts_ticks(shape: Shape, index: Int, outline: Outline, fine: Outline) {
  require 0 <= index < shape.count, fine.is_same_as(outline), fine.ticks % shape.ticks == 0

  claim shape.overlap_length(index, fine)
    .equals(ticks_in(outline, shape.outline(index), fine.ticks), fine.ticks)

  fine_cell = shape.outline(index).refined(fine.ticks)
  pieces = fine.pieces_in(fine_cell)
  prove outline.size * fine.ticks / outline.ticks == fine.size
  same_arcs_share_alike(fine.size, fine, outline, fine_cell, shape.outline(index))
  if fine.size > 0 {
    units_in_pieces(fine.size, fine, fine_cell, fine.size, pieces)
    prove every tick in 0..=fine.size { first_unit_from(tick, fine.size, fine.size) == tick }
  }
}

internal proof fn overlaps_add_up(shape: Shape, outline: Outline, ticks: Int, indexes: [Int]) {
  require every index in indexes { 0 <= index < shape.count }
  require has_no_repeats(indexes)
  require every index in 0..shape.count {
    indexes.has(index) == outline.overlaps(shape.outline(index))
  }

  spec size = outline.size * ticks / outline.ticks
  spec outlines = shape.outlines()

  claim indexes.sum(index => ticks_in(outline, outlines[index], ticks)) == size

  prove every index in 0..shape.count {
    indexes.has(index) or ticks_in(outline, outlines[index], ticks) == 0
  } by {
    units_need_an_overlap(size, outline, outlines[index])
  }

  spec sizes = outlines.map(within => ticks_in(outline, within, ticks))
  others_add_nothing(indexes, shape.count, index => sizes.get(index) else 0)
  cells_divide_the_circle(shape)
  no_unit_is_lost(size, outline, outlines)
  prove sizes.sum() == size
  prove range_list(0, shape.count).map(index => sizes.get(index) else 0) == sizes
}
