// Shares whole amounts out among a ring's cells.
//
// An amount of N along an arc is N units, at the middles of N equal parts of the arc, and the units
// of -N each count -1. A cell's value lies in that way along the cell's own arc.

must not panic

part proofs/units

import ./arc { Outline }
import ./fraction { Fraction }
import ./lists { has_no_repeats }
import ./shape { Shape, cells_divide_the_circle }
import ./turn { FractionOverflow, common_multiple, fits }

pub data ValueOverflow {}

pub ValueOverflow is Shown {
  fn text(self) -> Text { "a cell's value or a total would need more than 64 bits" }
}

pub data EmptyArc {}

pub EmptyArc is Shown {
  fn text(self) -> Text { "an empty arc can't hold any amount but 0" }
}

internal fn spread(shape: Shape, edit values: [Int], outline: Outline, amount: Int)
    fails FractionOverflow | EmptyArc | ValueOverflow {
  require values.size == shape.count

  spec before = old values
  spec is_measured = shape.can_measure(outline.ticks)

  claim (fails FractionOverflow) == not is_measured
  claim (fails EmptyArc) == (is_measured and outline.size == 0 and amount != 0)
  claim if fails ValueOverflow(_) {
    any index, value in before {
      not fits(value + units_in(amount, outline, shape.outline(index)))
    }
  }

  claim if succeeds { values.sum() == before.sum() + amount } else { values == before }
  claim if succeeds {
    every index, value in before {
      values[index] == value + units_in(amount, outline, shape.outline(index))
    }
  }

  fine = shape.measure(outline)
  if outline.size == 0 and amount != 0 { fail EmptyArc {} }

  // Every new value is found before any is stored, since the last may not fit.
  indexes = shape.indexes_in(outline)
  var sums = List<Int>()
  for step, index in indexes {
    invariant sums.size == step and every done, sum in sums {
      sum == values[indexes[done]] + units_in(amount, outline, shape.outline(indexes[done]))
    }

    fine_cell = shape.outline(index).refined(fine.ticks)
    proof same_arcs_share_alike(amount, fine, outline, fine_cell, shape.outline(index))
    sums.push(to_int(values[index] + share(amount, fine, fine_cell)))
  }

  for step, index in indexes {
    invariant every done in 0..step { values[indexes[done]] == sums[done] }
    invariant every other, value in before { indexes[..step].has(other) or values[other] == value }

    values[index] = sums[step]
  }

  prove every index in 0..shape.count {
    indexes.has(index) or units_in(amount, outline, shape.outline(index)) == 0
  } by {
    units_need_an_overlap(amount, outline, shape.outline(index))
  }

  proof cells_divide_the_circle(shape)
  proof no_unit_is_lost(amount, outline, shape.outlines())
  proof sums_grow_alike(
    before,
    values,
    shape.outlines(),
    within => units_in(amount, outline, within),
  )
}

internal fn total(shape: Shape, values: [Int], outline: Outline) -> Int
    fails FractionOverflow | ValueOverflow {
  require values.size == shape.count

  spec sum = total_in(shape, values, outline)

  claim (fails FractionOverflow) == not shape.can_measure(outline.ticks)
  claim if succeeds { result == sum }
  claim if fails ValueOverflow(_) { not fits(sum) }

  fine = shape.measure(outline)
  proof same_arcs_total_alike(shape, values, fine, outline)
  to_int(total_as_i128(shape, values, fine))
}

// Returns the target's new values.
internal fn poured(source: Shape, amounts: [Int], target: Shape, values: [Int]) -> List<Int>
    fails FractionOverflow | ValueOverflow {
  require amounts.size == source.count, values.size == target.count

  claim if succeeds { result.size == values.size }
  claim if succeeds { result.sum() == values.sum() + amounts.sum() }
  claim (fails FractionOverflow) == not source.can_measure(target.ticks)
  claim if succeeds {
    every index, value in values {
      result[index] == value + total_in(source, amounts, target.outline(index))
    }
  }

  claim if fails ValueOverflow(_) {
    any index, value in values {
      not fits(value + total_in(source, amounts, target.outline(index)))
    }
  }

  ticks = common_multiple(source.ticks, target.ticks)
  var sums = List<Int>()
  for index, value in values {
    fine_cell = target.outline(index).refined(ticks)
    proof same_arcs_total_alike(source, amounts, fine_cell, target.outline(index))
    sums.push(to_int(value + total_as_i128(source, amounts, fine_cell)))
  }

  proof cells_divide_the_circle(target)
  proof totals_add_up(source, amounts, target.outlines())
  proof sums_grow_alike(
    values,
    sums,
    target.outlines(),
    within => total_in(source, amounts, within),
  )
  sums
}

// A sum along the way may not fit in an Int, but no ring has enough cells to fill an i128.
fn total_as_i128(shape: Shape, values: [Int], outline: Outline) -> i128 {
  require values.size == shape.count
  proved require outline.ticks % shape.ticks == 0

  claim result == total_in(shape, values, outline)
  claim -(1 << 120) <= result <= 1 << 120

  indexes = shape.indexes_in(outline)
  var sum: i128 = 0
  for step, index in indexes {
    invariant -step * (1 << 63) <= sum <= step * (1 << 63)
    invariant sum == indexes[..step].sum(done => units_of_cell(shape, values, done, outline))

    fine_cell = shape.outline(index).refined(outline.ticks)
    proof same_arcs_share_alike(values[index], fine_cell, shape.outline(index), outline, outline)
    sum += share(values[index], fine_cell, outline)
  }

  prove every index in 0..shape.count {
    indexes.has(index) or units_of_cell(shape, values, index, outline) == 0
  } by {
    units_need_an_overlap(values[index], shape.outline(index), outline)
  }

  proof others_add_nothing(
    indexes,
    shape.count,
    index => units_of_cell(shape, values, index, outline),
  )
  sum
}

fn to_int(sum: i128) -> Int fails ValueOverflow { Int.of(sum) else fail ValueOverflow {} }

// Lays an amount along one arc, and adds up the units that fall in another.
fn share(amount: Int, along: Outline, within: Outline) -> i128 {
  require along.size > 0, along.ticks == within.ticks

  claim result == units_in(amount, along, within)
  claim -(1 << 63) <= result <= 1 << 63

  pieces = along.pieces_in(within)
  units = i128(amount).abs()
  found = units_before(pieces.head, units, along.size)
    + (units_before(pieces.to, units, along.size) - units_before(pieces.from, units, along.size))

  proof units_in_pieces(amount, along, within, units, pieces)
  if amount < 0 { -found } else { found }
}

// Counts the units in the first ticks of an arc that's `size` ticks long. Unit k is there if
// (2k + 1) * size < 2 * units * ticks, so this is units * ticks / size, with a half rounded down.
fn units_before(ticks: Int, units: i128, size: Int) -> i128 {
  require 0 <= ticks <= size, size > 0, 0 <= units <= 1 << 63

  claim result == first_unit_from(ticks, units, size) and 0 <= result <= units

  (units * ticks + (size - 1) / 2) / size
}

// The claims are written in terms of these definitions, which place every unit by itself.

// The middle of one of an arc's equal parts.
internal spec fn middle_of(part: Int, parts: Int, along: Outline) -> Fraction {
  Fraction {
    top: 2 * parts * along.first + (2 * part + 1) * along.size,
    bottom: 2 * max(parts, 1) * along.ticks,
  }
}

// The sum of the units that fall in one arc, when an amount is laid along another.
internal spec fn units_in(amount: Int, along: Outline, within: Outline) -> Int {
  parts = max(amount, -amount)
  found = range_list(0, parts).count(part => within.holds_fraction(middle_of(part, parts, along)))
  if amount < 0 { -found } else { found }
}

// The sum of the units of all a ring's cells that fall in an arc.
internal spec fn total_in(shape: Shape, values: [Int], outline: Outline) -> Int {
  range_list(0, values.size).sum(index => units_of_cell(shape, values, index, outline))
}

spec fn units_of_cell(shape: Shape, values: [Int], index: Int, outline: Outline) -> Int {
  if 0 <= index < min(shape.count, values.size) {
    units_in(values[index], shape.outline(index), outline)
  } else {
    0
  }
}

// How many of an arc's ticks are in another, if a turn has that many. It puts a unit on each.
internal spec fn ticks_in(along: Outline, within: Outline, ticks: Int) -> Int {
  units_in(along.size * ticks / along.ticks, along, within)
}
