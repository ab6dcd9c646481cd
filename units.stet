// Shares whole amounts out among a ring's cells.
//
// An amount of N along an arc is N units, at the middles of N equal parts of the arc, and the units
// of -N each count -1. A cell's value lies in that way along the cell's own arc.

must not panic

import ./arc { Arc }
import ./ring { Ring }
import ./turn { FractionOverflow, common_multiple }

pub data ValueOverflow {}

pub ValueOverflow is Shown {
  fn text(self) -> Text { "a cell's value or a total would need more than 64 bits" }
}

pub data EmptyArc {}

pub EmptyArc is Shown {
  fn text(self) -> Text { "an empty arc can't hold any amount but 0" }
}

internal fn spread(shape: Ring, edit values: [Int], span: Arc, amount: Int)
    fails FractionOverflow | EmptyArc | ValueOverflow {
  require values.size == shape.count

  fine = shape.measure(span)
  if span.size == 0 and amount != 0 { fail EmptyArc {} }

  // Every new value is found before any is stored, since the last may not fit.
  indexes = shape.indexes_in(span)
  sums = indexes.map(
    index => narrowed(values[index] + share(amount, fine, shape.arc(index).refined(fine.ticks)))
  )

  for step, index in indexes { values[index] = sums[step] }
}

internal fn total(shape: Ring, values: [Int], span: Arc) -> Int
    fails FractionOverflow | ValueOverflow {
  require values.size == shape.count

  narrowed(wide_total(shape, values, shape.measure(span)))
}

// Returns the target's new values.
internal fn poured(source: Ring, amounts: [Int], target: Ring, values: [Int]) -> List<Int>
    fails FractionOverflow | ValueOverflow {
  require amounts.size == source.count, values.size == target.count

  claim if succeeds { result.size == values.size }

  ticks = common_multiple(source.ticks, target.ticks)
  var sums = List<Int>()
  for index, value in values {
    sums.push(narrowed(value + wide_total(source, amounts, target.arc(index).refined(ticks))))
  }

  sums
}

// A sum along the way may not fit in an Int, but no ring has enough cells to fill an i128.
fn wide_total(shape: Ring, values: [Int], span: Arc) -> i128 {
  require values.size == shape.count
  proved require span.ticks % shape.ticks == 0

  var sum: i128 = 0
  for index in shape.indexes_in(span) {
    sum += share(values[index], shape.arc(index).refined(span.ticks), span)
  }

  sum
}

fn narrowed(sum: i128) -> Int fails ValueOverflow { Int.of(sum) else fail ValueOverflow {} }

// Lays an amount along one arc, and adds up the units that fall in another.
fn share(amount: Int, along: Arc, within: Arc) -> i128 {
  require along.size > 0
  proved require along.ticks == within.ticks

  pieces = along.pieces_in(within)
  units = i128(amount).abs()
  found = units_before(pieces.head, units, along.size)
    + (units_before(pieces.to, units, along.size) - units_before(pieces.from, units, along.size))

  if amount < 0 { -found } else { found }
}

// Counts the units in the first ticks of an arc that's `size` ticks long. Unit k is there if
// (2k + 1) * size < 2 * units * ticks, so this is units * ticks / size, with a half rounded down.
fn units_before(ticks: Int, units: i128, size: Int) -> i128 {
  require 0 <= ticks <= size, size > 0, 0 <= units <= 1 << 63

  (units * ticks + (size - 1) / 2) / size
}
