// The geometry of one ring: a circle that's cut into equal cells, and turned by some angle.

part proofs/ring

import ./arc { Arc, ticks_from }
import ./turn { FractionOverflow, Turn, common_multiple }

// A cell is `width` ticks long, and cell 0 starts at the tick `offset`. A ring has the fewest ticks
// that put every edge on one, so they don't pile up as it's turned back and forth.
pub type Ring { pub readonly count: Int, width: Int, pub readonly ticks: Int, offset: Int }
  where count > 0, width > 0, ticks == count * width, 0 <= offset < ticks

pub fn Ring.new(count: Int) -> Ring {
  require count > 0

  claim result.count == count and result.ticks == count and result.offset == 0

  Ring { count, width: 1, ticks: count, offset: 0 }
}

pub fn Ring.rotation(self) -> Turn {
  claim result.equals(@offset, @ticks)

  Turn(@offset, @ticks)
}

// Returns a cell's arc in the ring's ticks, so it has to be reduced before a user sees it.
pub fn Ring.arc(self, index: Int) -> Arc {
  require 0 <= index < @count

  claim result.ticks == @ticks and result.size == @width
  claim result.first == @edge(index)

  Arc { first: ticks_from(@ticks - index * @width, @offset, @ticks), size: @width, ticks: @ticks }
}

pub fn Ring.index_at(self, angle: Turn) -> Int {
  claim 0 <= result < @count
  claim every index in 0..@count { @arc(index).holds(angle) == (index == result) }

  tick = angle.tick(@ticks)
  found = ticks_from(@offset, tick, @ticks) / @width
  prove every index in 0..@count { @arc(index).holds(angle) == (index == found) } by {
    arc.holds_by_tick(@arc(index), angle)
    one_cell_covers(self, index, tick)
  }

  found
}

pub fn Ring.rotated(self, amount: Turn) -> Ring fails FractionOverflow {
  claim if succeeds {
    result.count == @count and result.is_rotation_of(self, amount)
  }

  claim if @ticks * amount.denominator <= Int.max_value() { succeeds }

  ticks = common_multiple(@ticks, amount.denominator)
  scale = ticks / @ticks
  width = @width * scale
  offset = ticks_from(ticks - amount.tick(ticks), @offset * scale, ticks)

  divisor = width.gcd(offset)
  proof sum_in_ticks(self, amount, scale, amount.tick(ticks), offset)
  proof cancel(offset, ticks, divisor, @turned(amount), @ticks * amount.denominator)
  Ring { count: @count, width: width / divisor, ticks: ticks / divisor, offset: offset / divisor }
}

pub fn Ring.rotated_by_cells(self, cells: Int) -> Ring {
  claim result.count == @count and result.ticks == @ticks
  claim result.offset == @edge(cells.floor_mod(@count))

  Ring { ..self, offset: @arc(cells.floor_mod(@count)).first }
}

// The tick at which a cell starts.
pub spec fn Ring.edge(self, index: Int) -> Int {
  tick = @offset + index * @width
  if tick < @ticks { tick } else { tick - @ticks }
}

// Whether this ring's rotation is the earlier one's plus the amount, less some whole turns.
pub spec fn Ring.is_rotation_of(self, before: Ring, amount: Turn) -> Bool {
  @offset * (before.ticks * amount.denominator) == before.turned(amount) * @ticks
}

// The numerator of that sum, whose denominator is the product of the two.
spec fn Ring.turned(self, amount: Turn) -> Int {
  whole = @ticks * amount.denominator
  sum = @offset * amount.denominator + amount.past_zero() * @ticks
  if sum < whole { sum } else { sum - whole }
}
