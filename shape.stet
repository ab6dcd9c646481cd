// The shape of one ring: a circle that's cut into equal cells, and turned by some angle.

must not panic

part proofs/shape

import ./arc { Outline, ticks_from }
import ./divisors { common_divisor, euclid, lcm }
import ./fraction { Fraction }
import ./lists { has_no_repeats }
import ./turn { FractionOverflow, Turn, common_multiple }

// A cell is `cell_size` ticks long, and cell 0 starts at the tick `offset`. A ring has the fewest
// ticks that put every edge on one, so they don't pile up as it's turned back and forth.
pub type Shape { pub readonly count: Size, cell_size: Int, pub readonly ticks: Int, offset: Int }
  where count > 0, cell_size > 0, ticks == count * cell_size, 0 <= offset < ticks
  claim euclid(@cell_size, @offset) == 1

pub fn Shape.new(count: Size) -> Shape {
  require count > 0

  claim result.count == count and result.ticks == count and result.offset == 0

  Shape { count, cell_size: 1, ticks: count, offset: 0 }
}

pub fn Shape.rotation(self) -> Turn {
  claim result.equals(@offset, @ticks)

  Turn(@offset, @ticks)
}

// Returns a cell's arc in the ring's ticks.
pub fn Shape.outline(self, index: Int) -> Outline {
  require 0 <= index < @count

  claim result.ticks == @ticks and result.size == @cell_size and result.is_cell()
  claim result.first == @edge(index)

  Outline {
    first: ticks_from(@ticks - index * @cell_size, @offset, @ticks),
    size: @cell_size,
    ticks: @ticks,
  }
}

pub fn Shape.index_at(self, angle: Turn) -> Int {
  claim 0 <= result < @count
  claim every index in 0..@count { @outline(index).holds(angle) == (index == result) }

  tick = angle.tick(@ticks)
  found = ticks_from(@offset, tick, @ticks) / @cell_size
  prove every index in 0..@count { @outline(index).holds(angle) == (index == found) } by {
    arc.holds_by_tick(@outline(index), angle)
  }

  found
}

// Returns the cells that an arc overlaps, in the order that it reaches them.
pub fn Shape.indexes_in(self, outline: Outline) -> List<Int> {
  claim every index in result { 0 <= index < @count }
  claim every index in 0..@count { result.has(index) == outline.overlaps(@outline(index)) }
  claim has_no_repeats(result)

  run = @run_of(outline)
  indexes = List.filled_by(run.size, step => ticks_from(@count - step, run.first, @count))
  prove every index in 0..@count {
    step = ticks_from(run.first, index, @count)
    if step < run.size { indexes[step] == index }
  }

  indexes
}

// Returns how much of a cell an arc overlaps. The arc's ticks are a multiple of the ring's.
pub fn Shape.overlap_length(self, index: Int, outline: Outline) -> Turn {
  require 0 <= index < @count

  claim result.equals(
    outline.pieces_in(@outline(index).refined(outline.ticks)).size(),
    outline.ticks,
  )

  Turn(outline.pieces_in(@outline(index).refined(outline.ticks)).size(), outline.ticks)
}

// Returns the same arc in ticks that also measure this ring's edges.
pub fn Shape.measure(self, outline: Outline) -> Outline fails FractionOverflow {
  claim succeeds == @can_measure(outline.ticks)
  claim if succeeds { result.is_same_as(outline) and result.ticks % @ticks == 0 }
  claim if succeeds { result.ticks == lcm(@ticks, outline.ticks) }

  outline.refined(common_multiple(@ticks, outline.ticks))
}

// Consecutive cells, which may go on from the last cell to cell 0.
data Run { first: Int, size: Int }

fn Shape.run_of(self, outline: Outline) -> Run {
  claim 0 <= result.first < @count and 0 <= result.size <= @count
  claim every index in 0..@count {
    outline.overlaps(@outline(index)) == (ticks_from(result.first, index, @count) < result.size)
  }

  if outline.size == 0 { return Run { first: 0, size: 0 } }

  // Every edge is on a tick, so rounding the arc out to whole ticks takes in no other cell.
  low = Int(i128(outline.first) * @ticks / outline.ticks)
  high = divide_up((i128(outline.first) + outline.size) * @ticks, outline.ticks)

  from = ticks_from(@offset, low, @ticks)
  reach = divide_up(from % @cell_size + (high - low), @cell_size)

  // An arc that ends in the cell where it started reaches that cell twice, but it only counts once.
  run = Run { first: from / @cell_size, size: Int(min(reach, i128(@count))) }
  prove every index in 0..@count {
    outline.overlaps(@outline(index)) == (ticks_from(run.first, index, @count) < run.size)
  } by {
    rounding_out_is_harmless(outline, @outline(index), low, high)
    cells_reached(self, index, low, high, reach)
  }

  run
}

fn divide_up(amount: i128, divisor: Int) -> i128 {
  require amount > 0, divisor > 0

  claim (result - 1) * divisor < amount <= result * divisor

  (amount - 1) / divisor + 1
}

pub fn Shape.rotated(self, amount: Turn) -> Shape fails FractionOverflow {
  claim if succeeds {
    result.count == @count and result.is_rotation_of(self, amount)
  }

  claim if @ticks * amount.denominator <= Int.max_value() { succeeds }
  claim succeeds == (lcm(@ticks, amount.denominator) <= Int.max_value())
  claim if succeeds { lcm(@ticks, amount.denominator) % result.ticks == 0 }

  ticks = common_multiple(@ticks, amount.denominator)
  scale = ticks / @ticks
  cell_size = @cell_size * scale
  offset = ticks_from(ticks - amount.tick(ticks), @offset * scale, ticks)

  divisor = common_divisor(cell_size, offset)
  proof sum_in_ticks(self, amount, scale, amount.tick(ticks), offset)
  proof divisors.reducing_leaves_no_divisor(cell_size, offset)
  proof cancel(offset, ticks, divisor, @rotated_offset(amount), @ticks * amount.denominator)
  Shape {
    count: @count,
    cell_size: cell_size / divisor,
    ticks: ticks / divisor,
    offset: offset / divisor,
  }
}

pub fn Shape.rotated_by_cells(self, cells: Int) -> Shape {
  claim result.count == @count and result.ticks == @ticks
  claim result.offset == @edge(cells.floor_mod(@count))

  spec steps = cells.floor_mod(@count)
  spec wraps = @offset + steps * @cell_size >= @ticks
  proof divisors.euclid_ignores_multiples(
    @cell_size,
    @offset,
    if wraps { steps - @count } else { steps },
  )
  Shape { ..self, offset: @outline(cells.floor_mod(@count)).first }
}

// Whether the ring's edges, and multiples of 1/ticks, have a common denominator that fits in an
// Int.
pub spec fn Shape.can_measure(self, ticks: Int) -> Bool { lcm(@ticks, ticks) <= Int.max_value() }

// The tick at which a cell starts.
pub spec fn Shape.edge(self, index: Int) -> Int {
  tick = @offset + index * @cell_size
  if tick < @ticks { tick } else { tick - @ticks }
}

// Whether this ring's rotation is the earlier one's plus the amount, less some whole turns.
pub spec fn Shape.is_rotation_of(self, before: Shape, amount: Turn) -> Bool {
  @offset * (before.ticks * amount.denominator) == before.rotated_offset(amount) * @ticks
}

// The numerator of that sum, whose denominator is the product of the two.
spec fn Shape.rotated_offset(self, amount: Turn) -> Int {
  whole = @ticks * amount.denominator
  sum = @offset * amount.denominator + amount.past_zero() * @ticks
  if sum < whole { sum } else { sum - whole }
}
