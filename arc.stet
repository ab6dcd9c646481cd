// Arcs of the circle, with exact ends.

must not panic

part proofs/arc

import ./divisors { common_divisor, euclid, lcm }
import ./fraction { Fraction }
import ./turn { FractionOverflow, Turn, common_multiple }

// An arc runs forward from its start, and may cross angle 0. It holds its start but not its end.
//
// It has the fewest ticks possible, so == compares starts and lengths.
pub type Arc { internal readonly outline: Outline }
  claim @is_reduced()

Arc is Equal

// An arc as the package computes with it, in ticks of any fineness, of which `ticks` make a turn.
// One arc has many outlines, so users never see one. A variable called `span` is always an Arc, and
// one called `outline` is an Outline.
pub type Outline { internal first: Int, internal size: Int, internal ticks: Int }
  where 0 <= first < ticks, 0 <= size <= ticks

Outline is Equal

pub Arc is Shown {
  fn text(self) -> Text { "{@length()} of a turn from {@start()}" }
}

pub data InvalidLength { length: Turn }

pub InvalidLength is Shown {
  fn text(self) -> Text { "an arc's length must be from 0 to 1 turn, but is {@length}" }
}

pub fn Arc.new(start: Turn, length: Turn) -> Arc fails InvalidLength | FractionOverflow {
  claim (fails InvalidLength) == not (0 <= length.numerator <= length.denominator)
  claim if fails FractionOverflow(_) {
    lcm(start.denominator, length.denominator) > Int.max_value()
  }

  claim if succeeds {
    length.equals(result.outline.size, result.outline.ticks) and result.starts_at(start)
  }

  if not (0 <= length.numerator <= length.denominator) { fail InvalidLength { length } }
  ticks = common_multiple(start.denominator, length.denominator)
  Outline { first: start.tick(ticks), size: Int(length.in_ticks(ticks)), ticks }.reduced()
}

// Returns the arc that runs forward from one angle until it reaches the other, so from 350 to 10
// degrees is 20 degrees long. It's empty if the two are equal, and it's the whole circle if `to` is
// a turn or more above `from`.
pub fn Arc.between(from: Turn, to: Turn) -> Arc fails FractionOverflow {
  spec whole = from.denominator * to.denominator
  spec gap = to.numerator * from.denominator - from.numerator * to.denominator

  claim succeeds == (lcm(from.denominator, to.denominator) <= Int.max_value())
  claim if succeeds { result.starts_at(from) }
  claim if succeeds {
    result.outline.size * whole
      == result.outline.ticks * if gap >= whole { whole } else { gap.floor_mod(whole) }
  }

  ticks = common_multiple(from.denominator, to.denominator)
  distance = to.in_ticks(ticks) - from.in_ticks(ticks)
  size = if distance >= ticks { ticks } else { Int(distance.floor_mod(ticks)) }
  proof fraction.whole_turns_apart(
    Fraction { top: distance, bottom: ticks },
    Fraction { top: gap, bottom: whole },
    0,
  )
  prove (distance >= ticks) == (gap >= whole)
  prove size * whole == ticks * if gap >= whole { whole } else { gap.floor_mod(whole) }
  Outline { first: from.tick(ticks), size, ticks }.reduced()
}

// The start and the end are at least 0, and less than a turn. So a whole circle ends where it
// starts, as an empty arc does.
pub fn Arc.start(self) -> Turn {
  claim result.equals(@outline.first, @outline.ticks)

  Turn(@outline.first, @outline.ticks)
}

pub fn Arc.end(self) -> Turn {
  claim result.equals((@outline.first + @outline.size) % @outline.ticks, @outline.ticks)

  Turn(ticks_from(@outline.ticks - @outline.size, @outline.first, @outline.ticks), @outline.ticks)
}

pub fn Arc.length(self) -> Turn {
  claim result.equals(@outline.size, @outline.ticks)

  Turn(@outline.size, @outline.ticks)
}

// The angle may be negative or more than a turn.
pub fn Arc.has(self, angle: Turn) -> Bool {
  claim result == @holds(angle)

  ticks_from(@outline.first, angle.tick(@outline.ticks), @outline.ticks) < @outline.size
}

// Returns the same arc with the fewest ticks possible.
internal fn Outline.reduced(self) -> Arc {
  claim result.outline.is_same_as(self)
  claim every angle: Turn { result.holds(angle) == @holds(angle) }

  common = common_divisor(@size, @first)
  divisor = common_divisor(common, @ticks)
  proof divides_multiple(divisor, common, @first)
  proof divides_multiple(divisor, common, @size)
  proof common_divisor_scales(@size / divisor, @first / divisor, @ticks / divisor, divisor)
  Arc {
    outline: Outline { first: @first / divisor, size: @size / divisor, ticks: @ticks / divisor },
  }
}

// Returns the same arc in finer ticks, which are a multiple of its own.
internal fn Outline.refined(self, ticks: Int) -> Outline {
  require ticks > 0

  claim result.ticks == ticks
  claim if ticks % @ticks == 0 { result.is_same_as(self) }

  scale = ticks / @ticks
  Outline { first: @first * scale, size: @size * scale, ticks }
}

// Returns the part that two overlapping cells share, given a multiple of both their ticks. It's
// always one piece, because a cell is either the whole circle or at most half of it.
internal fn shared_arc(a: Outline, b: Outline, ticks: Int) -> Arc {
  require ticks > 0
  proved require ticks % a.ticks == 0 and ticks % b.ticks == 0
  proved require a.is_cell() and b.is_cell() and a.overlaps(b)

  claim result.outline.size > 0
  claim result.outline.is_no_longer_than(a) and result.outline.is_no_longer_than(b)
  claim every angle: Turn { result.holds(angle) == (a.holds(angle) and b.holds(angle)) }

  fine_a = a.refined(ticks)
  fine_b = b.refined(ticks)
  proof refining_keeps_overlap(a, b, ticks)
  shared = intersection(fine_a, fine_b)

  // Refining changes neither arc, and in the same ticks, all three can be compared tick by tick.
  prove every angle: Turn { shared.holds(angle) == (a.holds(angle) and b.holds(angle)) } by {
    same_arcs_hold_alike(fine_a, a, angle)
    same_arcs_hold_alike(fine_b, b, angle)  // The second cell is like the first.
    holds_by_tick(fine_a, angle)
    holds_by_tick(fine_b, angle)
    holds_by_tick(shared, angle)
  }

  shared.reduced()
}

// Returns the part that two cells share, which is empty if they don't overlap.
fn intersection(a: Outline, b: Outline) -> Outline {
  require a.ticks == b.ticks
  proved require a.is_cell() and b.is_cell()

  claim result.ticks == a.ticks and result.size <= min(a.size, b.size)
  claim (result.size > 0) == (a.holds_tick(b.first) or b.holds_tick(a.first))
  claim every tick in 0..a.ticks {
    result.holds_tick(tick) == (a.holds_tick(tick) and b.holds_tick(tick))
  }

  // A cell that's the whole circle has no edges, so its start mustn't cut the other one in two.
  if a.size == a.ticks and b.size == b.ticks { return Outline { ..a, first: 0 } }
  if a.size == a.ticks { return b }
  if b.size == b.ticks { return a }

  gap = ticks_from(a.first, b.first, a.ticks)
  if gap < a.size { return Outline { ..b, size: min(b.size, a.size - gap) } }

  back = a.ticks - gap
  Outline { ..a, size: if back < b.size { min(a.size, b.size - back) } else { 0 } }
}

// The ticks of an arc that are also in another, counted from its own start. They're those below
// `head`, where the other arc runs on past that start, and those in `from..to`.
internal data Pieces { head: Int, from: Int, to: Int } where 0 <= head <= from <= to

internal fn Pieces.size(self) -> Int { @head + (@to - @from) }

internal fn Outline.pieces_in(self, other: Outline) -> Pieces {
  require other.ticks == @ticks

  claim result.to <= @size
  claim every step in 0..@size { result.has(step) == other.holds_tick(@tick_at(step)) }

  gap = ticks_from(@first, other.first, @ticks)
  before_start = min(other.size, @ticks - gap)
  Pieces {
    head: min(other.size - before_start, @size),
    from: min(gap, @size),
    to: min(gap + before_start, @size),
  }
}

// Counts the ticks going forward from one tick to another. It's written so that nothing overflows.
internal fn ticks_from(from: Int, to: Int, ticks: Int) -> Int {
  require 0 <= from <= ticks, 0 <= to < ticks

  if from <= to { to - from } else { to + (ticks - from) }
}

// The claims are written in terms of these definitions.

// Whether it has the fewest ticks possible, as every Arc does.
pub spec fn Arc.is_reduced(self) -> Bool {
  euclid(euclid(@outline.size, @outline.first), @outline.ticks) == 1
}

// Whether the start is this angle, less some whole turns.
pub spec fn Arc.starts_at(self, angle: Turn) -> Bool {
  @outline.first * angle.denominator == angle.past_zero() * @outline.ticks
}

// These three give a user's claims the definitions of the same names below.
pub spec fn Arc.holds(self, angle: Turn) -> Bool { @outline.holds(angle) }
pub spec fn Arc.is_same_as(self, other: Arc) -> Bool { @outline.is_same_as(other.outline) }
pub spec fn Arc.overlaps(self, other: Arc) -> Bool { @outline.overlaps(other.outline) }

// Whether the angle, less some whole turns, is at or after the start and before the end.
internal spec fn Outline.holds(self, angle: Turn) -> Bool {
  position = angle.past_zero() * @ticks
  end = (@first + @size) * angle.denominator
  @first * angle.denominator <= position < end or position + @ticks * angle.denominator < end
}

// The same, for an angle whose terms may be of any size.
internal spec fn Outline.holds_fraction(self, angle: Fraction) -> Bool {
  position = angle.top.floor_mod(angle.bottom) * @ticks
  end = (@first + @size) * angle.bottom
  @first * angle.bottom <= position < end or position + @ticks * angle.bottom < end
}

// The same, for one of the outline's own ticks.
internal spec fn Outline.holds_tick(self, tick: Int) -> Bool {
  @first <= tick < @first + @size or tick + @ticks < @first + @size
}

// Whether every angle is in exactly one of the arcs.
internal spec fn divide_the_circle(outlines: [Outline]) -> Bool {
  every angle: Fraction { outlines.count(one => one.holds_fraction(angle)) == 1 }
}

// The tick that's some steps forward of the start.
internal spec fn Outline.tick_at(self, step: Int) -> Int {
  if @first + step < @ticks { @first + step } else { @first + step - @ticks }
}

internal spec fn Pieces.has(self, step: Int) -> Bool { step < @head or @from <= step < @to }

internal spec fn Outline.is_cell(self) -> Bool { @size == @ticks or 0 < 2 * @size <= @ticks }

// Whether two arcs have the same start and the same length.
internal spec fn Outline.is_same_as(self, other: Outline) -> Bool {
  @first * other.ticks == other.first * @ticks and @size * other.ticks == other.size * @ticks
}

internal spec fn Outline.is_no_longer_than(self, other: Outline) -> Bool {
  @size * other.ticks <= other.size * @ticks
}

// Whether two arcs have more than a point in common. Either each starts before the other ends, or
// one runs past angle 0 and on past the other's start.
internal spec fn Outline.overlaps(self, other: Outline) -> Bool {
  turn = @ticks * other.ticks
  start = @first * other.ticks
  end = (@first + @size) * other.ticks
  other_start = other.first * @ticks
  other_end = (other.first + other.size) * @ticks
  @size > 0
    and other.size > 0
    and ((start < other_end and other_start < end)
      or other_start + turn < end
      or start + turn < other_end)
}
