// The spec's rules, stated with the calls that a user has. This file is only here for its proofs,
// and the package's users can't import it.
//
// A `pub` function with claims is a law. It promises its claims whenever its `require` lines hold,
// and the rest of its body is the calls that it's about, or their proof. The other declarations are
// terms for the laws that follow them, and the lemmas are in proofs/proved.stet.

part proofs/proved

import ./arc { Outline }
import ./divisors { euclid, lcm }
import ./fraction { Fraction, exact }
import ./rings { Arc, Cell, Grid, Neighbor, Overlap, Turn, Width, are_adjacent, is_allowed_count }
import ./units

// ---- Fractions and arcs ----

// Comparing fractions with == compares their values.
pub proof fn equal_fractions_compare_as_equal(a: Turn, b: Turn) {
  claim (a == b) == a.equals(b.numerator, b.denominator)

  if a.equals(b.numerator, b.denominator) {
    denominator_is_least(a, b)
    denominator_is_least(b, a)
  }
}

// Any two arcs with the same start and length are the same value, so no call can tell them apart.
pub proof fn equal_arcs_compare_as_equal(a: Arc, b: Arc) {
  claim (a == b) == a.is_same_as(b)
  claim (a == b) == (a.start() == b.start() and a.length() == b.length())

  arc.common_divisor_scales(a.outline.size, a.outline.first, a.outline.ticks, b.outline.ticks)
  arc.common_divisor_scales(b.outline.size, b.outline.first, b.outline.ticks, a.outline.ticks)
}

// An arc has the angles that are less than its length forward of its start, even across angle 0.
pub proof fn an_arc_runs_forward_from_its_start(span: Arc, angle: Turn) {
  spec gap = exact(angle).minus(exact(span.start()))

  claim span.has(angle) == gap.is_within(exact(span.length()))

  spec wrapped = Fraction { top: angle.past_zero(), bottom: angle.denominator }
  spec first = Fraction { top: span.outline.first, bottom: span.outline.ticks }
  spec near = wrapped.minus(first)
  prove near.top.floor_mod(near.bottom)
    == if near.top < 0 { near.top + near.bottom } else { near.top }
  scaling_keeps_order(
    span.outline.size * angle.denominator,
    near.top.floor_mod(near.bottom),
    span.outline.ticks,
  )
  fraction.whole_turns_apart(exact(span.start()), first, 0)
  fraction.same_angles_add_alike(exact(angle), wrapped, exact(span.start()), first)
  fraction.same_angles_are_within_alike(gap, near, exact(span.length()), Fraction {
    top: span.outline.size,
    bottom: span.outline.ticks,
  })
}

// The claims about units use `holds_fraction`, since a unit's angle may be too fine for a Turn. For
// any other angle, that's just what `has` says.
pub proof fn an_arc_holds_the_fractions_that_it_has(span: Arc, angle: Turn) {
  claim span.outline.holds_fraction(exact(angle)) == span.has(angle)
}

// ---- Cells and values ----
// `value` and `at` can't have claims of their own, so theirs are here.

// A new grid has the counts and the value that it was given, and no ring is turned.
pub proof fn a_new_grid_is_as_asked(counts: [Int], value: Int, cell: Cell) {
  claim if Grid(counts, value) returns grid {
    grid.has(cell) == (0 <= cell.ring < counts.size and 0 <= cell.index < counts[cell.ring])
      and if grid.has(cell) {
        grid.value(cell) == value and grid.rotation(cell.ring).numerator == 0
      }
  }
}

// A ring's cells are equal arcs, which follow one another from the angle that `rotation` returns.
pub proof fn cells_are_equal_parts(grid: Grid<Int>, cell: Cell, angle: Turn) {
  require grid.has(cell)

  spec count = grid.cell_count(cell.ring)
  spec rotation = exact(grid.rotation(cell.ring))
  spec edge = rotation.plus(Fraction { top: cell.index, bottom: count })

  claim 0 <= rotation.top < rotation.bottom
  claim grid.arc(cell).length().equals(1, count)
  claim exact(grid.arc(cell).start()).is_same_angle(edge)
  claim grid.arc(cell).has(angle) == exact(angle).minus(rotation).is_in_part(cell.index, count)

  spec offset = offset_of(grid, cell.ring)
  spec share = Fraction { top: cell.index, bottom: count }
  rotation_is_the_offset(grid, cell.ring)
  nth_cell_has_its_ends(grid.arc(cell), grid.outline(cell), offset, cell.index, count)
  fraction.same_angles_add_alike(offset, rotation, share, share)
  fraction.same_angles_chain(exact(grid.arc(cell).start()), offset.plus(share), edge)
  nth_cell_holds_its_part(grid.outline(cell), offset, cell.index, count, angle)
  fraction.same_angles_add_alike(exact(angle), exact(angle), offset, rotation)
  fraction.same_angles_are_in_one_part(
    exact(angle).minus(offset),
    exact(angle).minus(rotation),
    cell.index,
    count,
  )
}

// An angle is in the arc of the cell that cell_at returns, and of no other cell of that ring.
pub proof fn an_angle_is_in_exactly_one_cell(grid: Grid<Int>, cell: Cell, angle: Turn) {
  require grid.has(cell)

  claim grid.arc(cell).has(angle) == (grid.cell_at(cell.ring, angle) == cell)
}

pub proof fn at_reads_the_cell_at_that_angle(grid: Grid<Int>, ring: Int, angle: Turn) {
  require grid.has_ring(ring)

  claim grid.at(ring, angle) == grid.value(grid.cell_at(ring, angle))
}

pub fn at_writes_only_the_cell_at_that_angle(
  edit grid: Grid<Int>,
  ring: Int,
  angle: Turn,
  value: Int,
  cell: Cell,
) {
  require grid.has_ring(ring), grid.has(cell)

  spec is_target = cell.ring == ring and (old grid).arc(cell).has(angle)

  claim grid.has(cell) and grid.arc(cell) == (old grid).arc(cell)
  claim grid.value(cell) == if is_target { value } else { (old grid).value(cell) }

  grid.at(ring, angle) = value
}

pub fn value_writes_only_its_cell(edit grid: Grid<Int>, target: Cell, value: Int, cell: Cell) {
  require grid.has(target), grid.has(cell)

  claim grid.has(cell) and grid.arc(cell) == (old grid).arc(cell)
  claim grid.value(cell) == if cell == target { value } else { (old grid).value(cell) }

  grid.value(target) = value
}

pub fn lookups_never_panic(edit grid: Grid<Int>, cell: Cell, angle: Turn) {
  require grid.has(cell)

  claim never panics

  grid.value(cell) = grid.at(cell.ring, angle)
  grid.at(cell.ring, angle) = grid.value(cell)
}

// ---- Inward and outward neighbors ----
// A cell's shared arcs lie within it, leave no gap and never overlap, so they add up to its own
// arc.

// If one cell lists another, that one lists it back, with the same shared arc.
pub proof fn inward_and_outward_are_mutual(grid: Grid<Int>, cell: Cell, other: Cell, shared: Arc) {
  require grid.has(cell), grid.has(other)

  claim grid.outward(cell).has(Neighbor { cell: other, shared })
    == grid.inward(other).has(Neighbor { cell, shared })

  cells_meet_alike_from_both_sides(grid, cell, other)
}

// With a side, one law can speak of both `inward` and `outward`.
pub type Side = inward | outward

pub fn across(grid: Grid<Int>, cell: Cell, side: Side) -> List<Neighbor> {
  require grid.has(cell)

  match side {
    :inward => grid.inward(cell)
    :outward => grid.outward(cell)
  }
}

pub spec fn ring_on(side: Side, cell: Cell) -> Int {
  if side is :inward { cell.ring - 1 } else { cell.ring + 1 }
}

// A shared arc is just what the two cells have in common, and is more than a point.
pub proof fn a_shared_arc_is_what_both_cells_have(
  grid: Grid<Int>,
  cell: Cell,
  side: Side,
  found: Neighbor,
  angle: Turn,
) {
  require grid.has(cell), across(grid, cell, side).has(found)

  claim grid.has(found.cell) and found.cell.ring == ring_on(side, cell)
  claim found.shared.length().numerator > 0
  claim found.shared.has(angle) == (grid.arc(cell).has(angle) and grid.arc(found.cell).has(angle))

  arc.same_arcs_hold_alike(grid.arc(cell).outline, grid.outline(cell), angle)
  arc.same_arcs_hold_alike(grid.arc(found.cell).outline, grid.outline(found.cell), angle)
}

// Every angle of a cell is in one of the arcs that it shares with an adjacent ring.
pub proof fn shared_arcs_leave_no_gap(grid: Grid<Int>, cell: Cell, side: Side, angle: Turn) {
  require grid.has(cell), grid.arc(cell).has(angle)
  require 0 <= ring_on(side, cell) < grid.ring_count()

  claim any found in across(grid, cell, side) { found.shared.has(angle) }

  other = grid.cell_at(ring_on(side, cell), angle)
  arc.shared_angle_means_overlap(grid.outline(cell), grid.outline(other), angle)
  prove any found in across(grid, cell, side) { found.cell == other }
}

// No angle is in two of the arcs that a cell shares with one ring.
pub proof fn shared_arcs_never_overlap(
  grid: Grid<Int>,
  cell: Cell,
  side: Side,
  i: Int,
  j: Int,
  angle: Turn,
) {
  require grid.has(cell)

  spec found = across(grid, cell, side)

  require 0 <= i < j < found.size

  claim not (found[i].shared.has(angle) and found[j].shared.has(angle))

  a_shared_arc_is_what_both_cells_have(grid, cell, side, found[i], angle)
  a_shared_arc_is_what_both_cells_have(grid, cell, side, found[j], angle)

  // The two neighbors are different cells of one ring, so the angle can't be in both.
  spec cells = found.map(one => one.cell)
  prove cells[i] != cells[j]
  an_angle_is_in_exactly_one_cell(grid, found[i].cell, angle)
  an_angle_is_in_exactly_one_cell(grid, found[j].cell, angle)  // The same goes for the other.
}

// ---- Neighbors on all sides ----

pub proof fn neighbors_are_mutual(grid: Grid<Int>, cell: Cell, other: Cell) {
  require grid.has(cell), grid.has(other)

  claim grid.neighbors(cell).has(other) == grid.neighbors(other).has(cell)
}

// A neighbor in another ring shares an angle with the cell, and so more than a point.
pub proof fn no_neighbor_meets_at_just_a_point(grid: Grid<Int>, cell: Cell, other: Cell) {
  require grid.has(cell), grid.neighbors(cell).has(other)

  claim grid.has(other) and other != cell and -1 <= other.ring - cell.ring <= 1
  claim other.ring == cell.ring
    or any angle: Turn { grid.arc(cell).has(angle) and grid.arc(other).has(angle) }

  if other.ring != cell.ring {
    arc.overlap_means_shared_start(grid.outline(cell), grid.outline(other))

    // Naming the angle saves the prover a long search.
    angle = arc.shared_start(grid.outline(cell), grid.outline(other))
    prove grid.arc(cell).has(angle) and grid.arc(other).has(angle)
  }
}

pub proof fn cells_that_share_an_arc_are_neighbors(
  grid: Grid<Int>,
  cell: Cell,
  other: Cell,
  angle: Turn,
) {
  require grid.has(cell), grid.has(other), are_adjacent(cell.ring, other.ring)
  require grid.arc(cell).has(angle), grid.arc(other).has(angle)

  claim grid.neighbors(cell).has(other)

  arc.shared_angle_means_overlap(grid.outline(cell), grid.outline(other), angle)
}

spec fn ends_where_starts(grid: Grid<Int>, cell: Cell, other: Cell) -> Bool {
  start = grid.arc(other).start()
  grid.arc(cell).end().equals(start.numerator, start.denominator)
}

// Two cells of one ring share an edge if one ends where the other starts.
pub proof fn neighbors_in_a_ring_share_an_edge(grid: Grid<Int>, cell: Cell, other: Cell) {
  require grid.has(cell), grid.has(other), other.ring == cell.ring, other != cell

  claim grid.neighbors(cell).has(other)
    == (ends_where_starts(grid, cell, other) or ends_where_starts(grid, other, cell))

  only_the_next_cell_follows(grid, cell, other)
  only_the_next_cell_follows(grid, other, cell)
}

// The cell that `next` returns is the one that starts where this one ends.
pub proof fn only_the_next_cell_follows(grid: Grid<Int>, cell: Cell, other: Cell) {
  require grid.has(cell), grid.has(other), other.ring == cell.ring

  claim ends_where_starts(grid, cell, other) == (other == grid.next(cell))

  ends_meet_in_any_ticks(grid.arc(cell), grid.outline(cell), grid.arc(other), grid.outline(other))
}

// ---- Wide neighbors ----

// Whether one arc is at least that fraction of another.
spec fn is_at_least(part: Arc, least: Width, whole: Arc) -> Bool {
  part.length().numerator * least.denominator * whole.length().denominator
    >= least.numerator * whole.length().numerator * part.length().denominator
}

// A neighbor in another ring is wide if the shared arc is enough of either cell, and so of the
// narrower one.
pub proof fn a_wide_neighbor_shares_enough(
  grid: Grid<Int>,
  cell: Cell,
  side: Side,
  found: Neighbor,
  least: Width,
) {
  require grid.has(cell), across(grid, cell, side).has(found)

  claim grid.wide_neighbors(cell, least).has(found.cell)
    == (is_at_least(found.shared, least, grid.arc(cell))
      or is_at_least(found.shared, least, grid.arc(found.cell)))

  prove grid.has(found.cell) and found.shared == grid.shared_arc(cell, found.cell)

  // Each cell is one of its ring's equal parts, so the shared arc can be measured in either.
  cells_are_equal_parts(grid, cell, Turn(0))
  cells_are_equal_parts(grid, found.cell, Turn(0))
  length_in_cells(found.shared, least, grid.arc(cell), grid.cell_count(cell.ring))

  // This measures it in the neighbor's ring.
  length_in_cells(found.shared, least, grid.arc(found.cell), grid.cell_count(found.cell.ring))

  // The arc is more cells long in the ring that has more cells. Saying so saves a long search.
  shared = found.shared.outline
  spec here = shared.size * grid.cell_count(cell.ring) * least.denominator
  spec there = shared.size * grid.cell_count(found.cell.ring) * least.denominator
  spec count = max(grid.cell_count(cell.ring), grid.cell_count(found.cell.ring))
  prove shared.size * count * least.denominator == max(here, there)
  prove grid.wide_neighbors(cell, least).has(found.cell)
    == (max(here, there) >= least.numerator * shared.ticks)
}

// In the cell's own ring, or at a width of 0 or less, every neighbor is wide as well.
pub proof fn wide_neighbors_are_neighbors(grid: Grid<Int>, cell: Cell, other: Cell, least: Width) {
  require grid.has(cell)

  spec is_neighbor = grid.neighbors(cell).has(other)
  spec is_wide = grid.wide_neighbors(cell, least).has(other)

  claim if is_wide { is_neighbor }
  claim if other.ring == cell.ring or least.numerator <= 0 { is_wide == is_neighbor }
}

pub proof fn a_width_above_one_leaves_one_ring(
  grid: Grid<Int>,
  cell: Cell,
  other: Cell,
  least: Width,
) {
  require grid.has(cell), grid.wide_neighbors(cell, least).has(other)
  require least.numerator > least.denominator

  claim other.ring == cell.ring

  if other.ring != cell.ring {
    shared = grid.shared_arc(cell, other).outline
    count = max(grid.cell_count(cell.ring), grid.cell_count(other.ring))

    // The shared arc is no longer than either cell, so it's at most one cell of either ring.
    prove shared.is_no_longer_than(grid.outline(cell))
    prove shared.is_no_longer_than(grid.outline(other))
    prove shared.size * grid.cell_count(cell.ring) <= shared.ticks
    prove shared.size * grid.cell_count(other.ring) <= shared.ticks
    prove shared.size * count * least.denominator < least.numerator * shared.ticks
  }
}

pub proof fn a_greater_width_adds_no_cell(
  grid: Grid<Int>,
  cell: Cell,
  other: Cell,
  lesser: Width,
  greater: Width,
) {
  require grid.has(cell), grid.wide_neighbors(cell, greater).has(other)
  require lesser.numerator * greater.denominator <= greater.numerator * lesser.denominator

  claim grid.wide_neighbors(cell, lesser).has(other)
}

// No door opens only one way.
pub proof fn wide_neighbors_are_mutual(grid: Grid<Int>, cell: Cell, other: Cell, least: Width) {
  require grid.has(cell), grid.has(other)

  claim grid.wide_neighbors(cell, least).has(other) == grid.wide_neighbors(other, least).has(cell)

  cells_meet_alike_from_both_sides(grid, cell, other)
}

// ---- Wedges and covers ----

pub proof fn a_wedge_misses_no_cell(grid: Grid<Int>, span: Arc, cell: Cell, angle: Turn) {
  require grid.has(cell), span.has(angle), grid.arc(cell).has(angle)

  claim grid.wedge(span).has(cell)

  arc.shared_angle_means_overlap(span.outline, grid.outline(cell), angle)
}

// An arc never holds its end, so two arcs that hold the same angle share more than a point.
pub proof fn a_wedge_only_has_cells_that_it_overlaps(grid: Grid<Int>, span: Arc, cell: Cell) {
  require grid.wedge(span).has(cell)

  claim grid.has(cell)
  claim any angle: Turn { span.has(angle) and grid.arc(cell).has(angle) }

  arc.overlap_means_shared_start(span.outline, grid.outline(cell))

  // Naming the angle saves the prover a long search.
  angle = arc.shared_start(span.outline, grid.outline(cell))
  prove span.has(angle) and grid.arc(cell).has(angle)
}

// The sum of the overlaps' lengths.
spec fn length_of(overlaps: [Overlap]) -> Fraction {
  last = overlaps.last() else return Fraction { top: 0, bottom: 1 }
  length_of(overlaps[..overlaps.size - 1]).plus(exact(last.length))
}

pub fn a_cover_adds_up_to_its_arc(grid: Grid<Int>, ring: Int, span: Arc) -> List<Overlap> {
  require grid.has_ring(ring)

  claim if succeeds {
    span.length().equals(length_of(result).top, length_of(result).bottom)
  }

  overlaps = grid.cover(ring, span)
  spec shape = grid.shape_of(ring)
  spec ticks = lcm(shape.ticks, span.outline.ticks)
  spec indexes = shape.indexes_in(span.outline)
  spec sizes = indexes.map(index => units.ticks_in(span.outline, shape.outlines()[index], ticks))
  proof divisors.lcm_is_a_multiple(shape.ticks, span.outline.ticks)
  prove overlaps.map(found => found.cell) == indexes.map(index => Cell(ring, index))
  proof units.overlaps_add_up(shape, span.outline, ticks, indexes)
  proof lengths_add_up(overlaps, sizes, ticks)
  prove sizes.sum() * span.outline.ticks == span.outline.size * ticks
  overlaps
}

// ---- Rotation ----

// A call that turns a ring.
pub type Rotation = by_amount(Turn) | by_cells(Int) | to_angle(Turn)

fn apply(edit grid: Grid<Int>, ring: Int, how: Rotation) {
  require grid.has_ring(ring)

  match how {
    :by_amount(amount) => grid.rotate(ring, amount)
    :by_cells(cells) => grid.rotate_cells(ring, cells)
    :to_angle(angle) => grid.set_rotation(ring, angle)
  }
}

// Whether or not it's refused, a rotation loses no value and moves no cell of another ring.
pub fn rotation_disturbs_nothing_else(edit grid: Grid<Int>, ring: Int, how: Rotation, cell: Cell) {
  require grid.has_ring(ring), grid.has(cell)

  claim grid.has(cell) and grid.value(cell) == (old grid).value(cell)
  claim cell.ring == ring or grid.arc(cell) == (old grid).arc(cell)
  claim if fails { identical(grid, old grid) }

  apply(edit grid, ring, how)
}

// How far forward a rotation is meant to turn its ring.
spec fn amount_of(how: Rotation, grid: Grid<Int>, ring: Int) -> Fraction {
  match how {
    :by_amount(amount) => exact(amount)
    :by_cells(cells) => Fraction { top: cells, bottom: grid.cell_count(ring) }
    :to_angle(angle) => exact(angle).minus(exact(grid.rotation(ring)))
  }
}

// Whether `to` is that much further forward than `from`, apart from whole turns.
spec fn is_moved_by(amount: Fraction, from: Turn, to: Turn) -> Bool {
  exact(to).is_same_angle(exact(from).plus(amount))
}

// A rotation that succeeds moves all that a user can see of its ring, and by exactly its amount.
pub fn rotation_moves_a_ring_by_its_amount(
  edit grid: Grid<Int>,
  cell: Cell,
  how: Rotation,
  from: Turn,
  to: Turn,
) {
  require grid.has(cell)

  spec ring = cell.ring
  spec before = old grid
  spec amount = amount_of(how, before, ring)

  claim if succeeds {
    is_moved_by(amount, before.rotation(ring), grid.rotation(ring))
  }

  claim if succeeds {
    is_moved_by(amount, before.arc(cell).start(), grid.arc(cell).start())
  }

  claim if succeeds and is_moved_by(amount, from, to) {
    grid.arc(cell).has(to) == before.arc(cell).has(from)
      and grid.cell_at(ring, to) == before.cell_at(ring, from)
      and grid.at(ring, to) == before.at(ring, from)
  }

  spec offset = offset_of(before, ring)
  spec rotation = exact(before.rotation(ring))
  proof rotation_is_the_offset(before, ring)
  match how {
    :by_amount(by) => {
      grid.rotate(cell.ring, by)
      proof offset_after_rotate(offset, offset_of(grid, ring), by)
    }
    :by_cells(cells) => {
      grid.rotate_cells(cell.ring, cells)
      proof offset_after_rotate_cells(
        offset,
        offset_of(grid, ring),
        cells,
        grid.cell_count(ring),
        grid.outline(cell).size,
      )
    }
    :to_angle(angle) => {
      grid.set_rotation(cell.ring, angle)
      prove offset_of(grid, ring).top * grid.cell_count(ring) * angle.denominator
        == angle.past_zero() * grid.cell_count(ring) * offset_of(grid, ring).bottom
      proof offset_after_set_rotation(rotation, offset_of(grid, ring), angle)
    }
  }

  proof same_move(
    if how is :to_angle(_) { rotation } else { offset },
    offset_of(grid, ring),
    amount,
    rotation,
    exact(grid.rotation(ring)),
  )
  proof cell_moves_with_its_ring(before, grid, cell, amount, from, to)
  proof cell_moves_with_its_ring(before, grid, before.cell_at(ring, from), amount, from, to)
}

// Whether every edge of a ring is a whole number of 1/denominator turns from angle 0. A ring that
// isn't there has no edges.
spec fn has_edges_on(grid: Grid<Int>, ring: Int, denominator: Int) -> Bool {
  if not grid.has_ring(ring) { return true }
  rotation = grid.rotation(ring)
  denominator % grid.cell_count(ring) == 0
    and (rotation.numerator * denominator) % rotation.denominator == 0
}

// Whether one denominator serves for a rotation, for its ring, and for another ring.
spec fn serves(denominator: Int, grid: Grid<Int>, ring: Int, how: Rotation, other: Int) -> Bool {
  denominator > 0 and has_edges_on(grid, other, denominator) and match how {
    :by_amount(amount) =>
      denominator % amount.denominator == 0 and has_edges_on(grid, ring, denominator)
    :by_cells(_) => true
    :to_angle(angle) =>
      denominator % angle.denominator == 0 and denominator % grid.cell_count(ring) == 0
  }
}

// A rotation is accepted if there's a 64-bit denominator for each side of its ring. It makes no
// difference how finely the rings were turned before, or how the rings further away are turned.
pub fn rotation_is_accepted_if_it_fits(
  edit grid: Grid<Int>,
  ring: Int,
  how: Rotation,
  inner: Int,
  outer: Int,
) {
  require grid.has_ring(ring)

  claim if serves(inner, old grid, ring, how, ring - 1)
      and serves(outer, old grid, ring, how, ring + 1) {
    succeeds
  }

  proof serving_makes_room(grid, ring, how, inner, ring - 1)
  proof serving_makes_room(grid, ring, how, outer, ring + 1)
  apply(edit grid, ring, how)
}

// Whether a rotation is by whole cells, or by or to a multiple of 1/steps of a turn.
spec fn is_in_steps(how: Rotation, steps: Int) -> Bool {
  match how {
    :by_amount(turn) | :to_angle(turn) => steps % turn.denominator == 0
    :by_cells(_) => true
  }
}

// Whether the counts make a grid that's within README.md's limit for so many steps per turn.
spec fn steps_fit(steps: Int, counts: [Int]) -> Bool {
  every count in counts { is_allowed_count(count) and steps * count <= Int.max_value() }
    and every outer in 1..counts.size {
      steps * counts[outer - 1] * counts[outer] <= Int.max_value()
    }
}

// However often its rings are turned by multiples of one step, a grid never refuses, as long as the
// steps per turn times the counts of any two adjacent rings fits in an Int.
pub fn turning_by_steps_is_never_refused(counts: [Int], steps: Int, rotations: [(Int, Rotation)]) {
  require steps > 0
  proved require every (_, how) in rotations { is_in_steps(how, steps) }

  claim if steps_fit(steps, counts) { succeeds }

  var grid = Grid(counts, 0)
  for (ring, how) in rotations {
    // Ticks don't pile up, so the last rotation has as much room as the first.
    invariant is_on_steps(grid, counts, steps)

    if grid.has_ring(ring) { turn_by_steps(edit grid, ring, how, steps, counts) }
  }
}

// ---- Sharing amounts out ----
// No unit is lost or made up.

// The sum of a ring's values.
spec fn sum_of(grid: Grid<Int>, ring: Int) -> Int {
  require grid.has_ring(ring)

  range_list(0, grid.cell_count(ring)).sum(index => grid.value(Cell(ring, index)))
}

pub fn a_spread_adds_exactly_its_amount(edit grid: Grid<Int>, ring: Int, span: Arc, amount: Int) {
  require grid.has_ring(ring)

  claim grid.has_ring(ring)
  claim if succeeds { sum_of(grid, ring) == sum_of(old grid, ring) + amount }

  rings.spread(edit grid, ring, span, amount)
}

pub fn a_pour_adds_exactly_the_source(
  source: Grid<Int>,
  from: Int,
  edit target: Grid<Int>,
  to: Int,
) {
  require source.has_ring(from), target.has_ring(to)

  claim target.has_ring(to)
  claim if succeeds {
    sum_of(target, to) == sum_of(old target, to) + sum_of(source, from)
  }

  proof sum_is_of_the_values(source, from)
  proof sum_is_of_the_values(target, to)
  rings.pour(source, from, edit target, to)
  proof sum_is_of_the_values(target, to)
}

pub fn a_pour_within_adds_exactly_the_source(edit grid: Grid<Int>, from: Int, to: Int) {
  require grid.has_ring(from), grid.has_ring(to)

  claim grid.has_ring(to)
  claim if succeeds {
    sum_of(grid, to) == sum_of(old grid, to) + sum_of(old grid, from)
  }

  proof sum_is_of_the_values(grid, from)
  proof sum_is_of_the_values(grid, to)
  rings.pour_within(edit grid, from, to)
  proof sum_is_of_the_values(grid, to)
}

// If every angle is in exactly one of some arcs, their totals add up to the ring's sum.
pub proof fn totals_add_up_to_the_ring(grid: Grid<Int>, ring: Int, spans: [Arc], totals: [Int]) {
  spec outlines = spans.map(span => span.outline)

  require grid.has_ring(ring), arc.divide_the_circle(outlines), totals.size == spans.size
  require every at, span in spans {
    rings.total(grid, ring, span) returns found and found == totals[at]
  }

  claim totals.sum() == sum_of(grid, ring)

  spec shape = grid.shape_of(ring)
  spec values = rings.values_of(grid, ring)
  sum_is_of_the_values(grid, ring)
  units.totals_add_up(shape, values, outlines)
}
