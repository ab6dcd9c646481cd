// Compares cover, and the calls that share amounts out, with a model that places every degree and
// every unit by itself, and then asks which arc has it.

import rings { Arc, Cell, Grid, Overlap, Turn, pour, pour_within, spread, total }
import ./helpers { whole_degree_counts }

fn arc_of(start: Int, degrees: Int) -> Arc { Arc(Turn.degrees(start), Turn.degrees(degrees)) }

// The counts, the rotation and the arc are whole degrees here, so no degree is split.
fn check_cover(count: Int, rotation: Int, start: Int, degrees: Int) {
  var grid = Grid([1, count], false), reached = Map<Cell, Int>()
  grid.rotate(1, Turn.degrees(rotation))
  for step in 0..degrees {
    reached.increment(grid.cell_at(1, Turn.degrees(start + step)))
  }

  expect grid.cover(1, arc_of(start, degrees))
    == reached.map((cell, size) => Overlap { cell, length: Turn.degrees(size) })
}

test "a cover counts each degree once" (pick: u8, rotation: i16, start: i16, degrees: u16) {
  check_cover(
    whole_degree_counts[Int(pick) % whole_degree_counts.size],
    rotation,
    start,
    degrees % 361,
  )
}

test "every small cover agrees, with ends on edges and off them" {
  check_cover(each(1..=4), each(0, 330), 30 * each(0..12), 30 * each(0..=12))
}

data Unit { angle: Turn, worth: Int }

fn units_along(span: Arc, amount: Int) -> List<Unit> {
  parts = amount.abs()
  length = span.length()
  List.filled_by(parts, part => Unit {
    angle: span.start()
      .plus(Turn((2 * part + 1) * length.numerator, 2 * parts * length.denominator)),
    worth: amount.sign(),
  })
}

// Makes three rings that are turned in different ways, and hold small values of both signs.
fn sample_grid(sizes: [u8; 3], turns: [i8; 3], values: [i8; 7]) -> Grid<Int> {
  var grid = Grid.filled_by(
    sizes.map(size => 1 + Int(size) % 9),
    cell => Int(values[(3 * cell.ring + cell.index) % 7]),
  )

  for ring, steps in turns { grid.rotate(ring, Turn(steps, 24 + 2 * ring)) }
  grid
}

fn check_spread(take grid: Grid<Int>, ring: Int, span: Arc, amount: Int) {
  var expected = copy grid
  for unit in units_along(span, amount) { expected.at(ring, unit.angle) += unit.worth }
  spread(edit grid, ring, span, amount)
  expect grid == expected
}

test "a spread puts each unit in the cell at its angle" (
  sizes: [u8; 3],
  turns: [i8; 3],
  values: [i8; 7],
  ring: u8,
  start: i16,
  degrees: u16,
  amount: i8,
) {
  check_spread(
    sample_grid(sizes, turns, values),
    ring % 3,
    arc_of(start, 1 + degrees % 360),
    amount,
  )
}

test "every small spread agrees, with units on edges and off them" {
  var grid = Grid([each(1..=4)], 0)
  grid.rotate(0, Turn.degrees(each(0, 330)))
  for start in 0..12 {
    for size in 1..=12 {
      for amount in -7..=7 { check_spread(grid, 0, arc_of(30 * start, 30 * size), amount) }
    }
  }
}

fn units_of(grid: Grid<Int>, ring: Int) -> List<Unit> {
  grid.cells()
    .filter(cell => cell.ring == ring)
    .flat_map(cell => units_along(grid.arc(cell), grid.value(cell)))
}

fn sum_in(span: Arc, units: [Unit]) -> Int {
  units.filter(unit => span.has(unit.angle)).sum(unit => unit.worth)
}

test "a total has each unit that the arc holds" (
  sizes: [u8; 3],
  turns: [i8; 3],
  values: [i8; 7],
  ring: u8,
  start: i16,
  degrees: u16,
) {
  grid = sample_grid(sizes, turns, values)
  span = arc_of(start, degrees % 361)
  expect total(grid, ring % 3, span) == sum_in(span, units_of(grid, ring % 3))
}

test "every small total agrees, with units on the arc's ends and off them" {
  first = each(-6..=6)
  var grid = Grid.filled_by([each(1..=4)], cell => first + cell.index)
  grid.rotate(0, Turn.degrees(each(0, 330)))
  units = units_of(grid, 0)
  for start in 0..24 {
    for size in 0..=24 {
      span = arc_of(15 * start, 15 * size)
      expect total(grid, 0, span) == sum_in(span, units)
    }
  }
}

test "a pour puts each of the source's units in the cell at its angle" (
  sizes: [u8; 3],
  turns: [i8; 3],
  values: [i8; 7],
  from: u8,
  to: u8,
) {
  source = sample_grid(sizes, turns, values)
  var expected = copy source, target = copy source, both = copy source
  for unit in units_of(source, from % 3) { expected.at(to % 3, unit.angle) += unit.worth }
  pour(source, from % 3, edit target, to % 3)
  pour_within(edit both, from % 3, to % 3)
  expect target == expected and both == expected
}
