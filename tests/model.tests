// Compares the package with a model in which each ring is a strip of 360 degrees, each painted with
// the index of its cell. All counts and rotations here are whole degrees, so the model is exact.

import random
import rings { Arc, Cell, FractionOverflow, Grid, Neighbor, Turn, Width }
import ./helpers { highest, whole_degree_counts }

type Strip { count: Int, paint: List<Int> }

fn Strip.new(count: Int) -> Strip {
  Strip { count, paint: List.filled_by(360, degree => degree / (360 / count)) }
}

fn Strip.rotate(edit self, degrees: Int) {
  @paint = List.filled_by(360, degree => @paint[(degree - degrees).floor_mod(360)])
}

// Lists the degrees of an arc in order, without using Arc.has.
fn degrees_of(arc: Arc) -> List<Int> {
  start = arc.start().times(360)
  length = arc.length().times(360)
  expect start.denominator == 1 and length.denominator == 1
  List.filled_by(length.numerator, step => (start.numerator + step) % 360)
}

fn all_degrees() -> List<Int> { List.filled_by(360, degree => degree) }

fn cells_under(strip: Strip, ring: Int, degrees: [Int]) -> List<Cell> {
  var cells = List<Cell>()
  for degree in degrees { cells.push_unique(Cell(ring, strip.paint[degree])) }
  cells
}

fn check_side(grid: Grid<Cell>, strips: [Strip], cell: Cell, ring: Int, found: [Neighbor]) {
  strip = strips.get(ring) else {
    expect found.is_empty()
    return
  }

  own = degrees_of(grid.arc(cell))
  expect found.map(one => one.cell) == cells_under(strip, ring, own)

  var total = Turn(0)
  for one in found {
    expect degrees_of(one.shared).sorted()
      == own.filter(degree => strip.paint[degree] == one.cell.index).sorted()

    total = total.plus(one.shared.length())
  }

  expect total == Turn(1, strips[cell.ring].count)
}

fn touches(strips: [Strip], a: Cell, b: Cell) -> Bool {
  if a == b or (a.ring - b.ring).abs() > 1 { return false }
  steps: List<Int> = if a.ring == b.ring { [-1, 1] } else { [0] }
  all_degrees().any(
    degree => strips[a.ring].paint[degree] == a.index
      and steps.any(step => strips[b.ring].paint[(degree + step).floor_mod(360)] == b.index)
  )
}

fn check_neighbors(grid: Grid<Cell>, strips: [Strip], cell: Cell) {
  expect grid.neighbors(cell).sorted_by(other => (other.ring, other.index))
    == grid.cells().filter(other => touches(strips, cell, other))

  check_wide_neighbors(grid, strips, cell)
}

// Returns how many degrees two cells share, and how many the narrower of them has.
fn door_between(strips: [Strip], a: Cell, b: Cell) -> (Int, Int) {
  own = all_degrees().filter(degree => strips[a.ring].paint[degree] == a.index)
  other = all_degrees().filter(degree => strips[b.ring].paint[degree] == b.index)
  (own.count(degree => strips[b.ring].paint[degree] == b.index), min(own.size, other.size))
}

// Tries each door's own width, and one just to either side of it.
fn check_wide_neighbors(grid: Grid<Cell>, strips: [Strip], cell: Cell) {
  doors = grid.neighbors(cell).map(other => (other, door_between(strips, cell, other)))
  var widths: List<(Int, Int)> = [(-1, 1), (1, 2), (2, 1)]
  for (_, (shared, narrower)) in doors {
    for nudge in -1..=1 { widths.push_unique((1000 * shared + nudge, 1000 * narrower)) }
  }

  for (top, bottom) in widths {
    var expected = List<Cell>()
    for (other, (shared, narrower)) in doors {
      if other.ring == cell.ring or shared * bottom >= top * narrower { expected.push(other) }
    }

    expect grid.wide_neighbors(cell, Width(top, bottom)) == expected
  }
}

fn check_cells(grid: Grid<Cell>, strips: [Strip]) {
  for ring, strip in strips {
    for degree, index in strip.paint {
      expect grid.at(ring, Turn.degrees(degree)) == Cell(ring, index)
      expect grid.cell_at(ring, Turn(2 * degree + 1 - 720, 720)) == Cell(ring, index)
    }
  }

  for cell in grid.cells() {
    expect grid.value(cell) == cell
    expect degrees_of(grid.arc(cell)).sorted()
      == all_degrees().filter(degree => strips[cell.ring].paint[degree] == cell.index)

    check_side(grid, strips, cell, cell.ring - 1, grid.inward(cell))
    check_side(grid, strips, cell, cell.ring + 1, grid.outward(cell))
    check_neighbors(grid, strips, cell)
  }
}

type Step = rotate(u8, i16) | rotate_cells(u8, i8) | set_rotation(u8, i16) | select(i16, u16)

test "a grid behaves like painted strips" (picks: [u8; 3], steps: List<Step>) {
  sizes = picks.map(pick => whole_degree_counts[Int(pick) % whole_degree_counts.size])
  var grid = Grid.filled_by(sizes, cell => cell), strips = sizes.map(count => Strip(count))
  for step in steps {
    match step {
      :rotate(pick, degrees) => {
        grid.rotate(pick % 3, Turn.degrees(degrees))
        strips[pick % 3].rotate(degrees)
      }
      :rotate_cells(pick, cells) => {
        grid.rotate_cells(pick % 3, cells)
        strips[pick % 3].rotate(360 / sizes[pick % 3] * cells)
      }
      :set_rotation(pick, degrees) => {
        grid.set_rotation(pick % 3, Turn.degrees(degrees))
        strips[pick % 3] = Strip(sizes[pick % 3])
        strips[pick % 3].rotate(degrees)
      }
      :select(start, size) => {
        degrees = List.filled_by(size % 361, at => (start + at).floor_mod(360))
        var expected = List<Cell>()
        for ring, strip in strips { expected.append(cells_under(strip, ring, degrees)) }
        expect grid.wedge(Arc(Turn.degrees(start), Turn.degrees(degrees.size))) == expected
      }
    }
  }

  check_cells(grid, strips)
}

// Steps of 15 degrees make edges line up often, which is where corners could count by mistake.
test "every small grid agrees, at rotations that line edges up and that don't" {
  sizes: List<Int> = [each(1..=4), each(1..=6)]
  var grid = Grid.filled_by(sizes, cell => cell), strips = sizes.map(count => Strip(count))
  for ring, degrees in [each(0, 345), 15 * each(0..24)] {
    grid.rotate(ring, Turn.degrees(degrees))
    strips[ring].rotate(degrees)
  }

  check_cells(grid, strips)
}

// Only a ring between two others has neighbors on all four sides.
test "every small grid of four rings agrees on neighbors" {
  sizes: List<Int> = [each(1, 4), each(1..=4), each(1, 2, 6), 3]
  var grid = Grid.filled_by(sizes, cell => cell), strips = sizes.map(count => Strip(count))
  for ring, degrees in [0, each(0, 30, 345), each(0, 90), 330] {
    grid.rotate(ring, Turn.degrees(degrees))
    strips[ring].rotate(degrees)
  }

  for cell in grid.cells() { check_neighbors(grid, strips, cell) }
}

fn least_common_multiple(a: i128, b: Int) -> i128 { a * (b / Int(a % b).gcd(b)) }

// The model can't paint fractions this fine, so this checks the spec's rules directly. A rotation
// has to be refused if the two rings' edges would have no common denominator, and only then.
fn check_fine_rotations(sizes: [Int], amounts: [Turn]) {
  var grid = Grid(sizes, 0), denominator = least_common_multiple(sizes[0], sizes[1])
  for ring, amount in amounts {
    needed = least_common_multiple(denominator, amount.denominator)
    if needed > highest {
      expect grid.rotate(ring, amount) fails FractionOverflow {}
    } else {
      grid.rotate(ring, amount)
      denominator = needed
    }
  }

  check_shared_arcs(grid)
}

fn check_shared_arcs<T: Owned>(grid: Grid<T>) {
  for cell in grid.cells() {
    for ring in [cell.ring - 1, cell.ring + 1].filter(ring => grid.has_ring(ring)) {
      var total = Turn(0)
      for found in if ring < cell.ring { grid.inward(cell) } else { grid.outward(cell) } {
        back = if ring < cell.ring { grid.outward(found.cell) } else { grid.inward(found.cell) }
        expect back.has(Neighbor { cell, shared: found.shared })
        total = total.plus(found.shared.length())
      }

      expect total == grid.arc(cell).length() and total == Turn(1, grid.cell_count(cell.ring))
    }
  }
}

test "shared arcs are mutual and add up, at any fraction" (sizes: [u8; 2], turns: [(Int, u16); 2]) {
  check_fine_rotations(
    sizes.map(size => Int(size) + 1),
    turns.map(((numerator, denominator)) => Turn(numerator, 1000 * Int(denominator) + 1)),
  )
}

test "the rules hold on either side of the finest rotation that two rings allow" {
  check_fine_rotations([28, 251], [Turn(1, 25_209_001), Turn(1, each(52_059_001, 52_061_001))])
}

// The largest product of two adjacent counts is 7 * 11, so with the first number of steps README.md
// only just promises that nothing is refused. It has no factor in common with any count.
test "many rings turn many times by the finest step that they allow" (seed: u64) {
  sizes: List<Int> = [4, 9, 7, 11, 5, 1]
  steps = each(119_784_052_426_685_399, 4096)
  var rng = random.new(seed), grid = Grid.filled_by(sizes, cell => cell)

  // Each ring's rotation, counted in a cell's share of a step.
  var turned = sizes.map(_ => 0)
  for _ in 0..100 {
    ring = rng.below(sizes.size)
    count = sizes[ring]
    amount = rng.below(2 * steps) - steps
    match rng.below(3) {
      0 => {
        grid.rotate(ring, Turn(amount, steps))
        turned[ring] += amount * count
      }
      1 => {
        grid.set_rotation(ring, Turn(amount, steps))
        turned[ring] = amount * count
      }
      else => {
        grid.rotate_cells(ring, amount)
        turned[ring] += amount % count * steps
      }
    }

    turned[ring] = turned[ring].floor_mod(steps * count)
    for number, size in sizes {
      start = Turn(turned[number], steps * size)
      expect grid.rotation(number) == start and grid.at(number, start) == Cell(number, 0)
      expect grid.at(number, Turn(turned[number] - 1, steps * size)) == Cell(number, size - 1)
    }
  }

  check_shared_arcs(grid)
}

test "the next step that's finer is refused, and only by the two rings that it's too fine for" {
  var grid = Grid([4, 9, 7, 11, 5, 1], 0)
  ring = each(0..6)
  step = Turn(1, 119_784_052_426_685_401)
  if ring is 2 | 3 {
    expect grid.rotate(ring, step) fails FractionOverflow {}
    expect grid.set_rotation(ring, step) fails FractionOverflow {}
  } else {
    grid.rotate(ring, step)
    expect grid.rotation(ring) == step
  }

  check_shared_arcs(grid)
}
