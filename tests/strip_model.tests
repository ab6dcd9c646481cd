// Compares the package with a model in which each ring is a strip of 360 degrees, each painted with
// the index of its cell. All counts and rotations here are whole degrees, so the model is exact.

import rings { Arc, Cell, Grid, Neighbor, Turn, Width }
import ./helpers { whole_degree_counts }

type Strip { count: Int, paint: List<Int> }

fn Strip.new(count: Int) -> Strip {
  Strip { count, paint: List.filled_by(360, degree => degree / (360 / count)) }
}

fn Strip.rotate(edit self, degrees: Int) {
  @paint = List.filled_by(360, degree => @paint[(degree - degrees).floor_mod(360)])
}

// Lists the degrees of an arc in order, without using Arc.has.
fn degrees_of(span: Arc) -> List<Int> {
  start = span.start().times(360)
  length = span.length().times(360)
  expect start.denominator == 1 and length.denominator == 1
  List.filled_by(length.numerator, step => (start.numerator + step) % 360)
}

fn all_degrees() -> List<Int> { List.filled_by(360, degree => degree) }

fn cells_under(strip: Strip, ring: Int, degrees: [Int]) -> List<Cell> {
  var cells = List<Cell>()
  for degree in degrees { cells.push_unique(Cell(ring, strip.paint[degree])) }
  cells
}

fn check_side(grid: Grid<Cell>, strips: [Strip], cell: Cell, ring: Int, found: [Neighbor]) {
  strip = strips.get(ring) else {
    expect found.is_empty()
    return
  }

  own = degrees_of(grid.arc(cell))
  expect found.map(one => one.cell) == cells_under(strip, ring, own)

  var total = Turn(0)
  for one in found {
    expect degrees_of(one.shared).sorted()
      == own.filter(degree => strip.paint[degree] == one.cell.index).sorted()

    total = total.plus(one.shared.length())
  }

  expect total == Turn(1, strips[cell.ring].count)
}

fn touches(strips: [Strip], a: Cell, b: Cell) -> Bool {
  if a == b or (a.ring - b.ring).abs() > 1 { return false }
  steps: List<Int> = if a.ring == b.ring { [-1, 1] } else { [0] }
  all_degrees().any(
    degree => strips[a.ring].paint[degree] == a.index
      and steps.any(step => strips[b.ring].paint[(degree + step).floor_mod(360)] == b.index)
  )
}

fn check_neighbors(grid: Grid<Cell>, strips: [Strip], cell: Cell) {
  expect grid.neighbors(cell).sorted_by(other => (other.ring, other.index))
    == grid.cells().filter(other => touches(strips, cell, other))

  check_wide_neighbors(grid, strips, cell)
}

// Returns how many degrees two cells share, and how many the narrower of them has.
fn door_between(strips: [Strip], a: Cell, b: Cell) -> (Int, Int) {
  own = all_degrees().filter(degree => strips[a.ring].paint[degree] == a.index)
  other = all_degrees().filter(degree => strips[b.ring].paint[degree] == b.index)
  (own.count(degree => strips[b.ring].paint[degree] == b.index), min(own.size, other.size))
}

// Tries each door's own width, and one just to either side of it.
fn check_wide_neighbors(grid: Grid<Cell>, strips: [Strip], cell: Cell) {
  doors = grid.neighbors(cell).map(other => (other, door_between(strips, cell, other)))
  var widths: List<(Int, Int)> = [(-1, 1), (1, 2), (2, 1)]
  for (_, (shared, narrower)) in doors {
    for nudge in -1..=1 { widths.push_unique((1000 * shared + nudge, 1000 * narrower)) }
  }

  for (top, bottom) in widths {
    var expected = List<Cell>()
    for (other, (shared, narrower)) in doors {
      if other.ring == cell.ring or shared * bottom >= top * narrower { expected.push(other) }
    }

    expect grid.wide_neighbors(cell, Width(top, bottom)) == expected
  }
}

fn check_cells(grid: Grid<Cell>, strips: [Strip]) {
  for ring, strip in strips {
    for degree, index in strip.paint {
      expect grid.at(ring, Turn.degrees(degree)) == Cell(ring, index)
      expect grid.cell_at(ring, Turn(2 * degree + 1 - 720, 720)) == Cell(ring, index)
    }
  }

  for cell in grid.cells() {
    expect grid.value(cell) == cell
    expect degrees_of(grid.arc(cell)).sorted()
      == all_degrees().filter(degree => strips[cell.ring].paint[degree] == cell.index)

    check_side(grid, strips, cell, cell.ring - 1, grid.inward(cell))
    check_side(grid, strips, cell, cell.ring + 1, grid.outward(cell))
    check_neighbors(grid, strips, cell)
  }
}

type Step = rotate(u8, i16) | rotate_cells(u8, i8) | set_rotation(u8, i16) | select(i16, u16)

test "a grid behaves like painted strips" (picks: [u8; 3], steps: List<Step>) {
  sizes = picks.map(pick => whole_degree_counts[Int(pick) % whole_degree_counts.size])
  var grid = Grid.filled_by(sizes, cell => cell), strips = sizes.map(count => Strip(count))
  for step in steps {
    match step {
      :rotate(pick, degrees) => {
        grid.rotate(pick % 3, Turn.degrees(degrees))
        strips[pick % 3].rotate(degrees)
      }
      :rotate_cells(pick, cells) => {
        grid.rotate_cells(pick % 3, cells)
        strips[pick % 3].rotate(360 / sizes[pick % 3] * cells)
      }
      :set_rotation(pick, degrees) => {
        grid.set_rotation(pick % 3, Turn.degrees(degrees))
        strips[pick % 3] = Strip(sizes[pick % 3])
        strips[pick % 3].rotate(degrees)
      }
      :select(start, size) => {
        degrees = List.filled_by(size % 361, at => (start + at).floor_mod(360))
        var expected = List<Cell>()
        for ring, strip in strips { expected.append(cells_under(strip, ring, degrees)) }
        expect grid.wedge(Arc(Turn.degrees(start), Turn.degrees(degrees.size))) == expected
      }
    }
  }

  check_cells(grid, strips)
}

// Steps of 15 degrees make edges line up often, which is where corners could count by mistake.
test "every small grid agrees, at rotations that line edges up and that don't" {
  sizes: List<Int> = [each(1..=4), each(1..=6)]
  var grid = Grid.filled_by(sizes, cell => cell), strips = sizes.map(count => Strip(count))
  for ring, degrees in [each(0, 345), 15 * each(0..24)] {
    grid.rotate(ring, Turn.degrees(degrees))
    strips[ring].rotate(degrees)
  }

  check_cells(grid, strips)
}

// Only a ring between two others has neighbors on all four sides.
test "every small grid of four rings agrees on neighbors" {
  sizes: List<Int> = [each(1, 4), each(1..=4), each(1, 2, 6), 3]
  var grid = Grid.filled_by(sizes, cell => cell), strips = sizes.map(count => Strip(count))
  for ring, degrees in [0, each(0, 30, 345), each(0, 90), 330] {
    grid.rotate(ring, Turn.degrees(degrees))
    strips[ring].rotate(degrees)
  }

  for cell in grid.cells() { check_neighbors(grid, strips, cell) }
}
