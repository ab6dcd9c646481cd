#!/bin/sh
# Proves a user's programs in a new project. A user's proofs check the package's code again, and may
# assume less of it than `stet prove` does here.
#
# A new call of the package belongs in a program here, and also in mixes.sh and reprove.sh.
. test/support/project.sh
enter_new_project

with_program "A user's claims can rely on the package's." \
  stet prove --thorough <<'STET'
import local/rings { Arc, Cell, Grid, Turn, Width }

pub fn doors(grid: Grid<Text>, cell: Cell) -> List<Cell> {
  require grid.has(cell)

  claim never panics
  claim every other in result { grid.has(other) and other != cell }

  grid.neighbors(cell)
}

pub fn wide_doors(grid: Grid<Text>, cell: Cell, least: Width) -> List<Cell> {
  require grid.has(cell)

  claim never panics
  claim every other in result { grid.has(other) and grid.neighbors(cell).has(other) }

  grid.wide_neighbors(cell, least)
}

pub fn walls(grid: Grid<Text>, cell: Cell) -> List<rings.Neighbor> {
  require grid.has(cell)

  claim never panics
  claim every found in result { grid.has(found.cell) and found.shared.length().numerator > 0 }

  if cell.ring > 0 { grid.inward(cell) } else { grid.outward(cell) }
}

pub fn sweep(grid: Grid<Text>, from: Turn, to: Turn) -> List<Cell> {
  claim never panics
  claim if succeeds { every cell in result { grid.cells().has(cell) } }

  grid.wedge(Arc.between(from, to))
}

pub fn sweep_ring(grid: Grid<Text>, ring: Int, start: Turn, length: Turn) -> List<Cell> {
  require grid.has_ring(ring)

  claim never panics
  claim if succeeds { every cell in result { grid.has(cell) and cell.ring == ring } }

  grid.cells_in(ring, Arc(start, length))
}

pub fn find(grid: Grid<Text>, ring: Int, angle: Turn) -> Cell {
  require grid.has_ring(ring)

  claim never panics
  claim grid.arc(result).has(angle) and grid.value(result) == grid.at(ring, angle)

  grid.next(grid.previous(grid.cell_at(ring, angle)))
}

pub fn spin(edit grid: Grid<Text>, ring: Int, angle: Turn, cell: Cell) {
  require grid.has_ring(ring), grid.has(cell), cell.ring != ring

  claim never panics
  claim grid.has(cell) and grid.value(cell) == (old grid).value(cell)
  claim grid.rotation(cell.ring) == (old grid).rotation(cell.ring)

  grid.set_rotation(ring, angle)
  grid.rotate(ring, angle)
  grid.rotate_cells(ring, 1)
}

pub fn gap(from: Turn, to: Turn) -> Turn {
  claim never panics
  claim if succeeds and from.is_less_than(to) { result.numerator > 0 }

  to.minus(from)
}

pub fn twice(angle: Turn) -> Turn {
  claim never panics
  claim if succeeds and angle.times(2) returns double {
    not result.is_less_than(double) and not double.is_less_than(result)
  }

  angle.plus(angle)
}

pub fn dial(ring_count: Size) -> Grid<Text> {
  claim never panics
  claim if succeeds { result.ring_count() == ring_count }

  Grid(rings.square_counts(ring_count), "wall")
}

fn main() {
  var grid = dial(3)
  angle = twice(gap(Turn.degrees(10), Turn(1, 4)))
  cell = find(grid, 0, angle)
  spin(edit grid, 1, angle, cell)
  Console.print("{doors(grid, cell)} {wide_doors(grid, cell, Width(1, 2))} {walls(grid, cell)}")
  Console.print("{sweep(grid, Turn(0), angle)} {sweep_ring(grid, 2, Turn(0), angle)}")
}
STET

with_program "A program that must not panic can use the package." \
  stet prove --thorough <<'STET'
must not panic

import local/rings { Arc, Cell, Grid, Turn, Width }

pub fn paint(edit grid: Grid<Text>, cell: Cell, angle: Turn) {
  if not grid.has(cell) { return }
  grid.value(cell) = "red"
  grid.at(cell.ring, angle) = "blue"
}

// A cell that the grid returns needs no test before it's used.
pub fn survey(grid: Grid<Text>, cell: Cell, span: Arc) -> List<Text> {
  if not grid.has(cell) { return [] }
  var seen: List<Text> = [grid.at(cell.ring, span.start())]
  seen.push(grid.value(grid.cell_at(cell.ring, grid.arc(cell).end())))
  seen.push(grid.value(grid.next(cell)))
  seen.push(grid.value(grid.previous(cell)))
  for other in grid.cells() { seen.push(grid.value(other)) }
  for other in grid.wedge(span) { seen.push(grid.value(other)) }
  for other in grid.cells_in(cell.ring, span) { seen.push(grid.value(other)) }
  for other in grid.neighbors(cell) { seen.push(grid.value(other)) }
  for other in grid.wide_neighbors(cell, Width(1, 2)) { seen.push(grid.value(other)) }
  for found in grid.inward(cell) { seen.push(grid.value(found.cell)) }
  for found in grid.outward(cell) { seen.push(grid.value(found.cell)) }
  seen
}

pub fn spin(edit grid: Grid<Text>, ring: Int, angle: Turn) {
  if not grid.has_ring(ring) { return }
  grid.rotate_cells(ring, grid.cell_count(ring) / 2)
  grid.rotate(ring, angle.plus(angle).minus(grid.rotation(ring)).times(3))
  grid.set_rotation(ring, angle)
}

fn main() {
  var grid = Grid(rings.square_counts(3), "white")
  angle = Turn.nearest(1.0, 360) else Turn.degrees(57)
  paint(edit grid, Cell(0, 0), angle)
  spin(edit grid, 1, angle)
  names = Grid.filled_by([3, 4], cell => "{cell}")
  Console.print("{survey(grid, Cell(1, 0), Arc(angle, Turn(1, 4)))}")
  Console.print("{survey(names, Cell(1, 0), Arc.between(Turn(0), angle))}")
}
STET

with_program "A user can share amounts out, with claims and without a panic." \
  stet prove --thorough <<'STET'
must not panic

import local/rings { Arc, Cell, Grid, Turn }

pub fn lit(grid: Grid<Text>, ring: Int, beam: Arc) -> List<Text> {
  if not grid.has_ring(ring) { return [] }
  grid.cover(ring, beam).map(found => "{grid.value(found.cell)} {found.length}")
}

pub fn weigh(grid: Grid<Text>, ring: Int, beam: Arc) -> List<rings.Overlap> {
  require grid.has_ring(ring)

  claim if succeeds { every found in result { grid.has(found.cell) and found.cell.ring == ring } }

  grid.cover(ring, beam)
}

pub fn record(edit sensor: Grid<Int>, edit map: Grid<Int>, beam: Arc, reading: Int, cell: Cell) {
  require sensor.has_ring(0), sensor.has_ring(1), map.has_ring(0), map.has(cell), cell.ring != 0

  claim map.has(cell) and map.value(cell) == (old map).value(cell)
  claim if fails { identical(map, old map) }

  rings.spread(edit sensor, 0, beam, reading)
  rings.pour_within(edit sensor, 0, 1)
  rings.pour(sensor, 1, edit map, 0)
}

fn main() {
  var sensor = Grid([3, 9], 0), map = Grid([4, 8], 0)
  beam = Arc.between(Turn.degrees(350), Turn.degrees(10))
  names = Grid([8], "wall")
  if not (sensor.has_ring(1) and map.has(Cell(1, 0)) and names.has_ring(0)) { return }
  Console.print("{lit(names, 0, beam)} {weigh(names, 0, beam)}")
  record(edit sensor, edit map, beam, 1000, Cell(1, 0)) catch e {
    Console.print(match e {
      rings.FractionOverflow(_) => "too fine"
      rings.ValueOverflow(_) => "too large"
      rings.EmptyArc(_) => "empty"
    })
  }

  if map.has_ring(0) { Console.print("{rings.total(map, 0, beam)}") }
}
STET

with_program "A user's claims can spell out the conditions that the package's give names to." \
  stet prove --thorough <<'STET'
import local/rings { Arc, Cell, Grid, InvalidCount, Turn }

pub fn make(counts: [Int]) -> Grid<Text> {
  claim (fails InvalidCount) == counts.any(count => count < 1 or count > Size.max_items())
  claim if fails InvalidCount(bad) { bad.count < 1 or bad.count > Size.max_items() }
  claim if succeeds { every ring, count in counts { result.cell_count(ring) == count } }

  Grid(counts, "wall")
}

pub fn make_by(counts: [Int]) -> Grid<Int> {
  claim (fails InvalidCount) == counts.any(count => count < 1 or count > Size.max_items())

  Grid.filled_by(counts, cell => cell.index)
}

pub proof fn no_cell_is_listed_twice(grid: Grid<Text>, cell: Cell, span: Arc, i: Int, j: Int) {
  require grid.has(cell), 0 <= i < j

  spec inward = grid.inward(cell)
  spec around = grid.neighbors(cell)
  spec swept = grid.wedge(span)

  claim if j < inward.size { inward[i].cell != inward[j].cell }
  claim if j < around.size { around[i] != around[j] }
  claim if j < swept.size { swept[i] != swept[j] }
}

pub proof fn neighbors_are_near(grid: Grid<Text>, cell: Cell, other: Cell) {
  require grid.has(cell), grid.neighbors(cell).has(other)

  claim -1 <= other.ring - cell.ring <= 1
}

pub fn pour_outward(edit grid: Grid<Int>, ring: Int) {
  require grid.has_ring(ring), grid.has_ring(ring + 1)

  claim never fails rings.FractionOverflow

  rings.pour_within(edit grid, ring, ring + 1)
}

pub proof fn arcs_have_their_terms(a: Arc, b: Arc, angle: Turn) {
  claim a.is_reduced() and a.is_same_as(a) and a.starts_at(a.start())
  claim a.holds(angle) == a.has(angle) and a.overlaps(b) == b.overlaps(a)
  claim angle.equals(angle.numerator, angle.denominator) and angle.past_zero() >= 0
}

fn main() {
  var grid = make_by([3, 4])
  pour_outward(edit grid, 0)
  Console.print("{make([3, 4]).wedge(span: Arc(Turn(0), Turn(1, 2)))}")
}
STET
