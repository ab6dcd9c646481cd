// A circular grid whose rings hold different numbers of cells.
//
// Rings are numbered from 0 at the center. A ring's cells are equal arcs, numbered from 0 in the
// direction of increasing angle, which is called forward. Angles are exact fractions of a turn.

pub module

// A user's `must not panic` checks this file's guards again, for their own type of value. It can
// use a `where`, a `require` or a short claim, but not a type's claims or a `proved require`. So no
// guard may rest on those, and each list of cells claims by itself that the grid has them.
// test/importer.sh and test/mixes.sh check that.
//
// When a user changes that type, their next proof only searches briefly, and then knows nothing of
// what a closure is given. So a call that has a `require` goes in a loop here, and not in a `map`.
// test/reprove.sh checks that.

import ./arc { Outline, shared_arc }
import ./divisors { common_divisor, lcm }
import ./shape { Shape }
import ./turn { Ticks, common_multiple, fits }
import ./units { ticks_in, total_in, units_in }
import ./width

pub type Turn = turn.Turn
pub type Arc = arc.Arc
pub type Width = width.Width
pub type InvalidLength = arc.InvalidLength
pub type FractionOverflow = turn.FractionOverflow
pub type ValueOverflow = units.ValueOverflow
pub type EmptyArc = units.EmptyArc

// A cell keeps its index and its value when its ring is rotated.
pub data Cell { ring: Int, index: Int }

pub fn Cell.new(ring: Int, index: Int) -> Cell { Cell { ring, index } }

// A cell of an adjacent ring, and the arc along which the two cells meet.
pub data Neighbor { cell: Cell, shared: Arc }

// A cell that an arc overlaps, and by how much of a turn.
pub data Overlap { cell: Cell, length: Turn }

pub data InvalidCount { ring: Int, count: Int }

pub InvalidCount is Shown {
  fn text(self) -> Text { "ring {@ring} can't have {@count} cells" }
}

// Border n is the circle between rings n and n + 1, and its ticks measure the edges on both sides.
// They're found when a ring is made or turned, so that listing neighbors can't overflow.
pub type Grid<T: Owned> { rows: List<Row<T>>, border_ticks: List<Ticks> }
  where border_ticks.size == max(rows.size - 1, 0)
  claim every border, ticks in @border_ticks {
    measures(ticks, @rows[border].shape, @rows[border + 1].shape)
  }

// A ring's shape, and a value for each of its cells.
type Row<T: Owned> { shape: Shape, values: List<T> } where values.size == shape.count

// Returns counts that keep cells roughly square: about as wide, halfway across their ring, as the
// ring is thick. The radius of the hole in the middle and each ring's thickness are in any one
// unit.
pub fn square_counts(ring_count: Size, hole_radius: Size = 0, thickness: Size = 1) -> List<Int> {
  require thickness > 0

  claim never panics
  claim result.size == ring_count
  claim every ring, count in result {
    is_roughly_square(count, 2 * hole_radius + (2 * ring + 1) * thickness, thickness)
  }

  List.filled_by(ring_count, ring => {
    diameter = 2 * i128(hole_radius) + i128(2 * ring + 1) * thickness

    // This rounds pi * diameter / thickness to the nearest whole number, with 355/113 for pi.
    Int((2 * 355 * diameter + 113 * i128(thickness)) / (2 * 113 * i128(thickness)))
  })
}

// Makes a grid with a ring for each count, innermost first, and the same value in every cell.
pub fn Grid.new<T: Owned + Copy>(counts: [Int], value: T) -> Grid<T>
    fails InvalidCount | FractionOverflow {
  claim never panics
  claim (fails InvalidCount) == counts.any(count => not (1 <= count <= Size.max_items()))
  claim if fails InvalidCount(bad) {
    counts.get(bad.ring) == bad.count and not (1 <= bad.count <= Size.max_items())
  }

  claim if fails FractionOverflow(_) {
    any outer in 1..counts.size { lcm(counts[outer - 1], counts[outer]) > Int.max_value() }
  }

  claim if succeeds {
    result.ring_count() == counts.size
      and every ring, count in counts { result.cell_count(ring) == count }
  }

  Grid.filled_by(counts, _ => copy value)
}

// Makes a grid whose values come from a function, which is called in the order of `cells`.
pub fn Grid.filled_by(counts: [Int], value_of: fn(Cell) -> T) -> Grid<T>
    fails InvalidCount | FractionOverflow {
  claim (fails InvalidCount) == counts.any(count => not (1 <= count <= Size.max_items()))
  claim if fails FractionOverflow(_) {
    any outer in 1..counts.size { lcm(counts[outer - 1], counts[outer]) > Int.max_value() }
  }

  claim if succeeds {
    result.ring_count() == counts.size
      and every ring, count in counts { result.cell_count(ring) == count }
  }

  claim if succeeds {
    every row in result.rows { is_unturned(row.shape) }
  }

  claim if succeeds {
    every ring, row in result.rows {
      every index, value in row.values { identical(value, value_of(Cell(ring, index))) }
    }
  }

  shapes = shapes_of(counts)
  border_ticks = border_ticks_of(shapes)
  var rows = List<Row<T>>()
  for ring, shape in shapes {
    rows.push(Row {
      shape,
      values: List.filled_by(shape.count, index => value_of(Cell(ring, index))),
    })
  }

  Grid { rows, border_ticks }
}

fn shapes_of(counts: [Int]) -> List<Shape> fails InvalidCount {
  claim fails == counts.any(count => not (1 <= count <= Size.max_items()))
  claim if succeeds {
    result.size == counts.size and every ring, shape in result { shape.count == counts[ring] }
  }

  claim if succeeds {
    every shape in result { is_unturned(shape) }
  }

  if counts.find_where(count => not (1 <= count <= Size.max_items())) is some(ring) {
    fail InvalidCount { ring, count: counts[ring] }
  }

  counts.map(count => Shape(count))
}

fn border_ticks_of(shapes: [Shape]) -> List<Ticks> fails FractionOverflow {
  claim if fails {
    any outer in 1..shapes.size {
      lcm(shapes[outer - 1].ticks, shapes[outer].ticks) > Int.max_value()
    }
  }

  claim if succeeds { result.size == max(shapes.size - 1, 0) }
  claim if succeeds {
    every border, ticks in result { measures(ticks, shapes[border], shapes[border + 1]) }
  }

  var found = List<Ticks>()
  for border in 0..max(shapes.size - 1, 0) {
    found.push(common_multiple(shapes[border].ticks, shapes[border + 1].ticks))
  }

  found
}

pub fn Grid.ring_count(self) -> Size { @rows.size }

pub fn Grid.cell_count(self, ring: Int) -> Int {
  require @has_ring(ring)

  @rows[ring].shape.count
}

pub fn Grid.has_ring(self, ring: Int) -> Bool { 0 <= ring < @rows.size }

pub fn Grid.has(self, cell: Cell) -> Bool {
  @has_ring(cell.ring) and 0 <= cell.index < @rows[cell.ring].shape.count
}

// Lists every cell, by ring and then by index.
pub fn Grid.cells(self) -> List<Cell> {
  claim never panics
  claim every cell in result { @has(cell) }
  claim every cell: Cell { result.has(cell) == @has(cell) }
  claim has_no_repeats(result)

  var cells = List<Cell>()
  for ring, row in @rows {
    for index in 0..row.shape.count {
      invariant every cell: Cell {
        cells.has(cell)
          == (@has(cell) and (cell.ring < ring or (cell.ring == ring and cell.index < index)))
      }

      cells.push(Cell(ring, index))
    }
  }

  cells
}

// Returns the cell that holds an angle, which may be negative or more than a turn. An angle on an
// edge belongs to the cell that starts there.
pub fn Grid.cell_at(self, ring: Int, angle: Turn) -> Cell {
  require @has_ring(ring)

  claim never panics
  claim @has(result) and result.ring == ring

  Cell(ring, @rows[ring].shape.index_at(angle))
}

// Returns the arc that a cell covers now.
pub fn Grid.arc(self, cell: Cell) -> Arc {
  require @has(cell)

  claim never panics
  claim result.outline.is_same_as(@outline(cell))

  @outline(cell).reduced()
}

// Returns the same arc in its ring's ticks, which saves reducing it.
internal fn Grid.outline(self, cell: Cell) -> Outline {
  require @has(cell)

  @rows[cell.ring].shape.outline(cell.index)
}

// Returns the value itself and not a copy, so it can be assigned to or changed in place.
pub fn Grid.value(self, cell: Cell) -> edit T {
  require @has(cell)

  @rows[cell.ring].values[cell.index]
}

// Returns the value of the cell that holds an angle, in the same way.
pub fn Grid.at(self, ring: Int, angle: Turn) -> edit T {
  require @has_ring(ring)

  @rows[ring].values[@rows[ring].shape.index_at(angle)]
}

// Lists the cells of the next ring in that meet a cell along more than a point, going forward from
// the cell's start. A cell of the innermost ring has none.
pub fn Grid.inward(self, cell: Cell) -> List<Neighbor> {
  require @has(cell)

  claim never panics
  claim every found in result { @has(found.cell) }

  @neighbors_in(cell.ring - 1, cell)
}

// Lists those of the next ring out, in the same way.
pub fn Grid.outward(self, cell: Cell) -> List<Neighbor> {
  require @has(cell)

  claim never panics
  claim every found in result { @has(found.cell) }

  @neighbors_in(cell.ring + 1, cell)
}

// Returns the cell that starts where this one ends. In a ring of one cell, that's the cell itself.
pub fn Grid.next(self, cell: Cell) -> Cell {
  require @has(cell)

  claim never panics
  claim @has(result) and result == Cell(cell.ring, (cell.index + 1) % @cell_count(cell.ring))

  Cell(cell.ring, if cell.index + 1 < @cell_count(cell.ring) { cell.index + 1 } else { 0 })
}

// Returns the cell that ends where this one starts.
pub fn Grid.previous(self, cell: Cell) -> Cell {
  require @has(cell)

  claim never panics
  claim @has(result) and @next(result) == cell

  Cell(cell.ring, if cell.index > 0 { cell.index - 1 } else { @cell_count(cell.ring) - 1 })
}

// Lists every other cell that meets this one along more than a point, once each: those inward, the
// previous, the next, and then those outward.
pub fn Grid.neighbors(self, cell: Cell) -> List<Cell> {
  require @has(cell)

  claim never panics
  claim every other in result { @has(other) }
  claim every other: Cell { result.has(other) == @are_neighbors(cell, other) }
  claim has_no_repeats(result)

  var cells = @inward(cell).map(found => found.cell)
  if @cell_count(cell.ring) > 2 { cells.push(@previous(cell)) }
  if @cell_count(cell.ring) > 1 { cells.push(@next(cell)) }
  cells.append(@outward(cell).map(found => found.cell))
  cells
}

// Lists the neighbors that are wide enough for a door, in the order of `neighbors`. Those in the
// cell's own ring always are. One in another ring is if the shared arc is at least that fraction of
// the narrower of the two cells, so a door is as wide from either side.
pub fn Grid.wide_neighbors(self, cell: Cell, least: Width) -> List<Cell> {
  require @has(cell)

  claim never panics
  claim every other in result { @has(other) }
  claim every other: Cell {
    result.has(other) == (@are_neighbors(cell, other) and @is_wide(cell, other, least))
  }

  claim has_no_repeats(result)

  var cells = List<Cell>()
  neighbors = @neighbors(cell)
  for at, other in neighbors {
    invariant every one: Cell {
      cells.has(one) == (neighbors[..at].has(one) and @is_wide(cell, one, least))
    }

    invariant has_no_repeats(cells)

    count = max(@cell_count(cell.ring), @cell_count(other.ring))
    if other.ring == cell.ring or least.fits_in(@shared_arc(cell, other).outline, count) {
      cells.push(other)
    }
  }

  cells
}

internal fn Grid.neighbors_in(self, ring: Int, cell: Cell) -> List<Neighbor> {
  require @has(cell), ring == cell.ring - 1 or ring == cell.ring + 1

  claim every found in result { @has(found.cell) }
  claim every found in result {
    found.cell.ring == ring
      and @selects(@outline(cell), found.cell)
      and found.shared == @shared_arc(cell, found.cell)
  }

  claim every other: Cell {
    if other.ring == ring and @selects(@outline(cell), other) {
      any found in result { found.cell == other }
    }
  }

  claim every i in 0..result.size {
    every j in 0..i { result[i].cell != result[j].cell }
  }

  if not @has_ring(ring) { return [] }
  indexes = @rows[ring].shape.indexes_in(@outline(cell))
  var neighbors = List<Neighbor>()
  neighbors.reserve(indexes.size)
  for at, index in indexes {
    // A user's proof may be brief, so this saves it a long search.
    invariant neighbors.size == at and every done, found in neighbors {
      found.cell == Cell(ring, indexes[done]) and found.shared == @shared_arc(cell, found.cell)
    }

    other = Cell(ring, index)
    neighbors.push(Neighbor { cell: other, shared: @shared_arc(cell, other) })
  }

  neighbors
}

// Returns the arc along which a cell meets a neighbor in an adjacent ring.
internal fn Grid.shared_arc(self, cell: Cell, other: Cell) -> Arc {
  require @has(cell), @has(other), other.ring != cell.ring
  proved require other.ring == cell.ring - 1 or other.ring == cell.ring + 1
  proved require @selects(@outline(cell), other)

  ticks = @border_ticks[min(cell.ring, other.ring)]

  // The border's ticks measure both rings, and so both cells. Each step saves a search, also in a
  // user's brief proof.
  prove ticks % @rows[cell.ring].shape.ticks == 0
  prove ticks % @rows[other.ring].shape.ticks == 0
  prove ticks % @outline(cell).ticks == 0
  prove ticks % @outline(other).ticks == 0
  shared_arc(@outline(cell), @outline(other), ticks)
}

// Lists the cells of one ring that an arc overlaps by more than a point, in the order that the arc
// reaches them.
pub fn Grid.cells_in(self, ring: Int, span: Arc) -> List<Cell> {
  require @has_ring(ring)

  claim never panics
  claim every cell in result { @has(cell) and cell.ring == ring }
  claim every cell: Cell {
    result.has(cell) == (cell.ring == ring and @selects(span.outline, cell))
  }

  claim has_no_repeats(result)

  @rows[ring].shape.indexes_in(span.outline).map(index => Cell(ring, index))
}

// Lists those cells for every ring, innermost first.
pub fn Grid.wedge(self, span: Arc) -> List<Cell> {
  claim never panics
  claim every cell in result { @has(cell) }
  claim every cell: Cell { result.has(cell) == @selects(span.outline, cell) }
  claim has_no_repeats(result)

  var cells = List<Cell>()
  for ring in 0..@rows.size {
    invariant every cell: Cell {
      cells.has(cell) == (cell.ring < ring and @selects(span.outline, cell))
    }

    invariant has_no_repeats(cells)

    cells.append(@cells_in(ring, span))
  }

  cells
}

// Lists the same cells as `cells_in`, each with the exact length of its overlap. If the arc
// overlaps a cell at both ends, the two lengths are added. It fails if the arc's ends and the
// ring's edges have no common denominator that fits in an Int.
pub fn Grid.cover(self, ring: Int, span: Arc) -> List<Overlap> fails FractionOverflow {
  require @has_ring(ring)

  spec ticks = lcm(@rows[ring].shape.ticks, span.outline.ticks)

  claim never panics
  claim succeeds == @rows[ring].shape.can_measure(span.outline.ticks)
  claim if succeeds {
    every found in result { @has(found.cell) }
  }

  claim if succeeds { result.map(found => found.cell) == @cells_in(ring, span) }
  claim if succeeds {
    every found in result {
      found.length.equals(ticks_in(span.outline, @outline(found.cell), ticks), ticks)
    }
  }

  shape = @rows[ring].shape
  fine = shape.measure(span.outline)
  prove every index in 0..shape.count {
    shape.overlap_length(index, fine)
      .equals(ticks_in(span.outline, shape.outline(index), ticks), ticks)
  } by {
    units.overlap_counts_ticks(shape, index, span.outline, fine)
  }

  cells = @cells_in(ring, span)
  var overlaps = List<Overlap>()
  overlaps.reserve(cells.size)
  for cell in cells {
    overlaps.push(Overlap { cell, length: shape.overlap_length(cell.index, fine) })
  }

  overlaps
}

// The calls that share amounts out are only for grids of Int, so they can't be methods.
//
// An amount of N along an arc is N units, at the middles of N equal parts of the arc, and the units
// of -N each count -1. A unit on an edge belongs to what starts there. A cell's value lies in that
// way along the cell's own arc.

// Lays an amount along an arc, and adds to each cell of a ring the units that fall in it. It fails,
// and changes nothing, if `cover` would, if the arc is empty and the amount isn't 0, or if a cell's
// new value doesn't fit in an Int.
pub fn spread(edit grid: Grid<Int>, ring: Int, span: Arc, amount: Int)
    fails FractionOverflow | EmptyArc | ValueOverflow {
  require grid.has_ring(ring)

  spec before = old grid
  spec is_measured = before.rows[ring].shape.can_measure(span.outline.ticks)

  claim never panics
  claim (fails FractionOverflow) == not is_measured
  claim (fails EmptyArc) == (is_measured and span.outline.size == 0 and amount != 0)
  claim if fails ValueOverflow(_) {
    any index, value in before.rows[ring].values {
      not fits(value + units_in(amount, span.outline, before.outline(Cell(ring, index))))
    }
  }

  claim if succeeds {
    every index, value in before.rows[ring].values {
      grid.rows[ring].values[index]
        == value + units_in(amount, span.outline, before.outline(Cell(ring, index)))
    }
  }

  claim if succeeds { grid.has_new_values_only_in(before, ring) } else { identical(grid, before) }

  units.spread(grid.rows[ring].shape, edit grid.rows[ring].values, span.outline, amount)
}

// Returns the sum of a ring's units that lie in an arc. It fails if `cover` would, or if that sum
// doesn't fit in an Int.
pub fn total(grid: Grid<Int>, ring: Int, span: Arc) -> Int fails FractionOverflow | ValueOverflow {
  require grid.has_ring(ring)

  spec sum = total_in(grid.rows[ring].shape, grid.rows[ring].values, span.outline)

  claim never panics
  claim (fails FractionOverflow) == not grid.rows[ring].shape.can_measure(span.outline.ticks)
  claim if fails ValueOverflow(_) { not fits(sum) }
  claim if succeeds { result == sum }

  units.total(grid.rows[ring].shape, grid.rows[ring].values, span.outline)
}

// Adds to each cell of the target's ring `to` the total of the source's ring `from` over that
// cell's arc. It fails, and changes nothing, if the two rings' edges have no common denominator
// that fits in an Int, or if a cell's new value doesn't fit in one.
pub fn pour(source: Grid<Int>, from: Int, edit target: Grid<Int>, to: Int)
    fails FractionOverflow | ValueOverflow {
  require source.has_ring(from), target.has_ring(to)

  claim never panics
  claim (fails FractionOverflow)
    == not source.rows[from].shape.can_measure(old target.rows[to].shape.ticks)
  claim if fails ValueOverflow(_) { overfills(source.rows[from], old target.rows[to]) }
  claim if succeeds {
    was_poured(source.rows[from], old target.rows[to], target.rows[to].values)
  }

  claim if succeeds {
    target.has_new_values_only_in(old target, to)
  } else {
    identical(target, old target)
  }

  target.rows[to].values = poured(source.rows[from], target.rows[to])
}

// Does the same for two rings of one grid, or for a ring and itself. Passing one grid to `pour`
// twice would copy all of it.
pub fn pour_within(edit grid: Grid<Int>, from: Int, to: Int)
    fails FractionOverflow | ValueOverflow {
  require grid.has_ring(from), grid.has_ring(to)

  spec before = old grid

  claim never panics
  claim (fails FractionOverflow)
    == not before.rows[from].shape.can_measure(before.rows[to].shape.ticks)
  claim if fails FractionOverflow(_) { from < to - 1 or to + 1 < from }
  claim if fails ValueOverflow(_) { overfills(before.rows[from], before.rows[to]) }
  claim if succeeds {
    was_poured(before.rows[from], before.rows[to], grid.rows[to].values)
  }

  claim if succeeds { grid.has_new_values_only_in(before, to) } else { identical(grid, before) }

  // A ring's own ticks measure it, and a border's measure the rings on both sides.
  proof if -1 <= from - to <= 1 {
    ticks = if from == to { grid.rows[to].shape.ticks } else { grid.border_ticks[min(from, to)] }
    divisors.lcm_is_least(grid.rows[from].shape.ticks, grid.rows[to].shape.ticks, ticks)
  }

  grid.rows[to].values = poured(grid.rows[from], grid.rows[to])
}

fn poured(source: Row<Int>, target: Row<Int>) -> List<Int> fails FractionOverflow | ValueOverflow {
  claim if succeeds { result.size == target.values.size }

  units.poured(source.shape, source.values, target.shape, target.values)
}

// Returns the angle at which a ring's cell 0 starts, which is at least 0 and less than a turn.
pub fn Grid.rotation(self, ring: Int) -> Turn {
  require @has_ring(ring)

  claim never panics

  @rows[ring].shape.rotation()
}

// Turns a ring forward, or backward if the amount is negative, in constant time. It fails, and
// changes nothing, if the ring's edges have no common denominator with the amount that fits in an
// Int, or would then have none with an adjacent ring's.
pub fn Grid.rotate(edit self, ring: Int, amount: Turn) fails FractionOverflow {
  require @has_ring(ring)

  claim never panics
  claim never allocates
  claim common_divisor.calls.size <= 4
  claim if (old self).has_room(ring, lcm(old @rows[ring].shape.ticks, amount.denominator)) {
    succeeds
  }

  claim if succeeds {
    lcm(old @rows[ring].shape.ticks, amount.denominator) % @rows[ring].shape.ticks == 0
  }

  claim if succeeds {
    @rows[ring].shape.is_rotation_of(old @rows[ring].shape, amount)
  }

  claim if succeeds { @differs_only_in(old self, ring) } else { identical(self, old self) }

  turned = @rows[ring].shape.rotated(amount)
  proof divisors.lcm_shrinks(turned.ticks, lcm(@rows[ring].shape.ticks, amount.denominator))
  @replace_shape(ring, turned)
}

// Turns a ring so that its cell 0 starts at an angle, in constant time.
pub fn Grid.set_rotation(edit self, ring: Int, angle: Turn) fails FractionOverflow {
  require @has_ring(ring)

  claim never panics
  claim never allocates
  claim common_divisor.calls.size <= 4
  claim if (old self).has_room(ring, lcm(@rows[ring].shape.count, angle.denominator)) { succeeds }
  claim if succeeds {
    lcm(@rows[ring].shape.count, angle.denominator) % @rows[ring].shape.ticks == 0
  }

  claim if succeeds {
    @rows[ring].shape.is_rotation_of(Shape(@rows[ring].shape.count), angle)
  }

  claim if succeeds { @differs_only_in(old self, ring) } else { identical(self, old self) }

  turned = Shape(@rows[ring].shape.count).rotated(angle)
  proof divisors.lcm_shrinks(turned.ticks, lcm(@rows[ring].shape.count, angle.denominator))
  @replace_shape(ring, turned)
}

// Turns a ring by a whole number of its cells, in constant time. That needs no finer fractions, so
// it can't fail.
pub fn Grid.rotate_cells(edit self, ring: Int, cells: Int) {
  require @has_ring(ring)

  claim never panics
  claim never allocates
  claim common_divisor never called
  claim @rows[ring].shape == (old @rows[ring].shape).rotated_by_cells(cells)
  claim @differs_only_in(old self, ring)

  @rows[ring].shape = @rows[ring].shape.rotated_by_cells(cells)
}

fn Grid.replace_shape(edit self, ring: Int, turned: Shape) fails FractionOverflow {
  require @has_ring(ring), turned.count == @rows[ring].shape.count

  claim succeeds == (old self).has_room(ring, turned.ticks)
  claim if succeeds {
    @rows[ring].shape == turned and @differs_only_in(old self, ring)
  }

  claim if fails { identical(self, old self) }

  // Both borders are measured before either changes, since the second may fail.
  inner = if ring > 0 { common_multiple(@rows[ring - 1].shape.ticks, turned.ticks) } else { none }
  outer = if @has_ring(ring + 1) {
    common_multiple(turned.ticks, @rows[ring + 1].shape.ticks)
  } else {
    none
  }

  if inner is some(ticks) { @border_ticks[ring - 1] = ticks }
  if outer is some(ticks) { @border_ticks[ring] = ticks }
  @rows[ring].shape = turned
}

// Whether a cell's width is 0.87 to 1.17 times its thickness, as pi is between 3.1415 and 3.1416.
spec fn is_roughly_square(count: Int, diameter: Int, thickness: Int) -> Bool {
  8_700 * count * thickness <= 31_415 * diameter and 31_416 * diameter <= 11_700 * count * thickness
}

spec fn is_unturned(shape: Shape) -> Bool { shape.ticks == shape.count and shape.edge(0) == 0 }

spec fn measures(ticks: Int, inner: Shape, outer: Shape) -> Bool {
  ticks % inner.ticks == 0 and ticks % outer.ticks == 0
}

// Whether a ring could have this many ticks, and still share a denominator with each adjacent ring.
internal spec fn Grid.has_room(self, ring: Int, ticks: Int) -> Bool {
  ticks <= Int.max_value()
    and (ring <= 0 or lcm(@rows[ring - 1].shape.ticks, ticks) <= Int.max_value())
    and (ring + 1 >= @rows.size or lcm(ticks, @rows[ring + 1].shape.ticks) <= Int.max_value())
}

// Whether all the values, and all the other rings, are as they were.
spec fn Grid.differs_only_in(self, before: Grid<T>, ring: Int) -> Bool {
  @rows.size == before.rows.size and every other, row in @rows {
    identical(row.values, before.rows[other].values)
      and (other == ring or row.shape == before.rows[other].shape)
  }
}

// Whether all the rings are turned as they were, and all the other rings hold what they did.
spec fn Grid.has_new_values_only_in(self, before: Grid<T>, ring: Int) -> Bool {
  @rows.size == before.rows.size and every other, row in @rows {
    row.shape == before.rows[other].shape
      and (other == ring or identical(row.values, before.rows[other].values))
  }
}

internal spec fn Grid.shape_of(self, ring: Int) -> Shape {
  require @has_ring(ring)

  @rows[ring].shape
}

internal spec fn values_of(grid: Grid<Int>, ring: Int) -> [Int] {
  if grid.has_ring(ring) { grid.rows[ring].values } else { [] }
}

// Whether each value is the target's, plus the source's total over that cell.
spec fn was_poured(source: Row<Int>, target: Row<Int>, values: [Int]) -> Bool {
  values.size == target.values.size and every index, value in target.values {
    values[index] == value + total_in(source.shape, source.values, target.shape.outline(index))
  }
}

// Whether one of those sums doesn't fit in an Int.
spec fn overfills(source: Row<Int>, target: Row<Int>) -> Bool {
  any index, value in target.values {
    not fits(value + total_in(source.shape, source.values, target.shape.outline(index)))
  }
}

internal spec fn Grid.selects(self, outline: Outline, cell: Cell) -> Bool {
  @has(cell) and outline.overlaps(@outline(cell))
}

spec fn Grid.are_neighbors(self, cell: Cell, other: Cell) -> Bool {
  if other.ring == cell.ring {
    other != cell and (other == @previous(cell) or other == @next(cell))
  } else {
    (other.ring == cell.ring - 1 or other.ring == cell.ring + 1) and @selects(@outline(cell), other)
  }
}

// Whether two cells are in one ring, or share at least that fraction of the narrower one's arc.
spec fn Grid.is_wide(self, cell: Cell, other: Cell, least: Width) -> Bool {
  opaque

  if other.ring == cell.ring { return true }
  if not (@has(cell) and @are_neighbors(cell, other)) { return false }
  shared = @shared_arc(cell, other).outline
  count = max(@cell_count(cell.ring), @cell_count(other.ring))
  shared.size * count * least.denominator >= least.numerator * shared.ticks
}

spec fn has_no_repeats(cells: [Cell]) -> Bool {
  every i in 0..cells.size {
    every j in 0..i { cells[i] != cells[j] }
  }
}
