// A circular grid whose rings hold different numbers of cells.
//
// Rings are numbered from 0 at the center. A ring's cells are equal arcs, numbered from 0 in the
// direction of increasing angle, which is called forward. Angles are exact fractions of a turn.

pub module

// This file has the grid's type and its sizes. Each part in grid/ has the calls on one subject,
// with the spec functions that describe them, and the file of the same name in tests/ tests it.
// What follows goes for the parts too.
//
// A user's `must not panic` checks this module's guards again, for their own type of value. It can
// use a `where`, a `require` or a short claim, but not a type's claims or a `proved require`. So no
// guard may rest on those, and each list of cells claims by itself that the grid has them.
// test/importer.sh and test/mixes.sh check that.
//
// When a user changes that type, their next proof only searches briefly, and then knows nothing of
// what a closure is given. So a call that has a `require` goes in a loop here, and not in a `map`.
// test/reprove.sh checks that.

part grid/making, grid/lookups, grid/neighbors, grid/wide_neighbors
part grid/wedges, grid/rotation, grid/sharing

import ./arc { Outline, shared_arc }
import ./divisors { common_divisor, lcm }
import ./lists { has_no_repeats }
import ./shape { Shape }
import ./turn { Ticks, common_multiple, fits }
import ./units { ticks_in, total_in, units_in }
import ./width

pub type Turn = turn.Turn
pub type Arc = arc.Arc
pub type Width = width.Width
pub type InvalidLength = arc.InvalidLength
pub type FractionOverflow = turn.FractionOverflow
pub type ValueOverflow = units.ValueOverflow
pub type EmptyArc = units.EmptyArc

// A cell keeps its index and its value when its ring is rotated.
pub data Cell { ring: Int, index: Int }

pub fn Cell.new(ring: Int, index: Int) -> Cell { Cell { ring, index } }

// Border n is the circle between rings n and n + 1, and its ticks measure the edges on both sides.
// They're found when a ring is made or turned, so that listing neighbors can't overflow.
pub type Grid<T: Owned> { rows: List<Row<T>>, border_ticks: List<Ticks> }
  where border_ticks.size == max(rows.size - 1, 0)
  claim every border, ticks in @border_ticks {
    measures(ticks, @rows[border].shape, @rows[border + 1].shape)
  }

// Whether every edge of both rings is on one of so many ticks.
spec fn measures(ticks: Int, inner: Shape, outer: Shape) -> Bool {
  ticks % inner.ticks == 0 and ticks % outer.ticks == 0
}

// A ring's shape, and a value for each of its cells.
type Row<T: Owned> { shape: Shape, values: List<T> } where values.size == shape.count

pub fn Grid.ring_count(self) -> Size { @rows.size }

pub fn Grid.cell_count(self, ring: Int) -> Int {
  require @has_ring(ring)

  @rows[ring].shape.count
}

pub fn Grid.has_ring(self, ring: Int) -> Bool { 0 <= ring < @rows.size }

pub fn Grid.has(self, cell: Cell) -> Bool {
  @has_ring(cell.ring) and 0 <= cell.index < @rows[cell.ring].shape.count
}

// Whether one ring is the next one in or out from the other.
internal spec fn are_adjacent(ring: Int, other: Int) -> Bool {
  other == ring - 1 or other == ring + 1
}
