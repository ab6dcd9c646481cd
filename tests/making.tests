// Making a grid, and choosing its counts.

import math { tau }
import rings { Cell, FractionOverflow, Grid, InvalidCount, square_counts }
import ./helpers { highest, refusal_of }

test "a grid's values are made in the order of its cells" {
  var made = List<Cell>()
  grid = Grid.filled_by([2, 1, 3], cell => {
    made.push(cell)
    0
  })

  expect made == grid.cells()
  expect made == made.sorted_by(cell => (cell.ring, cell.index))
}

test "a count that no ring can have is refused" {
  count = each(0, -1, Size.max_items() + 1, Size.largest(), highest)
  expect Grid([3, count], 0) fails InvalidCount { ring: 1, .. }
}

test "a grid may have no rings" { expect Grid(List<Int>(), 0).cells().is_empty() }

test "counts with no common denominator are refused before any value is made" {
  expect Grid([1 << 40, (1 << 40) + 1], 0) fails FractionOverflow {}
}

expect square_counts(5) == [3, 9, 16, 22, 28]
expect square_counts(3, hole_radius: 15, thickness: 30) == [6, 13, 19]
expect square_counts(0).is_empty()
expect square_counts(2, hole_radius: 1 << 56, thickness: 1 << 56) == [9, 16]

test "square counts grow outward, and follow the circumference" (hole_radius: u16, size: u8) {
  thickness = Int(size) + 1
  counts = square_counts(20, hole_radius, thickness)
  for ring, count in counts {
    circumference = tau * (F64(hole_radius) / F64(thickness) + F64(ring) + 0.5)

    // Half a cell is rounding, and the rest is how far 355/113 is from pi.
    expect (F64(count) - circumference).abs() <= 0.5 + circumference * 1e-7
    expect ring == 0 or counts[ring - 1] < count
  }
}

test "the first bad count is named, even if the counts before it are too fine" {
  expect refusal_of(() => Grid([3, 0, -2], 0)) == "ring 1 can't have 0 cells"
  expect refusal_of(() => Grid([1 << 40, (1 << 40) + 1, 0], 0)) == "ring 2 can't have 0 cells"
}
