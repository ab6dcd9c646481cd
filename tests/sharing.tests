// Examples of cover, and of the calls that share amounts out.

import rings { Arc, Cell, FractionOverflow, Grid, Overlap, Turn }

fn between(from: Int, to: Int) -> Arc { Arc.between(Turn.degrees(from), Turn.degrees(to)) }

fn overlap(index: Int, parts: Int) -> Overlap {
  Overlap { cell: Cell(0, index), length: Turn(1, parts) }
}

test "a cover has each cell's exact overlap, and follows the ring's rotation" {
  var grid = Grid([8], "any value")
  expect grid.cover(0, between(350, 50)) == [overlap(7, 36), overlap(0, 8), overlap(1, 72)]
  grid.rotate(0, Turn.degrees(20))
  expect grid.cover(0, between(350, 50)) == [overlap(7, 12), overlap(0, 12)]
}

test "a cell that's overlapped at both ends is covered once, with both lengths" {
  expect Grid([4], 0).cover(0, between(60, 30))
    == [overlap(0, 6), overlap(1, 4), overlap(2, 4), overlap(3, 4)]

  expect Grid([1], 0).cover(0, between(330, 30)) == [overlap(0, 6)]
}

test "an empty arc covers nothing" { expect Grid([4], 0).cover(0, between(45, 45)).is_empty() }

test "a cover needs a common denominator, though a wedge doesn't" {
  sliver = Arc(Turn(0), Turn(1, 1 << 62))
  expect Grid([4], 0).cover(0, sliver) == [overlap(0, 1 << 62)]
  expect Grid([3], 0).cover(0, sliver) fails FractionOverflow {}
  expect Grid([3], 0).wedge(sliver) == [Cell(0, 0)]
}
