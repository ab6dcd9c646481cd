import ./arc { Arc }
import ./tests/helpers { highest }

test "an angle on an edge belongs to the cell that starts there" {
  shape = Shape(3)
  expect shape.index_at(Turn(1, 3)) == 1
  expect shape.index_at(Turn(333_333_333_333_333_333, 1_000_000_000_000_000_000)) == 0
  expect shape.index_at(Turn(1)) == 0 and shape.index_at(Turn(-1, 1000)) == 2
}

test "a rotated ring has a cell that crosses angle 0" {
  shape = Shape(4).rotated(Turn.degrees(-10))
  expect shape.rotation() == Turn.degrees(350)
  expect shape.outline(0).reduced() == Arc(Turn.degrees(350), Turn(1, 4))
  expect shape.index_at(Turn(0)) == 0 and shape.index_at(Turn.degrees(349)) == 3
}

test "turning back restores a ring's ticks" (count: u8, numerator: i32, denominator: u32) {
  shape = Shape(Int(count) + 1)
  amount = Turn(numerator, Int(denominator) + 1)
  expect shape.rotated(amount).rotated(amount.times(-1)) == shape
}

test "turning by cells is turning by their share of a turn" (count: u8, cells: Int) {
  shape = Shape(Int(count) + 1).rotated(Turn(2, 7))
  expect shape.rotated_by_cells(cells) == shape.rotated(Turn(cells, shape.count))
}

test "the finest ring doesn't overflow" {
  ticks = highest  // This is a multiple of 7.
  shape = Shape(7).rotated(Turn(-1, ticks)).rotated(Turn(-1, ticks))
  expect shape.rotation() == Turn(ticks - 2, ticks)
  expect shape.index_at(Turn(-2, ticks)) == 0 and shape.index_at(Turn(-3, ticks)) == 6
  expect shape.rotated(Turn(1, 2)) fails FractionOverflow {}
}
