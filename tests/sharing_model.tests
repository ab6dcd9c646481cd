// Compares cover, and the calls that share amounts out, with a model that places every degree and
// every unit by itself, and then asks which arc has it.

import rings { Arc, Cell, Grid, Overlap, Turn }

const counts: List<Int> = [1, 2, 3, 4, 5, 6, 8, 9, 10, 12, 15, 24]

fn arc_of(start: Int, degrees: Int) -> Arc { Arc(Turn.degrees(start), Turn.degrees(degrees)) }

// The counts, the rotation and the arc are whole degrees here, so no degree is split.
fn check_cover(count: Int, rotation: Int, start: Int, degrees: Int) {
  var grid = Grid([1, count], false), reached = Map<Cell, Int>()
  grid.rotate(1, Turn.degrees(rotation))
  for step in 0..degrees {
    reached.increment(grid.cell_at(1, Turn.degrees(start + step)))
  }

  expect grid.cover(1, arc_of(start, degrees))
    == reached.map((cell, size) => Overlap { cell, length: Turn.degrees(size) })
}

test "a cover counts each degree once" (pick: u8, rotation: i16, start: i16, degrees: u16) {
  check_cover(counts[Int(pick) % counts.size], rotation, start, degrees % 361)
}

test "every small cover agrees, with ends on edges and off them" {
  check_cover(each(1..=4), each(0, 330), 30 * each(0..12), 30 * each(0..=12))
}
