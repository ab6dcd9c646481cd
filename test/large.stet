// Runs the calls on millions of cells, and prints how long they take. If rotation or a lookup took
// time in proportion to a ring's size, or to the number of rings, this would never finish.

import rings { Arc, Cell, Grid, Turn }

const calls = 1_000_000

fn timed<E>(what: Str, work: fn() -> Bool fails E) fails E {
  start = Clock.monotonic()
  if not work() { panic("wrong answer from {what}") }
  Console.print("{what}: {(Clock.monotonic() - start).ms()} ms")
}

fn rotate_the_middle_of(counts: [Int]) {
  ring = counts.size / 2
  count = counts[ring]
  var grid = Grid(counts, false)
  grid.value(Cell(ring, 0)) = true
  timed(
    "a million rotations and lookups in one of {counts.size} rings, which has {count} cells",
    () => calls.all_below(step => {
      grid.rotate(ring, Turn(1, 4096))
      grid.at(ring, Turn(step + 1, 4096))
    }),
  )

  timed("a million more, to an angle and then by cells", () => calls.all_below(step => {
    grid.set_rotation(ring, Turn(step, count))
    grid.rotate_cells(ring, -step)
    grid.at(ring, Turn(0))
  }))
}

fn main() {
  rotate_the_middle_of([7, 13, 11])
  rotate_the_middle_of([7, 10_000_019, 11])
  rotate_the_middle_of(List.filled_by(1_000_000, ring => 2 + ring % 5))

  counts = rings.square_counts(600)
  var grid = Grid(counts, 0)
  for ring in 0..grid.ring_count() { grid.rotate(ring, Turn(ring, 3600)) }

  timed(
    "a wedge of all {counts.sum()} cells",
    () => grid.wedge(Arc.between(Turn(1, 3), Turn(4, 3))).size == counts.sum(),
  )

  timed("the inward neighbors of them all", () => grid.cells().all(cell => {
    var total = Turn(0)
    for neighbor in grid.inward(cell) { total = total.plus(neighbor.shared.length()) }
    cell.ring == 0 or total == Turn(1, counts[cell.ring])
  }))
}
