// Runs the calls on millions of cells, and prints how long they take. If rotation or a lookup took
// time in proportion to a ring's size, or to the number of rings, this would pass its deadline.

import rings { Arc, Cell, Grid, Turn }

const calls = 1_000_000

fn timed<E>(what: Str, work: fn() -> Bool fails E) fails E {
  start = Clock.monotonic()
  if not work() { panic("wrong answer from {what}") }
  Console.print("{what}: {(Clock.monotonic() - start).ms()} ms")
}

// A million calls take under a second, so a slow machine has plenty of room. Calls that
// visited a million rings or cells each would take many minutes.
fn timed_calls<E>(what: Str, call: fn(Int) -> Bool fails E) fails E {
  deadline = Clock.monotonic() + 30s
  timed(what, () => calls.all_below(step => {
    if step % 64 == 0 and Clock.monotonic() > deadline { panic("too slow: {what}") }
    call(step)
  }))
}

fn rotate_the_middle_of(counts: [Int]) {
  ring = counts.size / 2
  count = counts[ring]
  var grid = Grid(counts, false)
  grid.value(Cell(ring, 0)) = true
  timed_calls(
    "a million rotations and lookups in one of {counts.size} rings, which has {count} cells",
    step => {
      grid.rotate(ring, Turn(1, 4096))
      grid.at(ring, Turn(step + 1, 4096))
    },
  )

  timed_calls("a million more, to an angle and then by cells", step => {
    grid.set_rotation(ring, Turn(step, count))
    grid.rotate_cells(ring, -step)
    grid.at(ring, Turn(0))
  })

  timed_calls("a million arcs and short lists", step => {
    cell = grid.cell_at(ring, Turn(step, calls))
    grid.rotation(ring) == Turn(0)
      and grid.cells_in(ring, grid.arc(cell)) == [cell]
      and grid.neighbors(cell).has(grid.next(cell))
  })
}

fn main() {
  rotate_the_middle_of([7, 13, 11])
  rotate_the_middle_of([7, 10_000_019, 11])
  rotate_the_middle_of(List.filled_by(1_000_000, ring => 2 + ring % 5))

  counts = rings.square_counts(600)
  var grid = Grid(counts, 0)
  for ring in 0..grid.ring_count() { grid.rotate(ring, Turn(ring, 3600)) }

  timed(
    "a wedge of all {counts.sum()} cells",
    () => grid.wedge(Arc.between(Turn(1, 3), Turn(4, 3))).size == counts.sum(),
  )

  timed("the inward neighbors of them all", () => grid.cells().all(cell => {
    var total = Turn(0)
    for neighbor in grid.inward(cell) { total = total.plus(neighbor.shared.length()) }
    cell.ring == 0 or total == Turn(1, counts[cell.ring])
  }))
}
