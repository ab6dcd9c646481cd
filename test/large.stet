// Runs the calls on millions of cells, and prints how long they take. If rotation or a lookup took
// time in proportion to a ring's size, or to the number of rings, this would pass its deadline. So
// it would if sharing an amount out took time in proportion to those, or to the amount.

import rings { Arc, Cell, Grid, Turn, Width, pour, pour_within, spread, total }

const calls = 1_000_000

fn timed<E>(what: Str, work: fn() -> Bool fails E) fails E {
  start = Clock.monotonic()
  if not work() { panic("wrong answer from {what}") }
  Console.print("{what}: {(Clock.monotonic() - start).ms()} ms")
}

// A million calls take under a second, so a slow machine has plenty of room. Calls that
// visited a million rings or cells each would take many minutes.
fn timed_calls<E>(what: Str, call: fn(Int) -> Bool fails E) fails E {
  deadline = Clock.monotonic() + 30s
  timed(what, () => calls.all_below(step => {
    if step % 64 == 0 and Clock.monotonic() > deadline { panic("too slow: {what}") }
    call(step)
  }))
}

fn rotate_the_middle_of(counts: [Int]) {
  ring = counts.size / 2
  count = counts[ring]
  var grid = Grid(counts, false)
  grid.value(Cell(ring, 0)) = true
  timed_calls(
    "a million rotations and lookups in one of {counts.size} rings, which has {count} cells",
    step => {
      grid.rotate(ring, Turn(1, 4096))
      grid.at(ring, Turn(step + 1, 4096))
    },
  )

  timed_calls("a million more, to an angle and then by cells", step => {
    grid.set_rotation(ring, Turn(step, count))
    grid.rotate_cells(ring, -step)
    grid.at(ring, Turn(0))
  })

  timed_calls("a million arcs and short lists", step => {
    cell = grid.cell_at(ring, Turn(step, calls))
    grid.rotation(ring) == Turn(0)
      and grid.cells_in(ring, grid.arc(cell)) == [cell]
      and grid.neighbors(cell).has(grid.next(cell))
  })

  timed_calls("a million short lists of wide neighbors", step => {
    cell = grid.cell_at(ring, Turn(step, calls))
    grid.wide_neighbors(cell, Width(1, 2)).any(other => other.ring > ring)
  })
}

// The first and the last ring have to be small, since they're poured a million times.
fn share_in_the_middle_of(counts: [Int]) {
  ring = counts.size / 2
  count = counts[ring]
  amount = Int.max_value()
  var grid = Grid(counts, 0)
  timed_calls("a million short covers, spreads and totals there", step => {
    span = Arc(Turn(2 * step + 1, 2 * count), Turn(1, count))
    spread(edit grid, ring, span, amount)
    found = total(grid, ring, Arc(Turn(step, count), Turn(2, count)))
    spread(edit grid, ring, span, -amount)
    found == amount and grid.cover(ring, span).size == 2
  })

  last = counts.size - 1
  whole = Arc(Turn(0), Turn(1))
  var other = Grid([3], 0)
  spread(edit grid, 0, whole, amount / calls)
  timed_calls("a million pours of small rings in that grid", step => {
    pour_within(edit grid, 0, last)
    pour(grid, 0, edit other, 0)
    total(other, 0, whole) == (step + 1) * (amount / calls)
  })
}

// A pour that compared every pair of cells would take days here.
fn share_whole_rings() {
  whole = Arc(Turn(1, 3), Turn(1))
  amount = Int.min_value()
  var sensor = Grid([10_000_019], 0), map = Grid([9_999_991], 0)
  sensor.rotate(0, Turn(1, 4096))
  timed("a cover of ten million cells", () => sensor.cover(0, whole).size == 10_000_019)
  timed("a spread and a total over them", () => {
    spread(edit sensor, 0, whole, amount)
    total(sensor, 0, whole) == amount
  })

  timed("a pour into as many, and their total", () => {
    pour(sensor, 0, edit map, 0)
    total(map, 0, whole) == amount
  })
}

// Each cell of the outer ring shares the whole of its arc with the center.
fn list_many_wide_neighbors() {
  var grid = Grid([1, 10_000_019], false)
  grid.rotate(1, Turn(1, 4096))
  timed(
    "the ten million wide neighbors of one cell",
    () => grid.wide_neighbors(Cell(0, 0), Width(1)).size == 10_000_019,
  )
}

fn main() {
  for sizes in [[7, 13, 11], [7, 10_000_019, 11], List.filled_by(1_000_000, ring => 2 + ring % 5)] {
    rotate_the_middle_of(sizes)
    share_in_the_middle_of(sizes)
  }

  share_whole_rings()
  list_many_wide_neighbors()

  counts = rings.square_counts(600)
  var grid = Grid(counts, 0)
  for ring in 0..grid.ring_count() { grid.rotate(ring, Turn(ring, 3600)) }

  timed(
    "a wedge of all {counts.sum()} cells",
    () => grid.wedge(Arc.between(Turn(1, 3), Turn(4, 3))).size == counts.sum(),
  )

  timed("the inward neighbors of them all", () => grid.cells().all(cell => {
    var total = Turn(0)
    for neighbor in grid.inward(cell) { total = total.plus(neighbor.shared.length()) }
    cell.ring == 0 or total == Turn(1, counts[cell.ring])
  }))
}
