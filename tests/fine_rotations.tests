// Turns rings by fractions up to the finest that they allow. No model can paint those, so these
// tests check the spec's rules directly.

import random
import rings { Cell, FractionOverflow, Grid, Neighbor, Turn }
import ./helpers { highest }

fn least_common_multiple(a: i128, b: Int) -> i128 { a * (b / Int(a % b).gcd(b)) }

// A rotation has to be refused if the two rings' edges would have no common denominator, and only
// then.
fn check_fine_rotations(sizes: [Int], amounts: [Turn]) {
  var grid = Grid(sizes, 0), denominator = least_common_multiple(sizes[0], sizes[1])
  for ring, amount in amounts {
    needed = least_common_multiple(denominator, amount.denominator)
    if needed > highest {
      expect grid.rotate(ring, amount) fails FractionOverflow {}
    } else {
      grid.rotate(ring, amount)
      denominator = needed
    }
  }

  check_shared_arcs(grid)
}

fn check_shared_arcs<T: Owned>(grid: Grid<T>) {
  for cell in grid.cells() {
    for ring in [cell.ring - 1, cell.ring + 1].filter(ring => grid.has_ring(ring)) {
      var total = Turn(0)
      for found in if ring < cell.ring { grid.inward(cell) } else { grid.outward(cell) } {
        back = if ring < cell.ring { grid.outward(found.cell) } else { grid.inward(found.cell) }
        expect back.has(Neighbor { cell, shared: found.shared })
        total = total.plus(found.shared.length())
      }

      expect total == grid.arc(cell).length() and total == Turn(1, grid.cell_count(cell.ring))
    }
  }
}

test "shared arcs are mutual and add up, at any fraction" (sizes: [u8; 2], turns: [(Int, u16); 2]) {
  check_fine_rotations(
    sizes.map(size => Int(size) + 1),
    turns.map(((numerator, denominator)) => Turn(numerator, 1000 * Int(denominator) + 1)),
  )
}

test "the rules hold on either side of the finest rotation that two rings allow" {
  check_fine_rotations([28, 251], [Turn(1, 25_209_001), Turn(1, each(52_059_001, 52_061_001))])
}

// The largest product of two adjacent counts is 7 * 11, so with the first number of steps README.md
// only just promises that nothing is refused. It has no factor in common with any count.
test "many rings turn many times by the finest step that they allow" (seed: u64) {
  sizes: List<Int> = [4, 9, 7, 11, 5, 1]
  steps = each(119_784_052_426_685_399, 4096)
  var rng = random.new(seed), grid = Grid.filled_by(sizes, cell => cell)

  // Each ring's rotation, counted in a cell's share of a step.
  var turned = sizes.map(_ => 0)
  for _ in 0..100 {
    ring = rng.below(sizes.size)
    count = sizes[ring]
    amount = rng.below(2 * steps) - steps
    match rng.below(3) {
      0 => {
        grid.rotate(ring, Turn(amount, steps))
        turned[ring] += amount * count
      }
      1 => {
        grid.set_rotation(ring, Turn(amount, steps))
        turned[ring] = amount * count
      }
      else => {
        grid.rotate_cells(ring, amount)
        turned[ring] += amount % count * steps
      }
    }

    turned[ring] = turned[ring].floor_mod(steps * count)
    for number, size in sizes {
      start = Turn(turned[number], steps * size)
      expect grid.rotation(number) == start and grid.at(number, start) == Cell(number, 0)
      expect grid.at(number, Turn(turned[number] - 1, steps * size)) == Cell(number, size - 1)
    }
  }

  check_shared_arcs(grid)
}

test "the next step that's finer is refused, and only by the two rings that it's too fine for" {
  var grid = Grid([4, 9, 7, 11, 5, 1], 0)
  ring = each(0..6)
  step = Turn(1, 119_784_052_426_685_401)
  if ring is 2 | 3 {
    expect grid.rotate(ring, step) fails FractionOverflow {}
    expect grid.set_rotation(ring, step) fails FractionOverflow {}
  } else {
    grid.rotate(ring, step)
    expect grid.rotation(ring) == step
  }

  check_shared_arcs(grid)
}
