// Making a grid, and choosing its counts.

part of rings

pub data InvalidCount { ring: Int, count: Int }

pub InvalidCount is Shown {
  fn text(self) -> Text { "ring {@ring} can't have {@count} cells" }
}

// Returns counts that keep cells roughly square: about as wide, halfway across their ring, as the
// ring is thick. The radius of the hole in the middle and each ring's thickness are in any one
// unit.
pub fn square_counts(ring_count: Size, hole_radius: Size = 0, thickness: Size = 1) -> List<Int> {
  require thickness > 0

  claim never panics
  claim result.size == ring_count
  claim every ring, count in result {
    is_roughly_square(count, 2 * hole_radius + (2 * ring + 1) * thickness, thickness)
  }

  List.filled_by(ring_count, ring => {
    diameter = 2 * i128(hole_radius) + i128(2 * ring + 1) * thickness

    // This rounds pi * diameter / thickness to the nearest whole number, with 355/113 for pi.
    Int((2 * 355 * diameter + 113 * i128(thickness)) / (2 * 113 * i128(thickness)))
  })
}

// Whether a cell's width is 0.87 to 1.17 times its thickness, as pi is between 3.1415 and 3.1416.
spec fn is_roughly_square(count: Int, diameter: Int, thickness: Int) -> Bool {
  8_700 * count * thickness <= 31_415 * diameter and 31_416 * diameter <= 11_700 * count * thickness
}

// Makes a grid with a ring for each count, innermost first, and the same value in every cell.
pub fn Grid.new<T: Owned + Copy>(counts: [Int], value: T) -> Grid<T>
    fails InvalidCount | FractionOverflow {
  claim never panics
  claim (fails InvalidCount) == counts.any(count => not is_allowed_count(count))
  claim if fails InvalidCount(bad) {
    counts.get(bad.ring) == bad.count and not is_allowed_count(bad.count)
  }

  claim if fails FractionOverflow(_) { are_too_fine(counts) }

  // This is spelled out here and in `filled_by`. A user's `must not panic` learns from it which
  // cells are there, and test/mixes.sh fails if it's moved into a spec function.
  claim if succeeds {
    result.ring_count() == counts.size
      and every ring, count in counts { result.cell_count(ring) == count }
  }

  Grid.filled_by(counts, _ => copy value)
}

// Makes a grid whose values come from a function, which is called in the order of `cells`.
pub fn Grid.filled_by(counts: [Int], value_of: fn(Cell) -> T) -> Grid<T>
    fails InvalidCount | FractionOverflow {
  claim (fails InvalidCount) == counts.any(count => not is_allowed_count(count))
  claim if fails FractionOverflow(_) { are_too_fine(counts) }

  claim if succeeds {
    result.ring_count() == counts.size
      and every ring, count in counts { result.cell_count(ring) == count }
  }

  claim if succeeds {
    every row in result.rows { is_unturned(row.shape) }
  }

  claim if succeeds {
    every ring, row in result.rows {
      every index, value in row.values { identical(value, value_of(Cell(ring, index))) }
    }
  }

  shapes = shapes_of(counts)
  border_ticks = border_ticks_of(shapes)
  var rows = List<Row<T>>()
  for ring, shape in shapes {
    rows.push(Row {
      shape,
      values: List.filled_by(shape.count, index => value_of(Cell(ring, index))),
    })
  }

  Grid { rows, border_ticks }
}

// Whether a ring can have so many cells. `shapes_of` has a test of its own, which this checks.
internal spec fn is_allowed_count(count: Int) -> Bool { 1 <= count <= Size.max_items() }

// Whether the counts of some two adjacent rings have no common multiple that fits in an Int.
spec fn are_too_fine(counts: [Int]) -> Bool {
  any outer in 1..counts.size { lcm(counts[outer - 1], counts[outer]) > Int.max_value() }
}

spec fn is_unturned(shape: Shape) -> Bool { shape.ticks == shape.count and shape.edge(0) == 0 }

fn shapes_of(counts: [Int]) -> List<Shape> fails InvalidCount {
  claim fails == counts.any(count => not is_allowed_count(count))
  claim if succeeds {
    result.size == counts.size and every ring, shape in result { shape.count == counts[ring] }
  }

  claim if succeeds {
    every shape in result { is_unturned(shape) }
  }

  if counts.find_where(count => not (1 <= count <= Size.max_items())) is some(ring) {
    fail InvalidCount { ring, count: counts[ring] }
  }

  counts.map(count => Shape(count))
}

fn border_ticks_of(shapes: [Shape]) -> List<Ticks> fails FractionOverflow {
  claim if fails {
    any outer in 1..shapes.size {
      lcm(shapes[outer - 1].ticks, shapes[outer].ticks) > Int.max_value()
    }
  }

  claim if succeeds { result.size == max(shapes.size - 1, 0) }
  claim if succeeds {
    every border, ticks in result { measures(ticks, shapes[border], shapes[border + 1]) }
  }

  var found = List<Ticks>()
  for border in 0..max(shapes.size - 1, 0) {
    found.push(common_multiple(shapes[border].ticks, shapes[border + 1].ticks))
  }

  found
}
