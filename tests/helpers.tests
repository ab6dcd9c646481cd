// What several files of tests need. A model keeps its own helpers.

import rings { Arc, Turn }

pub const highest = Int.max_value()
pub const lowest = Int.min_value()

// In a ring with one of these counts, each cell is a whole number of degrees.
pub const whole_degree_counts: List<Int> = [1, 2, 3, 4, 5, 6, 8, 9, 10, 12, 15, 24]

// Returns the arc between two angles in degrees.
pub fn between(from: Int, to: Int) -> Arc { Arc.between(Turn.degrees(from), Turn.degrees(to)) }

// Returns the text that a call is refused with, or none if it's accepted.
pub fn refusal_of<R, E: Shown>(call: fn() -> R fails E) -> Text? {
  _ = call() catch e { return "{e}" }
  none
}
