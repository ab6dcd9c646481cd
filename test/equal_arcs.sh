#!/bin/sh
# Runs a user's generated tests of arcs, in a new project.
. test/support/project.sh
enter_new_project

# Expects the program's test to be told that its arc can't be generated.
is_declined() {
  if stet test --thorough > tested.txt 2>&1; then exit 1; fi
  cat tested.txt
  grep -q "not-tested: .*Arc.*only that type's own functions can make" tested.txt
}

with_program "An arc only comes from the package." is_declined <<'STET'
import local/rings { Arc }

fn main() {}

test "an arc equals one with its start and length" (a: Arc) {
  expect a == Arc(a.start(), a.length())
}
STET

with_program "So does a neighbor's." is_declined <<'STET'
import local/rings { Arc, Neighbor }

fn main() {}

test "a shared arc equals one with its start and length" (found: Neighbor) {
  expect found.shared == Arc(found.shared.start(), found.shared.length())
}
STET

with_program "Arcs from whole numbers are equal, as keys too." stet test --thorough <<'STET'
import local/rings { Arc, Turn }

fn main() {}

test "an arc equals one with its start and length" (start: Int, size: u32, rest: u32) {
  steps = Int(size) + rest + 1
  a = Arc(Turn(start, steps), Turn(size, steps))
  expect a == Arc(a.start(), a.length())
  expect Set.of([a]).has(Arc(a.start(), a.length()))
}
STET
