#!/bin/sh
# A program that must not panic has to be proved whichever calls it mixes. Calls that pass alone can
# fail together, so this tries them all at once, and then some drawn sets of them.
. test/support/project.sh
enter_new_project

# A new call of the package belongs in one of these two lists, and also in importer.sh and reprove.sh.
cat > any_grid.txt <<'STET'
grid.at(1, angle) = value
grid.value(cell) = value
_ = grid.at(1, angle)
_ = grid.value(grid.cell_at(1, angle))
_ = grid.value(grid.next(grid.previous(cell)))
_ = (grid.ring_count(), grid.cell_count(1), grid.rotation(1), grid.arc(cell))
for other in grid.cells() { _ = grid.value(other) }
for other in grid.wedge(span) { _ = grid.value(other) }
for other in grid.cells_in(1, span) { _ = grid.value(other) }
for other in grid.neighbors(cell) { _ = grid.value(other) }
for other in grid.wide_neighbors(cell, Width(1, 2)) { _ = grid.value(other) }
for found in grid.inward(cell) { _ = grid.value(found.cell) }
for found in grid.outward(cell) { _ = grid.value(found.cell) }
for found in grid.cover(1, span) { _ = grid.value(found.cell) }
grid.rotate(1, angle)
grid.rotate_cells(1, 3)
grid.set_rotation(1, angle)
_ = Grid.filled_by(rings.square_counts(3), _ => value)
_ = Arc.between(span.start(), span.end().plus(span.length())).has(angle)
_ = angle.times(3).minus(Turn.degrees(1)).is_less_than(Turn.nearest(angle.radians(), 9) else angle)
if not grid.has(cell) { return }
STET

cat any_grid.txt - > int_grid.txt <<'STET'
rings.spread(edit grid, 1, span, 80)
_ = rings.total(grid, 1, span)
rings.pour(copy grid, 1, edit grid, 0)
rings.pour_within(edit grid, 1, 0)
STET

# Proves a program that declares its grid's value in this way, and makes the calls on standard input.
prove_calls() {
  calls=$(sed 's/^/  /')
  with_program "With $1:
$calls" stet prove --thorough <<STET
must not panic

import local/rings { Arc, Cell, Grid, Turn, Width }

fn main() {
  $1
  var grid = Grid([4, 8], value)
  cell = Cell(1, 0)
  angle = Turn(1, 7)
  span = Arc(angle, Turn(1, 3))
$calls
}
STET
}

# Prints about half the lines of standard input, in an order that the seed decides.
draw() {
  state=$1
  while read -r line; do
    state=$(((state * 1103515245 + 12345) % 2147483648))
    if [ $((state / 65536 % 2)) = 0 ]; then echo "$state $line"; fi
  done | sort -n | cut -d ' ' -f 2-
}

seed=0
for value in 'value = 0' 'value = 0.5' 'value: Text = "wall"' 'value = (0.5, [true])'; do
  if [ "$value" = 'value = 0' ]; then list=int_grid.txt; else list=any_grid.txt; fi
  prove_calls "$value" < "$list"
  for _ in 1 2 3 4 5 6; do
    seed=$((seed + 1))
    draw "$seed" < "$list" | prove_calls "$value"
  done
done
