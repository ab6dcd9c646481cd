// Lemmas about angles that differ by whole turns.

part of fraction

spec fn is_turns_above(a: Fraction, b: Fraction, turns: Int) -> Bool {
  a.top * b.bottom == (b.top + turns * b.bottom) * a.bottom
}

spec fn turns_between(a: Fraction, b: Fraction) -> Int {
  a.top.floor_div(a.bottom) - b.top.floor_div(b.bottom)
}

internal proof fn whole_turns_apart(a: Fraction, b: Fraction, turns: Int) {
  require is_turns_above(a, b, turns)

  claim a.is_same_angle(b)

  spec whole = a.bottom * b.bottom
  spec gap = a.top.floor_mod(a.bottom) * b.bottom - b.top.floor_mod(b.bottom) * a.bottom
  prove gap == (turns - turns_between(a, b)) * whole
}

internal proof fn same_angles_chain(a: Fraction, b: Fraction, c: Fraction) {
  require a.is_same_angle(b), b.is_same_angle(c)

  claim a.is_same_angle(c)
}

internal proof fn same_angles_add_alike(a: Fraction, b: Fraction, c: Fraction, d: Fraction) {
  require a.is_same_angle(b), c.is_same_angle(d)

  claim a.plus(c).is_same_angle(b.plus(d))
  claim a.minus(c).is_same_angle(b.minus(d))

  whole_turns_apart(a.plus(c), b.plus(d), turns_between(a, b) + turns_between(c, d))
  whole_turns_apart(a.minus(c), b.minus(d), turns_between(a, b) - turns_between(c, d))
}

internal proof fn same_angles_are_in_one_part(a: Fraction, b: Fraction, index: Int, count: Int) {
  require a.is_same_angle(b)

  claim a.is_in_part(index, count) == b.is_in_part(index, count)
}

internal proof fn moving_a_sum(from: Fraction, to: Fraction, amount: Fraction, added: Fraction) {
  require to.is_same_angle(from.plus(amount))

  claim to.plus(added).is_same_angle(from.plus(added).plus(amount))

  same_angles_add_alike(to, from.plus(amount), added, added)
  whole_turns_apart(from.plus(amount).plus(added), from.plus(added).plus(amount), 0)
}

internal proof fn moving_both_keeps_the_gap(
  a: Fraction,
  moved_a: Fraction,
  b: Fraction,
  moved_b: Fraction,
  amount: Fraction,
) {
  require moved_a.is_same_angle(a.plus(amount)), moved_b.is_same_angle(b.plus(amount))

  claim moved_a.minus(moved_b).is_same_angle(a.minus(b))

  spec gap = a.plus(amount).minus(b.plus(amount))
  same_angles_add_alike(moved_a, a.plus(amount), moved_b, b.plus(amount))
  whole_turns_apart(gap, a.minus(b), 0)
}

internal proof fn same_angles_are_within_alike(a: Fraction, b: Fraction, c: Fraction, d: Fraction) {
  require a.is_same_angle(b), c.top * d.bottom == d.top * c.bottom

  claim a.is_within(c) == b.is_within(d)
}
