// Lemmas about arcs. None of this is compiled.

part of arc

proof fn divides_multiple(divisor: Int, middle: Int, multiple: Int) {
  require divisor > 0, middle >= 0, multiple >= 0, middle % divisor == 0
  require multiple == 0 or (middle > 0 and multiple % middle == 0)

  claim multiple % divisor == 0

  if multiple > 0 {
    prove multiple == (multiple / middle) * (middle / divisor) * divisor
  }
}

proof fn same_ratio(a: Int, b: Int, divisor: Int) {
  require divisor > 0, a % divisor == 0, b % divisor == 0

  claim (a / divisor) * b == a * (b / divisor)
}

// An arc's ends are whole ticks, so an angle is in it just when the angle's tick is.
internal proof fn holds_by_tick(arc: Arc, angle: Turn) {
  claim arc.holds(angle) == arc.covers(angle.tick(arc.ticks))
}
