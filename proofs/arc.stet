// Lemmas about arcs. None of this is compiled.

part of arc

proof fn divides_multiple(divisor: Int, middle: Int, multiple: Int) {
  require divisor > 0, middle >= 0, multiple >= 0, middle % divisor == 0
  require multiple == 0 or (middle > 0 and multiple % middle == 0)

  claim multiple % divisor == 0
}

// An arc's ends are whole ticks, so an angle is in it just when the angle's tick is.
internal proof fn holds_by_tick(outline: Outline, angle: Turn) {
  claim outline.holds(angle) == outline.holds_tick(angle.tick(outline.ticks))
}

// It makes no difference to an arc how fine its ticks are.
internal proof fn same_arcs_hold_alike(a: Outline, b: Outline, angle: Turn) {
  require a.is_same_as(b)

  claim a.holds(angle) == b.holds(angle)
}

// These two show that `overlaps` means what it says.
internal proof fn shared_angle_means_overlap(a: Outline, b: Outline, angle: Turn) {
  require a.holds(angle), b.holds(angle)

  claim a.overlaps(b)
}

internal proof fn overlap_means_shared_start(a: Outline, b: Outline) {
  require a.overlaps(b)

  claim (a.holds(a.start()) and b.holds(a.start())) or (a.holds(b.start()) and b.holds(b.start()))

  holds_start(a, a)
}

spec fn Outline.start(self) -> Turn { Turn(@first, @ticks) }

// An angle that two overlapping arcs both hold.
internal spec fn shared_start(a: Outline, b: Outline) -> Turn {
  if a.holds(a.start()) and b.holds(a.start()) { a.start() } else { b.start() }
}

proof fn holds_start(a: Outline, b: Outline) {
  spec position = b.first * a.ticks
  spec end = (a.first + a.size) * b.ticks

  claim a.holds(b.start())
    == (a.first * b.ticks <= position < end or position + a.ticks * b.ticks < end)
}

proof fn refining_keeps_overlap(a: Outline, b: Outline, ticks: Int) {
  require 0 < ticks <= Int.max_value(), ticks % a.ticks == 0, ticks % b.ticks == 0
  require a.is_cell(), b.is_cell(), a.overlaps(b)

  spec fine_a = a.refined(ticks)
  spec fine_b = b.refined(ticks)

  claim fine_a.is_cell() and fine_b.is_cell()
  claim fine_a.holds_tick(fine_b.first) or fine_b.holds_tick(fine_a.first)

  overlap_means_shared_start(a, b)
  angle = shared_start(a, b)
  same_arcs_hold_alike(fine_a, a, angle)
  same_arcs_hold_alike(fine_b, b, angle)
  holds_by_tick(fine_a, angle)
  holds_by_tick(fine_b, angle)
}

internal proof fn common_divisor_scales(a: Int, b: Int, c: Int, scale: Int) {
  require a >= 0, b >= 0, c >= 0, scale > 0

  claim euclid(euclid(a * scale, b * scale), c * scale) == euclid(euclid(a, b), c) * scale

  divisors.euclid_divides(a, b)
  divisors.euclid_scales(euclid(a, b), c, scale)
}

// The lemmas from here on are about angles whose terms may be of any size.
internal proof fn holds_fraction_by_tick(outline: Outline, angle: Fraction, tick: Int) {
  require tick * angle.bottom
    <= angle.top.floor_mod(angle.bottom) * outline.ticks
    < (tick + 1) * angle.bottom

  claim outline.holds_fraction(angle) == outline.holds_tick(tick)
}

internal proof fn same_arcs_hold_fractions_alike(a: Outline, b: Outline, angle: Fraction) {
  require a.is_same_as(b)

  claim a.holds_fraction(angle) == b.holds_fraction(angle)
}

internal proof fn same_angles_are_held_alike(outline: Outline, a: Fraction, b: Fraction) {
  require a.is_same_angle(b)

  claim outline.holds_fraction(a) == outline.holds_fraction(b)
}

internal proof fn shared_fraction_means_overlap(a: Outline, b: Outline, angle: Fraction) {
  require a.holds_fraction(angle), b.holds_fraction(angle)

  claim a.overlaps(b)
}
