// Turning rings.

part of rings

// Returns the angle at which a ring's cell 0 starts, which is at least 0 and less than a turn.
pub fn Grid.rotation(self, ring: Int) -> Turn {
  require @has_ring(ring)

  claim never panics

  @rows[ring].shape.rotation()
}

// Turns a ring forward, or backward if the amount is negative, in constant time. It fails, and
// changes nothing, if the ring's edges have no common denominator with the amount that fits in an
// Int, or would then have none with an adjacent ring's.
pub fn Grid.rotate(edit self, ring: Int, amount: Turn) fails FractionOverflow {
  require @has_ring(ring)

  claim never panics
  claim never allocates
  claim common_divisor.calls.size <= 4
  claim if (old self).has_room(ring, lcm(old @rows[ring].shape.ticks, amount.denominator)) {
    succeeds
  }

  claim if succeeds {
    lcm(old @rows[ring].shape.ticks, amount.denominator) % @rows[ring].shape.ticks == 0
  }

  claim if succeeds {
    @rows[ring].shape.is_rotation_of(old @rows[ring].shape, amount)
  }

  claim if succeeds { @differs_only_in(old self, ring) } else { identical(self, old self) }

  turned = @rows[ring].shape.rotated(amount)
  proof divisors.lcm_shrinks(turned.ticks, lcm(@rows[ring].shape.ticks, amount.denominator))
  @replace_shape(ring, turned)
}

// Turns a ring so that its cell 0 starts at an angle, in constant time.
pub fn Grid.set_rotation(edit self, ring: Int, angle: Turn) fails FractionOverflow {
  require @has_ring(ring)

  claim never panics
  claim never allocates
  claim common_divisor.calls.size <= 4
  claim if (old self).has_room(ring, lcm(@rows[ring].shape.count, angle.denominator)) { succeeds }
  claim if succeeds {
    lcm(@rows[ring].shape.count, angle.denominator) % @rows[ring].shape.ticks == 0
  }

  claim if succeeds {
    @rows[ring].shape.is_rotation_of(Shape(@rows[ring].shape.count), angle)
  }

  claim if succeeds { @differs_only_in(old self, ring) } else { identical(self, old self) }

  turned = Shape(@rows[ring].shape.count).rotated(angle)
  proof divisors.lcm_shrinks(turned.ticks, lcm(@rows[ring].shape.count, angle.denominator))
  @replace_shape(ring, turned)
}

// Turns a ring by a whole number of its cells, in constant time. That needs no finer fractions, so
// it can't fail.
pub fn Grid.rotate_cells(edit self, ring: Int, cells: Int) {
  require @has_ring(ring)

  claim never panics
  claim never allocates
  claim common_divisor never called
  claim @rows[ring].shape == (old @rows[ring].shape).rotated_by_cells(cells)
  claim @differs_only_in(old self, ring)

  @rows[ring].shape = @rows[ring].shape.rotated_by_cells(cells)
}

fn Grid.replace_shape(edit self, ring: Int, turned: Shape) fails FractionOverflow {
  require @has_ring(ring), turned.count == @rows[ring].shape.count

  claim succeeds == (old self).has_room(ring, turned.ticks)
  claim if succeeds {
    @rows[ring].shape == turned and @differs_only_in(old self, ring)
  }

  claim if fails { identical(self, old self) }

  // Both borders are measured before either changes, since the second may fail.
  inner = if ring > 0 { common_multiple(@rows[ring - 1].shape.ticks, turned.ticks) } else { none }
  outer = if @has_ring(ring + 1) {
    common_multiple(turned.ticks, @rows[ring + 1].shape.ticks)
  } else {
    none
  }

  if inner is some(ticks) { @border_ticks[ring - 1] = ticks }
  if outer is some(ticks) { @border_ticks[ring] = ticks }
  @rows[ring].shape = turned
}

// Whether a ring could have this many ticks, and still share a denominator with each adjacent ring.
internal spec fn Grid.has_room(self, ring: Int, ticks: Int) -> Bool {
  ticks <= Int.max_value()
    and (ring <= 0 or lcm(@rows[ring - 1].shape.ticks, ticks) <= Int.max_value())
    and (ring + 1 >= @rows.size or lcm(ticks, @rows[ring + 1].shape.ticks) <= Int.max_value())
}

// Whether all the values, and all the other rings, are as they were.
spec fn Grid.differs_only_in(self, before: Grid<T>, ring: Int) -> Bool {
  @rows.size == before.rows.size and every other, row in @rows {
    identical(row.values, before.rows[other].values)
      and (other == ring or row.shape == before.rows[other].shape)
  }
}
