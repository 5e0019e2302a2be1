// The arithmetic behind pattern.stet's claims.
part of pattern

// Compares the ratios p / q and r / s.
proof fn ratios_keep_their_order(p: Ticks, q: Ticks, r: Ticks, s: Ticks) {
  claim if p * s <= r * q { p * ratio_scale / q <= r * ratio_scale / s }
  claim if p * s < r * q { p * ratio_scale / q < r * ratio_scale / s }

  spec rounded = p * ratio_scale / q
  prove rounded * q * s <= p * s * ratio_scale
  if p * s <= r * q { prove rounded * s * q <= r * ratio_scale * q }

  // Cross products that differ do so by at least 1, which once scaled is worth a whole step.
  prove q * s <= ratio_scale
  if p * s < r * q {
    prove (rounded + 1) * s * q <= r * ratio_scale * q  // The larger ratio reaches the next step.
  }
}

proof fn restating_keeps_ratio(a: Note, b: Note, c: Note, d: Note, shift: Int, up: Int, down: Int) {
  require is_restated(a, c, shift, up, down), is_restated(b, d, shift, up, down)

  claim d.ticks * ratio_scale / c.ticks == b.ticks * ratio_scale / a.ticks

  // Both sides, times `down`, come to b.ticks * a.ticks * up.
  prove b.ticks * c.ticks == d.ticks * a.ticks

  ratios_keep_their_order(b.ticks, a.ticks, d.ticks, c.ticks)
  ratios_keep_their_order(d.ticks, c.ticks, b.ticks, a.ticks)
}
