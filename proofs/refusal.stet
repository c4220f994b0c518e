// Shows that a triangle is too flat just when a corner is near the side that's opposite it.

part of twoenergy

// Only a corner that's near the line through a and b can pass for a mix of them. It does if their
// side is the longest, since it can't then be beyond either end.
proof fn passing_follows_area(c: Reading, noise: i16, a: Reading, b: Reading) {
  require noise >= 1

  spec length = distance(a, b)
  spec is_near_line = area(a, b, c).abs() <= 2 * noise * length
  spec is_longest = distance(b, c) <= length and distance(c, a) <= length
  claim if could_pass_for_a_mix(c, noise, a, b) { is_near_line }
  claim if is_near_line and is_longest { could_pass_for_a_mix(c, noise, a, b) }

  prove every parts: (Int, Int, Int) {
    if parts.2 == 0 and reads_as(c, 2 * noise, a, b, c, parts) { is_near_line }
  } by {
    area_follows_share(c, 2 * noise, a, b, c, parts)
  }

  if is_near_line and is_longest {
    steps = steps_along(c, a, b)
    parts = if length == 0 { (1, 0, 0) } else { (length - steps, steps, 0) }
    corner_is_beside_longest_side(c, 2 * noise, a, b)
    mix_is_passed_for(c, noise, a, b, parts)
  }
}

proof fn corner_is_beside_longest_side(c: Reading, reach: Int, a: Reading, b: Reading) {
  spec length = distance(a, b)

  require distance(b, c) <= length, distance(c, a) <= length
  require area(a, b, c).abs() <= reach * length

  spec steps = steps_along(c, a, b)
  claim is_blend(c.low, reach, a.low, b.low, c.low, (length - steps, steps, 0))
  claim is_blend(c.high, reach, a.high, b.high, c.high, (length - steps, steps, 0))

  prove steps == toward(c.low, a.low, b.low) + toward(c.high, a.high, b.high)
}

proof fn mix_is_passed_for(c: Reading, noise: i16, a: Reading, b: Reading, parts: (Int, Int, Int)) {
  require parts.0 <= 1 << 40, parts.1 <= 1 << 40, parts.2 == 0
  require reads_as(c, 2 * noise, a, b, c, parts)

  claim could_pass_for_a_mix(c, noise, a, b)
}
