// Shows where a real mix's reading can be, compared with the references' triangle.

part of twoenergy

proof fn blend_is_near_span(
  value: i16,
  noise: i16,
  a: i16,
  b: i16,
  c: i16,
  parts: (Int, Int, Int),
) {
  require parts.0 >= 0, parts.1 >= 0, parts.2 >= 0, parts.0 + parts.1 + parts.2 >= 1
  require is_blend(value, noise, a, b, c, parts)

  claim is_near_span(value, a, b, c, noise)
}

proof fn blend_is_near_side(
  reading: Reading,
  noise: i16,
  a: Reading,
  b: Reading,
  c: Reading,
  parts: (Int, Int, Int),
) {
  require reads_as(reading, noise, a, b, c, parts)

  claim inward_area(a, b, c, reading) >= -Int(noise) * distance(a, b)

  area_follows_share(reading, noise, a, b, c, parts)
  total = parts.0 + parts.1 + parts.2
  prove total * inward_area(a, b, c, reading) >= -total * noise * distance(a, b)
}

// Apart from noise, the area between a reading and the side from a to b is c's share of the whole.
proof fn area_follows_share(
  reading: Reading,
  noise: Int,
  a: Reading,
  b: Reading,
  c: Reading,
  parts: (Int, Int, Int),
) {
  require reads_as(reading, noise, a, b, c, parts)

  spec total = parts.0 + parts.1 + parts.2
  spec slack = total * noise * distance(a, b)
  claim -slack <= total * area(a, b, reading) - parts.2 * area(a, b, c) <= slack

  low_error = total * reading.low - (parts.0 * a.low + parts.1 * b.low + parts.2 * c.low)
  high_error = total * reading.high - (parts.0 * a.high + parts.1 * b.high + parts.2 * c.high)
  (across, up) = (Int(b.low) - a.low, Int(b.high) - a.high)

  // Why the claim holds: the area is off from c's share only by the two scans' errors.
  prove total * area(a, b, reading)
    == parts.2 * area(a, b, c) + across * high_error - up * low_error

  scaled_error(across, high_error, total * noise)  // The high-energy scan's part of the slack.
  scaled_error(up, low_error, total * noise)       // The low-energy scan's part.
}

proof fn scaled_error(factor: Int, error: Int, most: Int) {
  require -most <= error <= most

  claim -max(factor, -factor) * most <= factor * error <= max(factor, -factor) * most
}

proof fn far_corner_is_distinct(
  reading: Reading,
  noise: i16,
  a: Reading,
  b: Reading,
  c: Reading,
  a_parts: Int,
  b_parts: Int,
) {
  require 2 * Int(noise) * distance(a, b) < area(a, b, c).abs()

  claim not is_ambiguous(reading, noise, a, b, c, a_parts, b_parts)

  if is_ambiguous(reading, noise, a, b, c, a_parts, b_parts) {
    area_follows_share(reading, noise, a, b, c, (0, 0, 1))
    area_follows_share(reading, noise, a, b, c, (a_parts, b_parts, 0))
    prove area(a, b, reading).abs() <= noise * distance(a, b)
  }
}
