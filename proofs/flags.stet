// Finds a real mix for any reading that passes `is_near_a_mix`. It's the reading itself if that's
// inside the triangle, and otherwise the closest point on a side that the reading is beyond.

part of twoenergy

proof fn near_reading_has_a_mix(calibration: Calibration, reading: Reading) {
  require calibration.is_near_a_mix(reading)

  claim calibration.explains(reading)

  References { tissue, bone, dye } = calibration.references
  noise = calibration.noise
  if is_near_segment(reading, noise, tissue, bone) {
    (all, steps) = (distance(tissue, bone), steps_along(reading, tissue, bone))
    closest_point_is_near(reading, noise, tissue, bone)
    mix_explains(calibration, reading, (all - steps, steps, 0))  // Each branch names its mix.
  } else if is_near_segment(reading, noise, bone, dye) {
    (all, steps) = (distance(bone, dye), steps_along(reading, bone, dye))
    closest_point_is_near(reading, noise, bone, dye)
    mix_explains(calibration, reading, (0, all - steps, steps))
  } else if is_near_segment(reading, noise, dye, tissue) {
    (all, steps) = (distance(dye, tissue), steps_along(reading, dye, tissue))
    closest_point_is_near(reading, noise, dye, tissue)
    mix_explains(calibration, reading, (steps, 0, all - steps))
  } else {
    beyond_a_side_is_near_one(reading, noise, tissue, bone, dye)
    beyond_a_side_is_near_one(reading, noise, bone, dye, tissue)
    beyond_a_side_is_near_one(reading, noise, dye, tissue, bone)
    areas_are_exact_parts(reading, tissue, bone, dye)
    mix_explains(calibration, reading, areas(reading, tissue, bone, dye))  // It's inside.
  }
}

proof fn mix_explains(calibration: Calibration, reading: Reading, parts: (Int, Int, Int)) {
  spec references = calibration.references

  require parts.0 <= 1 << 40, parts.1 <= 1 << 40, parts.2 <= 1 << 40
  require reads_as(
    reading, calibration.noise, references.tissue, references.bone, references.dye, parts,
  )

  claim calibration.explains(reading)
}

// The area between a reading and the side opposite each of a, b and c.
spec fn areas(reading: Reading, a: Reading, b: Reading, c: Reading) -> (Int, Int, Int) {
  (inward_area(b, c, a, reading), inward_area(c, a, b, reading), inward_area(a, b, c, reading))
}

proof fn areas_are_exact_parts(reading: Reading, a: Reading, b: Reading, c: Reading) {
  require area(a, b, c) != 0

  spec parts = areas(reading, a, b, c)
  spec total = area(a, b, c).abs()
  claim parts.0 + parts.1 + parts.2 == total
  claim parts.0 * a.low + parts.1 * b.low + parts.2 * c.low == total * reading.low
  claim parts.0 * a.high + parts.1 * b.high + parts.2 * c.high == total * reading.high
}

spec fn is_near_pair(value: Int, noise: Int, a: Int, b: Int) -> Bool {
  min(a, b) - noise <= value <= max(a, b) + noise
}

spec fn is_near_segment(reading: Reading, noise: Int, a: Reading, b: Reading) -> Bool {
  is_near_pair(reading.low, noise, a.low, b.low)
    and is_near_pair(reading.high, noise, a.high, b.high)
    and -noise * distance(a, b) <= area(a, b, reading) <= noise * distance(a, b)
}

// How far the closest point is from a, where b is at `distance(a, b)`.
spec fn steps_along(reading: Reading, a: Reading, b: Reading) -> Int {
  steps = toward(reading.low, a.low, b.low) + toward(reading.high, a.high, b.high)
  max(0, min(steps, distance(a, b)))
}

spec fn toward(value: Int, a: Int, b: Int) -> Int {
  if a <= b { value - a } else { a - value }
}

proof fn closest_point_is_near(reading: Reading, noise: i16, a: Reading, b: Reading) {
  require is_near_segment(reading, noise, a, b)

  spec steps = steps_along(reading, a, b)
  spec parts = (distance(a, b) - steps, steps, 0)
  claim is_blend(reading.low, noise, a.low, b.low, 0, parts)
  claim is_blend(reading.high, noise, a.high, b.high, 0, parts)

  (x, y) = (toward(reading.low, a.low, b.low), toward(reading.high, a.high, b.high))
  (across, up) = (toward(b.low, a.low, b.low), toward(b.high, a.high, b.high))
  steps_are_near(x, y, across, up, noise, steps)
  steps_are_near(y, x, up, across, noise, steps)
}

// The same for one scan, with the side mirrored to run from (0, 0) to (across, up).
proof fn steps_are_near(x: Int, y: Int, across: Int, up: Int, noise: Int, steps: Int) {
  spec length = across + up

  require across >= 0, up >= 0, -noise <= x <= across + noise, -noise <= y <= up + noise
  require -noise * length <= across * y - up * x <= noise * length
  require steps == max(0, min(x + y, length))

  claim -length * noise <= length * x - steps * across <= length * noise
}

// A reading that passes every test, and is beyond the side from a to b, is near some side.
proof fn beyond_a_side_is_near_one(
  reading: Reading,
  noise: i16,
  a: Reading,
  b: Reading,
  c: Reading,
) {
  spec parts = areas(reading, a, b, c)

  require noise >= 0, area(a, b, c) != 0
  require is_near_span(reading.low, a.low, b.low, c.low, noise)
  require is_near_span(reading.high, a.high, b.high, c.high, noise)
  require parts.0 >= -Int(noise) * distance(b, c)
  require parts.1 >= -Int(noise) * distance(c, a)
  require parts.2 >= -Int(noise) * distance(a, b)

  claim parts.2 >= 0
    or is_near_segment(reading, noise, a, b)
    or is_near_segment(reading, noise, b, c)
    or is_near_segment(reading, noise, c, a)

  if parts.2 < 0 {
    if parts.0 < 0 {
      beyond_a_corner(reading, noise, b, c, a)
    } else if parts.1 < 0 {
      beyond_a_corner(reading, noise, a, b, c)
    } else {
      beyond_one_side(reading.low, noise, a.low, b.low, c.low, parts)
      beyond_one_side(reading.high, noise, a.high, b.high, c.high, parts)
    }
  }
}

proof fn beyond_one_side(value: i16, noise: i16, a: i16, b: i16, c: i16, parts: (Int, Int, Int)) {
  require noise >= 0, parts.0 >= 0, parts.1 >= 0, parts.2 < 0, parts.0 + parts.1 + parts.2 > 0
  require is_blend(value, 0, a, b, c, parts), is_near_span(value, a, b, c, noise)

  claim is_near_pair(value, noise, a, b)
}

// The reading is beyond both of the sides that meet at a.
proof fn beyond_a_corner(reading: Reading, noise: i16, a: Reading, b: Reading, c: Reading) {
  spec parts = areas(reading, a, b, c)

  require noise >= 0, area(a, b, c) != 0
  require is_near_span(reading.low, a.low, b.low, c.low, noise)
  require is_near_span(reading.high, a.high, b.high, c.high, noise)
  require -Int(noise) * distance(c, a) <= parts.1 < 0
  require -Int(noise) * distance(a, b) <= parts.2 < 0

  claim is_near_segment(reading, noise, a, b) or is_near_segment(reading, noise, c, a)

  far_side_leads_away(reading.low, noise, a.low, b.low, c.low, parts)
  far_side_leads_away(reading.high, noise, a.high, b.high, c.high, parts)  // And on the other scan.
  crossing_side_is_far(reading, noise, a, b)
}

// If the side from a to b isn't near on one scan, it leads away from the reading on that scan.
proof fn far_side_leads_away(
  value: i16,
  noise: i16,
  a: i16,
  b: i16,
  c: i16,
  parts: (Int, Int, Int),
) {
  require noise >= 0, parts.1 < 0, parts.2 < 0, parts.0 + parts.1 + parts.2 > 0
  require is_blend(value, 0, a, b, c, parts), is_near_span(value, a, b, c, noise)

  claim is_near_pair(value, noise, a, b) or leads_away(value, noise, a, b)
}

spec fn leads_away(value: Int, noise: Int, a: Int, b: Int) -> Bool {
  value + noise < a < b or b < a < value - noise
}

spec fn leads_toward(value: Int, noise: Int, a: Int, b: Int) -> Bool {
  (value + noise < a and b < a) or (a < value - noise and a < b)
}

// A line that leads away on one scan and comes closer on the other misses the noise allowance.
proof fn crossing_side_is_far(reading: Reading, noise: i16, a: Reading, b: Reading) {
  require noise >= 0

  spec is_crossing = (leads_away(reading.low, noise, a.low, b.low)
      and leads_toward(reading.high, noise, a.high, b.high))
    or (leads_toward(reading.low, noise, a.low, b.low)
      and leads_away(reading.high, noise, a.high, b.high))
  claim if is_crossing { area(a, b, reading).abs() > Int(noise) * distance(a, b) }
}
