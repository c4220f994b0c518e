// Bounds the floats that turn an area into a share.

part of twoenergy

// Noise moves a share by less than a half, so each is between -50% and 200%.
proof fn areas_are_bounded(calibration: Calibration, reading: Reading) {
  require calibration.is_near_a_mix(reading)

  spec references = calibration.references
  spec parts = areas(reading, references.tissue, references.bone, references.dye)
  spec total = area(references.tissue, references.bone, references.dye).abs()
  claim 1 <= total <= 1 << 29
  claim -total <= 2 * parts.1 <= 4 * total and -total <= 2 * parts.2 <= 4 * total

  areas_are_exact_parts(reading, references.tissue, references.bone, references.dye)
}

proof fn product_is_close(part: i32, total: i32, unit: i16) {
  require total >= 1, -Int(total) <= part <= 2 * Int(total), -16_000 <= unit <= 16_000

  spec product = F32(part) * (F32(unit) / F32(total))
  claim product.abs() <= 32_001.0
  claim (F64(product) - F64(part) * F64(unit) / F64(total)).abs() <= 0.1

  prove -1.01 * F64(total) <= F64(part) <= 2.01 * F64(total)
  prove (F64(part) / F64(total)).abs() <= 2.1
}

proof fn rounding_is_close(value: F32) {
  require value.abs() <= 32_001.0

  claim value.round_half_even().to_int() is some(n)
    and -32_003 <= n <= 32_003
    and (F64(n) - F64(value)).abs() <= 1.6
}

proof fn floats_are_close(part: i32, total: i32, unit: i16, share: i16) {
  require total >= 1, -Int(total) <= part <= 2 * Int(total), -16_000 <= unit <= 16_000
  require (F64(share) - F64(part) * F64(unit) / F64(total)).abs() <= 1.8

  claim is_close(share, part * unit, total)
}

proof fn equal_fractions_are_close(value: Int, unit: Int, a: Int, b: Int, c: Int, d: Int) {
  require b >= 1, d >= 1, a * d == c * b, is_close(value, unit * a, b)

  claim is_close(value, unit * c, d)
}

// A value that's close to c's share by area is near its true share.
proof fn share_follows_noise(
  value: Int,
  unit: Int,
  reading: Reading,
  error: Int,
  limit: Int,
  a: Reading,
  b: Reading,
  c: Reading,
  parts: (Int, Int, Int),
) {
  spec total = parts.0 + parts.1 + parts.2
  spec whole_area = area(a, b, c).abs()
  spec c_area = inward_area(a, b, c, reading)

  require error >= 0, reads_as(reading, error, a, b, c, parts)
  require limit >= 1, 2 * limit * distance(a, b) < whole_area
  require is_close(value, unit * c_area, whole_area)

  claim is_near_share(value, unit, parts.2, total, error, limit)

  area_follows_share(reading, error, a, b, c, parts)
  drift = total * c_area - parts.2 * whole_area
  scaled_error(2 * limit, drift, total * error * distance(a, b))
  near_fractions_are_close(value, unit, c_area, whole_area, parts.2, total, error, limit)
}

proof fn near_fractions_are_close(
  value: Int,
  unit: Int,
  a: Int,
  b: Int,
  c: Int,
  d: Int,
  error: Int,
  limit: Int,
) {
  require b >= 1, d >= 1, limit >= 1, is_close(value, unit * a, b)
  require -d * error * b <= 2 * limit * (d * a - c * b) <= d * error * b

  claim is_near_share(value, unit, c, d, error, limit)

  scaled_error(unit, 2 * limit * (d * a - c * b), d * error * b)
  scaled_error(2 * limit * d, value * b - unit * a, 2 * b - 1)
}

// A lane does the same floating-point steps as `solve`, and a mix's values are too small to clamp.
proof fn lane_is_plain(calibration: Calibration, solver: Solver, low: i16, high: i16) {
  spec reading = Reading { low, high }
  spec tissue = calibration.references.tissue
  spec bone = calibration.references.bone
  spec dye = calibration.references.dye
  spec total = area(tissue, bone, dye).abs()
  spec bone_area = inward_area(dye, tissue, bone, reading)
  spec dye_area = inward_area(tissue, bone, dye, reading)

  require solver.is_mix(low, high) == calibration.is_near_a_mix(reading)
  require solver.bone.area(low, high) == bone_area, solver.dye.area(low, high) == dye_area
  require identical(solver.share_per_area, F32(whole) / F32(total))
  require identical(solver.hu_per_bone_area, F32(bone.high - tissue.high) / F32(total))
  require solver.tissue_hu == tissue.high

  claim solver.solve(low, high) == calibration.pixel(low, high)

  if calibration.is_near_a_mix(reading) {
    areas_are_bounded(calibration, reading)
    lane_has_share(i32(bone_area), i32(total), whole)
    lane_has_share(i32(dye_area), i32(total), whole)
    lane_has_share(i32(bone_area), i32(total), i16(bone.high - tissue.high))
  }
}

proof fn lane_has_share(part: i32, total: i32, unit: i16) {
  require 1 <= total <= 1 << 29, -Int(total) <= part <= 2 * Int(total), -16_000 <= unit <= 16_000

  claim nearest_in_lane(F32(part) * (F32(unit) / F32(total))) == share(part, total, unit)
}

proof fn noise_is_bounded(a: Reading, b: Reading, c: Reading, noise: i16) {
  require a.is_in_range(), b.is_in_range(), c.is_in_range()
  require 2 * Int(noise) * distance(a, b) < area(a, b, c).abs()

  claim noise <= max_noise

  scaled_error(b.high - a.high, c.low - a.low, 2 * max_reference)
}
