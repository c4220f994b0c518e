// What a radiologist relies on in unsmoothed maps, stated in terms of real mixes and not of how
// they're solved.

part of twoenergy

// Whether a reading is within `noise` of so many parts each of the materials a, b and c.
spec fn is_blend(value: Int, noise: Int, a: Int, b: Int, c: Int, parts: (Int, Int, Int)) -> Bool {
  total = parts.0 + parts.1 + parts.2
  -total * noise <= total * value - (parts.0 * a + parts.1 * b + parts.2 * c) <= total * noise
}

spec fn reads_as(
  reading: Reading,
  noise: Int,
  a: Reading,
  b: Reading,
  c: Reading,
  parts: (Int, Int, Int),
) -> Bool {
  parts.0 >= 0
    and parts.1 >= 0
    and parts.2 >= 0
    and parts.0 + parts.1 + parts.2 >= 1
    and is_blend(reading.low, noise, a.low, b.low, c.low, parts)
    and is_blend(reading.high, noise, a.high, b.high, c.high, parts)
}

// `parts` has the parts of tissue, bone and dye.
pub proof fn real_mix_is_never_flagged(
  calibration: Calibration,
  parts: (Int, Int, Int),
  reading: Reading,
) {
  spec tissue = calibration.references.tissue
  spec bone = calibration.references.bone
  spec dye = calibration.references.dye
  spec noise = calibration.noise

  require reads_as(reading, noise, tissue, bone, dye, parts)

  // `solve`, `separate` and `separate_plain` each claim to flag a pixel just when this is false.
  claim calibration.is_near_a_mix(reading)

  blend_is_near_span(reading.low, noise, tissue.low, bone.low, dye.low, parts)
  blend_is_near_span(reading.high, noise, tissue.high, bone.high, dye.high, parts)
  blend_is_near_side(reading, noise, tissue, bone, dye, parts)
  blend_is_near_side(reading, noise, bone, dye, tissue, (parts.1, parts.2, parts.0))
  blend_is_near_side(reading, noise, dye, tissue, bone, (parts.2, parts.0, parts.1))
}

// Whether some mix of tissue, bone and dye is within the noise allowance of a reading.
spec fn Calibration.explains(self, reading: Reading) -> Bool {
  any parts: (Int, Int, Int) {
    reads_as(reading, @noise, @references.tissue, @references.bone, @references.dye, parts)
  }
}

pub proof fn unexplained_pixel_is_always_flagged(calibration: Calibration, reading: Reading) {
  require not calibration.explains(reading)

  claim not calibration.is_near_a_mix(reading)

  if calibration.is_near_a_mix(reading) { near_reading_has_a_mix(calibration, reading) }
}

// Whether noise could make pure c and some mix of a and b meet, by moving both of them.
spec fn could_pass_for_a_mix(c: Reading, noise: Int, a: Reading, b: Reading) -> Bool {
  any parts: (Int, Int, Int) { parts.2 == 0 and reads_as(c, 2 * noise, a, b, c, parts) }
}

// References are too alike exactly when one material could pass for a mix of the other two.
pub proof fn just_confusable_references_are_refused(references: References, noise: i16) {
  require references.is_in_range(), noise >= 1

  spec tissue = references.tissue
  spec bone = references.bone
  spec dye = references.dye
  spec are_confusable = could_pass_for_a_mix(dye, noise, tissue, bone)
    or could_pass_for_a_mix(tissue, noise, bone, dye)
    or could_pass_for_a_mix(bone, noise, dye, tissue)

  // `Calibration.new` claims to accept these just when they're separable.
  claim references.is_separable(noise) != are_confusable

  passing_follows_area(dye, noise, tissue, bone)
  passing_follows_area(tissue, noise, bone, dye)
  passing_follows_area(bone, noise, dye, tissue)
}

// With references that were accepted, no reading fits both a pure material and a mix without it.
pub proof fn materials_are_never_confused(
  calibration: Calibration,
  first: Int,
  second: Int,
  reading: Reading,
) {
  spec tissue = calibration.references.tissue
  spec bone = calibration.references.bone
  spec dye = calibration.references.dye
  spec noise = calibration.noise

  claim not is_ambiguous(reading, noise, tissue, bone, dye, first, second)
  claim not is_ambiguous(reading, noise, bone, dye, tissue, first, second)
  claim not is_ambiguous(reading, noise, dye, tissue, bone, first, second)

  far_corner_is_distinct(reading, noise, tissue, bone, dye, first, second)
  far_corner_is_distinct(reading, noise, bone, dye, tissue, first, second)
  far_corner_is_distinct(reading, noise, dye, tissue, bone, first, second)
}

// Whether a reading could be pure c, and also so many parts each of a and b.
spec fn is_ambiguous(
  reading: Reading,
  noise: Int,
  a: Reading,
  b: Reading,
  c: Reading,
  a_parts: Int,
  b_parts: Int,
) -> Bool {
  reads_as(reading, noise, a, b, c, (0, 0, 1))
    and reads_as(reading, noise, a, b, c, (a_parts, b_parts, 0))
}

// A reading that's exactly so many parts of tissue, bone and dye is solved for those shares, and
// for what it would read with tissue in place of its dye.
pub proof fn real_mix_gets_its_shares(
  calibration: Calibration,
  parts: (Int, Int, Int),
  reading: Reading,
) {
  spec tissue = calibration.references.tissue
  spec bone = calibration.references.bone
  spec dye = calibration.references.dye
  spec total = parts.0 + parts.1 + parts.2

  require reads_as(reading, 0, tissue, bone, dye, parts)

  claim calibration.solve(reading) is some(mix)
    and is_close(mix.bone, 10_000 * parts.1, total)
    and is_close(mix.dye, 10_000 * parts.2, total)
    and is_close(mix.without_dye, (parts.0 + parts.2) * tissue.high + parts.1 * bone.high, total)

  real_mix_is_never_flagged(calibration, parts, reading)
  whole_area = area(tissue, bone, dye).abs()
  (_, bone_area, dye_area) = areas(reading, tissue, bone, dye)
  if calibration.solve(reading) is some(mix) {
    equal_fractions_are_close(mix.bone, whole, bone_area, whole_area, parts.1, total)
    equal_fractions_are_close(mix.dye, whole, dye_area, whole_area, parts.2, total)
    equal_fractions_are_close(
      mix.without_dye - tissue.high,
      bone.high - tissue.high,
      bone_area,
      whole_area,
      parts.1,
      total,
    )
  }
}

// Few mixes read exactly, even without noise, since readings are whole numbers. This covers the
// rest. `limit` is any allowance that the references would be accepted with.
pub proof fn noisy_mix_stays_near_its_shares(
  calibration: Calibration,
  parts: (Int, Int, Int),
  reading: Reading,
  error: i16,
  limit: i16,
) {
  spec tissue = calibration.references.tissue
  spec bone = calibration.references.bone
  spec dye = calibration.references.dye
  spec total = parts.0 + parts.1 + parts.2

  require 0 <= error <= calibration.noise, reads_as(reading, error, tissue, bone, dye, parts)
  require limit >= 1, calibration.references.is_separable(limit)

  spec bone_hu = bone.high - tissue.high
  claim calibration.solve(reading) is some(mix)
    and is_near_share(mix.bone, 10_000, parts.1, total, error, limit)
    and is_near_share(mix.dye, 10_000, parts.2, total, error, limit)
    and is_near_share(mix.without_dye - tissue.high, bone_hu, parts.1, total, error, limit)

  real_mix_is_never_flagged(calibration, parts, reading)
  if calibration.solve(reading) is some(mix) {
    bone_last = (parts.2, parts.0, parts.1)
    above_tissue = mix.without_dye - tissue.high
    share_follows_noise(mix.bone, whole, reading, error, limit, dye, tissue, bone, bone_last)
    share_follows_noise(mix.dye, whole, reading, error, limit, tissue, bone, dye, parts)
    share_follows_noise(above_tissue, bone_hu, reading, error, limit, dye, tissue, bone, bone_last)
  }
}

// Whether a value is less than 2 from some share of `unit` that's within `error / (2 * limit)` of
// `part / total`.
spec fn is_near_share(
  value: Int,
  unit: Int,
  part: Int,
  total: Int,
  error: Int,
  limit: Int,
) -> Bool {
  slack = total * (4 * limit + max(unit, -unit) * error)
  -slack < 2 * limit * (value * total - unit * part) < slack
}

// A reading that's exactly tissue and bone shows no dye, and removing the dye leaves it as it was.
pub proof fn bone_shows_no_dye(
  calibration: Calibration,
  tissue_parts: Int,
  bone_parts: Int,
  reading: Reading,
) {
  spec tissue = calibration.references.tissue
  spec bone = calibration.references.bone
  spec dye = calibration.references.dye
  spec parts = (tissue_parts, bone_parts, 0)

  require reads_as(reading, 0, tissue, bone, dye, parts)

  claim calibration.solve(reading) is some(mix) and mix.dye == 0 and mix.without_dye == reading.high

  real_mix_is_never_flagged(calibration, parts, reading)
  area_follows_share(reading, 0, tissue, bone, dye, parts)
}
