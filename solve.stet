// Solves one pixel. This is the plain version, which says what the vector code has to do.

part of twoenergy

// A share of 100%. Shares are in hundredths of a percent.
pub const whole = 10_000

// What a pixel is made of, apart from tissue, and what it would read on the high-energy scan with
// tissue in place of its dye. Noise can take a share below 0 or above `whole`. Cutting that off
// would bias a region's mean.
pub data Mix { bone: i16, dye: i16, without_dye: i16 }

// Returns none if the reading is flagged: no mix of the references is within the noise allowance.
pub fn Calibration.solve(self, reading: Reading) -> Mix? {
  claim terminates
  claim (result is not none) == @is_near_a_mix(reading)
  claim if result is some(mix) { @references.is_solution(mix, reading) }

  if not @is_near_a_mix(reading) { return none }

  // A material's share is the part of the triangle between the pixel and the opposite side.
  References { tissue, bone, dye } = @references
  total = area(tissue, bone, dye).abs()
  bone_area = inward_area(dye, tissue, bone, reading)
  dye_area = inward_area(tissue, bone, dye, reading)
  proof areas_are_bounded(self, reading)
  bone_hu = share(bone_area, total, Int(bone.high) - tissue.high)

  // Where there's no dye to remove, the reading stays exactly as it is, however the floats round.
  Mix {
    bone: share(bone_area, total, whole),
    dye: share(dye_area, total, whole),
    without_dye: if dye_area == 0 { reading.high } else { tissue.high + bone_hu },
  }
}

spec fn References.is_solution(self, mix: Mix, reading: Reading) -> Bool {
  total = area(@tissue, @bone, @dye).abs()
  bone_area = inward_area(@dye, @tissue, @bone, reading)
  dye_area = inward_area(@tissue, @bone, @dye, reading)

  is_close(mix.bone, whole * bone_area, total)
    and is_close(mix.dye, whole * dye_area, total)
    and is_close(mix.without_dye - @tissue.high, (@bone.high - @tissue.high) * bone_area, total)
    and if dye_area == 0 { mix.dye == 0 and mix.without_dye == reading.high }
}

// The noise allowance is a square around the reading. It misses the triangle only if a side of one
// of the two lies between them.
fn Calibration.is_near_a_mix(self, reading: Reading) -> Bool {
  References { tissue, bone, dye } = @references

  is_near_span(reading.low, tissue.low, bone.low, dye.low, @noise)
    and is_near_span(reading.high, tissue.high, bone.high, dye.high, @noise)
    and inward_area(bone, dye, tissue, reading) >= -@noise * distance(bone, dye)
    and inward_area(dye, tissue, bone, reading) >= -@noise * distance(dye, tissue)
    and inward_area(tissue, bone, dye, reading) >= -@noise * distance(tissue, bone)
}

fn is_near_span(value: i16, a: i16, b: i16, c: i16, noise: i16) -> Bool {
  Int(min(a, min(b, c))) - noise <= value <= Int(max(a, max(b, c))) + noise
}

// The area of a, b and `point`, which is positive if `point` is on the same side of a and b as
// `corner` is.
fn inward_area(a: Reading, b: Reading, corner: Reading, point: Reading) -> Int {
  if area(a, b, corner) < 0 { -area(a, b, point) } else { area(a, b, point) }
}

// So many parts in `total` of `unit`, rounded to the nearest.
fn share(part: Int, total: Int, unit: Int) -> i16 {
  require 1 <= total <= 1 << 29, -total <= part <= 2 * total, -16_000 <= unit <= 16_000

  claim is_close(result, part * unit, total)
  claim if part == 0 { result == 0 }

  value = F32(part) * (F32(unit) / F32(total))
  proof product_is_close(i32(part), i32(total), i16(unit))
  proof rounding_is_close(value)
  rounded = i16(value.round_half_even().to_int() else panic("a share of a real triangle is finite"))
  proof floats_are_close(i32(part), i32(total), i16(unit), rounded)
  rounded
}

// Whether a value is less than 2 from the exact fraction.
spec fn is_close(value: Int, numerator: Int, denominator: Int) -> Bool {
  -2 * denominator < value * denominator - numerator < 2 * denominator
}
