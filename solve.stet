// Solves one pixel. This is the plain version, which says what the vector code has to do.

part of twoenergy

// A share of 100%. Shares are in hundredths of a percent.
pub const whole = 10_000

// What a pixel is made of, apart from tissue, and what it would read on the high-energy scan with
// tissue in place of its dye. Noise can take a share a little below 0 or above `whole`. Cutting
// that off would bias a region's mean.
pub data Mix { bone: i16, dye: i16, without_dye: i16 }

// Returns none if the reading is flagged: no mix of the references is within the noise allowance.
pub fn Calibration.solve(self, reading: Reading) -> Mix? {
  claim (result is not none) == @is_near_a_mix(reading)

  if not @is_near_a_mix(reading) { return none }

  // A material's share is the part of the triangle between the pixel and the opposite side.
  References { tissue, bone, dye } = @references
  total = F32(area(tissue, bone, dye).abs())
  bone_area = F32(inward_area(dye, tissue, bone, reading))
  dye_area = F32(inward_area(tissue, bone, dye, reading))

  Mix {
    bone: nearest(bone_area * (F32(whole) / total)),
    dye: nearest(dye_area * (F32(whole) / total)),
    without_dye: tissue.high + nearest(bone_area * (F32(Int(bone.high) - tissue.high) / total)),
  }
}

// The noise allowance is a square around the reading. It misses the triangle only if a side of one
// of the two lies between them.
fn Calibration.is_near_a_mix(self, reading: Reading) -> Bool {
  References { tissue, bone, dye } = @references

  is_near_span(reading.low, tissue.low, bone.low, dye.low, @noise)
    and is_near_span(reading.high, tissue.high, bone.high, dye.high, @noise)
    and inward_area(bone, dye, tissue, reading) >= -@noise * distance(bone, dye)
    and inward_area(dye, tissue, bone, reading) >= -@noise * distance(dye, tissue)
    and inward_area(tissue, bone, dye, reading) >= -@noise * distance(tissue, bone)
}

fn is_near_span(value: Int, a: Int, b: Int, c: Int, noise: Int) -> Bool {
  min(a, min(b, c)) - noise <= value <= max(a, max(b, c)) + noise
}

// The area of a, b and `point`, which is positive if `point` is on the same side of a and b as
// `corner` is.
fn inward_area(a: Reading, b: Reading, corner: Reading, point: Reading) -> Int {
  if area(a, b, corner) < 0 { -area(a, b, point) } else { area(a, b, point) }
}

fn nearest(value: F32) -> i16 {
  i16(value.round_half_even().to_int() else panic("a share of a real triangle is finite"))
}
