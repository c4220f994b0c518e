// What the other tests share.
import random { Rng }
import twoenergy { Calibration, ColorImage, Reading, References }

pub fn reading(low: Int, high: Int) -> Reading { Reading { low: i16(low), high: i16(high) } }

pub const typical = References {
  tissue: reading(50, 40),
  bone: reading(1550, 900),
  dye: reading(1050, 390),
}

// The largest triangle. It allows up to 3999 HU of noise.
pub const widest = References {
  tissue: reading(-8000, -8000),
  bone: reading(8000, 8000),
  dye: reading(8000, -8000),
}

// A triangle of any size and shape, and an allowance from 1 HU up to the most that it can bear.
pub fn any_calibration(edit rng: Rng) -> Calibration {
  loop {
    reach = [8, 100, 1500, 8000][rng.below(4)]
    tissue = any_reading(edit rng, reach)
    bone = any_reading(edit rng, reach)
    dye = any_reading(edit rng, reach)
    noise = rng.between(1, 1 + (reach >> rng.between(2, 10)))
    calibration = Calibration(References { tissue, bone, dye }, i16(noise)) catch _ { continue }
    return calibration
  }
}

pub fn any_reading(edit rng: Rng, reach: Int) -> Reading {
  reading(rng.between(-reach, reach), rng.between(-reach, reach))
}

// A reading at a corner, on a side or inside the triangle, moved by about the noise allowance. Many
// of these are within 1 HU of being flagged.
pub fn borderline_reading(edit rng: Rng, calibration: Calibration) -> Reading {
  References { tissue, bone, dye } = calibration.references
  t = rng.below(2) * rng.below(100)
  b = rng.below(2) * rng.below(100)
  d = if t + b == 0 { 1 } else { rng.below(2) * rng.below(100) }
  low = (t * tissue.low + b * bone.low + d * dye.low) / (t + b + d)
  high = (t * tissue.high + b * bone.high + d * dye.high) / (t + b + d)
  reading(
    low + rng.between(-1, 1) * calibration.noise + rng.between(-1, 1),
    high + rng.between(-1, 1) * calibration.noise + rng.between(-1, 1),
  )
}

pub fn colors_of(image: ColorImage) -> List<(u8, u8, u8)> {
  expect image.pixels.chunks(4).all(pixel => pixel[3] == 255)
  image.pixels.chunks(4).map(pixel => (pixel[0], pixel[1], pixel[2]))
}
