import random
import twoenergy { Calibration, Mix, Reading, References }
import ./made_up { any_calibration, any_reading, borderline_reading }
import ./model
import ./samples { reading, typical, widest }

test "each reference is all of its own material" {
  calibration = Calibration(typical, 20)
  expect calibration.solve(typical.tissue) == Mix { bone: 0, dye: 0, without_dye: 40 }
  expect calibration.solve(typical.bone) == Mix { bone: 10_000, dye: 0, without_dye: 900 }
  expect calibration.solve(typical.dye) == Mix { bone: 0, dye: 10_000, without_dye: 40 }
}

test "bone and dye that are equally bright on one scan are told apart" {
  calibration = Calibration(typical, 20)
  expect calibration.solve(reading(350, 212)) == Mix { bone: 2000, dye: 0, without_dye: 212 }
  expect calibration.solve(reading(350, 145)) == Mix { bone: 0, dye: 3000, without_dye: 40 }
}

test "a mix of all three loses only its dye" {
  mix = Calibration(typical, 20).solve(reading(50 + 300 + 400, 40 + 172 + 140))
  expect mix == Mix { bone: 2000, dye: 4000, without_dye: 40 + 172 }
}

test "the faintest dye is still removed" {
  corner = References { tissue: reading(0, 0), bone: reading(8000, 0), dye: reading(0, 8000) }
  calibration = Calibration(corner, 1)
  expect calibration.solve(reading(4000, 0)) == Mix { bone: 5000, dye: 0, without_dye: 0 }
  expect calibration.solve(reading(4000, 1)) == Mix { bone: 5000, dye: 1, without_dye: 0 }
  expect calibration.solve(reading(4000, -1)) == Mix { bone: 5000, dye: -1, without_dye: 0 }
}

test "air, fat, metal, padding and swapped scans are flagged" {
  (low, high) = each((-1000, -1000), (-110, -80), (3071, 3071), (-32768, -32768), (390, 1050))
  expect Calibration(typical, 20).solve(reading(low, high)) is none
}

test "noise is allowed up to the allowance, and no further" {
  calibration = Calibration(typical, 20)
  expect calibration.solve(reading(30, 20)) is not none
  expect calibration.solve(reading(29, 20)) is none
  expect calibration.solve(reading(780, 490)) is not none
  expect calibration.solve(reading(780, 491)) is none
}

fn expect_model_agrees(calibration: Calibration, pixel: Reading) {
  references = calibration.references
  solved = calibration.solve(pixel)
  expect (solved is not none) == model.makes_sense(references, calibration.noise, pixel)

  mix = solved else return
  (bone, dye) = model.shares(references, pixel)
  without_dye = F64(pixel.high) - dye * F64(references.dye.high - references.tissue.high)
  expect F64(mix.bone).is_near(10_000.0 * bone, 0.51)
  expect F64(mix.dye).is_near(10_000.0 * dye, 0.51)
  expect F64(mix.without_dye).is_near(without_dye, 0.51)
}

test "flags and shares match the model near the edge of any triangle" (seed: u32) {
  var rng = random.new(seed)
  calibration = any_calibration(edit rng)
  for _ in 0..100 {
    expect_model_agrees(calibration, borderline_reading(edit rng, calibration))
  }
}

test "flags and shares match the model for any reading" (seed: u32, pixel: Reading) {
  var rng = random.new(seed)
  expect_model_agrees(any_calibration(edit rng), pixel)
}

test "flags and shares match the model all around a small triangle" {
  small = References { tissue: reading(0, 0), bone: reading(40, 31), dye: reading(33, 4) }
  calibration = Calibration(small, 3)
  for low in -10..50 {
    for high in -10..40 { expect_model_agrees(calibration, reading(low, high)) }
  }
}

test "the largest triangle and the most noise overflow nothing" {
  calibration = Calibration(widest, each(1, 3999))
  values = [-32768, -12000, -11999, -8000, 0, 8000, 11999, 12000, 32767]
  for low in values {
    for high in values { expect_model_agrees(calibration, reading(low, high)) }
  }
}

test "bone shows no dye, and removing the dye leaves it as it was" (seed: u32) {
  var rng = random.new(seed)
  tissue = any_reading(edit rng, 200)
  step = any_reading(edit rng, 70)
  bone = reading(tissue.low + 100 * step.low, tissue.high + 100 * step.high)
  references = References { tissue, bone, dye: any_reading(edit rng, 8000) }
  calibration = Calibration(references, 5) catch :too_alike { return }

  for percent in 0..=100 {
    pixel = reading(tissue.low + percent * step.low, tissue.high + percent * step.high)
    expected = Mix { bone: i16(100 * percent), dye: 0, without_dye: pixel.high }
    expect calibration.solve(pixel) == expected
  }
}

test "bone whose readings were rounded shows a trace of dye" {
  calibration = Calibration(typical, 20)

  // This is 2% bone, which would read 57.2 at the high energy.
  expect calibration.solve(reading(80, 57)) == Mix { bone: 194, dye: 9, without_dye: 57 }
  for tenths in 0..=1000 {
    pixel = reading(50 + (1500 * tenths + 500) / 1000, 40 + (860 * tenths + 500) / 1000)
    mix = calibration.solve(pixel) else panic("bone is a mix")
    expect mix.dye.abs() <= 33 and (mix.without_dye - pixel.high).abs() <= 1
  }
}

test "rounding alone never shows more than 0.35% dye in bone" {
  // From tissue to bone in these steps, each HU is 86 steps on one scan and 150 on the other. So
  // they give every pair of rounded readings.
  steps = 2 * 1500 * 43
  calibration = Calibration(typical, 20)
  var most: u16 = 0, last = typical.bone
  for step in 0..=steps {
    pixel = reading(50 + (step + 43) / 86, 40 + (step + 75) / 150)
    if pixel == last { continue }
    last = pixel
    most = max(most, (calibration.solve(pixel) else panic("bone is a mix")).dye.abs())
  }

  expect most == 35
}

test "the worst noise that's allowed shows as dye in bone, and isn't flagged" {
  (noise, dye) = each((20, 1409), (70, 4931))
  mix = Calibration(typical, i16(noise)).solve(reading(800 + noise, 470 - noise))
  expect mix?.dye == i16(dye)
}
