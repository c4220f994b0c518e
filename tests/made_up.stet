// Makes up random inputs of every kind, for the tests and for sweep.stet.
import random { Rng }
import twoenergy {
  Calibration, Circle, DyeColor, MaterialMap, Reading, Rectangle, References, Region, Slice,
  Smoothing, Window,
}
import ./samples { reading, scans_of }

// A triangle of any size and shape, and an allowance from 1 HU up to the most that it can bear.
pub fn any_calibration(edit rng: Rng) -> Calibration {
  loop {
    // The smallest reach gives triangles that are only just large enough to be accepted.
    reach = [8, 100, 1500, 8000][rng.below(4)]
    tissue = any_reading(edit rng, reach)
    bone = any_reading(edit rng, reach)
    dye = any_reading(edit rng, reach)
    noise = rng.between(1, 1 + (reach >> rng.between(2, 10)))
    calibration = Calibration(References { tissue, bone, dye }, i16(noise)) catch _ { continue }
    return calibration
  }
}

pub fn any_reading(edit rng: Rng, reach: Int) -> Reading {
  reading(rng.between(-reach, reach), rng.between(-reach, reach))
}

// A reading at a corner, on a side or inside the triangle, moved by about the noise allowance. Many
// of these are within 1 HU of being flagged.
pub fn borderline_reading(edit rng: Rng, calibration: Calibration) -> Reading {
  References { tissue, bone, dye } = calibration.references
  t = rng.below(2) * rng.below(100)
  b = rng.below(2) * rng.below(100)
  d = if t + b == 0 { 1 } else { rng.below(2) * rng.below(100) }
  low = (t * tissue.low + b * bone.low + d * dye.low) / (t + b + d)
  high = (t * tissue.high + b * bone.high + d * dye.high) / (t + b + d)
  reading(
    low + rng.between(-1, 1) * calibration.noise + rng.between(-1, 1),
    high + rng.between(-1, 1) * calibration.noise + rng.between(-1, 1),
  )
}

pub fn borderline_scans(
  edit rng: Rng,
  calibration: Calibration,
  width: Size,
  height: Size,
) -> (Slice, Slice) {
  scans_of(width, List.filled_by(width * height, _ => borderline_reading(edit rng, calibration)))
}

pub fn any_smoothing(edit rng: Rng, calibration: Calibration) -> Smoothing {
  reach = [2, Int(calibration.noise), 4 * calibration.noise, 24_000, 1 << 40][rng.below(5)]
  Smoothing(rng.between(0, 8), rng.between(0, reach))
}

// The package takes shortcuts where many pixels in a row are alike, so these come in patches, and
// some patches have a stray pixel.
pub fn patches(edit rng: Rng, calibration: Calibration, count: Size) -> List<Reading> {
  var readings = List<Reading>()
  while readings.size < count {
    center = any_material(edit rng, calibration.references)
    spread = [0, 1, Int(calibration.noise), 2 * calibration.noise, 65_535][rng.below(5)]
    for _ in 0..min(patch_size(edit rng), count - readings.size) {
      low = jitter(edit rng, center.low, spread)
      readings.push(Reading { low, high: jitter(edit rng, center.high, spread) })
    }

    if rng.chance(0.3) {
      readings[rng.below(readings.size)] = any_material(edit rng, calibration.references)
    }
  }

  readings
}

fn patch_size(edit rng: Rng) -> Int { rng.between(1, 1 << rng.between(1, 10)) }

fn jitter(edit rng: Rng, value: i16, spread: Int) -> i16 {
  i16((value + rng.between(-spread, spread)).clamp(-32_768, 32_767))
}

fn any_material(edit rng: Rng, references: References) -> Reading {
  References { tissue, bone, dye } = references
  match rng.below(7) {
    0 => tissue
    1 => bone
    2 => dye
    3 => Reading {
      low: (tissue.low + bone.low + dye.low) / 3,
      high: (tissue.high + bone.high + dye.high) / 3,
    }
    4 => Reading { low: -32_768, high: -32_768 }
    5 => Reading { low: -9000, high: -9000 }
    else => any_reading(edit rng, 9000)
  }
}

// Its black is at or beside one of the map's values, where a shortcut could be off by one.
pub fn any_window(edit rng: Rng, map: MaterialMap) -> Window {
  value = map.values[rng.below(map.values.size)]
  black = min(Int(jitter(edit rng, value, 1)), 32_766)
  Window(black, min(black + rng.between(1, 1 << rng.between(0, 16)), 32_767))
}

pub fn any_color(edit rng: Rng) -> DyeColor {
  loop {
    shades = List.filled_by(3, _ => [0, 255, rng.below(256), rng.below(256)][rng.below(4)])
    color = DyeColor(shades[0], shades[1], shades[2]) catch _ { continue }
    return color
  }
}

// A region on or around a slice of this size. A shape may miss the slice, or have a negative size.
pub fn any_region(edit rng: Rng, width: Size, height: Size) -> Region {
  // The wider margin alone would seldom hit a tiny slice.
  margin = [3, 12][rng.below(2)]
  x = i32(rng.between(-margin, width + margin))
  y = i32(rng.between(-margin, height + margin))
  across = i32(rng.between(-1, width + margin))
  down = i32(rng.between(-1, height + margin))
  match rng.below(6) {
    0 => :rectangle(Rectangle { left: 0, top: 0, width: i32(width), height: i32(height) })
    1 => :rectangle(Rectangle { left: -1, top: y, width: i32(width + 2), height: down })
    2 => :rectangle(Rectangle { left: x, top: y, width: across, height: down })
    3 => :circle(Circle { x, y, radius: i32(rng.between(-1, (width + height) / 2 + margin)) })
    4 => :mask(List.filled_by(width * height, _ => rng.chance(0.6)))
    else => :mask(patchy_mask(edit rng, width * height))
  }
}

// A shape that's placed anywhere in 32 bits, and reaches to about one of the slice's pixels if it
// can.
pub fn far_region(edit rng: Rng, width: Size, height: Size) -> Region {
  (x, y) = (far_coordinate(edit rng), far_coordinate(edit rng))
  (across, down) = (F64(rng.below(width) - x), F64(rng.below(height) - y))
  if rng.chance(0.5) {
    return :circle(Circle { x, y, radius: extent(across.hypot(down)) })
  }

  :rectangle(Rectangle { left: x, top: y, width: extent(across), height: extent(down) })
}

fn far_coordinate(edit rng: Rng) -> i32 {
  reach = 1 << [16, 31][rng.below(2)]
  i32([-reach, reach - 1, rng.between(-reach, reach - 1)][rng.below(3)])
}

fn extent(length: F64) -> i32 { i32(length.to_int_clamped(-(1 << 31), (1 << 31) - 1)) }

fn patchy_mask(edit rng: Rng, count: Size) -> List<Bool> {
  var mask = List<Bool>()
  while mask.size < count {
    density = [0.0, 0.0, 0.02, 0.5, 1.0][rng.below(5)]
    for _ in 0..min(patch_size(edit rng), count - mask.size) { mask.push(rng.chance(density)) }
  }

  mask
}
