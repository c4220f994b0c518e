// Makes up a scan, and panics unless the package gives the plain versions' answers on it.
import random { Rng }
import twoenergy {
  Calibration, Circle, DyeColor, Maps, MaterialMap, Reading, Rectangle, References, Region, Slice,
  Smoothing, Window,
}
import ./plain

pub fn with_plain(seed: Int, width: Size, height: Size) {
  var rng = random.new(seed)
  calibration = any_calibration(edit rng)
  readings = patches(edit rng, calibration, width * height)
  low = Slice(width, height, readings.map(reading => reading.low))
  high = Slice(width, height, readings.map(reading => reading.high))

  maps = calibration.separate(low, high)
  if maps != calibration.separate_plain(low, high) { panic("the maps differ") }

  for _ in 0..2 {
    window = any_window(edit rng, maps.without_dye)
    compare_views(maps, window, any_window(edit rng, maps.dye), any_color(edit rng))
  }

  for _ in 0..4 {
    compare_measurements(maps, low, any_region(edit rng, width, height))
  }

  compare_measurements(maps, low, far_region(edit rng, width, height))

  smoothed = compare_smoothing(calibration, low, high, any_smoothing(edit rng, calibration))
  compare_views(
    smoothed,
    any_window(edit rng, smoothed.without_dye),
    any_window(edit rng, smoothed.dye),
    any_color(edit rng),
  )
  compare_measurements(smoothed, high, any_region(edit rng, width, height))
}

// Returns the smoothed maps.
fn compare_smoothing(
  calibration: Calibration,
  low: Slice,
  high: Slice,
  smoothing: Smoothing,
) -> Maps {
  before = calibration.separate(low, high)
  after = calibration.separate_smoothed(low, high, smoothing)
  if after != calibration.separate_smoothed_plain(low, high, smoothing) {
    panic("the smoothed maps differ")
  }

  if after.flags != before.flags { panic("smoothing changed a flag") }

  expected = plain.smooth(before, low, high, smoothing)
  for n, map in [after.bone, after.dye, after.without_dye] {
    if (map.width, map.height) != (low.width, low.height) { panic("smoothing changed a shape") }
    if map.values != expected[n] { panic("a smoothed value is wrong") }
  }

  after
}

fn compare_views(maps: Maps, window: Window, dye_window: Window, color: DyeColor) {
  if maps.without_dye.gray_view(window) != plain.gray_view(maps.without_dye, window) {
    panic("a gray view differs")
  }

  if maps.dye_free_view(window) != plain.dye_free_view(maps, window) {
    panic("a marked dye-free view differs")
  }

  orange = [255, 130, 0]
  if maps.dye_overlay(window, dye_window) != plain.dye_overlay(maps, window, dye_window, orange) {
    panic("an overlay differs")
  }

  expected = plain.dye_overlay(maps, window, dye_window, [color.red, color.green, color.blue])
  if maps.dye_overlay(window, dye_window, color) != expected {
    panic("an overlay in a chosen color differs")
  }
}

fn compare_measurements(maps: Maps, scan: Slice, region: Region) {
  of_maps = maps.measure(region) catch :no_pixels {
    if plain.measure_maps(maps, region) is none { return }
    panic("a region with pixels was refused")
  }

  if of_maps != plain.measure_maps(maps, region) { panic("a measurement of maps differs") }
  if scan.measure(region) != plain.measure_slice(scan, region) {
    panic("a measurement of a scan differs")
  }
}

fn any_calibration(edit rng: Rng) -> Calibration {
  loop {
    reach = [100, 1500, 8000][rng.below(3)]
    references = References {
      tissue: any_reading(edit rng, reach),
      bone: any_reading(edit rng, reach),
      dye: any_reading(edit rng, reach),
    }

    noise = i16(rng.between(1, 1 + (reach >> rng.between(2, 10))))
    calibration = Calibration(references, noise) catch _ { continue }
    return calibration
  }
}

fn any_smoothing(edit rng: Rng, calibration: Calibration) -> Smoothing {
  reach = [2, Int(calibration.noise), 4 * calibration.noise, 24_000, 1 << 40][rng.below(5)]
  Smoothing(rng.between(0, 8), rng.between(0, reach))
}

fn any_reading(edit rng: Rng, reach: Int) -> Reading {
  Reading { low: i16(rng.between(-reach, reach)), high: i16(rng.between(-reach, reach)) }
}

// The package takes shortcuts where many pixels in a row are alike, so these come in patches, and
// some patches have a stray pixel.
fn patches(edit rng: Rng, calibration: Calibration, count: Size) -> List<Reading> {
  var readings = List<Reading>()
  while readings.size < count {
    center = any_material(edit rng, calibration.references)
    spread = [0, 1, Int(calibration.noise), 2 * calibration.noise, 65_535][rng.below(5)]
    for _ in 0..min(patch_size(edit rng), count - readings.size) {
      low = jitter(edit rng, center.low, spread)
      readings.push(Reading { low, high: jitter(edit rng, center.high, spread) })
    }

    if rng.chance(0.3) {
      readings[rng.below(readings.size)] = any_material(edit rng, calibration.references)
    }
  }

  readings
}

fn patch_size(edit rng: Rng) -> Int { rng.between(1, 1 << rng.between(1, 10)) }

fn jitter(edit rng: Rng, value: i16, spread: Int) -> i16 {
  i16((value + rng.between(-spread, spread)).clamp(-32_768, 32_767))
}

fn any_material(edit rng: Rng, references: References) -> Reading {
  References { tissue, bone, dye } = references
  match rng.below(7) {
    0 => tissue
    1 => bone
    2 => dye
    3 => Reading {
      low: (tissue.low + bone.low + dye.low) / 3,
      high: (tissue.high + bone.high + dye.high) / 3,
    }
    4 => Reading { low: -32_768, high: -32_768 }
    5 => Reading { low: -9000, high: -9000 }
    else => any_reading(edit rng, 9000)
  }
}

// Its black is at or beside one of the map's values, where a shortcut could be off by one.
fn any_window(edit rng: Rng, map: MaterialMap) -> Window {
  value = map.values[rng.below(map.values.size)]
  black = min(Int(jitter(edit rng, value, 1)), 32_766)
  Window(black, min(black + rng.between(1, 1 << rng.between(0, 16)), 32_767))
}

fn any_color(edit rng: Rng) -> DyeColor {
  loop {
    shades = List.filled_by(3, _ => [0, 255, rng.below(256), rng.below(256)][rng.below(4)])
    color = DyeColor(shades[0], shades[1], shades[2]) catch _ { continue }
    return color
  }
}

fn any_region(edit rng: Rng, width: Size, height: Size) -> Region {
  (x, y) = (i32(rng.between(-3, width + 2)), i32(rng.between(-3, height + 2)))
  (across, down) = (i32(rng.between(0, width + 3)), i32(rng.between(0, height + 3)))
  match rng.below(5) {
    0 => :rectangle(Rectangle { left: 0, top: 0, width: i32(width), height: i32(height) })
    1 => :rectangle(Rectangle { left: -1, top: y, width: i32(width + 2), height: down })
    2 => :rectangle(Rectangle { left: x, top: y, width: across, height: down })
    3 => :circle(Circle { x, y, radius: (across + down) / 2 })
    else => :mask(any_mask(edit rng, width * height))
  }
}

// A shape that's placed anywhere in 32 bits, and reaches to about one of the slice's pixels if it
// can.
fn far_region(edit rng: Rng, width: Size, height: Size) -> Region {
  (x, y) = (far_coordinate(edit rng), far_coordinate(edit rng))
  (across, down) = (F64(rng.below(width) - x), F64(rng.below(height) - y))
  if rng.chance(0.5) {
    return :circle(Circle { x, y, radius: extent(across.hypot(down)) })
  }

  :rectangle(Rectangle { left: x, top: y, width: extent(across), height: extent(down) })
}

fn far_coordinate(edit rng: Rng) -> i32 {
  reach = 1 << [16, 31][rng.below(2)]
  i32([-reach, reach - 1, rng.between(-reach, reach - 1)][rng.below(3)])
}

fn extent(length: F64) -> i32 { i32(length.to_int_clamped(-(1 << 31), (1 << 31) - 1)) }

fn any_mask(edit rng: Rng, count: Size) -> List<Bool> {
  var mask = List<Bool>()
  while mask.size < count {
    density = [0.0, 0.0, 0.02, 0.5, 1.0][rng.below(5)]
    for _ in 0..min(patch_size(edit rng), count - mask.size) { mask.push(rng.chance(density)) }
  }

  mask
}
