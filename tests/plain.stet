// Smooths, draws and measures a pixel at a time. The package has to give exactly these answers.
import twoenergy {
  Amounts, ColorImage, GrayImage, Maps, MaterialMap, Measurement, Region, Slice, Smoothing,
  Statistics, Window,
}

// The smoothed values of bone, dye and the view without dye, from the scans and their unsmoothed
// maps.
pub fn smooth(maps: Maps, low: Slice, high: Slice, smoothing: Smoothing) -> [List<i16>; 3] {
  sources = [maps.bone.values, maps.dye.values, maps.without_dye.values]
  var smoothed = copy sources
  for i, is_flagged in maps.flags {
    if is_flagged { continue }

    partners = circle_around(i, smoothing.radius, low).filter(j => {
      not maps.flags[j] and max(gap(low, i, j), gap(high, i, j)) <= smoothing.edge_limit
    })

    // A half is exact in a float, and `round` takes it away from zero.
    for n, source in sources {
      mean = F64(partners.sum(j => Int(source[j]))) / F64(partners.size)
      smoothed[n][i] = i16(mean.round().to_int() else panic("a pixel is its own partner"))
    }
  }

  smoothed
}

fn circle_around(i: Int, radius: Int, slice: Slice) -> List<Int> {
  (center_x, center_y) = (i % slice.width, i / slice.width)
  var found = List<Int>()
  for y in max(center_y - radius, 0)..min(center_y + radius + 1, slice.height) {
    for x in max(center_x - radius, 0)..min(center_x + radius + 1, slice.width) {
      if square(x - center_x) + square(y - center_y) <= square(radius) {
        found.push(y * slice.width + x)
      }
    }
  }

  found
}

fn gap(scan: Slice, i: Int, j: Int) -> Int { (Int(scan.values[i]) - scan.values[j]).abs() }

pub fn gray_view(map: MaterialMap, window: Window) -> GrayImage {
  pixels = map.values.map(value => window.gray(value))
  GrayImage { width: map.width, height: map.height, pixels }
}

pub fn dye_overlay(maps: Maps, window: Window, dye_window: Window, color: [Int; 3]) -> ColorImage {
  var pixels = List<u8>()
  for i, is_flagged in maps.flags {
    gray = Int(window.gray(maps.without_dye.values[i]))
    tint = if is_flagged { [30, 70, 200] } else { color }
    opacity = if is_flagged { 80 } else { Int(dye_window.gray(maps.dye.values[i])) }
    for over in tint {
      pixels.push(u8((gray * (255 - opacity) + over * opacity + 127) / 255))
    }

    pixels.push(255)
  }

  ColorImage { width: maps.dye.width, height: maps.dye.height, pixels }
}

pub fn dye_free_view(maps: Maps, window: Window) -> ColorImage {
  var image = dye_overlay(maps, window, window, [255, 130, 0])
  for i, gray in gray_view(maps.without_dye, window).pixels {
    if not maps.flags[i] { image.pixels[4 * i..4 * i + 3].copy_from([gray; 3]) }
  }

  image
}

// Returns none if the region has no pixel of the slice.
pub fn measure_maps(maps: Maps, region: Region) -> Measurement? {
  selected = positions(region, maps.bone.width, maps.bone.height)
  if selected.is_empty() { return none }

  mixes = selected.filter(i => not maps.flags[i])
  (pixels, flagged) = (selected.size, selected.size - mixes.size)
  if mixes.is_empty() { return Measurement { pixels, flagged, amounts: none } }

  amounts = Amounts {
    bone_percent: statistics(maps.bone.values, mixes, 100.0),
    dye_percent: statistics(maps.dye.values, mixes, 100.0),
    without_dye_hu: statistics(maps.without_dye.values, mixes, 1.0),
  }

  Measurement { pixels, flagged, amounts }
}

pub fn measure_slice(slice: Slice, region: Region) -> Statistics? {
  selected = positions(region, slice.width, slice.height)
  if selected.is_empty() { none } else { statistics(slice.values, selected, 1.0) }
}

fn positions(region: Region, width: Size, height: Size) -> List<Int> {
  var found = List<Int>()
  for i in 0..width * height {
    (x, y) = (i % width, i / width)
    is_in = match region {
      :rectangle(r) => 0 <= x - r.left < r.width and 0 <= y - r.top < r.height
      :circle(c) => c.radius >= 0 and square(x - c.x) + square(y - c.y) <= square(c.radius)
      :mask(mask) => mask[i]
    }

    if is_in { found.push(i) }
  }

  found
}

// For a center that's far away, two of these add up to more than an Int holds.
fn square(length: i128) -> i128 { length * length }

fn statistics(values: [i16], selected: [Int], unit: F64) -> Statistics {
  var sum: i128 = 0, squares: i128 = 0, least = Int.max_value(), most = Int.min_value()
  for i in selected {
    value = Int(values[i])
    sum += value
    squares += value * value
    (least, most) = (min(least, value), max(most, value))
  }

  divisor = F64(selected.size) * unit
  Statistics {
    mean: F64(sum) / divisor,
    deviation: F64(selected.size * squares - sum * sum).sqrt() / divisor,
    least: F64(least) / unit,
    most: F64(most) / unit,
  }
}
