// Makes up a scan, and panics unless the package gives the plain versions' answers on it.
import random
import twoenergy { Calibration, DyeColor, Maps, Region, Slice, Smoothing, Window }
import ./made_up {
  any_calibration, any_color, any_region, any_smoothing, any_window, far_region, patches,
}
import ./plain
import ./samples { scans_of }

pub fn with_plain(seed: Int, width: Size, height: Size) {
  var rng = random.new(seed)
  calibration = any_calibration(edit rng)
  (low, high) = scans_of(width, patches(edit rng, calibration, width * height))

  maps = calibration.separate(low, high)
  if maps != calibration.separate_plain(low, high) { panic("the maps differ") }

  for _ in 0..2 {
    window = any_window(edit rng, maps.without_dye)
    compare_views(maps, window, any_window(edit rng, maps.dye), any_color(edit rng))
  }

  for _ in 0..6 {
    compare_measurements(maps, low, any_region(edit rng, width, height))
  }

  compare_measurements(maps, low, far_region(edit rng, width, height))

  smoothed = compare_smoothing(calibration, low, high, any_smoothing(edit rng, calibration))
  compare_views(
    smoothed,
    any_window(edit rng, smoothed.without_dye),
    any_window(edit rng, smoothed.dye),
    any_color(edit rng),
  )
  compare_measurements(smoothed, high, any_region(edit rng, width, height))
}

// Returns the smoothed maps.
fn compare_smoothing(
  calibration: Calibration,
  low: Slice,
  high: Slice,
  smoothing: Smoothing,
) -> Maps {
  before = calibration.separate(low, high)
  after = calibration.separate_smoothed(low, high, smoothing)
  if after != calibration.separate_smoothed_plain(low, high, smoothing) {
    panic("the smoothed maps differ")
  }

  if after.flags != before.flags { panic("smoothing changed a flag") }

  expected = plain.smooth(before, low, high, smoothing)
  for n, map in [after.bone, after.dye, after.without_dye] {
    if (map.width, map.height) != (low.width, low.height) { panic("smoothing changed a shape") }
    if map.values != expected[n] { panic("a smoothed value is wrong") }
  }

  after
}

fn compare_views(maps: Maps, window: Window, dye_window: Window, color: DyeColor) {
  if maps.without_dye.gray_view(window) != plain.gray_view(maps.without_dye, window) {
    panic("a gray view differs")
  }

  if maps.dye_free_view(window) != plain.dye_free_view(maps, window) {
    panic("a marked dye-free view differs")
  }

  orange = [255, 130, 0]
  if maps.dye_overlay(window, dye_window) != plain.dye_overlay(maps, window, dye_window, orange) {
    panic("an overlay differs")
  }

  expected = plain.dye_overlay(maps, window, dye_window, [color.red, color.green, color.blue])
  if maps.dye_overlay(window, dye_window, color) != expected {
    panic("an overlay in a chosen color differs")
  }
}

fn compare_measurements(maps: Maps, scan: Slice, region: Region) {
  of_maps = maps.measure(region) catch :no_pixels {
    if plain.measure_maps(maps, region) is none { return }
    panic("a region with pixels was refused")
  }

  if of_maps != plain.measure_maps(maps, region) { panic("a measurement of maps differs") }
  if scan.measure(region) != plain.measure_slice(scan, region) {
    panic("a measurement of a scan differs")
  }
}
