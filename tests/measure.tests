import random
import twoenergy {
  Calibration, Circle, Maps, Rectangle, Region, RegionError, Slice, Smoothing, Statistics, Window,
}
import ./made_up { any_calibration, any_region, borderline_scans }
import ./samples { scans, typical }

fn rectangle(left: i32, top: i32, width: i32, height: i32) -> Region {
  :rectangle(Rectangle { left, top, width, height })
}

// Its pixels are 20% dye, 60% dye, air and 20% bone.
fn sample_maps() -> Maps {
  low = Slice(2, 2, [250, 650, -1000, 350])
  high = Slice(2, 2, [110, 250, -1000, 212])
  Calibration(typical, 20).separate(low, high)
}

test "a flagged pixel is counted, and left out of the amounts" {
  measured = sample_maps().measure(:mask([true, true, true, false]))
  expect measured.pixels == 3 and measured.flagged == 1
  amounts = measured.amounts else panic("two pixels are mixes")
  expect amounts.dye_percent == Statistics { mean: 40.0, deviation: 20.0, least: 20.0, most: 60.0 }
  expect amounts.bone_percent.most == 0.0
  expect amounts.without_dye_hu.least == 40.0
}

test "a region that's all flagged has no amounts" {
  measured = sample_maps().measure(rectangle(0, 1, 1, 1))
  expect measured.pixels == 1 and measured.flagged == 1 and measured.amounts is none
}

test "air and too strong a dye are left out of every map, but not out of a scan" {
  (low, high) = (Slice(4, 1, [350, -1000, 650, 1150]), Slice(4, 1, [145, -1000, 317, 425]))
  maps = Calibration(typical, 20).separate(low, high)
  expect maps.without_dye.values == [40, -1000, 212, 425]

  row = rectangle(0, 0, 4, 1)
  amounts = maps.measure(row).amounts else panic("two pixels are mixes")
  expect amounts.bone_percent == Statistics { mean: 10.0, deviation: 10.0, least: 0.0, most: 20.0 }
  expect amounts.dye_percent == Statistics { mean: 30.0, deviation: 0.0, least: 30.0, most: 30.0 }
  expect amounts.without_dye_hu
    == Statistics { mean: 126.0, deviation: 86.0, least: 40.0, most: 212.0 }
  expect high.measure(row).mean == -28.25

  air = rectangle(1, 0, 1, 1)
  measured = maps.measure(air)
  expect measured.pixels == 1 and measured.flagged == 1 and measured.amounts is none
  expect high.measure(air).mean == -1000.0
}

test "air is left out of smoothed maps" {
  (low, high) = (Slice(1, 4, [50, 90, 130, -1000]), Slice(1, 4, [40, 54, 68, -1000]))
  maps = Calibration(typical, 20).separate_smoothed(low, high, Smoothing(2, 40))
  expect maps.dye.values == [200, 400, 600, 0]

  dye = maps.measure(rectangle(0, 0, 1, 4)).amounts?.dye_percent else panic("three are mixes")
  expect (dye.mean, dye.least, dye.most) == (4.0, 2.0, 6.0)
}

test "shares below 0% and above 100% aren't cut off" {
  (low, high) = scans(2, [(1070, 370), (1030, 410)])
  maps = Calibration(typical, 20).separate(low, high)
  expect maps.bone.values == [-806, 806]
  expect maps.dye.values == [11_409, 8591]
  expect maps.without_dye.values == [-29, 109]

  amounts = maps.measure(rectangle(0, 0, 2, 1)).amounts else panic("both pixels are mixes")
  expect amounts.bone_percent == Statistics { mean: 0.0, deviation: 8.06, least: -8.06, most: 8.06 }
  expect amounts.dye_percent
    == Statistics { mean: 100.0, deviation: 14.09, least: 85.91, most: 114.09 }
  expect amounts.without_dye_hu
    == Statistics { mean: 40.0, deviation: 69.0, least: -29.0, most: 109.0 }
}

test "a copy of a map is a scan, so its flagged pixels are measured" {
  (low, high) = scans(2, [(350, 145), (-1000, -1000)])
  maps = Calibration(typical, 20).separate(low, high)
  row = rectangle(0, 0, 2, 1)
  of_copy = Slice(2, 1, maps.without_dye.values).measure(row)
  expect of_copy.mean == -480.0 and of_copy.deviation == 520.0

  measured = maps.measure(row)
  expect measured.pixels == 2 and measured.flagged == 1
  expect measured.amounts?.without_dye_hu.mean == 40.0
}

test "a circle whose center is off a scan measures the pixels that are on it" {
  found = Slice(3, 2, [1, 2, 3, 4, 5, 6]).measure(:circle(Circle { x: -1, y: 0, radius: 2 }))
  expect (found.mean, found.least, found.most) == (7.0 / 3.0, 1.0, 4.0)
}

test "an empty mask is refused for its size before it's refused for having no pixels" {
  scan = Slice(3, 2, [1, 2, 3, 4, 5, 6])
  expect scan.measure(:mask(List.filled(5, false))) fails :wrong_mask_size
  expect scan.measure(:mask(List.filled(6, false))) fails :no_pixels
  expect "{RegionError.wrong_mask_size}" == "a mask must have one item for each pixel of the slice"
  expect "{RegionError.no_pixels}" == "the region has no pixel of the slice"
}

test "a region with no pixels, or a mask for another slice, is refused" {
  maps = sample_maps()
  expect maps.measure(rectangle(2, 0, 5, 5)) fails :no_pixels
  expect maps.measure(rectangle(1, 1, -1, -1)) fails :no_pixels
  expect maps.measure(:circle(Circle { x: 0, y: 0, radius: -1 })) fails :no_pixels
  expect maps.measure(:mask([false, false, false, false])) fails :no_pixels
  expect maps.measure(:mask([true])) fails :wrong_mask_size
}

test "the largest shapes overflow nothing" {
  most: i32 = 2_147_483_647
  maps = sample_maps()
  expect maps.measure(rectangle(0, 0, most, most)).pixels == 4
  expect maps.measure(rectangle(most, most, most, most)) fails :no_pixels
  expect maps.measure(:circle(Circle { x: 0, y: -most, radius: most })).pixels == 1
  expect maps.measure(:circle(Circle { x: -most - 1, y: 0, radius: -most - 1 })) fails :no_pixels
  expect maps.measure(:circle(Circle { x: -most - 1, y: -most - 1, radius: most })) fails :no_pixels
}

test "a long row of extreme values is measured exactly" {
  value = each(-32768, 32767)
  slice = Slice(140_000, 1, List.filled(140_000, i16(value)))
  flat = Statistics { mean: F64(value), deviation: 0.0, least: F64(value), most: F64(value) }
  expect slice.measure(rectangle(0, 0, 140_000, 1)) == flat
}

test "drawing at any contrast leaves a measurement as it was" (level: i8, width: u8) {
  maps = sample_maps()
  before = maps.measure(rectangle(0, 0, 2, 2))
  window = Window.centered(level, Int(width) + 1)
  _ = maps.dye.gray_view(window)
  _ = maps.without_dye.gray_view(window)
  _ = maps.dye_overlay(window, window)
  expect maps.measure(rectangle(0, 0, 2, 2)) == before
}

fn selects(region: Region, width: Size, i: Int) -> Bool {
  (x, y) = (i % width, i / width)
  match region {
    :rectangle(r) => r.left <= x < r.left + r.width and r.top <= y < r.top + r.height
    :circle(c) => F64(x - c.x).hypot(F64(y - c.y)) <= F64(c.radius) + 1e-9
    :mask(mask) => mask[i]
  }
}

fn expect_statistics(actual: Statistics, pixels: [i16], positions: [Int], unit: F64) {
  values = positions.map(i => F64(pixels[i]) / unit)
  mean = values.sum() / F64(values.size)
  variance = values.sum(value => (value - mean) * (value - mean)) / F64(values.size)
  expect actual.mean.is_near(mean, 1e-9) and actual.deviation.is_near(variance.sqrt(), 1e-9)
  expect actual.least == values.min() and actual.most == values.max()
}

test "any region measures as a count of its pixels one by one does" (seed: u32) {
  var rng = random.new(seed)
  calibration = any_calibration(edit rng)
  (low, high) = borderline_scans(edit rng, calibration, 23, 9)
  maps = calibration.separate(low, high)
  for _ in 0..4 {
    expect_measured(low, maps, any_region(edit rng, low.width, low.height))
  }
}

fn expect_measured(low: Slice, maps: Maps, region: Region) {
  selected = List.filled_by(low.values.size, i => i).filter(i => selects(region, low.width, i))
  if selected.is_empty() {
    expect maps.measure(region) fails :no_pixels
    expect low.measure(region) fails :no_pixels
    return
  }

  expect_statistics(low.measure(region), low.values, selected, 1.0)

  mixes = selected.filter(i => not maps.flags[i])
  measured = maps.measure(region)
  expect measured.pixels == selected.size and measured.flagged == selected.size - mixes.size
  expect (measured.amounts is none) == mixes.is_empty()
  amounts = measured.amounts else return
  expect_statistics(amounts.bone_percent, maps.bone.values, mixes, 100.0)
  expect_statistics(amounts.dye_percent, maps.dye.values, mixes, 100.0)
  expect_statistics(amounts.without_dye_hu, maps.without_dye.values, mixes, 1.0)
}
