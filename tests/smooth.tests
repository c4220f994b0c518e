import random
import twoenergy { Calibration, Maps, Rectangle, Slice, Smoothing, SmoothingError }
import ./samples { scans, typical, widest }

fn unsmoothed(pair: (Slice, Slice), noise: i16 = 20) -> Maps {
  Calibration(typical, noise).separate(pair.0, pair.1)
}

fn smoothed(pair: (Slice, Slice), radius: Int, edge_limit: Int) -> Maps {
  smoothed_with(Calibration(typical, 20), pair, Smoothing(radius, edge_limit))
}

// Both versions have to give these maps.
fn smoothed_with(calibration: Calibration, pair: (Slice, Slice), smoothing: Smoothing) -> Maps {
  maps = calibration.separate_smoothed(pair.0, pair.1, smoothing)
  expect maps == calibration.separate_smoothed_plain(pair.0, pair.1, smoothing)
  maps
}

test "partners are in the circle and on the slice" {
  spot = scans(3, List.filled_by(9, i => if i == 4 { (110, 61) } else { (50, 40) }))
  expect smoothed(spot, 1, 60).dye.values == [0, 150, 0, 150, 120, 150, 0, 150, 0]
  expect smoothed(spot, 2, 60).dye.values == [100, 86, 100, 86, 67, 86, 100, 86, 100]

  maps = smoothed(spot, each(1, 2), 60)
  expect (maps.dye.width, maps.dye.height) == (3, 3)
  expect maps.bone.values == [0; 9]
  expect maps.without_dye.values == [40; 9]

  expect unsmoothed(spot).dye.get(1, 1) == 600
  expect smoothed(spot, 1, 59) == unsmoothed(spot)
  expect smoothed(spot, 0, 60) == unsmoothed(spot)
}

test "plaque takes the dye beside it only if both scans are within the limit" {
  row = scans(4, [(350, 212), (350, 212), (350, 145), (350, 145)])
  sharp = smoothed(row, 1, 66)
  expect sharp.bone.values == [2000, 2000, 0, 0]
  expect sharp.dye.values == [0, 0, 3000, 3000]
  expect sharp.without_dye.values == [212, 212, 40, 40]

  smeared = smoothed(row, 1, 67)
  expect smeared.bone.values == [2000, 1333, 667, 0]
  expect smeared.dye.values == [0, 1000, 2000, 3000]
  expect smeared.without_dye.values == [212, 155, 97, 40]
}

test "a flagged pixel keeps its values, and is neither a partner nor a barrier" {
  maps = smoothed(scans(3, [(50, 40), (0, 0), (90, 54)]), 2, 100)
  expect maps.flags == [false, true, false]
  expect maps.dye.values == [200, 0, 200]
  expect maps.without_dye.values == [40, 0, 40]

  measured = maps.measure(:mask([true, true, true]))
  amounts = measured.amounts else panic("two pixels aren't flagged")
  expect (measured.pixels, measured.flagged) == (3, 1)
  expect (amounts.dye_percent.mean, amounts.dye_percent.deviation) == (2.0, 0.0)
}

test "a partner's partner doesn't count" {
  column = scans(1, [(50, 40), (90, 54), (130, 68)])
  expect unsmoothed(column).dye.values == [0, 400, 800]
  expect smoothed(column, each(2, 8), 40).dye.values == [200, 400, 600]
}

test "the end of one row isn't beside the start of the next" {
  pair = scans(4, List.filled_by(8, i => if i == 3 { (110, 61) } else { (50, 40) }))
  expect smoothed(pair, 1, 60).dye.values == [0, 0, 150, 200, 0, 0, 0, 200]
}

test "a half is rounded away from zero" {
  row = scans(2, [(50, 40), (50, 41)])
  before = unsmoothed(row)
  expect before.bone.values == [0, 30]
  expect before.dye.values == [0, -45]
  expect before.without_dye.values == [40, 43]

  after = smoothed(row, 1, 20)
  expect after.bone.values == [15, 15]
  expect after.dye.values == [-23, -23]
  expect after.without_dye.values == [42, 42]
}

test "a wrong radius or limit is refused, and the radius is named first" {
  expect Smoothing(each(9, -1, Int.max_value()), each(60, -1)) fails :radius_out_of_range
  expect Smoothing(3, -1) fails :negative_edge_limit
  expect "{SmoothingError.radius_out_of_range}" == "the smoothing radius must be from 0 to 8 pixels"
  expect "{SmoothingError.negative_edge_limit}" == "the edge limit must be 0 HU or more"
}

test "a limit of 0 gives the unsmoothed maps" {
  square = scans(2, [(50, 40), (50, 41), (51, 40), (50, 41)])
  expect smoothed(square, 8, 0) == unsmoothed(square)
}

test "smoothing refuses slices of different shapes" {
  (low, high) = (Slice(2, 3, List.filled(6, 50)), Slice(3, 2, List.filled(6, 40)))
  (calibration, smoothing) = (Calibration(typical, 20), Smoothing(each(0, 3), 20))
  expect calibration.separate_smoothed(low, high, smoothing) fails :different_shapes
  expect calibration.separate_smoothed_plain(low, high, smoothing) fails :different_shapes
}

test "a limit can be any size, even between the furthest readings that aren't flagged" {
  calibration = Calibration(widest, 3999)
  row = scans(3, [(-11_999, -11_999), (11_999, 11_999), (-32_768, 32_767)])
  expect smoothed_with(calibration, row, Smoothing(8, 23_997)).bone.values == [-2499, 12_499, 0]

  limit = each(23_998, 32_768, 65_536, 1 << 32, Int.max_value())
  expect smoothed_with(calibration, row, Smoothing(8, limit)).bone.values == [5000, 5000, 0]
}

test "a whole circle of the largest values keeps them" {
  calibration = Calibration(widest, 3999)
  value: i16 = each(-11_999, 11_999)
  (low, high) = scans(19, List.filled(19 * 19, (value, value)))
  maps = smoothed_with(calibration, (low, high), Smoothing(8, 1))
  expect not maps.flags.has(true)
  expect maps == calibration.separate(low, high)
}

// The share of the pixels that have over 8% dye, the dye-free deviation, and the mean dye.
fn noise_of(maps: Maps) -> (F64, F64, F64) {
  all = maps.measure(:rectangle(Rectangle { left: 0, top: 0, width: 80, height: 80 }))
  amounts = all.amounts else panic("tissue isn't flagged")
  speckled = F64(maps.dye.values.count(dye => dye > 800)) / F64(all.pixels)
  (speckled, amounts.without_dye_hu.deviation, amounts.dye_percent.mean)
}

test "a scanner's usual noise is smoothed out of tissue" {
  set_time_limit(120s)
  var rng = random.new(each(1..4)), pixels = List<(i16, i16)>()
  for _ in 0..80 * 80 {
    pixels.push((with_noise(50, edit rng), with_noise(40, edit rng)))
  }

  tissue = scans(80, pixels)
  (speckled_before, deviation_before, _) = noise_of(unsmoothed(tissue, 60))
  expect speckled_before > 0.1 and deviation_before > 35.0

  maps = smoothed_with(Calibration(typical, 60), tissue, Smoothing(3, 60))
  (speckled, deviation, dye_percent) = noise_of(maps)
  expect speckled < 0.005 and deviation < 10.0 and -0.5 < dye_percent < 0.5
}

fn with_noise(value: Int, edit rng: random.Rng) -> i16 {
  i16(value + ((15.0 * rng.normal()).round().to_int() else panic("noise is finite")))
}
