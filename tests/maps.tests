import random
import twoenergy { Calibration, Slice, Smoothing, Window }
import ./made_up { any_calibration, borderline_scans }
import ./samples { reading, scans, scans_of, typical, widest }

test "bone, dye, tissue and air each go to the right maps" {
  low = Slice(2, 2, [350, 350, 50, -1000])
  high = Slice(2, 2, [212, 145, 40, -990])
  maps = Calibration(typical, 20).separate(low, high)
  expect [maps.bone, maps.dye, maps.without_dye].all(map => map.width == 2 and map.height == 2)
  expect maps.bone.values == [2000, 0, 0, 0]
  expect maps.dye.values == [0, 3000, 0, 0]
  expect maps.without_dye.values == [212, 40, 40, -990]
  expect maps.flags == [false, false, false, true]
}

test "fat, air or metal in part of a pixel passes for a mix, even when smoothed and measured" {
  // Marrow, a sinus wall, and 30% dye with a twentieth of metal.
  (low_hu, high_hu, bone, dye) =
    each((222, 116, 472, 1013), (785, 330, 978, 5884), (486, 291, 2937, -46))
  (low, high) =
    (Slice(3, 3, List.filled(9, i16(low_hu))), Slice(3, 3, List.filled(9, i16(high_hu))))
  maps = Calibration(typical, 20).separate(low, high)
  expect not maps.flags.has(true)
  expect maps.bone.values == [i16(bone); 9] and maps.dye.values == [i16(dye); 9]

  expect Calibration(typical, 20).separate_smoothed(low, high, Smoothing(3, 20)) == maps
  expect maps.measure(:mask(List.filled(9, true))).amounts?.dye_percent.mean == F64(dye) / 100.0
}

test "rounded bone has its trace of dye in the maps, and no flag" {
  (low, high) = scans(1, [(81, 57)])  // This is 2.034% bone.
  maps = Calibration(typical, 20).separate(low, high)
  expect maps.flags == [false]
  expect maps.bone.values == [184] and maps.dye.values == [35] and maps.without_dye.values == [56]
}

test "the dye map's gray view doesn't mark flags" {
  (low, high) = scans(3, [(50, 40), (-1000, -1000), (350, 145)])
  maps = Calibration(typical, 20).separate(low, high)
  expect maps.dye.gray_view(Window(-1000, 4100)).pixels == [50, 50, 200]
}

test "a map is read and drawn as a scan of the same values is" {
  low = Slice(3, 2, [350, 350, 1550, -1000, 1150, -110])
  high = Slice(3, 2, [212, 145, 900, -1000, 425, -80])
  map = Calibration(typical, 20).separate(low, high).without_dye
  scan = Slice(3, 2, [212, 40, 900, -1000, 425, -80])
  expect map.gray_view(Window(-100, 500)) == scan.gray_view(Window(-100, 500))

  (x, y) = (each(-1..4), each(-1..3))
  expect map.get(x, y) == scan.get(x, y)
}

test "slices of different shapes are refused, even with as many pixels" {
  high = each(Slice(1, 2, [0, 0]), Slice(1, 1, [0]))
  low = Slice(2, 1, [0, 0])
  expect Calibration(typical, 20).separate(low, high) fails :different_shapes
  expect Calibration(typical, 20).separate_plain(low, high) fails :different_shapes
}

fn expect_versions_agree(calibration: Calibration, pair: (Slice, Slice)) {
  expect calibration.separate(pair.0, pair.1) == calibration.separate_plain(pair.0, pair.1)
}

test "SIMD and plain agree near the edge of any triangle, at any width" (seed: u32, width: u8) {
  var rng = random.new(seed)
  calibration = any_calibration(edit rng)
  expect_versions_agree(calibration, borderline_scans(edit rng, calibration, Int(width) + 1, 1))
}

test "SIMD and plain agree on extreme readings" (seed: u32) {
  var rng = random.new(seed)
  values = [-32768, -12000, -11999, -8000, 0, 8000, 11999, 12000, 32767]
  pixels = values.flat_map(low => values.map(high => reading(low, high)))
  expect_versions_agree(any_calibration(edit rng), scans_of(pixels.size, pixels))
  expect_versions_agree(Calibration(widest, 3999), scans_of(pixels.size, pixels))
}

test "SIMD and plain agree on several bands, with one mix anywhere in the air" {
  set_time_limit(120s)
  pixels = List.filled_by(40_001, i => {
    if i % 129 == 0 { reading(350, 212) } else { reading(-1000, -1000 + i % 7) }
  })

  expect_versions_agree(Calibration(typical, 20), scans_of(pixels.size, pixels))
}
