import random
import twoenergy { Calibration, Maps, Slice, Smoothing, Window }
import ./colors { colors_of }
import ./made_up { any_calibration, borderline_scans }
import ./samples { scans, typical }

fn dye_free_colors(maps: Maps, window: Window) -> List<(u8, u8, u8)> {
  colors_of(maps.dye_free_view(window))
}

test "dye that's stronger than its reference doesn't look like bone" {
  // Tissue, 20% bone, 100% dye, 110% dye, 100% bone and air.
  low = Slice(6, 1, [50, 350, 1050, 1150, 1550, -1000])
  high = Slice(6, 1, [40, 212, 390, 425, 900, -1000])
  maps = Calibration(typical, 20).separate(low, high)
  window = Window.centered(40, 400)
  expect maps.without_dye.gray_view(window).pixels == [127, 237, 127, 255, 255, 0]
  expect dye_free_colors(maps, window) == [
    (127, 127, 127),
    (237, 237, 237),
    (127, 127, 127),
    (184, 197, 238),
    (255, 255, 255),
    (9, 22, 63),
  ]
}

test "flags are marked at both ends of the scale" {
  (low, high) = scans(2, [(350, 145), (1150, 425)])
  maps = Calibration(typical, 20).separate(low, high)
  expect dye_free_colors(maps, Window(32_766, 32_767)) == [(0, 0, 0), (9, 22, 63)]
  expect dye_free_colors(maps, Window(-32_768, -32_767)) == [(255, 255, 255), (184, 197, 238)]
}

test "smoothed maps have their flags marked too" {
  (low, high) = (Slice(3, 1, [42, 58, 1150]), Slice(3, 1, [44, 36, 425]))
  maps = Calibration(typical, 20).separate_smoothed(low, high, Smoothing(3, 20))
  expect dye_free_colors(maps, Window(0, 255)) == [(40, 40, 40), (40, 40, 40), (184, 197, 238)]
}

test "a pixel is gray exactly when it isn't flagged" (seed: u32, size: u8, level: i8, width: u16) {
  var rng = random.new(seed)
  calibration = any_calibration(edit rng)
  (low, high) = borderline_scans(edit rng, calibration, 1, Int(size) + 1)
  maps = calibration.separate(low, high)

  colors = dye_free_colors(maps, Window.centered(level, 1 + width / 2))
  expect colors.map(((red, green, blue)) => red != green or green != blue) == maps.flags
}
