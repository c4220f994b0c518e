import random
import twoenergy { Calibration, ColorImage, DyeColor, Maps, Slice, Smoothing, Window }
import ./colors { colors_of }
import ./made_up { any_calibration, borderline_scans }
import ./samples { typical }

test "bone is gray, dye is orange by its share, and air is blue" {
  low = Slice(2, 2, [350, 350, 650, -1000])
  high = Slice(2, 2, [212, 145, 250, -1000])
  maps = Calibration(typical, 20).separate(low, high)
  overlay = maps.dye_overlay(Window(0, 255), Window(2000, 4550))
  pixels: List<u8> = [212, 212, 212, 255, 124, 75, 24, 255, 255, 130, 0, 255, 9, 22, 63, 255]
  expect overlay == ColorImage { width: 2, height: 2, pixels }
}

test "only dye is orange, and only flags are blue" (seed: u32, width: u8, dye_from: i8) {
  var rng = random.new(seed)
  calibration = any_calibration(edit rng)
  (low, high) = borderline_scans(edit rng, calibration, 1, Int(width) + 1)
  maps = calibration.separate(low, high)

  window = Window(-100, 100)
  grays = maps.without_dye.gray_view(window).pixels
  overlay = maps.dye_overlay(window, Window(dye_from, 200))
  expect overlay.width == 1 and overlay.height == Int(width) + 1
  for i, is_flagged in maps.flags {
    [red, green, blue, alpha] = overlay.pixels[4 * i..4 * i + 4] else panic("four bytes")
    expect alpha == 255
    if is_flagged {
      expect blue > red
    } else if maps.dye.values[i] > dye_from {
      expect red > blue
    } else {
      expect red == grays[i] and green == grays[i] and blue == grays[i]
    }
  }
}

// Tissue, 20% bone, 30% dye, both of those together, and 100% dye.
fn row() -> Maps {
  low = Slice(5, 1, [50, 350, 350, 650, 1050])
  high = Slice(5, 1, [40, 212, 145, 317, 390])
  Calibration(typical, 20).separate(low, high)
}

fn overlay_colors(maps: Maps, color: DyeColor) -> List<(u8, u8, u8)> {
  colors_of(maps.dye_overlay(Window(0, 255), Window(0, 5100), color))
}

test "the same maps are drawn in one color and then another, and measure the same" {
  maps = row()
  before = maps.measure(:mask(List.filled(5, true)))
  amounts = before.amounts else panic("the row is of mixes")
  expect amounts.bone_percent.mean == 8.0 and amounts.dye_percent.mean == 32.0

  green = overlay_colors(maps, DyeColor(0, 255, 0))
  expect green == [(40, 40, 40), (212, 212, 212), (16, 166, 16), (87, 237, 87), (0, 255, 0)]
  other = overlay_colors(maps, DyeColor(200, 30, 60))
  expect other == [(40, 40, 40), (212, 212, 212), (134, 34, 52), (205, 105, 123), (200, 30, 60)]
  expect overlay_colors(maps, DyeColor(0, 255, 0)) == green

  expect maps == row()
  expect maps.measure(:mask(List.filled(5, true))) == before
}

test "the dye window takes a chosen color from clear to solid" {
  overlay = row().dye_overlay(Window(0, 255), Window(3000, 8100), DyeColor(255, 255, 0))
  expect colors_of(overlay)
    == [(40, 40, 40), (212, 212, 212), (40, 40, 40), (212, 212, 212), (255, 255, 0)]
}

test "a dye window whose black is below 0 tints tissue" {
  overlay = row().dye_overlay(Window(0, 255), Window.centered(1000, 4000))
  expect colors_of(overlay)[0] == (94, 63, 30)
}

test "choosing orange is the same as giving no color" {
  orange = overlay_colors(row(), DyeColor(255, 130, 0))
  expect orange == [(40, 40, 40), (212, 212, 212), (166, 93, 16), (237, 164, 87), (255, 130, 0)]
  expect colors_of(row().dye_overlay(Window(0, 255), Window(0, 5100))) == orange
}

test "smoothed maps are drawn in a chosen color" {
  (low, high) = (Slice(1, 3, [50, 90, 130]), Slice(1, 3, [40, 54, 68]))
  maps = Calibration(typical, 20).separate_smoothed(low, high, Smoothing(2, 40))
  expect maps.dye.values == [200, 400, 600]
  expect overlay_colors(maps, DyeColor(255, 0, 0)) == [(48, 38, 38), (57, 37, 37), (65, 35, 35)]
}

test "air and metal stay blue in any color" {
  (low, high) = (Slice(2, 1, [-1000, 3000]), Slice(2, 1, [-1000, 3000]))
  color = DyeColor(each(0, 200), 255, each(0, 255))
  expect overlay_colors(Calibration(typical, 20).separate(low, high), color)
    == [(9, 22, 63), (184, 197, 238)]
}
