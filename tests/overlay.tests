import random
import twoenergy { Calibration, ColorImage, Slice, Window }
import ./samples { any_calibration, borderline_reading, typical }

test "bone is gray, dye is orange by its share, and air is blue" {
  low = Slice(2, 2, [350, 350, 650, -1000])
  high = Slice(2, 2, [212, 145, 250, -1000])
  maps = Calibration(typical, 20).separate(low, high)
  overlay = maps.dye_overlay(Window(0, 255), Window(2000, 4550))
  pixels: List<u8> = [212, 212, 212, 255, 124, 75, 24, 255, 255, 130, 0, 255, 9, 22, 63, 255]
  expect overlay == ColorImage { width: 2, height: 2, pixels }
}

test "only dye is orange, and only flags are blue" (seed: u32, width: u8, dye_from: i8) {
  var rng = random.new(seed)
  calibration = any_calibration(edit rng)
  readings = List.filled_by(Int(width) + 1, _ => borderline_reading(edit rng, calibration))
  low = Slice(1, readings.size, readings.map(reading => reading.low))
  high = Slice(1, readings.size, readings.map(reading => reading.high))
  maps = calibration.separate(low, high)

  window = Window(-100, 100)
  grays = maps.without_dye.gray_view(window).pixels
  overlay = maps.dye_overlay(window, Window(dye_from, 200))
  expect overlay.width == 1 and overlay.height == readings.size
  for i, is_flagged in maps.flags {
    [red, green, blue, alpha] = overlay.pixels[4 * i..4 * i + 4] else panic("four bytes")
    expect alpha == 255
    if is_flagged {
      expect blue > red
    } else if maps.dye.values[i] > dye_from {
      expect red > blue
    } else {
      expect red == grays[i] and green == grays[i] and blue == grays[i]
    }
  }
}
