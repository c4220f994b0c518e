// Shows where the dye is, in color.

part of twoenergy

// Red, green, blue and alpha for each pixel, row by row from the top left, as a canvas takes them.
pub data ColorImage { width: Size, height: Size, pixels: List<u8> }

// Draws the dye in orange, over the view with the dye removed. `window` sets that view's contrast,
// and `dye_window` the shares of dye over which the orange goes from clear to solid. Flagged pixels
// are tinted blue.
pub simd fn Maps.dye_overlay(self, window: Window, dye_window: Window) -> ColorImage {
  claim result.pixels.size == 4 * @flags.size

  // A flagged pixel is more blue than red, so it can't be taken for dye.
  claim every i, is_flagged in @flags {
    if is_flagged { result.pixels[4 * i + 2] > result.pixels[4 * i] }
  }

  simd512.enable()

  count = @flags.size
  var pixels = List.filled(4 * count, u8(0))
  for i in 0..count {
    gray = window.gray(@without_dye.values[i])
    color = overlay_color(gray, dye_window.gray(@dye.values[i]), @flags[i])
    pixels[4 * i] = color.red
    pixels[4 * i + 1] = color.green
    pixels[4 * i + 2] = color.blue
    pixels[4 * i + 3] = 255
  }

  ColorImage { width: @dye.width, height: @dye.height, pixels }
}

data Color { red: u8, green: u8, blue: u8 }

const dye_color = Color { red: 255, green: 130, blue: 0 }
const flag_color = Color { red: 30, green: 70, blue: 200 }
const flag_opacity: u8 = 80

inline fn overlay_color(gray: u8, dye_opacity: u8, is_flagged: Bool) -> Color {
  opacity = if is_flagged { flag_opacity } else { dye_opacity }
  Color {
    red: blend(gray, if is_flagged { flag_color.red } else { dye_color.red }, opacity),
    green: blend(gray, if is_flagged { flag_color.green } else { dye_color.green }, opacity),
    blue: blend(gray, if is_flagged { flag_color.blue } else { dye_color.blue }, opacity),
  }
}

inline fn blend(under: u8, over: u8, opacity: u8) -> u8 {
  u8((u16(under) * u16(255 - opacity) + u16(over) * u16(opacity) + 127) / 255)
}
