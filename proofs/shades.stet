// Shows that rounding leaves a gray close to its line, and never makes dye blue.

part of twoenergy

proof fn fraction_is_close(span: Int, steps: Int, fraction: Int) {
  require 1 <= span <= 65_535, 0 <= steps <= span, fraction == (255 << 24) / span

  spec shade = (steps * fraction + (1 << 23)) / (1 << 24)
  claim -51 * span <= 100 * (shade * span - 255 * steps) <= 51 * span

  shortfall = (255 << 24) - fraction * span
  prove 0 <= shortfall < span
  prove 0 <= steps * shortfall <= 65_535 * span
}

// How far a color is inside the hues that `is_blue` covers. A shade in each channel moves it by 8
// at most.
spec fn Color.blueness(self) -> Int {
  (red, green, blue) = (Int(@red), Int(@green), Int(@blue))
  min(3 * blue + red - 4 * green, 3 * green + blue - 4 * red)
}

proof fn dye_is_not_blue(pixels: [u8], i: Size, gray: u8, color: DyeColor, opacity: u8) {
  require 4 * i + 3 < pixels.size
  require is_tinted(pixels, i, gray, color.to_color(), opacity)

  claim color_at(pixels, i).blueness() <= 3
}
