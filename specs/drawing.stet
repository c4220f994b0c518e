// What the claims about pictures and colors mean. The numbers and formulas are written out here, so
// that a slip in the code can't change them too.

part of twoenergy

spec fn GrayImage.shows(self, width: Size, height: Size, values: [i16], window: Window) -> Bool {
  (@width, @height, @pixels.size) == (width, height, values.size)
    and every i, value in values { @pixels[i] == window.gray(value) }
}

// Whether pixel i has the flags' blue over `gray`.
spec fn is_marked(pixels: [u8], i: Int, gray: Int) -> Bool {
  is_tinted(pixels, i, gray, Color { red: 30, green: 70, blue: 200 }, 80)
}

// Whether pixel i is solid, and the nearest color to `tint` over `gray` at an opacity out of 255.
spec fn is_tinted(pixels: [u8], i: Int, gray: Int, tint: Color, opacity: Int) -> Bool {
  is_nearest_shade(pixels[4 * i], gray * (255 - opacity) + tint.red * opacity)
    and is_nearest_shade(pixels[4 * i + 1], gray * (255 - opacity) + tint.green * opacity)
    and is_nearest_shade(pixels[4 * i + 2], gray * (255 - opacity) + tint.blue * opacity)
    and pixels[4 * i + 3] == 255
}

spec fn is_nearest_shade(shade: Int, in_255ths: Int) -> Bool {
  -127 <= 255 * shade - in_255ths <= 127
}

spec fn color_at(pixels: [u8], i: Int) -> Color {
  Color { red: pixels[4 * i], green: pixels[4 * i + 1], blue: pixels[4 * i + 2] }
}

// Whether pixel i is solid, and exactly this color.
spec fn has_color(pixels: [u8], i: Int, color: Color) -> Bool {
  pixels[4 * i] == color.red
    and pixels[4 * i + 1] == color.green
    and pixels[4 * i + 2] == color.blue
    and pixels[4 * i + 3] == 255
}

// How far a color is from gray.
spec fn Color.chroma(self) -> Int {
  max(@red, max(@green, @blue)) - min(@red, min(@green, @blue))
}

// Where blue is the strongest, a color picker's hue is 240 + 60 * (red - green) / chroma.
spec fn Color.has_blue_hue(self) -> Bool {
  range = @chroma()
  @blue >= max(@red, @green) and 195 * range < 240 * range + 60 * (Int(@red) - @green) < 255 * range
}
