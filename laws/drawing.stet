// What a radiologist relies on in the pictures, whatever the contrast and the color.

part of twoenergy

// Whether pixel b is at least as bright as pixel a, if its value is at least as high.
spec fn GrayImage.keeps_order(self, values: [i16], a: Size, b: Size) -> Bool {
  @pixels.size == values.size
    and if a < values.size and b < values.size and values[a] <= values[b] {
      @pixels[a] <= @pixels[b]
    }
}

// A scan and a map are different types, so the law is stated for each.
pub proof fn higher_is_never_darker(slice: Slice, window: Window, a: Size, b: Size) {
  claim slice.gray_view(window).keeps_order(slice.values, a, b)
}

pub proof fn higher_is_never_darker_in_a_map(map: MaterialMap, window: Window, a: Size, b: Size) {
  claim map.gray_view(window).keeps_order(map.values, a, b)
}

// Whatever the color and the contrasts, a flagged pixel is never close to an unflagged one.
pub proof fn flag_is_never_shown_as_dye(
  maps: Maps,
  window: Window,
  dye_window: Window,
  color: DyeColor,
  flagged: Size,
  other: Size,
) {
  require flagged < maps.flags.size, other < maps.flags.size
  require maps.flags[flagged], not maps.flags[other]

  spec pixels = maps.dye_overlay(window, dye_window, color).pixels
  claim color_at(pixels, flagged).shades_from(color_at(pixels, other)) > 10

  // Gray adds no blueness, so only rounding can give an unflagged pixel any.
  gray = window.gray(maps.without_dye.values[other])
  dye_is_not_blue(pixels, other, gray, color, dye_window.gray(maps.dye.values[other]))
  prove color_at(pixels, flagged).blueness() >= 87  // That's over 8 * 10 more than the other's.
}

// The most that two colors differ by in red, green or blue.
spec fn Color.shades_from(self, other: Color) -> Int {
  red = Int(@red) - other.red
  green = Int(@green) - other.green
  blue = Int(@blue) - other.blue
  max(red.abs(), max(green.abs(), blue.abs()))
}

// Solid dye is never nearly gray. Other dye is only drawn as a gray if it's so faint that its exact
// blend is within a shade of one.
pub proof fn dye_is_never_hidden(
  maps: Maps,
  window: Window,
  dye_window: Window,
  color: DyeColor,
  i: Size,
) {
  require i < maps.flags.size, not maps.flags[i]

  spec drawn = color_at(maps.dye_overlay(window, dye_window, color).pixels, i)
  spec opacity = dye_window.gray(maps.dye.values[i])
  claim if maps.dye.values[i] >= dye_window.white { drawn.chroma() >= 48 }
  claim if opacity * color.to_color().chroma() >= 255 { drawn.chroma() > 0 }
}

pub proof fn no_color_means_orange(
  maps: Maps,
  window: Window,
  dye_window: Window,
  color: DyeColor,
) {
  require color.red == 255, color.green == 130, color.blue == 0

  claim maps.dye_overlay(window, dye_window) == maps.dye_overlay(window, dye_window, color)
}
