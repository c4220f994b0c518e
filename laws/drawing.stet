// What a radiologist relies on in the pictures, whatever the contrast and the color.

part of twoenergy

pub proof fn higher_is_never_darker(slice: Slice, window: Window, a: Size, b: Size) {
  require a < slice.values.size, b < slice.values.size, slice.values[a] <= slice.values[b]

  claim slice.gray_view(window).pixels[a] <= slice.gray_view(window).pixels[b]
}

pub proof fn higher_is_never_darker_in_a_map(map: MaterialMap, window: Window, a: Size, b: Size) {
  require a < map.values.size, b < map.values.size, map.values[a] <= map.values[b]

  claim map.gray_view(window).pixels[a] <= map.gray_view(window).pixels[b]
}

// Whatever the color and the contrasts, a flagged pixel is never close to an unflagged one.
pub proof fn flag_is_never_shown_as_dye(
  maps: Maps,
  window: Window,
  dye_window: Window,
  color: DyeColor,
  flagged: Size,
  other: Size,
) {
  require flagged < maps.flags.size, other < maps.flags.size
  require maps.flags[flagged], not maps.flags[other]

  claim shades_apart(maps.dye_overlay(window, dye_window, color).pixels, flagged, other) > 10

  // Gray adds no blueness, so only rounding can give an unflagged pixel any.
  pixels = maps.dye_overlay(window, dye_window, color).pixels
  gray = window.gray(maps.without_dye.values[other])
  dye_is_not_blue(pixels, other, gray, color, dye_window.gray(maps.dye.values[other]))
  prove blueness(pixels, flagged) >= 87  // That's over 8 * 10 more than the other's.
}

// The most that pixels i and j differ by in red, green or blue.
spec fn shades_apart(pixels: [u8], i: Int, j: Int) -> Int {
  red = Int(pixels[4 * i]) - pixels[4 * j]
  green = Int(pixels[4 * i + 1]) - pixels[4 * j + 1]
  blue = Int(pixels[4 * i + 2]) - pixels[4 * j + 2]
  max(red.abs(), max(green.abs(), blue.abs()))
}

// Solid dye is never nearly gray. Other dye is only drawn as a gray if it's so faint that its exact
// blend is within a shade of one.
pub proof fn dye_is_never_hidden(
  maps: Maps,
  window: Window,
  dye_window: Window,
  color: DyeColor,
  i: Size,
) {
  require i < maps.flags.size, not maps.flags[i]

  spec pixels = maps.dye_overlay(window, dye_window, color).pixels
  spec opacity = dye_window.gray(maps.dye.values[i])
  claim if maps.dye.values[i] >= dye_window.white { chroma_at(pixels, i) >= 48 }
  claim if opacity * chroma(color.red, color.green, color.blue) >= 255 { chroma_at(pixels, i) > 0 }
}

pub proof fn no_color_means_orange(
  maps: Maps,
  window: Window,
  dye_window: Window,
  color: DyeColor,
) {
  require color.red == 255, color.green == 130, color.blue == 0

  claim maps.dye_overlay(window, dye_window) == maps.dye_overlay(window, dye_window, color)
}
