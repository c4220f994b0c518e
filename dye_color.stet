// The colors that the overlay can draw dye in.

part of twoenergy

// It's never nearly gray or a blue, since those are how the overlay shows no dye and a flagged
// pixel.
pub type DyeColor { pub readonly red: u8, pub readonly green: u8, pub readonly blue: u8 }
  where not is_nearly_gray(red, green, blue) and not is_blue(red, green, blue)

const orange = DyeColor { red: 255, green: 130, blue: 0 }

pub type DyeColorError =
  | red_out_of_range
  | green_out_of_range
  | blue_out_of_range
  | gray
  | like_flags

DyeColorError is Shown {
  fn text(self) -> Text {
    match self {
      :red_out_of_range => "a color's red must be from 0 to 255"
      :green_out_of_range => "a color's green must be from 0 to 255"
      :blue_out_of_range => "a color's blue must be from 0 to 255"
      :gray => "dye can't be nearly gray, so two of its numbers must differ by {min_chroma} or more"
      :like_flags => "dye can't be blue (a hue between 195 and 255), since flagged pixels are"
    }
  }
}

pub fn DyeColor.new(red: Int, green: Int, blue: Int) -> DyeColor fails DyeColorError {
  claim if not 0 <= red <= 255 {
    fails :red_out_of_range
  } else if not 0 <= green <= 255 {
    fails :green_out_of_range
  } else if not 0 <= blue <= 255 {
    fails :blue_out_of_range
  } else if chroma(red, green, blue) < 48 {
    fails :gray
  } else if has_blue_hue(red, green, blue) {
    fails :like_flags
  } else {
    succeeds and result.red == red and result.green == green and result.blue == blue
  }

  r = u8.of(red) else fail :red_out_of_range
  g = u8.of(green) else fail :green_out_of_range
  b = u8.of(blue) else fail :blue_out_of_range
  if is_nearly_gray(r, g, b) { fail :gray }
  if is_blue(r, g, b) { fail :like_flags }
  DyeColor { red: r, green: g, blue: b }
}

// If a color's largest and smallest numbers are closer than this, dye looks like tissue or bone.
const min_chroma = 48

fn is_nearly_gray(red: u8, green: u8, blue: u8) -> Bool {
  max(red, max(green, blue)) - min(red, min(green, blue)) < min_chroma
}

// Whether the hue is above 195 degrees and below 255. A flagged pixel's is about 226.
fn is_blue(red: u8, green: u8, blue: u8) -> Bool {
  4 * Int(green) < 3 * Int(blue) + red and 4 * Int(red) < 3 * Int(green) + blue
}

// How far a color is from gray.
spec fn chroma(red: Int, green: Int, blue: Int) -> Int {
  max(red, max(green, blue)) - min(red, min(green, blue))
}

spec fn chroma_at(pixels: [u8], i: Int) -> Int {
  chroma(pixels[4 * i], pixels[4 * i + 1], pixels[4 * i + 2])
}

// Where blue is the strongest, a color picker's hue is 240 + 60 * (red - green) / chroma.
spec fn has_blue_hue(red: Int, green: Int, blue: Int) -> Bool {
  range = chroma(red, green, blue)
  blue >= max(red, green) and 195 * range < 240 * range + 60 * (red - green) < 255 * range
}

// Whatever the color and the contrasts, a flagged pixel is never close to an unflagged one.
pub proof fn flag_is_never_shown_as_dye(
  maps: Maps,
  window: Window,
  dye_window: Window,
  color: DyeColor,
  flagged: Size,
  other: Size,
) {
  require flagged < maps.flags.size, other < maps.flags.size
  require maps.flags[flagged], not maps.flags[other]

  claim shades_apart(maps.dye_overlay(window, dye_window, color).pixels, flagged, other) > 10

  // Gray adds no blueness, so only rounding can give an unflagged pixel any.
  pixels = maps.dye_overlay(window, dye_window, color).pixels
  gray = window.gray(maps.without_dye.values[other])
  dye_is_not_blue(pixels, other, gray, color, dye_window.gray(maps.dye.values[other]))
  prove blueness(pixels, flagged) >= 87  // That's over 8 * 10 more than the other's.
}

// The most that pixels i and j differ by in red, green or blue.
spec fn shades_apart(pixels: [u8], i: Int, j: Int) -> Int {
  red = Int(pixels[4 * i]) - pixels[4 * j]
  green = Int(pixels[4 * i + 1]) - pixels[4 * j + 1]
  blue = Int(pixels[4 * i + 2]) - pixels[4 * j + 2]
  max(red.abs(), max(green.abs(), blue.abs()))
}

// How far pixel i is inside the hues that `is_blue` covers. A shade in each channel moves it by 8
// at most.
spec fn blueness(pixels: [u8], i: Int) -> Int {
  (red, green, blue) = (Int(pixels[4 * i]), Int(pixels[4 * i + 1]), Int(pixels[4 * i + 2]))
  min(3 * blue + red - 4 * green, 3 * green + blue - 4 * red)
}

proof fn dye_is_not_blue(pixels: [u8], i: Size, gray: u8, color: DyeColor, opacity: u8) {
  require 4 * i + 3 < pixels.size
  require is_tinted(pixels, i, gray, (color.red, color.green, color.blue), opacity)

  claim blueness(pixels, i) <= 3
}

// Solid dye is never nearly gray. Other dye is only drawn as a gray if it's so faint that its exact
// blend is within a shade of one.
pub proof fn dye_is_never_hidden(
  maps: Maps,
  window: Window,
  dye_window: Window,
  color: DyeColor,
  i: Size,
) {
  require i < maps.flags.size, not maps.flags[i]

  spec pixels = maps.dye_overlay(window, dye_window, color).pixels
  spec opacity = dye_window.gray(maps.dye.values[i])
  claim if maps.dye.values[i] >= dye_window.white { chroma_at(pixels, i) >= 48 }
  claim if opacity * chroma(color.red, color.green, color.blue) >= 255 { chroma_at(pixels, i) > 0 }
}

pub proof fn no_color_means_orange(
  maps: Maps,
  window: Window,
  dye_window: Window,
  color: DyeColor,
) {
  require color.red == 255, color.green == 130, color.blue == 0

  claim maps.dye_overlay(window, dye_window) == maps.dye_overlay(window, dye_window, color)
}
