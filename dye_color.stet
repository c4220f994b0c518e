// The colors that the overlay can draw dye in.

part of twoenergy

// It's never nearly gray or a blue, since those are how the overlay shows no dye and a flagged
// pixel.
pub type DyeColor { pub readonly red: u8, pub readonly green: u8, pub readonly blue: u8 }
  where not is_nearly_gray(red, green, blue) and not is_blue(red, green, blue)

const orange = DyeColor { red: 255, green: 130, blue: 0 }

pub type DyeColorError =
  | red_out_of_range
  | green_out_of_range
  | blue_out_of_range
  | gray
  | like_flags

DyeColorError is Shown {
  fn text(self) -> Text {
    match self {
      :red_out_of_range => "a color's red must be from 0 to 255"
      :green_out_of_range => "a color's green must be from 0 to 255"
      :blue_out_of_range => "a color's blue must be from 0 to 255"
      :gray => "dye can't be nearly gray, so two of its numbers must differ by {min_chroma} or more"
      :like_flags => "dye can't be blue (a hue between 195 and 255), since flagged pixels are"
    }
  }
}

pub fn DyeColor.new(red: Int, green: Int, blue: Int) -> DyeColor fails DyeColorError {
  claim if not 0 <= red <= 255 {
    fails :red_out_of_range
  } else if not 0 <= green <= 255 {
    fails :green_out_of_range
  } else if not 0 <= blue <= 255 {
    fails :blue_out_of_range
  } else if chroma(red, green, blue) < 48 {
    fails :gray
  } else if has_blue_hue(red, green, blue) {
    fails :like_flags
  } else {
    succeeds and result.red == red and result.green == green and result.blue == blue
  }

  r = u8.of(red) else fail :red_out_of_range
  g = u8.of(green) else fail :green_out_of_range
  b = u8.of(blue) else fail :blue_out_of_range
  if is_nearly_gray(r, g, b) { fail :gray }
  if is_blue(r, g, b) { fail :like_flags }
  DyeColor { red: r, green: g, blue: b }
}

// If a color's largest and smallest numbers are closer than this, dye looks like tissue or bone.
const min_chroma = 48

fn is_nearly_gray(red: u8, green: u8, blue: u8) -> Bool {
  max(red, max(green, blue)) - min(red, min(green, blue)) < min_chroma
}

// Whether the hue is above 195 degrees and below 255. A flagged pixel's is about 226.
fn is_blue(red: u8, green: u8, blue: u8) -> Bool {
  4 * Int(green) < 3 * Int(blue) + red and 4 * Int(red) < 3 * Int(green) + blue
}
