// The colors that the overlay can draw dye in.

part of twoenergy

// It's never nearly gray or a blue, since those are how the overlay shows no dye and a flagged
// pixel. Callers read its numbers as bytes, and inside the package it becomes a `Color`.
pub type DyeColor { pub readonly red: u8, pub readonly green: u8, pub readonly blue: u8 }
  where not Color { red, green, blue }.is_nearly_gray() and not Color { red, green, blue }.is_blue()

const orange = DyeColor { red: 255, green: 130, blue: 0 }

pub type DyeColorError =
  | red_out_of_range
  | green_out_of_range
  | blue_out_of_range
  | gray
  | like_flags

DyeColorError is Shown {
  fn text(self) -> Text {
    match self {
      :red_out_of_range => "a color's red must be from 0 to 255"
      :green_out_of_range => "a color's green must be from 0 to 255"
      :blue_out_of_range => "a color's blue must be from 0 to 255"
      :gray => "dye can't be nearly gray, so two of its numbers must differ by {min_chroma} or more"
      :like_flags => "dye can't be blue (a hue between 195 and 255), since flagged pixels are"
    }
  }
}

pub fn DyeColor.new(red: Int, green: Int, blue: Int) -> DyeColor fails DyeColorError {
  claim if not 0 <= red <= 255 {
    fails :red_out_of_range
  } else if not 0 <= green <= 255 {
    fails :green_out_of_range
  } else if not 0 <= blue <= 255 {
    fails :blue_out_of_range
  } else if Color { red: u8(red), green: u8(green), blue: u8(blue) }.chroma() < 48 {
    fails :gray
  } else if Color { red: u8(red), green: u8(green), blue: u8(blue) }.has_blue_hue() {
    fails :like_flags
  } else {
    succeeds and result.red == red and result.green == green and result.blue == blue
  }

  r = u8.of(red) else fail :red_out_of_range
  g = u8.of(green) else fail :green_out_of_range
  b = u8.of(blue) else fail :blue_out_of_range
  color = Color { red: r, green: g, blue: b }
  if color.is_nearly_gray() { fail :gray }
  if color.is_blue() { fail :like_flags }
  DyeColor { red: r, green: g, blue: b }
}

// The claims about the overlay call this too, so it has one of its own.
fn DyeColor.to_color(self) -> Color {
  claim result.red == @red and result.green == @green and result.blue == @blue

  Color { red: @red, green: @green, blue: @blue }
}

// If a color's largest and smallest numbers are closer than this, dye looks like tissue or bone.
const min_chroma = 48

fn Color.is_nearly_gray(self) -> Bool {
  max(@red, max(@green, @blue)) - min(@red, min(@green, @blue)) < min_chroma
}

// Whether the hue is above 195 degrees and below 255. A flagged pixel's is about 226.
fn Color.is_blue(self) -> Bool {
  4 * @green < 3 * @blue + @red and 4 * @red < 3 * @green + @blue
}
