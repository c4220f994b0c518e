// Works out one pixel's color, in arithmetic that fits 16-bit lanes.

part of twoenergy

// A byte of an image, while it's in a 16-bit lane.
type Shade = u16 where it <= 255

data Color { red: Shade, green: Shade, blue: Shade }

inline fn Color.gray(shade: Shade) -> Color { Color { red: shade, green: shade, blue: shade } }

const flag_color = Color { red: 30, green: 70, blue: 200 }
const flag_opacity: Shade = 80
const flagged_black = Color { red: 9, green: 22, blue: 63 }  // The flag's color over black.

// What a caller chose, in the form that 16-bit lanes need.
data Palette { ramp: Ramp, dye_ramp: Ramp, dye_color: Color }

inline fn Palette.color(self, value: i16, dye: i16, is_flagged: Bool) -> Color {
  (gray, dye_opacity) = (@ramp.gray(value), @dye_ramp.gray(dye))
  opacity = if is_flagged { flag_opacity } else { dye_opacity }
  Color {
    red: blend(gray, if is_flagged { flag_color.red } else { @dye_color.red }, opacity),
    green: blend(gray, if is_flagged { flag_color.green } else { @dye_color.green }, opacity),
    blue: blend(gray, if is_flagged { flag_color.blue } else { @dye_color.blue }, opacity),
  }
}

inline fn blend(under: Shade, over: Shade, opacity: Shade) -> Shade {
  claim is_nearest_shade(result, Int(under) * (255 - opacity) + Int(over) * opacity)

  // This rounds the sum's 255ths with one multiply in each lane, where `/ 255` needs a shift too.
  sum = under * (255 - opacity) + over * opacity
  u16((u32(sum + 128) * 257) >> 16)
}
