// Works out one pixel's color, in arithmetic that fits 16-bit lanes.

part of twoenergy

// A byte of an image, while it's in a 16-bit lane.
type Shade = u16 where it <= 255

data Color { red: Shade, green: Shade, blue: Shade }

inline fn Color.gray(shade: Shade) -> Color { Color { red: shade, green: shade, blue: shade } }

const flag_color = Color { red: 30, green: 70, blue: 200 }
const flag_opacity: Shade = 80
const flagged_black = Color { red: 9, green: 22, blue: 63 }  // The flag's color over black.

// How a view colors its pixels, in the form that 16-bit lanes need. Both views have the grays of
// `ramp` and mark their flags, and only the overlay has a layer of dye.
data Palette { ramp: Ramp, dye_layer: DyeLayer? }

// `ramp` gives each share of dye its opacity.
data DyeLayer { color: Color, ramp: Ramp }

inline fn Palette.color(self, value: i16, dye: i16, is_flagged: Bool) -> Color {
  gray = @ramp.gray(value)
  layer = @dye_layer else return flag_color.over(gray, if is_flagged { flag_opacity } else { 0 })

  // Choosing the tint first leaves one blend for each lane. Choosing a whole Color at once would
  // stop the loop from being vectorized.
  dye_opacity = layer.ramp.gray(dye)
  tint = Color {
    red: if is_flagged { flag_color.red } else { layer.color.red },
    green: if is_flagged { flag_color.green } else { layer.color.green },
    blue: if is_flagged { flag_color.blue } else { layer.color.blue },
  }

  tint.over(gray, if is_flagged { flag_opacity } else { dye_opacity })
}

inline fn Color.over(self, gray: Shade, opacity: Shade) -> Color {
  Color {
    red: blend(gray, @red, opacity),
    green: blend(gray, @green, opacity),
    blue: blend(gray, @blue, opacity),
  }
}

inline fn blend(under: Shade, over: Shade, opacity: Shade) -> Shade {
  claim is_nearest_shade(result, Int(under) * (255 - opacity) + Int(over) * opacity)

  // This rounds the sum's 255ths with one multiply in each lane, where `/ 255` needs a shift too.
  sum = under * (255 - opacity) + over * opacity
  u16((u32(sum + 128) * 257) >> 16)
}
