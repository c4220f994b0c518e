// Shows where the dye and the flags are, in color.

part of twoenergy

// Red, green, blue and alpha for each pixel, row by row from the top left, as a canvas takes them.
pub data ColorImage { width: Size, height: Size, pixels: List<u8> }

// Draws the dye in a color, over the view with the dye removed. `window` sets that view's contrast,
// and `dye_window` the shares of dye over which the color goes from clear to solid. Flagged pixels
// are tinted blue.
pub fn Maps.dye_overlay(
  self,
  window: Window,
  dye_window: Window,
  color: DyeColor = orange,
) -> ColorImage {
  spec tint = (Int(color.red), Int(color.green), Int(color.blue))

  claim terminates
  claim result.width == @shape().width and result.height == @shape().height
  claim result.pixels.size == 4 * @flags.size
  claim every i, is_flagged in @flags {
    gray = window.gray(@without_dye.values[i])
    if is_flagged {
      is_marked(result.pixels, i, gray)
    } else {
      is_tinted(result.pixels, i, gray, tint, dye_window.gray(@dye.values[i]))
    }
  }

  // A flagged pixel is more blue than red.
  claim every i, is_flagged in @flags {
    if is_flagged { result.pixels[4 * i + 2] > result.pixels[4 * i] }
  }

  // In orange, any other is more red than blue by just its dye's shade.
  claim every i, is_flagged in @flags {
    if color == orange and not is_flagged {
      result.pixels[4 * i] - result.pixels[4 * i + 2] == dye_window.gray(@dye.values[i])
    }
  }

  // Where there's no dye to show, it's the gray view.
  claim every i, is_flagged in @flags {
    if not is_flagged and @dye.values[i] <= dye_window.black {
      every channel in 0..3 {
        result.pixels[4 * i + channel] == window.gray(@without_dye.values[i])
      }
    }
  }

  dye_color = Color { red: color.red, green: color.green, blue: color.blue }
  @draw(Palette { ramp: Ramp(window), dye_ramp: Ramp(dye_window), dye_color })
}

// Draws the view with the dye removed, with its flagged pixels tinted blue as in the overlay. They
// keep their readings, so dye that's stronger than its reference would otherwise look like bone.
pub fn Maps.dye_free_view(self, window: Window) -> ColorImage {
  claim terminates
  claim result.width == @shape().width and result.height == @shape().height
  claim result.pixels.size == 4 * @flags.size
  claim every i, is_flagged in @flags {
    gray = window.gray(@without_dye.values[i])
    if is_flagged {
      is_marked(result.pixels, i, gray)
    } else {
      has_color(result.pixels, i, Color { red: gray, green: gray, blue: gray })
    }
  }

  // A pixel is gray exactly when it isn't flagged.
  claim every i, is_flagged in @flags { is_flagged == (chroma_at(result.pixels, i) > 0) }

  @draw(Palette { ramp: Ramp(window), dye_ramp: always_clear, dye_color: Color.gray(0) })
}

// It gives every share of dye an opacity of 0. Its black is above them all, so no block is blended
// for its dye.
const always_clear = Ramp { black: 32_766, white: 32_767, upper: 0, lower: 0 }

fn Maps.draw(self, palette: Palette) -> ColorImage {
  claim result.width == @shape().width and result.height == @shape().height
  claim result.pixels.size == 4 * @flags.size
  claim every i, is_flagged in @flags {
    has_color(result.pixels, i, palette.color(@without_dye.values[i], @dye.values[i], is_flagged))
  }

  var pixels = air_pixels(@flags.size)
  parallel.each_index(@shape().band_count(), n => {
    draw_over_air(
      edit pixels.chunk_up_to(n, 4 * band_size),
      @without_dye.values.chunk_up_to(n, band_size),
      @dye.values.chunk_up_to(n, band_size),
      @flags.chunk_up_to(n, band_size),
      palette,
    )
  })

  ColorImage { width: @shape().width, height: @shape().height, pixels }
}

// Whether pixel i has the flags' blue over `gray`.
spec fn is_marked(pixels: [u8], i: Int, gray: Int) -> Bool {
  is_tinted(pixels, i, gray, (30, 70, 200), 80)
}

// Whether pixel i is solid, and the nearest color to `tint` over `gray` at an opacity out of 255.
spec fn is_tinted(pixels: [u8], i: Int, gray: Int, tint: (Int, Int, Int), opacity: Int) -> Bool {
  is_nearest_shade(pixels[4 * i], gray * (255 - opacity) + tint.0 * opacity)
    and is_nearest_shade(pixels[4 * i + 1], gray * (255 - opacity) + tint.1 * opacity)
    and is_nearest_shade(pixels[4 * i + 2], gray * (255 - opacity) + tint.2 * opacity)
    and pixels[4 * i + 3] == 255
}

spec fn is_nearest_shade(shade: Int, in_255ths: Int) -> Bool {
  -127 <= 255 * shade - in_255ths <= 127
}

spec fn has_color(pixels: [u8], i: Int, color: Color) -> Bool {
  pixels[4 * i] == color.red
    and pixels[4 * i + 1] == color.green
    and pixels[4 * i + 2] == color.blue
    and pixels[4 * i + 3] == 255
}

spec fn is_all_air(pixels: [u8]) -> Bool {
  every i in 0..pixels.size / 4 { has_color(pixels, i, air_color) }
}

// One thread has to fill the image before the others can draw on it, so it uses the commonest
// color, which is that of a flagged pixel over black.
simd fn air_pixels(count: Size) -> List<u8> {
  proved require count <= 1 << 48

  claim result.size == 4 * count and is_all_air(result)

  simd512.enable()

  air = rgba(_ => air_color)
  var pixels = with_room<u8>(4 * count)
  for n in 0..count / block_size {
    invariant pixels.size == 4 * block_size * n

    pixels.prefetch(4 * (n * block_size + lookahead))
    pixels.prefetch(4 * (n * block_size + lookahead) + 64)
    pixels.extend(air)
  }

  pixels.extend(air[..4 * (count % block_size)])
  pixels
}

simd fn draw_over_air(
  edit pixels: [u8],
  values: [i16],
  dyes: [i16],
  flags: [Bool],
  palette: Palette,
) {
  require values.size == flags.size, dyes.size == flags.size, pixels.size == 4 * flags.size

  spec was_air = is_all_air(old pixels)
  claim if was_air {
    every i in 0..flags.size {
      has_color(pixels, i, palette.color(values[i], dyes[i], flags[i]))
    }
  }

  simd512.enable()

  for n in 0..flags.size / block_size {
    invariant if was_air {
      every i in 0..n * block_size {
        has_color(pixels, i, palette.color(values[i], dyes[i], flags[i]))
      }
    }

    invariant if was_air {
      every i in n * block_size..flags.size { has_color(pixels, i, air_color) }
    }

    at = n * block_size
    ahead = at + lookahead
    values.prefetch(ahead)
    flags.prefetch(ahead + lookahead)
    if flags.get(ahead) == false {
      dyes.prefetch(ahead)
      pixels.prefetch(4 * ahead)
      pixels.prefetch(4 * ahead + 64)
    }

    flagged = masks.bitmask_x32(k => flags[at + k])
    if flagged == every_bit and palette.ramp.is_all_black(values, at) { continue }

    // Most other blocks need no blending, because they have no dye to show.
    edit block = pixels.chunk(n, 4 * block_size)
    if flagged == 0 and palette.dye_ramp.is_all_black(dyes, at) {
      block.copy_from(rgba(k => Color.gray(palette.ramp.gray(values[at + k]))))
    } else {
      block.copy_from(rgba(k => palette.color(values[at + k], dyes[at + k], flags[at + k])))
    }
  }

  for i in flags.size / block_size * block_size..flags.size {
    invariant if was_air {
      every j in 0..i {
        has_color(pixels, j, palette.color(values[j], dyes[j], flags[j]))
      }
    }

    invariant if was_air {
      every j in i..flags.size { pixels[4 * j + 3] == 255 }
    }

    color = palette.color(values[i], dyes[i], flags[i])
    pixels[4 * i] = u8(color.red)
    pixels[4 * i + 1] = u8(color.green)
    pixels[4 * i + 2] = u8(color.blue)
  }
}

inline fn Ramp.is_all_black(self, values: [i16], at: Size) -> Bool {
  require at + block_size <= values.size

  claim if result {
    every i in at..at + block_size { @gray(values[i]) == 0 }
  }

  masks.bitmask_x32(k => values[at + k] > @black) == 0
}

// Pairing the bytes in 16-bit lanes first leaves just two shuffles to put them in order.
inline fn rgba(color_at: fn(masks.Lane32) -> Color) -> [u8; 4 * block_size] {
  claim every k in 0..block_size { has_color(result, k, color_at(k)) }

  var red_green = [u16(0); block_size], blue_alpha = [u16(0); block_size]
  for k in 0..block_size {
    color = color_at(k)
    red_green[k] = color.red | (color.green << 8)
    blue_alpha[k] = color.blue | 0xff00
  }

  var bytes = [u8(0); 4 * block_size]
  for k in 0..block_size {
    bytes[4 * k] = u8(red_green[k] & 255)
    bytes[4 * k + 1] = u8(red_green[k] >> 8)
    bytes[4 * k + 2] = u8(blue_alpha[k] & 255)
    bytes[4 * k + 3] = u8(blue_alpha[k] >> 8)
  }

  bytes
}

data Color { red: Shade, green: Shade, blue: Shade }

inline fn Color.gray(shade: Shade) -> Color { Color { red: shade, green: shade, blue: shade } }

const flag_color = Color { red: 30, green: 70, blue: 200 }
const flag_opacity: Shade = 80
const air_color = Color { red: 9, green: 22, blue: 63 }  // The flag's color over black.

// What a caller chose, in the form that 16-bit lanes need.
data Palette { ramp: Ramp, dye_ramp: Ramp, dye_color: Color }

inline fn Palette.color(self, value: i16, dye: i16, is_flagged: Bool) -> Color {
  (gray, dye_opacity) = (@ramp.gray(value), @dye_ramp.gray(dye))
  opacity = if is_flagged { flag_opacity } else { dye_opacity }
  Color {
    red: blend(gray, if is_flagged { flag_color.red } else { @dye_color.red }, opacity),
    green: blend(gray, if is_flagged { flag_color.green } else { @dye_color.green }, opacity),
    blue: blend(gray, if is_flagged { flag_color.blue } else { @dye_color.blue }, opacity),
  }
}

inline fn blend(under: Shade, over: Shade, opacity: Shade) -> Shade {
  claim is_nearest_shade(result, Int(under) * (255 - opacity) + Int(over) * opacity)

  // This rounds the sum's 255ths with one multiply in each lane, where `/ 255` needs a shift too.
  sum = under * (255 - opacity) + over * opacity
  u16((u32(sum + 128) * 257) >> 16)
}
