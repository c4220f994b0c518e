// Shows where the dye is, in color.

part of twoenergy

// Red, green, blue and alpha for each pixel, row by row from the top left, as a canvas takes them.
pub data ColorImage { width: Size, height: Size, pixels: List<u8> }

// Draws the dye in orange, over the view with the dye removed. `window` sets that view's contrast,
// and `dye_window` the shares of dye over which the orange goes from clear to solid. Flagged pixels
// are tinted blue.
pub fn Maps.dye_overlay(self, window: Window, dye_window: Window) -> ColorImage {
  claim result.pixels.size == 4 * @flags.size

  // A flagged pixel is more blue than red, so it can't be taken for dye.
  claim every i, is_flagged in @flags {
    if is_flagged { result.pixels[4 * i + 2] > result.pixels[4 * i] }
  }

  (ramp, dye_ramp) = (Ramp(window), Ramp(dye_window))
  var pixels = air_pixels(@flags.size)
  parallel.each_index(@dye.band_count(), n => {
    draw_over_air(
      edit pixels.chunk_up_to(n, 4 * band_size),
      @without_dye.values.chunk_up_to(n, band_size),
      @dye.values.chunk_up_to(n, band_size),
      @flags.chunk_up_to(n, band_size),
      ramp,
      dye_ramp,
    )
  })

  ColorImage { width: @dye.width, height: @dye.height, pixels }
}

spec fn is_bluish(pixels: [u8], i: Int) -> Bool { pixels[4 * i + 2] > pixels[4 * i] }

spec fn flags_are_bluish(flags: [Bool], pixels: [u8]) -> Bool {
  pixels.size == 4 * flags.size and every i in 0..flags.size {
    if flags[i] { is_bluish(pixels, i) }
  }
}

// One thread has to fill the image before the others can draw on it, so it uses the commonest
// color, which is that of a flagged pixel over black.
simd fn air_pixels(count: Size) -> List<u8> {
  claim result.size == 4 * count and every i in 0..count { is_bluish(result, i) }

  simd512.enable()

  air = rgba(_ => overlay_color(0, 0, true))
  var pixels = with_room<u8>(4 * count)
  for n in 0..count / block_size {
    invariant pixels.size == 4 * block_size * n
    invariant every i in 0..block_size * n { is_bluish(pixels, i) }

    pixels.prefetch(4 * (n * block_size + lookahead))
    pixels.prefetch(4 * (n * block_size + lookahead) + 64)
    pixels.extend(air)
  }

  pixels.extend(air[..4 * (count % block_size)])
  pixels
}

simd fn draw_over_air(
  edit pixels: [u8],
  values: [i16],
  dyes: [i16],
  flags: [Bool],
  ramp: Ramp,
  dye_ramp: Ramp,
) {
  require values.size == flags.size, dyes.size == flags.size, pixels.size == 4 * flags.size
  proved require every i in 0..flags.size { is_bluish(pixels, i) }

  claim flags_are_bluish(flags, pixels)

  simd512.enable()

  for n in 0..flags.size / block_size {
    at = n * block_size
    ahead = at + lookahead
    values.prefetch(ahead)
    flags.prefetch(ahead + lookahead)
    if flags.get(ahead) == false {
      dyes.prefetch(ahead)
      pixels.prefetch(4 * ahead)
      pixels.prefetch(4 * ahead + 64)
    }

    flagged = masks.bitmask_x32(k => flags[at + k])
    if flagged == every_bit and ramp.is_all_black(values, at) { continue }

    // Most other blocks need no blending, because they have no dye to show.
    edit block = pixels.chunk(n, 4 * block_size)
    if flagged == 0 and dye_ramp.is_all_black(dyes, at) {
      block.copy_from(rgba(k => Color.gray(ramp.gray(values[at + k]))))
    } else {
      block.copy_from(rgba(k => {
        overlay_color(ramp.gray(values[at + k]), dye_ramp.gray(dyes[at + k]), flags[at + k])
      }))
    }
  }

  for i in flags.size / block_size * block_size..flags.size {
    color = overlay_color(ramp.gray(values[i]), dye_ramp.gray(dyes[i]), flags[i])
    pixels[4 * i] = u8(color.red)
    pixels[4 * i + 1] = u8(color.green)
    pixels[4 * i + 2] = u8(color.blue)
  }
}

inline fn Ramp.is_all_black(self, values: [i16], at: Size) -> Bool {
  require at + block_size <= values.size

  masks.bitmask_x32(k => values[at + k] > @black) == 0
}

// Pairing the bytes in 16-bit lanes first leaves just two shuffles to put them in order.
inline fn rgba(color_at: fn(masks.Lane32) -> Color) -> [u8; 4 * block_size] {
  claim every k in 0..block_size {
    result[4 * k] == color_at(k).red and result[4 * k + 2] == color_at(k).blue
  }

  var red_green = [u16(0); block_size], blue_alpha = [u16(0); block_size]
  for k in 0..block_size {
    color = color_at(k)
    red_green[k] = color.red | (color.green << 8)
    blue_alpha[k] = color.blue | 0xff00
  }

  var bytes = [u8(0); 4 * block_size]
  for k in 0..block_size {
    bytes[4 * k] = u8(red_green[k] & 255)
    bytes[4 * k + 1] = u8(red_green[k] >> 8)
    bytes[4 * k + 2] = u8(blue_alpha[k] & 255)
    bytes[4 * k + 3] = u8(blue_alpha[k] >> 8)
  }

  bytes
}

data Color { red: Shade, green: Shade, blue: Shade }

inline fn Color.gray(shade: Shade) -> Color { Color { red: shade, green: shade, blue: shade } }

const dye_color = Color { red: 255, green: 130, blue: 0 }
const flag_color = Color { red: 30, green: 70, blue: 200 }
const flag_opacity: Shade = 80

inline fn overlay_color(gray: Shade, dye_opacity: Shade, is_flagged: Bool) -> Color {
  opacity = if is_flagged { flag_opacity } else { dye_opacity }
  Color {
    red: blend(gray, if is_flagged { flag_color.red } else { dye_color.red }, opacity),
    green: blend(gray, if is_flagged { flag_color.green } else { dye_color.green }, opacity),
    blue: blend(gray, if is_flagged { flag_color.blue } else { dye_color.blue }, opacity),
  }
}

inline fn blend(under: Shade, over: Shade, opacity: Shade) -> Shade {
  (under * (255 - opacity) + over * opacity + 127) / 255
}
