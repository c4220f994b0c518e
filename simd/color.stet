// Draws the color views a block at a time.

part of twoenergy

fn Maps.draw(self, palette: Palette) -> ColorImage {
  claim result.width == @shape().width and result.height == @shape().height
  claim result.pixels.size == 4 * @flags.size
  claim every i, is_flagged in @flags {
    has_color(result.pixels, i, palette.color(@without_dye.values[i], @dye.values[i], is_flagged))
  }

  var pixels = flagged_black_pixels(@flags.size)
  parallel.each_index(@shape().band_count(), n => {
    draw_over_flagged_black(
      edit pixels.chunk_up_to(n, 4 * band_size),
      @without_dye.values.chunk_up_to(n, band_size),
      @dye.values.chunk_up_to(n, band_size),
      @flags.chunk_up_to(n, band_size),
      palette,
    )
  })

  ColorImage { width: @shape().width, height: @shape().height, pixels }
}

spec fn is_all_flagged_black(pixels: [u8]) -> Bool {
  every i in 0..pixels.size / 4 { has_color(pixels, i, flagged_black) }
}

// One thread has to fill the image before the others can draw on it, so it uses the commonest
// color, which is that of a flagged pixel over black.
simd fn flagged_black_pixels(count: Size) -> List<u8> {
  proved require count <= 1 << 48

  claim result.size == 4 * count and is_all_flagged_black(result)

  simd512.enable()

  block = rgba(_ => flagged_black)
  var pixels = with_room<u8>(4 * count)
  for n in 0..count / block_size {
    invariant pixels.size == 4 * block_size * n

    pixels.prefetch(4 * (n * block_size + lookahead))
    pixels.prefetch(4 * (n * block_size + lookahead) + cache_line)
    pixels.extend(block)
  }

  pixels.extend(block[..4 * (count % block_size)])
  pixels
}

simd fn draw_over_flagged_black(
  edit pixels: [u8],
  values: [i16],
  dyes: [i16],
  flags: [Bool],
  palette: Palette,
) {
  require values.size == flags.size, dyes.size == flags.size, pixels.size == 4 * flags.size

  spec was_filled = is_all_flagged_black(old pixels)
  claim if was_filled {
    every i in 0..flags.size {
      has_color(pixels, i, palette.color(values[i], dyes[i], flags[i]))
    }
  }

  simd512.enable()

  for n in 0..flags.size / block_size {
    invariant if was_filled {
      every i in 0..n * block_size {
        has_color(pixels, i, palette.color(values[i], dyes[i], flags[i]))
      }
    }

    invariant if was_filled {
      every i in n * block_size..flags.size { has_color(pixels, i, flagged_black) }
    }

    at = n * block_size
    ahead = at + lookahead
    values.prefetch(ahead)
    flags.prefetch(ahead + lookahead)
    if flags.get(ahead) == false {
      dyes.prefetch(ahead)
      pixels.prefetch(4 * ahead)
      pixels.prefetch(4 * ahead + cache_line)
    }

    flagged = masks.bitmask_x32(k => flags[at + k])
    if flagged == every_bit and palette.ramp.is_all_black(values, at) { continue }

    // Most other blocks need no blending, because they have no dye to show.
    edit block = pixels.chunk(n, 4 * block_size)
    if flagged == 0 and palette.shows_no_dye(dyes, at) {
      block.copy_from(rgba(k => Color.gray(palette.ramp.gray(values[at + k]))))
    } else {
      block.copy_from(rgba(k => palette.color(values[at + k], dyes[at + k], flags[at + k])))
    }
  }

  for i in flags.size / block_size * block_size..flags.size {
    invariant if was_filled {
      every j in 0..i {
        has_color(pixels, j, palette.color(values[j], dyes[j], flags[j]))
      }
    }

    invariant if was_filled {
      every j in i..flags.size { pixels[4 * j + 3] == 255 }
    }

    color = palette.color(values[i], dyes[i], flags[i])
    pixels[4 * i] = u8(color.red)
    pixels[4 * i + 1] = u8(color.green)
    pixels[4 * i + 2] = u8(color.blue)
  }
}

inline fn Palette.shows_no_dye(self, dyes: [i16], at: Size) -> Bool {
  require at + block_size <= dyes.size

  layer = @dye_layer else return true
  layer.ramp.is_all_black(dyes, at)
}

inline fn Ramp.is_all_black(self, values: [i16], at: Size) -> Bool {
  require at + block_size <= values.size

  claim if result {
    every i in at..at + block_size { @gray(values[i]) == 0 }
  }

  masks.bitmask_x32(k => values[at + k] > @black) == 0
}

// Pairing the bytes in 16-bit lanes first leaves just two shuffles to put them in order.
inline fn rgba(color_of: fn(masks.Lane32) -> Color) -> [u8; 4 * block_size] {
  claim every k in 0..block_size { has_color(result, k, color_of(k)) }

  var red_green = [u16(0); block_size], blue_alpha = [u16(0); block_size]
  for k in 0..block_size {
    color = color_of(k)
    red_green[k] = color.red | (color.green << 8)
    blue_alpha[k] = color.blue | 0xff00
  }

  var bytes = [u8(0); 4 * block_size]
  for k in 0..block_size {
    bytes[4 * k] = u8(red_green[k] & 255)
    bytes[4 * k + 1] = u8(red_green[k] >> 8)
    bytes[4 * k + 2] = u8(blue_alpha[k] & 255)
    bytes[4 * k + 3] = u8(blue_alpha[k] >> 8)
  }

  bytes
}
