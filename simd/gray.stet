// Turns many values into shades of gray at once.

part of twoenergy

// A window in the form that 16-bit lanes need, with its fraction cut in two.
type Ramp { black: i16, white: i16, upper: u16, lower: u16 }
  where black < white, (Int(white) - black) * (Int(upper) * 65_536 + lower) <= 255 << 24

fn Ramp.new(window: Window) -> Ramp {
  claim every value: i16 { result.gray(value) == window.gray(value) }

  gray_per_step = (u32(255) << 24) / u32(i32(window.white) - window.black)
  Ramp {
    black: window.black,
    white: window.white,
    upper: u16(gray_per_step >> 16),
    lower: u16(gray_per_step & 0xffff),
  }
}

// The same as `Window.gray`. The low 16 bits of its product can't affect the shade.
inline fn Ramp.gray(self, value: i16) -> Shade {
  steps = u16(i32(max(min(value, @white), @black)) - @black)
  (steps * @upper + u16((u32(steps) * u32(@lower)) >> 16) + 128) >> 8
}

fn draw_gray(shape: Shape, values: [i16], window: Window) -> GrayImage {
  require values.size == shape.size

  claim result.shows(shape.width, shape.height, values, window)

  ramp = Ramp(window)
  var pixels = List.filled(values.size, u8(0))
  parallel.each_index(shape.band_count(), n => {
    // The bands before this one are drawn, and the rest are still black.
    invariant every i in 0..values.size {
      pixels[i] == if i < n * band_size { ramp.gray(values[i]) } else { 0 }
    }

    draw_over_black(edit pixels.chunk_up_to(n, band_size), values.chunk_up_to(n, band_size), ramp)
  })

  GrayImage { width: shape.width, height: shape.height, pixels }
}

// Another core may have cleared the pixels, so it's much quicker to skip one than to write it.
simd fn draw_over_black(edit pixels: [u8], values: [i16], ramp: Ramp) {
  require pixels.size == values.size
  proved require every i in 0..pixels.size { pixels[i] == 0 }

  claim every i in 0..values.size { pixels[i] == ramp.gray(values[i]) }

  simd512.enable()

  for n in 0..values.size / wide_block_size {
    invariant every i in 0..values.size {
      pixels[i] == if i < wide_block_size * n { ramp.gray(values[i]) } else { 0 }
    }

    at = wide_block_size * n
    values.prefetch(at + lookahead)
    values.prefetch(at + lookahead + block_size)
    if masks.bitmask_x64(k => values[at + k] > ramp.black) == 0 { continue }

    pixels.prefetch(at + lookahead)
    for i in at..at + wide_block_size { pixels[i] = u8(ramp.gray(values[i])) }
  }

  for i in values.size / wide_block_size * wide_block_size..values.size {
    pixels[i] = u8(ramp.gray(values[i]))
  }
}
