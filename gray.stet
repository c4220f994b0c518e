// Shows a chosen range of values as shades of gray.

part of twoenergy

// The display contrast. Values up to `black` are black, and values from `white` up are white.
pub type Window { pub readonly black: i16, pub readonly white: i16 } where black < white

pub type WindowError = empty | out_of_range

WindowError is Shown {
  fn text(self) -> Text {
    match self {
      :empty => "a window's white must be above its black"
      :out_of_range => "a window must be within -32768 to 32767"
    }
  }
}

pub fn Window.new(black: Int, white: Int) -> Window fails WindowError {
  claim succeeds == (-32_768 <= black < white <= 32_767)
  claim if succeeds { result.black == black and result.white == white }
  claim (fails :empty) == (white <= black)

  if white <= black { fail :empty }
  if black < -32_768 or white > 32_767 { fail :out_of_range }
  Window { black: i16(black), white: i16(white) }
}

// A window as radiologists give it, such as level 40 and width 400 for soft tissue.
pub fn Window.centered(level: Int, width: Int) -> Window fails WindowError {
  // An odd width has its extra unit above the level.
  spec below = width / 2
  spec above = width - below
  claim succeeds == (width >= 1 and level - below >= -32_768 and level + above <= 32_767)
  claim (fails :empty) == (width < 1)
  claim if succeeds {
    result.black == level - below and result.white == level + above
  }

  if width < 1 { fail :empty }
  black = level.checked_sub(width / 2) else fail :out_of_range
  white = black.checked_add(width) else fail :out_of_range
  Window(black, white)
}

// From 0 for black to 255 for white.
pub inline fn Window.gray(self, value: i16) -> u8 {
  claim if value <= @black { result == 0 }
  claim if value >= @white { result == 255 }

  // In between, it's within 0.51 of a shade of the straight line.
  spec span = Int(@white) - @black
  claim if @black <= value <= @white {
    -51 * span <= 100 * (result * span - 255 * (Int(value) - @black)) <= 51 * span
  }

  // Vectors can't divide integers, so this multiplies by a fraction with 24 bits after the point.
  // A loop works the fraction out once.
  gray_per_step = (u32(255) << 24) / u32(i32(@white) - @black)
  steps = u32(i32(value.clamp(@black, @white)) - @black)
  proof fraction_is_close(span, steps, gray_per_step)
  u8((steps * gray_per_step + (1 << 23)) >> 24)
}

proof fn fraction_is_close(span: Int, steps: Int, fraction: Int) {
  require 1 <= span <= 65_535, 0 <= steps <= span, fraction == (255 << 24) / span

  spec shade = (steps * fraction + (1 << 23)) / (1 << 24)
  claim -51 * span <= 100 * (shade * span - 255 * steps) <= 51 * span

  shortfall = (255 << 24) - fraction * span
  prove 0 <= shortfall < span
  prove 0 <= steps * shortfall <= 65_535 * span
}

// A byte of an image, while it's in a 16-bit lane.
type Shade = u16 where it <= 255

// A window in the form that 16-bit lanes need, with its fraction cut in two.
type Ramp { black: i16, white: i16, upper: u16, lower: u16 }
  where black < white, (Int(white) - black) * (Int(upper) * 65_536 + lower) <= 255 << 24

fn Ramp.new(window: Window) -> Ramp {
  claim every value: i16 { result.gray(value) == window.gray(value) }

  gray_per_step = (u32(255) << 24) / u32(i32(window.white) - window.black)
  Ramp {
    black: window.black,
    white: window.white,
    upper: u16(gray_per_step >> 16),
    lower: u16(gray_per_step & 0xffff),
  }
}

// The same as `Window.gray`. The low 16 bits of its product can't affect the shade.
inline fn Ramp.gray(self, value: i16) -> Shade {
  steps = u16(i32(max(min(value, @white), @black)) - @black)
  (steps * @upper + u16((u32(steps) * u32(@lower)) >> 16) + 128) >> 8
}

// One byte for each pixel, row by row from the top left.
pub data GrayImage { width: Size, height: Size, pixels: List<u8> }

pub fn Slice.gray_view(self, window: Window) -> GrayImage {
  claim terminates
  claim result.width == @width and result.height == @height and result.shows(@values, window)

  draw_gray(@shape(), @values, window)
}

// This doesn't mark flagged pixels, as `Maps.dye_free_view` does.
pub fn MaterialMap.gray_view(self, window: Window) -> GrayImage {
  claim terminates
  claim result.width == @width and result.height == @height and result.shows(@values, window)

  draw_gray(@shape(), @values, window)
}

spec fn GrayImage.shows(self, values: [i16], window: Window) -> Bool {
  @pixels.size == values.size and every i, value in values { @pixels[i] == window.gray(value) }
}

fn draw_gray(shape: Shape, values: [i16], window: Window) -> GrayImage {
  require values.size == shape.size

  claim result.width == shape.width and result.height == shape.height
  claim result.shows(values, window)

  ramp = Ramp(window)
  var pixels = List.filled(values.size, u8(0))
  parallel.each_index(shape.band_count(), n => {
    invariant every i in 0..values.size {
      pixels[i] == if i < n * band_size { ramp.gray(values[i]) } else { 0 }
    }

    draw_over_black(edit pixels.chunk_up_to(n, band_size), values.chunk_up_to(n, band_size), ramp)
  })

  GrayImage { width: shape.width, height: shape.height, pixels }
}

// Another core may have cleared the pixels, so it's much quicker to skip one than to write it.
simd fn draw_over_black(edit pixels: [u8], values: [i16], ramp: Ramp) {
  require pixels.size == values.size
  proved require every i in 0..pixels.size { pixels[i] == 0 }

  claim every i in 0..values.size { pixels[i] == ramp.gray(values[i]) }

  simd512.enable()

  for n in 0..values.size / 64 {
    invariant every i in 0..values.size {
      pixels[i] == if i < 64 * n { ramp.gray(values[i]) } else { 0 }
    }

    at = 64 * n
    values.prefetch(at + lookahead)
    values.prefetch(at + lookahead + 32)
    if masks.bitmask_x64(k => values[at + k] > ramp.black) == 0 { continue }

    pixels.prefetch(at + lookahead)
    for i in at..at + 64 { pixels[i] = u8(ramp.gray(values[i])) }
  }

  for i in values.size / 64 * 64..values.size { pixels[i] = u8(ramp.gray(values[i])) }
}

pub proof fn higher_is_never_darker(slice: Slice, window: Window, a: Size, b: Size) {
  require a < slice.values.size, b < slice.values.size, slice.values[a] <= slice.values[b]

  claim slice.gray_view(window).pixels[a] <= slice.gray_view(window).pixels[b]
}

pub proof fn higher_is_never_darker_in_a_map(map: MaterialMap, window: Window, a: Size, b: Size) {
  require a < map.values.size, b < map.values.size, map.values[a] <= map.values[b]

  claim map.gray_view(window).pixels[a] <= map.gray_view(window).pixels[b]
}
