// Shows a chosen range of values as shades of gray.

part of twoenergy

// The display contrast. Values up to `black` are black, and values from `white` up are white.
pub type Window { pub readonly black: i16, pub readonly white: i16 } where black < white

pub type WindowError = empty | out_of_range

WindowError is Shown {
  fn text(self) -> Text {
    match self {
      :empty => "a window's white must be above its black"
      :out_of_range => "a window must be within -32768 to 32767"
    }
  }
}

pub fn Window.new(black: Int, white: Int) -> Window fails WindowError {
  if white <= black { fail :empty }
  if black < -32_768 or white > 32_767 { fail :out_of_range }
  Window { black: i16(black), white: i16(white) }
}

// A window as radiologists give it, such as level 40 and width 400 for soft tissue.
pub fn Window.centered(level: Int, width: Int) -> Window fails WindowError {
  if width < 1 { fail :empty }
  black = level.checked_sub(width / 2) else fail :out_of_range
  white = black.checked_add(width) else fail :out_of_range
  Window(black, white)
}

// From 0 for black to 255 for white.
pub inline fn Window.gray(self, value: i16) -> u8 {
  // Vectors can't divide integers, so this multiplies by a fraction with 24 bits after the point.
  // A loop works the fraction out once.
  gray_per_step = (u32(255) << 24) / u32(i32(@white) - @black)
  steps = u32(i32(value.clamp(@black, @white)) - @black)
  u8((steps * gray_per_step + (1 << 23)) >> 24)
}

// One byte for each pixel, row by row from the top left.
pub data GrayImage { width: Size, height: Size, pixels: List<u8> }

// Draws a scan or a map.
pub simd fn Slice.gray_view(self, window: Window) -> GrayImage {
  simd512.enable()

  var pixels = with_room<u8>(@values.size)
  for value in @values { pixels.push(window.gray(value)) }
  GrayImage { width: @width, height: @height, pixels }
}
