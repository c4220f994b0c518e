// Shows a chosen range of values as shades of gray.

part of twoenergy

// The display contrast. Values up to `black` are black, and values from `white` up are white.
pub type Window { pub readonly black: i16, pub readonly white: i16 } where black < white

pub type WindowError = empty | out_of_range

WindowError is Shown {
  fn text(self) -> Text {
    match self {
      :empty => "a window's white must be above its black"
      :out_of_range => "a window must be within -32768 to 32767"
    }
  }
}

pub fn Window.new(black: Int, white: Int) -> Window fails WindowError {
  claim succeeds == (-32_768 <= black < white <= 32_767)
  claim if succeeds { result.black == black and result.white == white }
  claim (fails :empty) == (white <= black)

  if white <= black { fail :empty }
  if black < -32_768 or white > 32_767 { fail :out_of_range }
  Window { black: i16(black), white: i16(white) }
}

// A window as radiologists give it, such as level 40 and width 400 for soft tissue.
pub fn Window.centered(level: Int, width: Int) -> Window fails WindowError {
  // An odd width has its extra unit above the level.
  spec below = width / 2
  spec above = width - below
  claim succeeds == (width >= 1 and level - below >= -32_768 and level + above <= 32_767)
  claim (fails :empty) == (width < 1)
  claim if succeeds {
    result.black == level - below and result.white == level + above
  }

  if width < 1 { fail :empty }
  black = level.checked_sub(width / 2) else fail :out_of_range
  white = black.checked_add(width) else fail :out_of_range
  Window(black, white)
}

// From 0 for black to 255 for white.
pub inline fn Window.gray(self, value: i16) -> u8 {
  claim if value <= @black { result == 0 }
  claim if value >= @white { result == 255 }

  // In between, it's within 0.51 of a shade of the straight line.
  spec span = Int(@white) - @black
  claim if @black <= value <= @white {
    -51 * span <= 100 * (result * span - 255 * (Int(value) - @black)) <= 51 * span
  }

  // Vectors can't divide integers, so this multiplies by a fraction with 24 bits after the point.
  // A loop works the fraction out once.
  gray_per_step = (u32(255) << 24) / u32(i32(@white) - @black)
  steps = u32(i32(value.clamp(@black, @white)) - @black)
  proof fraction_is_close(span, steps, gray_per_step)
  u8((steps * gray_per_step + (1 << 23)) >> 24)
}

// One byte for each pixel, row by row from the top left.
pub data GrayImage { width: Size, height: Size, pixels: List<u8> }

pub fn Slice.gray_view(self, window: Window) -> GrayImage {
  claim terminates
  claim result.shows(@width, @height, @values, window)

  draw_gray(@shape(), @values, window)
}

// This doesn't mark flagged pixels, as `Maps.dye_free_view` does.
pub fn MaterialMap.gray_view(self, window: Window) -> GrayImage {
  claim terminates
  claim result.shows(@width, @height, @values, window)

  draw_gray(@shape(), @values, window)
}
