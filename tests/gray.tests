import twoenergy { GrayImage, Slice, Window, WindowError }

test "a window spreads its range from black to white" {
  slice = Slice(3, 2, [-1000, -160, -60, 41, 240, 3000])
  view = slice.gray_view(Window.centered(40, 400))
  expect view == GrayImage { width: 3, height: 2, pixels: [0, 0, 64, 128, 255, 255] }
}

test "the narrowest window is a threshold" {
  expect Slice(4, 1, [6, 7, 8, 9]).gray_view(Window.centered(7, 1)).pixels == [0, 0, 255, 255]
}

test "an odd width has its extra unit above the level" {
  expect Window.centered(-600, 1501) == Window(-1350, 151)
  expect Window.centered(-1, 65_535) == Window(-32_768, 32_767)
  expect Window.centered(0, 65_535) fails :out_of_range
  expect "{WindowError.out_of_range}" == "a window must be within -32768 to 32767"
}

test "a window that's empty, backward or off the scale is refused" {
  expect Window(5, each(5, 4)) fails :empty
  expect Window.centered(40, each(0, -400)) fails :empty
  expect Window(-32769, 0) fails :out_of_range
  expect Window(0, 32768) fails :out_of_range
  expect Window.centered(each(32767, Int.max_value(), Int.min_value()), 10) fails :out_of_range
}

test "no value at all is darker than a lower one" {
  (black, white) = each((-32768, 32767), (-160, 240), (32766, 32767), (-32768, -32767))
  ramp = Slice(256, 256, List.filled_by(65_536, i => i16(i - 32_768)))
  pixels = ramp.gray_view(Window(black, white)).pixels
  expect pixels.is_sorted() and pixels.first() == 0 and pixels.last() == 255
}

test "each gray is on the line from black to white" (a: i16, b: i16, values: List<i16>) {
  if a == b or values.is_empty() { return }
  (black, white) = (min(a, b), max(a, b))
  view = Slice(values.size, 1, values).gray_view(Window(black, white))
  for i, value in values {
    part = (F64(value) - F64(black)) / (F64(white) - F64(black))
    expect F64(view.pixels[i]).is_near(255.0 * part.clamp(0.0, 1.0), 0.505)
  }
}
