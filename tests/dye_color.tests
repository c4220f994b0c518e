import twoenergy { DyeColor, DyeColorError }

test "the error names the first number that's out of range" {
  expect DyeColor(256, 0, 0) fails :red_out_of_range
  expect DyeColor(255, -1, 0) fails :green_out_of_range
  expect DyeColor(255, 130, -1) fails :blue_out_of_range
  expect DyeColor(255, 300, -1) fails :green_out_of_range

  wrong = each(Int.min_value(), -1, 256, Int.max_value())
  expect DyeColor(wrong, wrong, wrong) fails :red_out_of_range
  expect DyeColor(0, wrong, wrong) fails :green_out_of_range
  expect DyeColor(0, 0, wrong) fails :blue_out_of_range
}

expect "{DyeColorError.red_out_of_range}" == "a color's red must be from 0 to 255"
expect "{DyeColorError.green_out_of_range}" == "a color's green must be from 0 to 255"
expect "{DyeColorError.blue_out_of_range}" == "a color's blue must be from 0 to 255"

test "grays are refused" {
  shade = each(0, 40, 255)
  expect DyeColor(shade, shade, shade) fails :gray
}

test "colors that are nearly gray are refused" {
  (red, green, blue) = each((41, 40, 40), (255, 255, 254), (147, 100, 100), (0, 47, 20))
  expect DyeColor(red, green, blue) fails :gray
}

test "a number that's out of range is named before a gray, and a gray before a blue" {
  expect DyeColor(256, 255, 255) fails :red_out_of_range
  expect DyeColor(100, 100, 147) fails :gray
  expect DyeColor(100, 100, 148) fails :like_flags
}

test "blues are refused" {
  (red, green, blue) = each((30, 70, 200), (0, 0, 255), (0, 191, 255), (63, 0, 255))
  expect DyeColor(red, green, blue) fails :like_flags
}

test "the colors beside those are accepted, and keep their numbers" {
  (red, green, blue) = each(
    (0, 192, 255),
    (0, 255, 255),
    (64, 0, 255),
    (255, 0, 255),
    (148, 100, 100),
    (0, 48, 20),
    (255, 192, 203),
  )
  color = DyeColor(red, green, blue)
  expect color.red == red and color.green == green and color.blue == blue
}
