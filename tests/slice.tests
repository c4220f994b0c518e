import twoenergy { Slice }

test "values run row by row" {
  slice = Slice(3, 2, [1, 2, 3, 4, 5, 6])
  expect slice.get(2, 0) == 3
  expect slice.get(0, 1) == 4
  (x, y) = each((3, 0), (0, 2), (-1, 1), (0, -1))
  expect slice.get(x, y) is none
}

test "a slice needs pixels, and a value for each" {
  expect Slice(0, 0, []) fails :empty
  expect Slice(-1, -1, [7]) fails :empty
  expect Slice(2, 2, [1, 2, 3]) fails :wrong_value_count
  expect Slice(1 << 32, 1 << 32, []) fails :wrong_value_count
}
