// What a scan and a map have in common: a grid of 16-bit values, row by row from the top left.
//
// `Slice` and `MaterialMap` are separate types, so that a map can't be measured or passed as a
// scan. Callers read their fields, so each has to declare those itself. The rest of what they share
// is written once, in terms of a `Shape` and its values.

part of twoenergy

// How the pixels are laid out. `size` is how many there are.
type Shape { width: Size, height: Size, size: Size }
  where width >= 1 and height >= 1 and size == width * height

fn Shape.get(self, values: [i16], x: Int, y: Int) -> i16? {
  require values.size == @size

  if 0 <= x < @width and 0 <= y < @height { values[y * @width + x] } else { none }
}

// Whether `found` is the value at x and y, or none if that's outside the grid. A scan's and a map's
// claims pass their own fields, since a slip in their `shape` would otherwise change those too.
spec fn is_value_at(found: i16?, x: Int, y: Int, width: Size, height: Size, values: [i16]) -> Bool {
  width >= 1
    and (found is none) == (x < 0 or y < 0 or x >= width or y >= height)
    and every i, value in values {
      if (x, y) == (i % width, i / width) { found == value }
    }
}
