part of twoenergy

// One of the `Maps`. It's read and drawn as a `Slice` is, but it can't be measured, since it
// doesn't know which of its pixels are flagged. `Maps.measure` does.
pub type MaterialMap {
  pub readonly width: Size,
  pub readonly height: Size,
  pub readonly values: List<i16>,
} where width >= 1 and height >= 1 and values.size == width * height

// Returns none for a pixel that's outside the map.
pub fn MaterialMap.get(self, x: Int, y: Int) -> i16? {
  claim (result is none) == (x < 0 or y < 0 or x >= @width or y >= @height)
  claim every i, value in @values {
    if (x, y) == (i % @width, i / @width) { result == value }
  }

  @values[try @shape().position(x, y)]
}

fn MaterialMap.shape(self) -> Shape { Shape { width: @width, height: @height, size: @values.size } }
