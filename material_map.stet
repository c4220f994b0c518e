part of twoenergy

// One of the `Maps`. It's read and drawn as a `Slice` is, but it can't be measured, since it
// doesn't know which of its pixels are flagged. `Maps.measure` does.
pub type MaterialMap {
  pub readonly width: Size,
  pub readonly height: Size,
  pub readonly values: List<i16>,
} where width >= 1 and height >= 1 and values.size == width * height

// Returns none for a pixel that's outside the map.
pub fn MaterialMap.get(self, x: Int, y: Int) -> i16? {
  claim is_value_at(result, x, y, @width, @height, @values)

  @shape().get(@values, x, y)
}

fn MaterialMap.shape(self) -> Shape { Shape { width: @width, height: @height, size: @values.size } }
