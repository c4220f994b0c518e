part of twoenergy

// A scan in HU. Its values run row by row from the top left.
pub type Slice {
  pub readonly width: Size,
  pub readonly height: Size,
  pub readonly values: List<i16>,
} where width >= 1 and height >= 1 and values.size == width * height

pub type SliceError = empty | wrong_value_count | different_shapes

SliceError is Shown {
  fn text(self) -> Text {
    match self {
      :empty => "a slice must be at least 1 pixel wide and high"
      :wrong_value_count => "a slice must have one value for each pixel"
      :different_shapes => "the two slices must have the same width and height"
    }
  }
}

pub fn Slice.new(width: Int, height: Int, take values: List<i16>) -> Slice fails SliceError {
  claim if width < 1 or height < 1 {
    fails :empty
  } else if values.size != width * height {
    fails :wrong_value_count
  } else {
    succeeds and result.width == width and result.height == height and result.values == values
  }

  if width < 1 or height < 1 { fail :empty }
  if width.checked_mul(height) != values.size { fail :wrong_value_count }
  Slice { width, height, values }
}

// Returns none for a pixel that's outside the slice.
pub fn Slice.get(self, x: Int, y: Int) -> i16? {
  claim is_value_at(result, x, y, @width, @height, @values)

  @shape().get(@values, x, y)
}

fn Slice.shape(self) -> Shape { Shape { width: @width, height: @height, size: @values.size } }
