// Which pixels a region selects.

part of twoenergy

// A shape may reach past the slice's edge, and then selects the pixels that are on the slice. A
// circle has the pixels whose centers are within its radius. A mask has a Bool for each pixel of
// the slice, for shapes that are drawn by hand.
pub type Region = rectangle(Rectangle) | circle(Circle) | mask(List<Bool>)

pub data Rectangle { left: i32, top: i32, width: i32, height: i32 }
pub data Circle { x: i32, y: i32, radius: i32 }

pub type RegionError = no_pixels | wrong_mask_size

RegionError is Shown {
  fn text(self) -> Text {
    match self {
      :no_pixels => "the region has no pixel of the slice"
      :wrong_mask_size => "a mask must have one item for each pixel of the slice"
    }
  }
}

// The blocks that have pixels of the region. Several may start at one place, but no two share a
// pixel.
simd fn Region.blocks(self, slice: Slice) -> List<Block> fails RegionError {
  var blocks = with_room<Block>(512)
  match self {
    :rectangle(rectangle) =>
      rectangle.each_run(slice, (start, end) => add_run(edit blocks, start, end))
    :circle(circle) => circle.each_run(slice, (start, end) => add_run(edit blocks, start, end))
    :mask(mask) => {
      if mask.size != slice.values.size { fail :wrong_mask_size }
      for start in 0..mask.size by block_size {
        mask.prefetch(start + 2 * lookahead)
        bits = bits_at(mask, start)
        if bits != 0 { blocks.push(Block { start, bits }) }
      }
    }
  }

  if blocks.is_empty() { fail :no_pixels }
  blocks
}

// A run is some pixels that are next to each other, given as positions in a slice's values.
inline fn Rectangle.each_run(self, slice: Slice, visit: fn(Size, Size)) {
  (left, right) = (max(Int(@left), 0), min(Int(@left) + @width, slice.width))
  (top, bottom) = (max(Int(@top), 0), min(Int(@top) + @height, slice.height))
  if left >= right or top >= bottom { return }

  if right - left == slice.width {
    visit(top * slice.width, bottom * slice.width)
  } else {
    for y in top..bottom { visit(y * slice.width + left, y * slice.width + right) }
  }
}

inline fn Circle.each_run(self, slice: Slice, visit: fn(Size, Size)) {
  radius = Int(@radius)
  for y in max(@y - radius, 0)..min(@y + radius + 1, slice.height) {
    reach = (radius * radius - (y - @y) * (y - @y)).isqrt()
    (left, right) = (max(@x - reach, 0), min(@x + reach + 1, slice.width))
    if left < right { visit(y * slice.width + left, y * slice.width + right) }
  }
}

// Blocks start at multiples of their size, so that reading one touches a single cache line.
inline fn add_run(edit blocks: List<Block>, start: Size, end: Size) {
  require start < end

  (first, last) = (start / block_size, (end - 1) / block_size)
  head = every_bit <<% (start % block_size)
  tail = every_bit >> (block_size - 1 - (end - 1) % block_size)
  if first == last {
    blocks.push(Block { start: first * block_size, bits: head & tail })
  } else {
    blocks.reserve(last - first + 1)
    blocks.push(Block { start: first * block_size, bits: head })
    for n in first + 1..last {
      blocks.push(Block { start: n * block_size, bits: every_bit })
    }

    blocks.push(Block { start: last * block_size, bits: tail })
  }
}
