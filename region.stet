// Which pixels a region selects.

part of twoenergy

// A shape may reach past the slice's edge, and then selects the pixels that are on the slice. A
// circle has the pixels whose centers are within its radius. A mask has a Bool for each pixel of
// the slice, for shapes that are drawn by hand.
pub type Region = rectangle(Rectangle) | circle(Circle) | mask(List<Bool>)

pub data Rectangle { left: i32, top: i32, width: i32, height: i32 }
pub data Circle { x: i32, y: i32, radius: i32 }

pub type RegionError = no_pixels | wrong_mask_size

RegionError is Shown {
  fn text(self) -> Text {
    match self {
      :no_pixels => "the region has no pixel of the slice"
      :wrong_mask_size => "a mask must have one item for each pixel of the slice"
    }
  }
}

// Returns what `add_up` makes of each part of the region. A large region has a part for each band
// of the slice, and those are done on several threads.
inline fn Region.map_parts<T: Owned>(self, slice: Slice, add_up: pure fn([Block]) -> T) -> List<T>
    fails RegionError {
  size = slice.values.size
  if self is :mask(mask) and mask.size != size { fail :wrong_mask_size }
  if @is_small(slice) { return [add_up(@blocks(slice, 0, size))] }

  parallel.filled_by(slice.band_count(), n => {
    add_up(@blocks(slice, n * band_size, min((n + 1) * band_size, size)))
  })
}

fn Region.is_small(self, slice: Slice) -> Bool {
  (width, height) = match self {
    :rectangle(rectangle) => (Int(rectangle.width), Int(rectangle.height))
    :circle(circle) => (2 * Int(circle.radius), 2 * Int(circle.radius))
    :mask(_) => (slice.width, slice.height)
  }

  width.clamp(0, slice.width) * height.clamp(0, slice.height) <= band_size
}

// The region's pixels from position `from` up to `to`. Several blocks may start at one place, but
// no two share a pixel.
simd fn Region.blocks(self, slice: Slice, from: Size, to: Size) -> List<Block> {
  require from < to <= slice.values.size, from % block_size == 0
  require to % block_size == 0 or to == slice.values.size

  var blocks = with_room<Block>(band_size / block_size)
  (top, bottom) = (from / slice.width, to.ceil_div(slice.width))
  match self {
    :rectangle(rectangle) => rectangle.each_run(slice.width, top, bottom, (start, end) => {
      add_run(edit blocks, max(start, from), min(end, to))
    })
    :circle(circle) => circle.each_run(slice.width, top, bottom, (start, end) => {
      add_run(edit blocks, max(start, from), min(end, to))
    })
    :mask(mask) => {
      for start in from..to by block_size {
        mask.prefetch(start + 2 * lookahead)
        bits = bits_at(mask, start)
        if bits != 0 { blocks.push(Block { start, bits }) }
      }
    }
  }

  blocks
}

// Visits the shape's runs in the rows from `top` up to `bottom`. A run is some pixels that are next
// to each other, given as positions in the values of a slice that's `columns` wide.
inline fn Rectangle.each_run(self, columns: Size, top: Size, bottom: Size, visit: fn(Size, Size)) {
  (left, right) = (max(Int(@left), 0), min(Int(@left) + @width, columns))
  (first, end) = (max(Int(@top), top), min(Int(@top) + @height, bottom))
  if left >= right or first >= end { return }

  if right - left == columns {
    visit(first * columns, end * columns)
  } else {
    for y in first..end { visit(y * columns + left, y * columns + right) }
  }
}

inline fn Circle.each_run(self, columns: Size, top: Size, bottom: Size, visit: fn(Size, Size)) {
  radius = Int(@radius)
  for y in max(@y - radius, top)..min(@y + radius + 1, bottom) {
    reach = (radius * radius - (y - @y) * (y - @y)).isqrt()
    (left, right) = (max(@x - reach, 0), min(@x + reach + 1, columns))
    if left < right { visit(y * columns + left, y * columns + right) }
  }
}

// Blocks start at multiples of their size, so that reading one touches a single cache line.
inline fn add_run(edit blocks: List<Block>, start: Size, end: Size) {
  if start >= end { return }

  (first, last) = (start / block_size, (end - 1) / block_size)
  head = every_bit <<% (start % block_size)
  tail = every_bit >> (block_size - 1 - (end - 1) % block_size)
  if first == last {
    blocks.push(Block { start: first * block_size, bits: head & tail })
  } else {
    blocks.push(Block { start: first * block_size, bits: head })
    for n in first + 1..last {
      blocks.push(Block { start: n * block_size, bits: every_bit })
    }

    blocks.push(Block { start: last * block_size, bits: tail })
  }
}
