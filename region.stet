// Which pixels a region selects.

part of twoenergy

// A shape may reach past the slice's edge, and then selects the pixels that are on the slice. A
// circle has the pixels whose centers are within its radius. A mask has a Bool for each pixel of
// the slice, for shapes that are drawn by hand.
pub type Region = rectangle(Rectangle) | circle(Circle) | mask(List<Bool>)

pub data Rectangle { left: i32, top: i32, width: i32, height: i32 }
pub data Circle { x: i32, y: i32, radius: i32 }

pub type RegionError = no_pixels | wrong_mask_size

RegionError is Shown {
  fn text(self) -> Text {
    match self {
      :no_pixels => "the region has no pixel of the slice"
      :wrong_mask_size => "a mask must have one item for each pixel of the slice"
    }
  }
}

// What a region means. This is the model that measuring is proved against.
spec fn Region.has_point(self, x: Int, y: Int, width: Int) -> Bool {
  match self {
    :rectangle(r) => r.left <= x < r.left + r.width and r.top <= y < r.top + r.height
    :circle(c) =>
      c.radius >= 0 and (x - c.x) * (x - c.x) + (y - c.y) * (y - c.y) <= c.radius * c.radius
    :mask(mask) => is_set(mask, y * width + x)
  }
}

spec fn Region.has(self, width: Int, i: Int) -> Bool {
  width >= 1 and @has_point(i % width, i / width, width)
}

// Each of its pixels from position `from` up to `to`, once.
spec fn Region.positions(self, width: Int, from: Int, to: Int) -> List<Int> {
  range_list(from, to).filter(i => @has(width, i))
}

spec fn Region.fits(self, shape: Shape) -> Bool {
  if self is :mask(mask) { mask.size == shape.size }
}

// Returns what `add_up` makes of each part of the region. A large region has a part for each band
// of the slice, and those are done on several threads.
inline fn Region.map_parts<T: Owned>(self, shape: Shape, add_up: pure fn([Block]) -> T) -> List<T>
    fails RegionError {
  if self is :mask(mask) and mask.size != shape.size { fail :wrong_mask_size }
  if @is_small(shape) { return [add_up(@blocks(shape, 0, shape.size))] }

  parallel.filled_by(shape.band_count(), n => {
    add_up(@blocks(shape, n * band_size, min((n + 1) * band_size, shape.size)))
  })
}

fn Region.is_small(self, shape: Shape) -> Bool {
  (width, height) = match self {
    :rectangle(rectangle) => (Int(rectangle.width), Int(rectangle.height))
    :circle(circle) => (2 * Int(circle.radius), 2 * Int(circle.radius))
    :mask(_) => (shape.width, shape.height)
  }

  width.clamp(0, shape.width) * height.clamp(0, shape.height) <= band_size
}

// The region's pixels from position `from` up to `to`. Several blocks may start at one place, but
// no two share a pixel.
simd fn Region.blocks(self, shape: Shape, from: Size, to: Size) -> List<Block> {
  require from < to <= shape.size, from % block_size == 0
  require to % block_size == 0 or to == shape.size

  proved require @fits(shape)

  claim positions_in(result) == @positions(shape.width, from, to)

  var blocks = with_room<Block>(band_size / block_size)
  match self {
    :rectangle(rectangle) => rectangle.add_runs(edit blocks, shape.width, from, to)
    :circle(circle) => circle.add_runs(edit blocks, shape.width, from, to)
    :mask(mask) => {
      for start in from..to by block_size {
        mask.prefetch(start + 2 * lookahead)
        bits = bits_at(mask, start)
        proof block_is_part_of_mask(mask, shape.width, Block { start, bits }, block_size)
        proof positions_join(self, shape.width, from, start, min(start + block_size, to))
        proof empty_block_has_no_positions(Block { start, bits }, block_size)
        if bits != 0 { blocks.push(Block { start, bits }) }
      }
    }
  }

  blocks
}

// Adds the shape's runs from position `from` up to `to`, in a slice whose rows have `row_size`
// pixels. A run is some pixels that are next to each other.
inline fn Rectangle.add_runs(self, edit blocks: List<Block>, row_size: Size, from: Size, to: Size) {
  require row_size >= 1, from < to

  spec region = Region.rectangle(self)
  claim positions_in(blocks) == positions_in(old blocks) + region.positions(row_size, from, to)

  (left, right) = (max(Int(@left), 0), min(Int(@left) + @width, row_size))
  (first, end) = (max(Int(@top), from / row_size), min(Int(@top) + @height, to.ceil_div(row_size)))
  if left >= right or first >= end {
    proof full_rows_are_run(region, row_size, from, to, 0, 0)
    return
  }

  if right - left == row_size {
    proof full_rows_are_run(region, row_size, from, to, first, end)
    add_run(edit blocks, max(first * row_size, from), min(end * row_size, to))
  } else {
    proof other_rows_are_empty(region, row_size, from, to, first, end)
    for y in first..end {
      invariant positions_in(blocks)
        == positions_in(old blocks)
          + region.positions(row_size, from, row_start(y, row_size, from, to))

      proof row_adds_run(region, row_size, from, to, y, left, right)
      add_run(edit blocks, max(y * row_size + left, from), min(y * row_size + right, to))
    }
  }
}

inline fn Circle.add_runs(self, edit blocks: List<Block>, row_size: Size, from: Size, to: Size) {
  require row_size >= 1, from < to

  spec region = Region.circle(self)
  claim positions_in(blocks) == positions_in(old blocks) + region.positions(row_size, from, to)

  radius = Int(@radius)
  (first, end) = (max(@y - radius, from / row_size), min(@y + radius + 1, to.ceil_div(row_size)))
  proof circle_is_in_rows(self, row_size, from, to, first, end)
  for y in first..end {
    invariant positions_in(blocks)
      == positions_in(old blocks)
        + region.positions(row_size, from, row_start(y, row_size, from, to))

    reach = (radius * radius - (y - @y) * (y - @y)).isqrt()
    (left, right) = (max(@x - reach, 0), min(@x + reach + 1, row_size))
    prove every x in 0..row_size { region.has_point(x, y, row_size) == (left <= x < right) } by {
      square_is_within(x - @x, reach, radius * radius - (y - @y) * (y - @y))
    }

    proof row_adds_run(region, row_size, from, to, y, left, right)
    if left < right {
      add_run(edit blocks, max(y * row_size + left, from), min(y * row_size + right, to))
    }
  }
}

// Blocks start at multiples of their size, so that reading one touches a single cache line.
inline fn add_run(edit blocks: List<Block>, start: Size, end: Size) {
  claim positions_in(blocks) == positions_in(old blocks) + range_list(start, end)

  if start >= end { return }

  (first, last) = (start / block_size, (end - 1) / block_size)
  head = every_bit <<% (start % block_size)
  tail = every_bit >> (block_size - 1 - (end - 1) % block_size)
  if first == last {
    blocks.push(Block { start: first * block_size, bits: head & tail })
    proof pushed_run(blocks, start, end)
  } else {
    blocks.push(Block { start: first * block_size, bits: head })
    proof pushed_run(blocks, start, (first + 1) * block_size)
    for n in first + 1..last {
      invariant positions_in(blocks) == positions_in(old blocks) + range_list(start, n * block_size)

      blocks.push(Block { start: n * block_size, bits: every_bit })
      proof pushed_run(blocks, n * block_size, (n + 1) * block_size)
    }

    blocks.push(Block { start: last * block_size, bits: tail })
    proof pushed_run(blocks, last * block_size, end)
    proof range_list_join(start, last * block_size, end)
  }
}
