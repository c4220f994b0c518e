// Shows that a region's blocks list each of its pixels once, in order.

part of twoenergy

// The positions of the pixels that some blocks select, with any repeats.
spec fn positions_in(blocks: [Block]) -> List<Int> {
  claim result.size <= block_size * blocks.size

  last = blocks.last() else return []
  positions_in(blocks[..blocks.size - 1]) + last.positions(block_size)
}

// The positions that a block's first `count` bits select.
spec fn Block.positions(self, count: Int) -> List<Int> {
  decreases count
  claim result.size <= max(count, 0)

  if count <= 0 { return [] }
  @positions(count - 1) + if has_bit32(@bits, count - 1) { [@start + count - 1] } else { [] }
}

// The last of the blocks has just the pixels from `start` up to `end`.
proof fn pushed_run(blocks: [Block], start: Int, end: Int) {
  require not blocks.is_empty()

  spec block = blocks[blocks.size - 1]

  require block.start <= start <= end <= block.start + block_size
  require every k in 0..block_size { has_bit32(block.bits, k) == (start <= block.start + k < end) }

  claim block.positions(block_size) == range_list(start, end)

  block_is_run(block, start, end, block_size)
}

proof fn block_is_run(block: Block, start: Int, end: Int, count: Int) {
  require 0 <= count <= block_size, block.start <= start <= end
  require every k in 0..block_size { has_bit32(block.bits, k) == (start <= block.start + k < end) }
  decreases count

  claim block.positions(count) == range_list(start, min(end, block.start + count))

  if count > 0 { block_is_run(block, start, end, count - 1) }
}

proof fn block_is_part_of_mask(mask: List<Bool>, width: Size, block: Block, count: Int) {
  // Every real list is this small, but a lemma's needn't be. A user's release fails without this.
  require mask.size <= Size.max_items()
  require width >= 1, 0 <= count <= block_size
  require every k in 0..block_size { has_bit32(block.bits, k) == is_set(mask, block.start + k) }
  decreases count

  claim block.positions(count)
    == Region.mask(mask).positions(width, block.start, min(block.start + count, mask.size))

  if count > 0 { block_is_part_of_mask(mask, width, block, count - 1) }
}

proof fn empty_block_has_no_positions(block: Block, count: Int) {
  decreases count

  claim if block.bits == 0 { block.positions(count).is_empty() }

  if count > 0 { empty_block_has_no_positions(block, count - 1) }
}

proof fn positions_join(region: Region, width: Size, from: Int, middle: Int, to: Int) {
  require width >= 1, from <= middle <= to

  claim region.positions(width, from, to)
    == region.positions(width, from, middle) + region.positions(width, middle, to)

  range_list_join(from, middle, to)
}

// Between `from` and `to`, the region has just the pixels from `start` up to `end`.
proof fn region_is_run(region: Region, width: Size, from: Int, to: Int, start: Int, end: Int) {
  require width >= 1
  require every i in from..to { region.has(width, i) == (start <= i < end) }
  decreases to - from

  claim region.positions(width, from, to) == range_list(max(start, from), min(end, to))

  if from < to { region_is_run(region, width, from, to - 1, start, end) }
}

// Where row y starts, kept between `from` and `to`.
spec fn row_start(y: Int, width: Int, from: Int, to: Int) -> Int { max(from, min(y * width, to)) }

// The rows from `top` up to `bottom` add one run to those above them.
proof fn rows_add_run(
  region: Region,
  width: Size,
  from: Size,
  to: Size,
  top: Int,
  bottom: Int,
  start: Int,
  end: Int,
) {
  require width >= 1, from <= to, top <= bottom
  require start >= end or (top * width <= start and end <= bottom * width)
  require every i in max(top * width, from)..min(bottom * width, to) {
    region.has(width, i) == (start <= i < end)
  }

  spec above = row_start(top, width, from, to)
  spec below = row_start(bottom, width, from, to)
  claim region.positions(width, from, below)
    == region.positions(width, from, above) + range_list(max(start, from), min(end, to))

  positions_join(region, width, from, above, below)
  region_is_run(region, width, above, below, start, end)
}

// Row y has the pixels from column `left` up to `right`.
proof fn row_adds_run(
  region: Region,
  width: Size,
  from: Size,
  to: Size,
  y: Int,
  left: Int,
  right: Int,
) {
  require width >= 1, from <= to, y >= 0, left >= 0, right <= width
  require every x in 0..width { region.has_point(x, y, width) == (left <= x < right) }

  claim region.positions(width, from, row_start(y + 1, width, from, to))
    == region.positions(width, from, row_start(y, width, from, to))
      + range_list(max(y * width + left, from), min(y * width + right, to))

  rows_add_run(region, width, from, to, y, y + 1, y * width + left, y * width + right)
}

// The rows from `first` up to `end` are full, and no others that are between `from` and `to` have a
// pixel.
proof fn full_rows_are_run(
  region: Region,
  width: Size,
  from: Size,
  to: Size,
  first: Int,
  end: Int,
) {
  require width >= 1
  require every y in from / width..to.ceil_div(width) {
    every x in 0..width { region.has_point(x, y, width) == (first <= y < end) }
  }

  claim region.positions(width, from, to)
    == range_list(max(first * width, from), min(end * width, to))

  region_is_run(region, width, from, to, first * width, end * width)
}

// Only the rows from `first` up to `end` have pixels between `from` and `to`.
proof fn other_rows_are_empty(
  region: Region,
  width: Size,
  from: Size,
  to: Size,
  first: Int,
  end: Int,
) {
  require width >= 1, from <= to
  require every y in from / width..to.ceil_div(width) {
    every x in 0..width { first <= y < end or not region.has_point(x, y, width) }
  }

  spec start = row_start(first, width, from, to)
  spec stop = row_start(max(first, end), width, from, to)
  claim region.positions(width, from, start).is_empty()
  claim region.positions(width, from, to) == region.positions(width, from, stop)

  region_is_run(region, width, from, start, 0, 0)
  region_is_run(region, width, stop, to, 0, 0)
  positions_join(region, width, from, stop, to)
}

proof fn square_is_within(x: Int, reach: Int, limit: Int) {
  require reach >= 0, reach * reach <= limit < (reach + 1) * (reach + 1)

  claim (x * x <= limit) == (-reach <= x <= reach)
}

proof fn row_misses_circle(across: Int, down: Int, radius: Int) {
  claim radius < 0 or -radius <= down <= radius or across * across + down * down > radius * radius
}

proof fn circle_is_in_rows(
  circle: Circle,
  width: Size,
  from: Size,
  to: Size,
  first: Int,
  end: Int,
) {
  require width >= 1, from <= to
  require first == max(circle.y - circle.radius, from / width),
    end == min(circle.y + circle.radius + 1, to.ceil_div(width))

  spec region = Region.circle(circle)
  claim region.positions(width, from, row_start(first, width, from, to)).is_empty()
  claim region.positions(width, from, to)
    == region.positions(width, from, row_start(max(first, end), width, from, to))

  prove every y in from / width..to.ceil_div(width) {
    every x in 0..width { first <= y < end or not region.has_point(x, y, width) }
  } by {
    row_misses_circle(x - circle.x, y - circle.y, circle.radius)
  }

  other_rows_are_empty(region, width, from, to, first, end)
}

// Where part n of `map_parts` starts.
spec fn Region.part_start(self, shape: Shape, n: Int) -> Int {
  min(if @is_small(shape) { n * shape.size } else { n * band_size }, shape.size)
}

spec fn Region.part(self, shape: Shape, n: Int) -> List<Int> {
  @positions(shape.width, @part_start(shape, n), @part_start(shape, n + 1))
}

proof fn next_part(region: Region, shape: Shape, n: Size) {
  claim region.positions(shape.width, 0, region.part_start(shape, n + 1))
    == region.positions(shape.width, 0, region.part_start(shape, n)) + region.part(shape, n)

  positions_join(
    region,
    shape.width,
    0,
    region.part_start(shape, n),
    region.part_start(shape, n + 1),
  )
}
