// Adds up a map's pixels a block at a time, with a running total in each lane.

part of twoenergy

// The sums over this many blocks fit in 32-bit lanes.
const batch_size = 128

// Each 32-bit lane adds up two pixels of a block. A square is too large to add up there, so it's
// split into the products of the value with its upper byte and with its lower one.
data Lanes {
  sums: [i32; 16] = [0; 16],
  uppers: [i32; 16] = [0; 16],
  lowers: [i32; 16] = [0; 16],
  leasts: [i16; 32] = [32_767; 32],
  mosts: [i16; 32] = [-32_768; 32],
}

// A value's upper byte, with its sign, or its lower one.
type Half = i16 where -128 <= it <= 255

// The most that one block adds to a lane, or takes from it.
const most_per_block = 2 * 32_768 * 255

spec fn fits(lanes: [i32; 16], blocks: Int) -> Bool {
  every k in 0..16 {
    -most_per_block * blocks <= lanes[k] <= most_per_block * blocks
  }
}

spec fn Lanes.fits(self, blocks: Int) -> Bool {
  fits(@sums, blocks) and fits(@uppers, blocks) and fits(@lowers, blocks)
}

spec fn Lanes.are_of(self, values: [i16]) -> Bool {
  opaque
  @sums.sum() == values.sum()
    and 256 * @uppers.sum() + @lowers.sum() == squares_of(values)
    and least_of(@leasts) == least_of(values)
    and most_of(@mosts) == most_of(values)
}

inline fn Lanes.add(edit self, row: [i16; 32], bits: u32) {
  proved require @fits(batch_size - 1)  // There's room for one more block.

  claim @follows(old self, row, bits)

  var kept = [i16(0); 32], upper: [Half; 32] = [0; 32], lower: [Half; 32] = [0; 32]
  for k in 0..32 {
    is_in = (bits >> k) & 1 != 0
    @leasts[k] = if is_in { min(@leasts[k], row[k]) } else { @leasts[k] }
    @mosts[k] = if is_in { max(@mosts[k], row[k]) } else { @mosts[k] }
    kept[k] = if is_in { row[k] } else { 0 }
    upper[k] = kept[k] >> 8
    lower[k] = kept[k] & 255
  }

  @sums = plus_products(@sums, kept, [1; 32])
  @uppers = plus_products(@uppers, kept, upper)
  @lowers = plus_products(@lowers, kept, lower)
}

inline fn plus_products(lanes: [i32; 16], a: [i16; 32], b: [Half; 32]) -> [i32; 16] {
  // A program that adds this package searches only briefly for a guard's proof. Without this, it
  // keeps an overflow guard on each lane. A `require` can't call the spec function `fits`.
  require every k in 0..16 {
    -most_per_block * (batch_size - 1) <= lanes[k] <= most_per_block * (batch_size - 1)
  }

  claim every k in 0..16 {
    -most_per_block <= Int(result[k]) - lanes[k] <= most_per_block
  }

  claim every k in 0..16 {
    result[k] == lanes[k] + a[2 * k] * b[2 * k] + a[2 * k + 1] * b[2 * k + 1]
  }

  var out = [i32(0); 16]
  for k in 0..16 {
    out[k] = lanes[k] + (i32(a[2 * k]) * i32(b[2 * k]) + i32(a[2 * k + 1]) * i32(b[2 * k + 1]))
  }

  out
}

inline fn Lanes.totals(self) -> Totals {
  claim result.sum == @sums.sum() and result.squares == 256 * @uppers.sum() + @lowers.sum()
  claim result.least == least_of(@leasts) and result.most == most_of(@mosts)

  var sum = 0, squares = 0, least: i16 = 32_767, most: i16 = -32_768
  for k in 0..16 { sum += @sums[k] }
  for k in 0..16 { squares += Int(@uppers[k]) * 256 + @lowers[k] }

  for k in 0..32 {
    invariant least == least_of(@leasts[..k])

    least = min(least, @leasts[k])
  }

  for k in 0..32 {
    invariant most == most_of(@mosts[..k])

    most = max(most, @mosts[k])
  }

  Totals { sum, squares, least, most }
}
