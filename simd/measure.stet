// Adds up the pixels of the maps or of a scan a block at a time, with a running total in each lane.

part of twoenergy

// The sums over this many blocks fit in 32-bit lanes.
const batch_size = 128

// How many blocks ahead to prefetch. The flags come first, since they say if the values are needed.
const flags_ahead = 64
const values_ahead = 24

inline fn Maps.prefetch_amounts(self, start: Size) {
  @bone.values.prefetch(start)
  @dye.values.prefetch(start)
  @without_dye.values.prefetch(start)
}

Maps is Measurable<3> {
  spec fn layers(self) -> Layers<3> {
    Layers { values: [@bone.values, @dye.values, @without_dye.values], flags: @flags }
  }

  fn prefetch_first(self, blocks: [Block]) {
    for block in blocks.first_items(flags_ahead) { @flags.prefetch(block.start) }
    for block in blocks.first_items(values_ahead) { @prefetch_amounts(block.start) }
  }

  simd fn tally_first_batch(self, blocks: [Block]) -> Tally<3> {
    claim result.is_of(@layers(), first_batch(blocks))

    simd512.enable()

    var pixels = 0, unflagged = 0, bone = Lanes {}, dye = Lanes {}, without_dye = Lanes {}
    for i in 0..min(blocks.size, batch_size) {
      invariant bone.fits(i) and dye.fits(i) and without_dye.fits(i)

      spec done = unflagged_in(@flags, positions_in(blocks[..i]))

      invariant pixels == positions_in(blocks[..i]).size and unflagged == done.size
      invariant bone.are_of(values_at(@bone.values, done))
      invariant dye.are_of(values_at(@dye.values, done))
      invariant without_dye.are_of(values_at(@without_dye.values, done))

      if blocks.get(i + flags_ahead) is some(later) { @flags.prefetch(later.start) }
      if blocks.get(i + values_ahead) is some(next) and bits_at(@flags, next.start) != every_bit {
        @prefetch_amounts(next.start)
      }

      block = blocks[i]
      pixels += block.bits.count_ones()
      bits = block.bits & ~bits_at(@flags, block.start)
      spec kept = Block { start: block.start, bits }
      proof next_block(blocks, i)
      proof next_unflagged(@flags, positions_in(blocks[..i]), block, bits_at(@flags, block.start))
      if bits == 0 { continue }

      unflagged += bits.count_ones()
      bone_row = row_at(@bone.values, block.start)
      dye_row = row_at(@dye.values, block.start)
      without_dye_row = row_at(@without_dye.values, block.start)
      spec before = (bone, dye, without_dye)

      // Leaving pixels out is slow without AVX-512, so whole blocks get code of their own.
      if bits == every_bit {
        bone.add(bone_row, every_bit)
        dye.add(dye_row, every_bit)
        without_dye.add(without_dye_row, every_bit)
      } else {
        bone.add(bone_row, bits)
        dye.add(dye_row, bits)
        without_dye.add(without_dye_row, bits)
      }

      proof lanes_gain_block(bone, before.0, bone_row, @bone.values, done, kept)
      proof lanes_gain_block(dye, before.1, dye_row, @dye.values, done, kept)
      proof lanes_gain_block(
        without_dye, before.2, without_dye_row, @without_dye.values, done, kept,
      )
    }

    Tally { pixels, unflagged, totals: [bone.totals(), dye.totals(), without_dye.totals()] }
  }
}

// A scan has a loop of its own. One loop for any number of layers took up to twice as long on a
// scan, and kept an overflow guard on each lane.
Slice is Measurable<1> {
  spec fn layers(self) -> Layers<1> { Layers { values: [@values], flags: [] } }

  simd fn tally_first_batch(self, blocks: [Block]) -> Tally<1> {
    claim result.is_of(@layers(), first_batch(blocks))

    simd512.enable()

    var pixels = 0, lanes = Lanes {}
    for i in 0..min(blocks.size, batch_size) {
      // This lets the build drop the lanes' overflow guards.
      invariant lanes.fits(i), 0 <= pixels <= block_size * i

      if blocks.get(i + values_ahead) is some(next) { @values.prefetch(next.start) }

      block = blocks[i]
      proof next_block(blocks, i)
      pixels += block.bits.count_ones()
      spec before = lanes
      row = row_at(@values, block.start)
      lanes.add(row, block.bits)
      proof lanes_gain_block(lanes, before, row, @values, positions_in(blocks[..i]), block)
    }

    prove unflagged_in([], first_batch(blocks)) == first_batch(blocks)
    Tally { pixels, unflagged: pixels, totals: [lanes.totals()] }
  }
}

// Each 32-bit lane adds up two pixels of a block.
const pair_count = block_size / 2

// A square is too large to add up in a lane, so it's split into the products of the value with its
// upper byte and with its lower one.
data Lanes {
  sums: [i32; pair_count] = [0; pair_count],
  uppers: [i32; pair_count] = [0; pair_count],
  lowers: [i32; pair_count] = [0; pair_count],
  leasts: [i16; block_size] = [32_767; block_size],
  mosts: [i16; block_size] = [-32_768; block_size],
}

// A value's upper byte, with its sign, or its lower one.
type Half = i16 where -128 <= it <= 255

// The most that one block adds to a lane, or takes from it.
const most_per_block = 2 * 32_768 * 255

spec fn fits(lanes: [i32; pair_count], blocks: Int) -> Bool {
  every k in 0..pair_count {
    -most_per_block * blocks <= lanes[k] <= most_per_block * blocks
  }
}

spec fn Lanes.fits(self, blocks: Int) -> Bool {
  fits(@sums, blocks) and fits(@uppers, blocks) and fits(@lowers, blocks)
}

spec fn Lanes.are_of(self, values: [i16]) -> Bool {
  opaque
  @sums.sum() == values.sum()
    and 256 * @uppers.sum() + @lowers.sum() == squares_of(values)
    and least_of(@leasts) == least_of(values)
    and most_of(@mosts) == most_of(values)
}

inline fn Lanes.add(edit self, row: [i16; block_size], bits: u32) {
  proved require @fits(batch_size - 1)  // There's room for one more block.

  claim @follows(old self, row, bits)

  var kept = [i16(0); block_size]
  var upper: [Half; block_size] = [0; block_size]
  var lower: [Half; block_size] = [0; block_size]
  for k in 0..block_size {
    is_in = (bits >> k) & 1 != 0
    @leasts[k] = if is_in { min(@leasts[k], row[k]) } else { @leasts[k] }
    @mosts[k] = if is_in { max(@mosts[k], row[k]) } else { @mosts[k] }
    kept[k] = if is_in { row[k] } else { 0 }
    upper[k] = kept[k] >> 8
    lower[k] = kept[k] & 255
  }

  @sums = plus_products(@sums, kept, [1; block_size])
  @uppers = plus_products(@uppers, kept, upper)
  @lowers = plus_products(@lowers, kept, lower)
}

inline fn plus_products(
  lanes: [i32; pair_count],
  a: [i16; block_size],
  b: [Half; block_size],
) -> [i32; pair_count] {
  // A program that adds this package searches only briefly for a guard's proof. Without this, it
  // keeps an overflow guard on each lane. A `require` can't call the spec function `fits`.
  require every k in 0..pair_count {
    -most_per_block * (batch_size - 1) <= lanes[k] <= most_per_block * (batch_size - 1)
  }

  claim every k in 0..pair_count {
    -most_per_block <= Int(result[k]) - lanes[k] <= most_per_block
  }

  claim every k in 0..pair_count {
    result[k] == lanes[k] + a[2 * k] * b[2 * k] + a[2 * k + 1] * b[2 * k + 1]
  }

  var out = [i32(0); pair_count]
  for k in 0..pair_count {
    out[k] = lanes[k] + (i32(a[2 * k]) * i32(b[2 * k]) + i32(a[2 * k + 1]) * i32(b[2 * k + 1]))
  }

  out
}

inline fn Lanes.totals(self) -> Totals {
  claim result.sum == @sums.sum() and result.squares == 256 * @uppers.sum() + @lowers.sum()
  claim result.least == least_of(@leasts) and result.most == most_of(@mosts)

  var sum = 0, squares = 0, least: i16 = 32_767, most: i16 = -32_768
  for k in 0..pair_count { sum += @sums[k] }
  for k in 0..pair_count { squares += Int(@uppers[k]) * 256 + @lowers[k] }

  for k in 0..block_size {
    invariant least == least_of(@leasts[..k])

    least = min(least, @leasts[k])
  }

  for k in 0..block_size {
    invariant most == most_of(@mosts[..k])

    most = max(most, @mosts[k])
  }

  Totals { sum, squares, least, most }
}
