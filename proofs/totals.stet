// Shows that the lanes add up just the values that a block selects, and that tallies add up.

part of twoenergy

proof fn totals_join(a: [i16], b: [i16]) {
  decreases b.size

  claim (a + b).sum() == a.sum() + b.sum()
  claim squares_of(a + b) == squares_of(a) + squares_of(b)
  claim least_of(a + b) == min(least_of(a), least_of(b))
  claim most_of(a + b) == max(most_of(a), most_of(b))

  if not b.is_empty() { totals_join(a, b[..b.size - 1]) }
}

proof fn values_join(values: [i16], a: [Int], b: [Int]) {
  claim values_at(values, a + b) == values_at(values, a) + values_at(values, b)
}

// The values of a row that its first `count` bits select.
spec fn selected(row: [i16; block_size], bits: u32, count: Int) -> List<i16> {
  decreases count

  if not 0 < count <= block_size { return [] }
  selected(row, bits, count - 1) + if has_bit32(bits, count - 1) { [row[count - 1]] } else { [] }
}

proof fn row_has_block(row: [i16; block_size], values: [i16], block: Block, count: Int) {
  require 0 <= count <= block_size,
    every k in 0..block_size { row[k] == value_at(values, block.start + k) }
  decreases count

  claim selected(row, block.bits, count) == values_at(values, block.positions(count))

  if count > 0 { row_has_block(row, values, block, count - 1) }
}

spec fn kept_at(row: [i16; block_size], bits: u32, k: Int) -> Int {
  if has_bit32(bits, k) { row[k] } else { 0 }
}

// What adding a row does to each lane.
spec fn Lanes.follows(self, before: Lanes, row: [i16; block_size], bits: u32) -> Bool {
  (every k in 0..pair_count {
    @sums[k] == before.sums[k] + kept_at(row, bits, 2 * k) + kept_at(row, bits, 2 * k + 1)
  })
    and (every k in 0..pair_count {
      256 * @uppers[k] + @lowers[k]
        == 256 * before.uppers[k]
          + before.lowers[k]
          + square(kept_at(row, bits, 2 * k))
          + square(kept_at(row, bits, 2 * k + 1))
    })
    and (every k in 0..block_size {
      @leasts[k]
        == if has_bit32(bits, k) { min(before.leasts[k], row[k]) } else { before.leasts[k] }
    })
    and every k in 0..block_size {
      @mosts[k] == if has_bit32(bits, k) { max(before.mosts[k], row[k]) } else { before.mosts[k] }
    }
}

proof fn sums_follow(after: Lanes, before: Lanes, row: [i16; block_size], bits: u32, count: Int) {
  require 0 <= count <= pair_count, after.follows(before, row, bits)
  decreases count

  spec added = selected(row, bits, 2 * count)
  claim after.sums[..count].sum() == before.sums[..count].sum() + added.sum()
  claim 256 * after.uppers[..count].sum() + after.lowers[..count].sum()
    == 256 * before.uppers[..count].sum() + before.lowers[..count].sum() + squares_of(added)

  if count > 0 {
    sums_follow(after, before, row, bits, count - 1)
    one_more(row, bits, 2 * count - 2)
    one_more(row, bits, 2 * count - 1)
  }
}

proof fn one_more(row: [i16; block_size], bits: u32, k: Int) {
  require 0 <= k < block_size

  spec before = selected(row, bits, k)
  spec after = selected(row, bits, k + 1)
  claim after.sum() == before.sum() + kept_at(row, bits, k)
  claim squares_of(after) == squares_of(before) + square(kept_at(row, bits, k))
  claim least_of(after)
    == if has_bit32(bits, k) { min(least_of(before), row[k]) } else { least_of(before) }
  claim most_of(after)
    == if has_bit32(bits, k) { max(most_of(before), row[k]) } else { most_of(before) }
}

proof fn ranges_follow(after: Lanes, before: Lanes, row: [i16; block_size], bits: u32, count: Int) {
  require 0 <= count <= block_size, after.follows(before, row, bits)
  decreases count

  spec added = selected(row, bits, count)
  claim least_of(after.leasts[..count]) == min(least_of(before.leasts[..count]), least_of(added))
  claim most_of(after.mosts[..count]) == max(most_of(before.mosts[..count]), most_of(added))

  if count > 0 { ranges_follow(after, before, row, bits, count - 1) }
}

// Lanes that had the values at `done` now have those of a block too.
proof fn lanes_gain_block(
  after: Lanes,
  before: Lanes,
  row: [i16; block_size],
  values: [i16],
  done: [Int],
  block: Block,
) {
  require after.follows(before, row, block.bits), before.are_of(values_at(values, done))
  require every k in 0..block_size { row[k] == value_at(values, block.start + k) }

  claim after.are_of(values_at(values, done + block.positions(block_size)))

  sums_follow(after, before, row, block.bits, pair_count)
  ranges_follow(after, before, row, block.bits, block_size)
  row_has_block(row, values, block, block_size)
  values_join(values, done, block.positions(block_size))
  totals_join(values_at(values, done), values_at(values, block.positions(block_size)))
}

proof fn next_block(blocks: [Block], i: Int) {
  require 0 <= i < blocks.size

  claim positions_in(blocks[..i + 1]) == positions_in(blocks[..i]) + blocks[i].positions(block_size)
  claim blocks[i].positions(block_size).size == blocks[i].bits.count_ones()
  claim if blocks[i].bits == 0 { positions_in(blocks[..i + 1]) == positions_in(blocks[..i]) }
}

proof fn ones_are_positions(block: Block, count: Int) {
  require 0 <= count <= block_size
  decreases count

  claim block.positions(count).size == low_bits(block.bits, count).count_ones()
  claim count < block_size or low_bits(block.bits, count) == block.bits

  if count > 0 {
    ones_are_positions(block, count - 1)
    one_more_bit(block.bits, count - 1)
  }
}

spec fn low_bits(bits: u32, count: Int) -> u32 {
  if 0 <= count < block_size { bits & ~(every_bit <<% count) } else { bits }
}

proof fn one_more_bit(bits: u32, k: Int) {
  require 0 <= k < block_size

  claim low_bits(bits, k + 1).count_ones()
    == low_bits(bits, k).count_ones() + Int(has_bit32(bits, k))
}

spec fn first_batch(blocks: [Block]) -> List<Int> {
  positions_in(blocks[..min(blocks.size, batch_size)])
}

proof fn next_batch(blocks: [Block], start: Int) {
  require 0 <= start <= blocks.size

  spec end = min(start + batch_size, blocks.size)
  claim positions_in(blocks[..end]) == positions_in(blocks[..start]) + first_batch(blocks[start..])

  blocks_join(blocks[..start], blocks[start..end])
}

proof fn blocks_join(a: [Block], b: [Block]) {
  decreases b.size

  claim positions_in(a + b) == positions_in(a) + positions_in(b)

  if not b.is_empty() { blocks_join(a, b[..b.size - 1]) }
}

// `Totals.plus` does this to the totals of two parts.
proof fn parts_add_up(values: [i16], first: [Int], second: [Int]) {
  spec a = values_at(values, first)
  spec b = values_at(values, second)
  spec both = values_at(values, first + second)
  claim both.sum() == a.sum() + b.sum() and squares_of(both) == squares_of(a) + squares_of(b)
  claim least_of(both) == min(least_of(a), least_of(b))
    and most_of(both) == max(most_of(a), most_of(b))

  values_join(values, first, second)
  totals_join(a, b)
}

proof fn tallies_add_up<n>(
  layers: Layers<n>,
  a_tally: Tally<n>,
  first: [Int],
  b_tally: Tally<n>,
  second: [Int],
) {
  require a_tally.is_of(layers, first), b_tally.is_of(layers, second)
  require first.size + second.size <= 1 << 62

  claim a_tally.can_add(b_tally)
  claim a_tally.plus(b_tally).is_of(layers, first + second)

  (a, b) = (unflagged_in(layers.flags, first), unflagged_in(layers.flags, second))
  prove every m in 0..n {
    a_tally.totals[m].plus(b_tally.totals[m]).are_of(values_at(layers.values[m], a + b))
  } by {
    parts_add_up(layers.values[m], a, b)
  }
}

// Clearing the bits of a block's flags leaves just its unflagged pixels.
proof fn next_unflagged(flags: [Bool], done: [Int], block: Block, flagged: u32) {
  require every k in 0..block_size { has_bit32(flagged, k) == is_set(flags, block.start + k) }

  spec kept = Block { start: block.start, bits: block.bits & ~flagged }
  claim unflagged_in(flags, done + block.positions(block_size))
    == unflagged_in(flags, done) + kept.positions(block_size)
  claim kept.positions(block_size).size == kept.bits.count_ones()
  claim if kept.bits == 0 {
    unflagged_in(flags, done + block.positions(block_size)) == unflagged_in(flags, done)
  }

  bits_are_unflagged(flags, block, flagged, block_size)
  ones_are_positions(kept, block_size)
}

proof fn bits_are_unflagged(flags: [Bool], block: Block, flagged: u32, count: Int) {
  require 0 <= count <= block_size
  require every k in 0..block_size { has_bit32(flagged, k) == is_set(flags, block.start + k) }
  decreases count

  spec kept = Block { start: block.start, bits: block.bits & ~flagged }
  claim unflagged_in(flags, block.positions(count)) == kept.positions(count)

  if count > 0 { bits_are_unflagged(flags, block, flagged, count - 1) }
}

proof fn square_fits(sum: Int) {
  require -(1 << 63) <= sum <= 1 << 63

  claim 0 <= sum * sum <= 1 << 126
}

proof fn spread_is_not_negative(values: [i16]) {
  decreases values.size

  claim values.size * squares_of(values) >= square(values.sum())

  if values.last() is some(last) {
    rest = values[..values.size - 1]
    spread_is_not_negative(rest)
    distances_are_not_negative(rest, last)
  }
}

// This is the sum of the squares of the values' distances from `center`, multiplied out.
proof fn distances_are_not_negative(values: [i16], center: Int) {
  decreases values.size

  claim squares_of(values) - 2 * center * values.sum() + values.size * square(center) >= 0

  if values.last() is some(last) {
    rest = values[..values.size - 1]
    distances_are_not_negative(rest, center)
    prove square(last - center) >= 0  // This is what the last value adds.
  }
}
