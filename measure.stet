// Measures regions. Nothing here takes a Window or an image, so contrast can't affect an answer.

part of twoenergy

// `deviation` is the standard deviation of the pixels themselves, which divides by their count.
pub data Statistics { mean: F64, deviation: F64, least: F64, most: F64 }

// Of the `pixels` that a region selects, the `flagged` ones are left out of the amounts. There are
// no amounts if all of them are flagged.
pub data Measurement { pixels: Int, flagged: Int, amounts: Amounts? }

pub data Amounts { bone_percent: Statistics, dye_percent: Statistics, without_dye_hu: Statistics }

pub fn Maps.measure(self, region: Region) -> Measurement fails RegionError {
  claim terminates

  spec positions = region.positions(@shape().width, 0, @flags.size)
  spec unflagged = @unflagged(positions)
  claim if not region.fits(@shape()) {
    fails :wrong_mask_size
  } else if positions.is_empty() {
    fails :no_pixels
  } else {
    succeeds
  }

  claim if succeeds {
    result.pixels == positions.size
      and result.flagged == positions.size - unflagged.size
      and (result.amounts is none) == unflagged.is_empty()
  }

  // The amounts are those of the unflagged pixels alone.
  claim if succeeds and result.amounts is some(found) {
    found.bone_percent.describes(values_at(@bone.values, unflagged), 100)
      and found.dye_percent.describes(values_at(@dye.values, unflagged), 100)
      and found.without_dye_hu.describes(values_at(@without_dye.values, unflagged), 1)
  }

  var all = MapTotals {}
  for n, part in region.map_parts(@shape(), blocks => @totals(blocks)) {
    spec done = region.positions(@shape().width, 0, region.part_start(@shape(), n))

    invariant all.are_of(self, done)

    spec next = region.part(@shape(), n)
    prove part.are_of(self, next)
    proof next_part(region, @shape(), n)
    proof map_parts_add_up(self, all, done, part, next)
    all = all.plus(part)
  }

  MapTotals { pixels, mixes, bone, dye, without_dye } = all
  if pixels == 0 { fail :no_pixels }
  if mixes == 0 {
    return Measurement { pixels, flagged: pixels, amounts: none }
  }

  proof spread_is_not_negative(values_at(@bone.values, unflagged))
  proof spread_is_not_negative(values_at(@dye.values, unflagged))
  proof spread_is_not_negative(values_at(@without_dye.values, unflagged))
  amounts = Amounts {
    bone_percent: bone.statistics(mixes, whole / 100),
    dye_percent: dye.statistics(mixes, whole / 100),
    without_dye_hu: without_dye.statistics(mixes, 1),
  }

  Measurement { pixels, flagged: pixels - mixes, amounts }
}

spec fn Maps.unflagged(self, positions: [Int]) -> List<Int> {
  positions.filter(i => not is_set(@flags, i))
}

// Measures every pixel of a region, in HU. On a scan of a known material, this gives its reference
// reading and the noise.
pub fn Slice.measure(self, region: Region) -> Statistics fails RegionError {
  claim terminates

  spec positions = region.positions(@width, 0, @values.size)
  claim if not region.fits(@shape()) {
    fails :wrong_mask_size
  } else if positions.is_empty() {
    fails :no_pixels
  } else {
    succeeds and result.describes(values_at(@values, positions), 1)
  }

  var pixels = 0, all = Totals {}
  for n, (count, part) in region.map_parts(@shape(), blocks => @totals(blocks)) {
    spec done = region.positions(@width, 0, region.part_start(@shape(), n))

    invariant pixels == done.size and all.are_of(values_at(@values, done))

    spec next = region.part(@shape(), n)
    prove count == next.size and part.are_of(values_at(@values, next))
    proof next_part(region, @shape(), n)
    proof parts_add_up(@values, done, next)
    pixels += count
    all = all.plus(part)
  }

  if pixels == 0 { fail :no_pixels }
  proof spread_is_not_negative(values_at(@values, positions))
  all.statistics(pixels, 1)
}

// Whether these are the statistics of some values, of which `unit` steps make 1. The sums are
// exact, so only the floats' last few steps round.
spec fn Statistics.describes(self, values: [i16], unit: Int) -> Bool {
  spread = values.size * squares_of(values) - square(values.sum())
  divisor = F64(values.size) * F64(unit)
  spread >= 0
    and identical(@mean, F64(values.sum()) / divisor)
    and identical(@deviation, F64(spread).sqrt() / divisor)
    and identical(@least, F64(least_of(values)) / F64(unit))
    and identical(@most, F64(most_of(values)) / F64(unit))
}

spec fn values_at(values: [i16], positions: [Int]) -> List<i16> {
  positions.map(i => value_at(values, i))
}

spec fn square(value: Int) -> Int { value * value }

spec fn squares_of(values: [i16]) -> Int {
  claim 0 <= result <= (1 << 30) * values.size

  values.sum(value => square(value))
}

spec fn least_of(values: [i16]) -> i16 {
  claim every value in values { result <= value }
  claim values.is_empty() or values.has(result)

  last = values.last() else return 32_767
  min(least_of(values[..values.size - 1]), last)
}

spec fn most_of(values: [i16]) -> i16 {
  claim every value in values { value <= result }
  claim values.is_empty() or values.has(result)

  last = values.last() else return -32_768
  max(most_of(values[..values.size - 1]), last)
}

// These are integers, so they don't depend on the order in which lanes are added up.
data Totals { sum: i128 = 0, squares: i128 = 0, least: i16 = 32_767, most: i16 = -32_768 }

spec fn Totals.are_of(self, values: [i16]) -> Bool {
  @sum == values.sum()
    and @squares == squares_of(values)
    and @least == least_of(values)
    and @most == most_of(values)
}

// Whether they're no larger than those of `count` values can be.
spec fn Totals.are_within(self, count: Int) -> Bool {
  -32_768 * count <= @sum <= 32_768 * count and 0 <= @squares <= (1 << 30) * count
}

spec fn Totals.can_add(self, other: Totals) -> Bool {
  -(1 << 100) <= @sum + other.sum <= 1 << 100 and 0 <= @squares + other.squares <= 1 << 100
}

fn Totals.plus(self, other: Totals) -> Totals {
  proved require @can_add(other)

  Totals {
    sum: @sum + other.sum,
    squares: @squares + other.squares,
    least: min(@least, other.least),
    most: max(@most, other.most),
  }
}

// The totals are of the `mixes`, which are those of the `pixels` that aren't flagged.
data MapTotals {
  pixels: Int = 0,
  mixes: Int = 0,
  bone: Totals = Totals {},
  dye: Totals = Totals {},
  without_dye: Totals = Totals {},
}

spec fn MapTotals.are_of(self, maps: Maps, positions: [Int]) -> Bool {
  unflagged = maps.unflagged(positions)
  @pixels == positions.size
    and @mixes == unflagged.size
    and @bone.are_of(values_at(maps.bone.values, unflagged))
    and @dye.are_of(values_at(maps.dye.values, unflagged))
    and @without_dye.are_of(values_at(maps.without_dye.values, unflagged))
}

spec fn MapTotals.can_add(self, other: MapTotals) -> Bool {
  0 <= @mixes + other.mixes <= @pixels + other.pixels <= 1 << 62
    and @bone.can_add(other.bone)
    and @dye.can_add(other.dye)
    and @without_dye.can_add(other.without_dye)
}

fn MapTotals.plus(self, other: MapTotals) -> MapTotals {
  proved require @can_add(other)

  MapTotals {
    pixels: @pixels + other.pixels,
    mixes: @mixes + other.mixes,
    bone: @bone.plus(other.bone),
    dye: @dye.plus(other.dye),
    without_dye: @without_dye.plus(other.without_dye),
  }
}

// How many blocks ahead to prefetch. The flags come first, since they say if the maps are needed.
const flags_ahead = 64
const maps_ahead = 24

inline fn Maps.prefetch_amounts(self, start: Size) {
  @bone.values.prefetch(start)
  @dye.values.prefetch(start)
  @without_dye.values.prefetch(start)
}

fn Maps.totals(self, blocks: [Block]) -> MapTotals {
  claim result.are_of(self, positions_in(blocks))

  for block in blocks.first_items(flags_ahead) { @flags.prefetch(block.start) }
  for block in blocks.first_items(maps_ahead) { @prefetch_amounts(block.start) }

  var all = MapTotals {}
  for n in 0..blocks.size.ceil_div(batch_size) {
    spec done = positions_in(blocks[..min(n * batch_size, blocks.size)])

    invariant all.are_of(self, done)

    proof next_batch(blocks, n * batch_size)
    batch = @first_batch_totals(blocks[n * batch_size..])
    proof map_parts_add_up(self, all, done, batch, first_batch(blocks[n * batch_size..]))
    all = all.plus(batch)
  }

  all
}

// The blocks after the first batch are only prefetched.
simd fn Maps.first_batch_totals(self, blocks: [Block]) -> MapTotals {
  claim result.are_of(self, first_batch(blocks))

  simd512.enable()

  var pixels = 0, mixes = 0, bone = Lanes {}, dye = Lanes {}, without_dye = Lanes {}
  for i in 0..min(blocks.size, batch_size) {
    invariant bone.fits(i) and dye.fits(i) and without_dye.fits(i)

    spec done = @unflagged(positions_in(blocks[..i]))

    invariant pixels == positions_in(blocks[..i]).size and mixes == done.size
    invariant bone.are_of(values_at(@bone.values, done))
    invariant dye.are_of(values_at(@dye.values, done))
    invariant without_dye.are_of(values_at(@without_dye.values, done))

    if blocks.get(i + flags_ahead) is some(later) { @flags.prefetch(later.start) }
    if blocks.get(i + maps_ahead) is some(next) and bits_at(@flags, next.start) != every_bit {
      @prefetch_amounts(next.start)
    }

    block = blocks[i]
    pixels += block.bits.count_ones()
    bits = block.bits & ~bits_at(@flags, block.start)
    spec kept = Block { start: block.start, bits }
    proof next_block(blocks, i)
    proof next_unflagged(self, positions_in(blocks[..i]), block, bits_at(@flags, block.start))
    if bits == 0 { continue }

    mixes += bits.count_ones()
    bone_row = row_at(@bone.values, block.start)
    dye_row = row_at(@dye.values, block.start)
    without_dye_row = row_at(@without_dye.values, block.start)
    spec before = (bone, dye, without_dye)

    // Leaving pixels out is slow without AVX-512, so whole blocks get code of their own.
    if bits == every_bit {
      bone.add(bone_row, every_bit)
      dye.add(dye_row, every_bit)
      without_dye.add(without_dye_row, every_bit)
    } else {
      bone.add(bone_row, bits)
      dye.add(dye_row, bits)
      without_dye.add(without_dye_row, bits)
    }

    proof lanes_gain_block(bone, before.0, bone_row, @bone.values, done, kept)
    proof lanes_gain_block(dye, before.1, dye_row, @dye.values, done, kept)
    proof lanes_gain_block(without_dye, before.2, without_dye_row, @without_dye.values, done, kept)
  }

  MapTotals {
    pixels,
    mixes,
    bone: bone.totals(),
    dye: dye.totals(),
    without_dye: without_dye.totals(),
  }
}

fn Slice.totals(self, blocks: [Block]) -> (Int, Totals) {
  claim result.0 == positions_in(blocks).size
    and result.1.are_of(values_at(@values, positions_in(blocks)))

  var pixels = 0, all = Totals {}
  for n in 0..blocks.size.ceil_div(batch_size) {
    spec done = positions_in(blocks[..min(n * batch_size, blocks.size)])

    invariant pixels == done.size and all.are_of(values_at(@values, done))

    (count, batch) = @first_batch_totals(blocks[n * batch_size..])
    proof next_batch(blocks, n * batch_size)
    proof parts_add_up(@values, done, first_batch(blocks[n * batch_size..]))
    pixels += count
    all = all.plus(batch)
  }

  (pixels, all)
}

simd fn Slice.first_batch_totals(self, blocks: [Block]) -> (Int, Totals) {
  spec batch = first_batch(blocks)
  claim result.0 == batch.size and result.1.are_of(values_at(@values, batch))

  simd512.enable()

  var pixels = 0, lanes = Lanes {}
  for i in 0..min(blocks.size, batch_size) {
    // This lets the build drop the lanes' overflow guards.
    invariant lanes.fits(i), 0 <= pixels <= block_size * i

    if blocks.get(i + maps_ahead) is some(next) { @values.prefetch(next.start) }

    block = blocks[i]
    proof next_block(blocks, i)
    pixels += block.bits.count_ones()
    spec before = lanes
    row = row_at(@values, block.start)
    lanes.add(row, block.bits)
    proof lanes_gain_block(lanes, before, row, @values, positions_in(blocks[..i]), block)
  }

  (pixels, lanes.totals())
}

// `unit` is how many steps of a value make 1 in the answer.
fn Totals.statistics(self, count: Int, unit: Int) -> Statistics {
  require count >= 1
  proved require count <= 1 << 48, @are_within(count)

  // With a count this small, the products below fit in an i128.
  proof square_fits(@sum)

  // This difference is exact. In floats, a bright and even region would lose its digits.
  spread = count * @squares - @sum * @sum
  divisor = F64(count) * F64(unit)
  Statistics {
    mean: F64(@sum) / divisor,
    deviation: F64(spread).sqrt() / divisor,
    least: F64(@least) / F64(unit),
    most: F64(@most) / F64(unit),
  }
}
