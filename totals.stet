// The exact counts and sums that a measurement is worked out from.

part of twoenergy

// These are integers, so they don't depend on the order in which lanes are added up.
data Totals { sum: i128 = 0, squares: i128 = 0, least: i16 = 32_767, most: i16 = -32_768 }

spec fn Totals.are_of(self, values: [i16]) -> Bool {
  @sum == values.sum()
    and @squares == squares_of(values)
    and @least == least_of(values)
    and @most == most_of(values)
}

// Whether they're no larger than those of `count` values can be.
spec fn Totals.are_within(self, count: Int) -> Bool {
  -32_768 * count <= @sum <= 32_768 * count and 0 <= @squares <= (1 << 30) * count
}

spec fn Totals.can_add(self, other: Totals) -> Bool {
  -(1 << 100) <= @sum + other.sum <= 1 << 100 and 0 <= @squares + other.squares <= 1 << 100
}

fn Totals.plus(self, other: Totals) -> Totals {
  proved require @can_add(other)

  Totals {
    sum: @sum + other.sum,
    squares: @squares + other.squares,
    least: min(@least, other.least),
    most: max(@most, other.most),
  }
}

// `unit` is how many steps of a value make 1 in the answer.
fn Totals.statistics(self, count: Int, unit: Int) -> Statistics {
  require count >= 1
  proved require count <= 1 << 48, @are_within(count)

  // With a count this small, the products below fit in an i128.
  proof square_fits(@sum)

  // This difference is exact. In floats, a bright and even region would lose its digits.
  spread = count * @squares - @sum * @sum
  divisor = F64(count) * F64(unit)
  Statistics {
    mean: F64(@sum) / divisor,
    deviation: F64(spread).sqrt() / divisor,
    least: F64(@least) / F64(unit),
    most: F64(@most) / F64(unit),
  }
}

// What's measured: n lists with a value for each pixel, and the flags of the pixels to leave out.
// The maps are three layers. A scan is one, with no flags.
spec data Layers<n> { values: [List<i16>; n], flags: List<Bool> }

// How many `pixels` were selected, how many of those are `unflagged`, and each layer's totals over
// the unflagged ones.
data Tally<n> { pixels: Int = 0, unflagged: Int = 0, totals: [Totals; n] = [Totals {}; n] }

spec fn Tally.is_of(self, layers: Layers<n>, positions: [Int]) -> Bool {
  kept = unflagged_in(layers.flags, positions)
  @pixels == positions.size
    and @unflagged == kept.size
    and every m in 0..n { @totals[m].are_of(values_at(layers.values[m], kept)) }
}

spec fn Tally.can_add(self, other: Tally<n>) -> Bool {
  0 <= @unflagged + other.unflagged <= @pixels + other.pixels <= 1 << 62
    and every m in 0..n { @totals[m].can_add(other.totals[m]) }
}

inline fn Tally.plus(self, other: Tally<n>) -> Tally<n> {
  proved require @can_add(other)

  claim result.pixels == @pixels + other.pixels and result.unflagged == @unflagged + other.unflagged
  claim every m in 0..n { result.totals[m] == @totals[m].plus(other.totals[m]) }

  var totals = @totals
  for m in 0..n { totals[m] = @totals[m].plus(other.totals[m]) }

  Tally { pixels: @pixels + other.pixels, unflagged: @unflagged + other.unflagged, totals }
}

// The maps and a scan are measured in the same way, apart from their loops in simd/measure.stet.
trait Measurable<n> {
  spec layers(self) -> Layers<n>

  // Asks for the memory of the first few blocks, since a loop only asks for later ones.
  prefetch_first(self, blocks: [Block]) uses nothing {}

  // A batch is as many blocks as the lanes can add up. Those after the first are only prefetched.
  tally_first_batch(self, blocks: [Block]) -> Tally<n> uses nothing
    claim result.is_of(@layers(), first_batch(blocks))
}

// Adds up a region, a band at a time. This and the steps that it calls are `inline`, since
// returning a tally from each would slow a small region.
inline fn Measurable.tally(self, shape: Shape, region: Region) -> Tally<n> fails RegionError {
  proved require shape.size <= 1 << 48

  spec positions = region.positions(shape.width, 0, shape.size)
  claim if not region.fits(shape) {
    fails :wrong_mask_size
  } else if positions.is_empty() {
    fails :no_pixels
  } else {
    succeeds and result.is_of(@layers(), positions)
  }

  var all = Tally<n> {}
  for i, part in region.map_parts(shape, blocks => @tally_blocks(blocks)) {
    spec done = region.positions(shape.width, 0, region.part_start(shape, i))

    invariant all.is_of(@layers(), done)

    spec next = region.part(shape, i)
    prove part.is_of(@layers(), next)  // Whichever thread added it up.
    proof next_part(region, shape, i)
    proof tallies_add_up(@layers(), all, done, part, next)
    all = all.plus(part)
  }

  if all.pixels == 0 { fail :no_pixels }
  all
}

// Adds up some blocks, a batch at a time.
inline fn Measurable.tally_blocks(self, blocks: [Block]) -> Tally<n> {
  claim result.is_of(@layers(), positions_in(blocks))

  @prefetch_first(blocks)

  var all = Tally<n> {}
  for i in 0..blocks.size.ceil_div(batch_size) {
    spec done = positions_in(blocks[..min(i * batch_size, blocks.size)])

    // The tally so far is of just the batches before this one.
    invariant all.is_of(@layers(), done)

    proof next_batch(blocks, i * batch_size)
    batch = @tally_first_batch(blocks[i * batch_size..])
    proof tallies_add_up(@layers(), all, done, batch, first_batch(blocks[i * batch_size..]))
    all = all.plus(batch)
  }

  all
}
