// The exact counts and sums that a measurement is worked out from.

part of twoenergy

// These are integers, so they don't depend on the order in which lanes are added up.
data Totals { sum: i128 = 0, squares: i128 = 0, least: i16 = 32_767, most: i16 = -32_768 }

spec fn Totals.are_of(self, values: [i16]) -> Bool {
  @sum == values.sum()
    and @squares == squares_of(values)
    and @least == least_of(values)
    and @most == most_of(values)
}

// Whether they're no larger than those of `count` values can be.
spec fn Totals.are_within(self, count: Int) -> Bool {
  -32_768 * count <= @sum <= 32_768 * count and 0 <= @squares <= (1 << 30) * count
}

spec fn Totals.can_add(self, other: Totals) -> Bool {
  -(1 << 100) <= @sum + other.sum <= 1 << 100 and 0 <= @squares + other.squares <= 1 << 100
}

fn Totals.plus(self, other: Totals) -> Totals {
  proved require @can_add(other)

  Totals {
    sum: @sum + other.sum,
    squares: @squares + other.squares,
    least: min(@least, other.least),
    most: max(@most, other.most),
  }
}

// `unit` is how many steps of a value make 1 in the answer.
fn Totals.statistics(self, count: Int, unit: Int) -> Statistics {
  require count >= 1
  proved require count <= 1 << 48, @are_within(count)

  // With a count this small, the products below fit in an i128.
  proof square_fits(@sum)

  // This difference is exact. In floats, a bright and even region would lose its digits.
  spread = count * @squares - @sum * @sum
  divisor = F64(count) * F64(unit)
  Statistics {
    mean: F64(@sum) / divisor,
    deviation: F64(spread).sqrt() / divisor,
    least: F64(@least) / F64(unit),
    most: F64(@most) / F64(unit),
  }
}

// The totals are of the `mixes`, which are those of the `pixels` that aren't flagged.
data MapTotals {
  pixels: Int = 0,
  mixes: Int = 0,
  bone: Totals = Totals {},
  dye: Totals = Totals {},
  without_dye: Totals = Totals {},
}

spec fn MapTotals.are_of(self, maps: Maps, positions: [Int]) -> Bool {
  unflagged = maps.unflagged(positions)
  @pixels == positions.size
    and @mixes == unflagged.size
    and @bone.are_of(values_at(maps.bone.values, unflagged))
    and @dye.are_of(values_at(maps.dye.values, unflagged))
    and @without_dye.are_of(values_at(maps.without_dye.values, unflagged))
}

spec fn MapTotals.can_add(self, other: MapTotals) -> Bool {
  0 <= @mixes + other.mixes <= @pixels + other.pixels <= 1 << 62
    and @bone.can_add(other.bone)
    and @dye.can_add(other.dye)
    and @without_dye.can_add(other.without_dye)
}

fn MapTotals.plus(self, other: MapTotals) -> MapTotals {
  proved require @can_add(other)

  MapTotals {
    pixels: @pixels + other.pixels,
    mixes: @mixes + other.mixes,
    bone: @bone.plus(other.bone),
    dye: @dye.plus(other.dye),
    without_dye: @without_dye.plus(other.without_dye),
  }
}
