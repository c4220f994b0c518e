// Smooths the noise out of the maps, and keeps their edges sharp. Each pixel takes the mean of its
// partners, which are the pixels near it that read about the same on both scans.

part of twoenergy

pub const max_radius = 8

// How far a pixel's partners can be from it: `radius` in pixels, and `edge_limit` in HU.
pub type Smoothing { pub readonly radius: Int, pub readonly edge_limit: Int }
  where 0 <= radius <= max_radius and edge_limit >= 0

pub type SmoothingError = radius_out_of_range | negative_edge_limit

SmoothingError is Shown {
  fn text(self) -> Text {
    match self {
      :radius_out_of_range => "the smoothing radius must be from 0 to {max_radius} pixels"
      :negative_edge_limit => "the edge limit must be 0 HU or more"
    }
  }
}

// The calibration's noise allowance is a good first `edge_limit`.
pub fn Smoothing.new(radius: Int, edge_limit: Int) -> Smoothing fails SmoothingError {
  claim if not 0 <= radius <= 8 {
    fails :radius_out_of_range
  } else if edge_limit < 0 {
    fails :negative_edge_limit
  } else {
    succeeds and result.radius == radius and result.edge_limit == edge_limit
  }

  if not 0 <= radius <= max_radius { fail :radius_out_of_range }
  if edge_limit < 0 { fail :negative_edge_limit }
  Smoothing { radius, edge_limit }
}

// Separates two aligned slices and smooths their maps, with SIMD.
pub fn Calibration.separate_smoothed(self, low: Slice, high: Slice, smoothing: Smoothing) -> Maps
    fails SliceError {
  claim terminates
  claim same as Calibration.separate_smoothed_plain
  claim if are_aligned(low, high) { succeeds } else { fails :different_shapes }
  claim if succeeds {
    smoothing.gives(result, @separate_plain(low, high), low, high)
  }

  maps = @separate(low, high)
  Smoother { smoothing, low: low.values, high: high.values, maps }.smooth_in_bands()
    .into_maps(low.shape())
}

// Gives the same answers as `separate_smoothed`, a pixel at a time.
pub fn Calibration.separate_smoothed_plain(
  self,
  low: Slice,
  high: Slice,
  smoothing: Smoothing,
) -> Maps fails SliceError {
  claim terminates
  claim if are_aligned(low, high) { succeeds } else { fails :different_shapes }
  claim if succeeds {
    smoothing.gives(result, @separate_plain(low, high), low, high)
  }

  maps = @separate_plain(low, high)
  Smoother { smoothing, low: low.values, high: high.values, maps }.smooth_each()
    .into_maps(low.shape())
}

// Whether `after` is what smoothing makes of `before`, which is the maps of the two scans.
spec fn Smoothing.gives(self, after: Maps, before: Maps, low: Slice, high: Slice) -> Bool {
  rule = @rule(low, high, before)
  after.are_aligned_with(low) and after.flags == before.flags and every i in 0..low.values.size {
    after.bone.values[i] == rule.smoothed(before.bone.values, i)
      and after.dye.values[i] == rule.smoothed(before.dye.values, i)
      and after.without_dye.values[i] == rule.smoothed(before.without_dye.values, i)
  }
}

// All that decides which pixels are partners. This is the model that smoothing is proved against.
spec data PartnerRule {
  smoothing: Smoothing,
  width: Int,
  low: List<i16>,
  high: List<i16>,
  flags: List<Bool>,
}

spec fn Smoothing.rule(self, low: Slice, high: Slice, before: Maps) -> PartnerRule {
  PartnerRule {
    smoothing: self,
    width: low.width,
    low: low.values,
    high: high.values,
    flags: before.flags,
  }
}

spec fn PartnerRule.smoothed(self, values: [i16], i: Int) -> Int {
  found = values_at(values, @partners(i, @flags.size))
  if found.is_empty() { value_at(values, i) } else { nearest(found.sum(), found.size) }
}

// Each of pixel i's partners before position `end`, once. A flagged pixel has none.
spec fn PartnerRule.partners(self, i: Int, end: Int) -> List<Int> {
  range_list(0, end).filter(j => @is_in_circle(i, j) and @are_alike(i, j))
}

spec fn PartnerRule.is_in_circle(self, i: Int, j: Int) -> Bool {
  circle = Region.circle(Circle { x: 0, y: 0, radius: i32(@smoothing.radius) })
  @width >= 1 and circle.has_point(j % @width - i % @width, j / @width - i / @width, @width)
}

spec fn PartnerRule.are_alike(self, i: Int, j: Int) -> Bool {
  limit = @smoothing.edge_limit
  is_unflagged(@flags, i)
    and is_unflagged(@flags, j)
    and -limit <= value_at(@low, i) - value_at(@low, j) <= limit
    and -limit <= value_at(@high, i) - value_at(@high, j) <= limit
}

spec fn is_unflagged(flags: [Bool], i: Int) -> Bool { 0 <= i < flags.size and not flags[i] }

// The nearest whole number to `sum / count`. A half goes away from zero.
spec fn nearest(sum: Int, count: Int) -> Int {
  require count >= 1

  claim if sum >= 0 {
    -count < 2 * (result * count - sum) <= count
  } else {
    -count <= 2 * (result * count - sum) < count
  }

  if sum >= 0 { (2 * sum + count) / (2 * count) } else { -((count - 2 * sum) / (2 * count)) }
}

// What smoothing reads: the two scans, and their unsmoothed maps.
type Smoother { smoothing: Smoothing, low: [i16], high: [i16], maps: Maps }
  where low.size == maps.flags.size and high.size == maps.flags.size

spec fn Smoother.rule(self) -> PartnerRule {
  PartnerRule {
    smoothing: @smoothing,
    width: @maps.shape().width,
    low: @low,
    high: @high,
    flags: @maps.flags,
  }
}

spec fn Smoother.gives(self, i: Int, bone: i16, dye: i16, without_dye: i16) -> Bool {
  bone == @rule().smoothed(@maps.bone.values, i)
    and dye == @rule().smoothed(@maps.dye.values, i)
    and without_dye == @rule().smoothed(@maps.without_dye.values, i)
}

// The way from one pixel to another.
data Offset { across: Step, down: Step }

type Step = Int where -max_radius <= it <= max_radius

// Every circle fits in a square of this many pixels.
const max_offsets = (2 * max_radius + 1) * (2 * max_radius + 1)

// The way from the circle's center to each of its pixels, row by row.
fn Smoother.offsets(self) -> List<Offset> {
  spec rule = @rule()
  claim result.size <= max_offsets
  claim rule.is_covered_by(result)

  radius = @smoothing.radius
  var offsets = List<Offset>()
  proof search_starts(rule)
  for down in -max_radius..max_radius + 1 {
    for across in -max_radius..max_radius + 1 {
      // For every pixel, the offsets so far lead to just its partners that come before this one.
      invariant rule.is_searched(offsets, across, down)

      proof search_steps_across(rule, offsets, Offset { across, down })
      if across * across + down * down <= radius * radius { offsets.push(Offset { across, down }) }
    }

    proof search_steps_down(rule, offsets, down)
  }

  proof search_ends(rule, offsets)
  offsets
}

fn Smoother.smooth_each(self) -> MapValues {
  claim result.has_size(@low.size) and result.flags == @maps.flags
  claim every i in 0..@low.size {
    @gives(i, result.bone[i], result.dye[i], result.without_dye[i])
  }

  offsets = @offsets()
  var out = MapValues { bone: [], dye: [], without_dye: [], flags: @maps.flags }
  for i in 0..@low.size {
    partners = @find_partners(i, offsets)
    out.bone.push(smoothed_value(@maps.bone.values, i, partners))
    out.dye.push(smoothed_value(@maps.dye.values, i, partners))
    out.without_dye.push(smoothed_value(@maps.without_dye.values, i, partners))
  }

  out
}

// The positions of pixel i's partners. A flagged pixel has none.
fn Smoother.find_partners(self, i: Size, offsets: [Offset]) -> List<Int> {
  require i < @low.size

  claim result.size <= offsets.size and every j in result { 0 <= j < @low.size }
  claim result == @rule().found(i, offsets)

  width = @maps.shape().width
  var partners = List<Int>()
  for offset in offsets {
    j = i + offset.down * width + offset.across
    is_on_slice = 0 <= i % width + offset.across < width and 0 <= j < @low.size
    if is_on_slice and @are_alike(i, j) { partners.push(j) }
  }

  partners
}

fn Smoother.are_alike(self, i: Size, j: Size) -> Bool {
  require i < @low.size, j < @low.size

  not @maps.flags[i]
    and not @maps.flags[j]
    and (Int(@low[i]) - @low[j]).abs() <= @smoothing.edge_limit
    and (Int(@high[i]) - @high[j]).abs() <= @smoothing.edge_limit
}

fn smoothed_value(values: [i16], i: Size, partners: [Int]) -> i16 {
  require i < values.size, partners.size <= max_offsets
  require every j in partners { 0 <= j < values.size }

  claim result
    == if partners.is_empty() {
      Int(values[i])
    } else {
      nearest(values_at(values, partners).sum(), partners.size)
    }

  if partners.is_empty() { return values[i] }

  var sum = 0
  for j in partners { sum += values[j] }

  rounded_mean(i32(sum), i32(partners.size))
}

// The mean of `count` 16-bit values, to the nearest unit. A half goes away from zero.
inline fn rounded_mean(sum: i32, count: i32) -> i16 {
  require 1 <= count <= max_offsets, -32_768 * count <= sum <= 32_767 * count

  claim result == nearest(sum, count)

  i16((2 * sum + sum.sign() * count) / (2 * count))
}
