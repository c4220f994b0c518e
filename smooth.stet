// Smooths the noise out of the maps, and keeps their edges sharp. Each pixel takes the mean of its
// partners, which are the pixels near it that read about the same on both scans.

part of twoenergy

pub const max_radius = 8

// How far a pixel's partners can be from it: `radius` in pixels, and `edge_limit` in HU.
pub type Smoothing { pub readonly radius: Int, pub readonly edge_limit: Int }
  where 0 <= radius <= max_radius and edge_limit >= 0

pub type SmoothingError = radius_out_of_range | negative_edge_limit

SmoothingError is Shown {
  fn text(self) -> Text {
    match self {
      :radius_out_of_range => "the smoothing radius must be from 0 to {max_radius} pixels"
      :negative_edge_limit => "the edge limit must be 0 HU or more"
    }
  }
}

// The calibration's noise allowance is a good first `edge_limit`.
pub fn Smoothing.new(radius: Int, edge_limit: Int) -> Smoothing fails SmoothingError {
  claim if not 0 <= radius <= 8 {
    fails :radius_out_of_range
  } else if edge_limit < 0 {
    fails :negative_edge_limit
  } else {
    succeeds and result.radius == radius and result.edge_limit == edge_limit
  }

  if not 0 <= radius <= max_radius { fail :radius_out_of_range }
  if edge_limit < 0 { fail :negative_edge_limit }
  Smoothing { radius, edge_limit }
}

// Separates two aligned slices and smooths their maps, with SIMD.
pub fn Calibration.separate_smoothed(self, low: Slice, high: Slice, smoothing: Smoothing) -> Maps
    fails SliceError {
  claim terminates

  maps = @separate(low, high)
  Smoother { smoothing, low: low.values, high: high.values, maps }.smooth_in_bands().into_maps(low)
}

// Gives the same answers as `separate_smoothed`, a pixel at a time.
pub fn Calibration.separate_smoothed_plain(
  self,
  low: Slice,
  high: Slice,
  smoothing: Smoothing,
) -> Maps fails SliceError {
  claim terminates

  maps = @separate_plain(low, high)
  Smoother { smoothing, low: low.values, high: high.values, maps }.smooth_each().into_maps(low)
}

// What smoothing reads: the two scans, and their unsmoothed maps.
type Smoother { smoothing: Smoothing, low: [i16], high: [i16], maps: Maps }
  where low.size == maps.flags.size and high.size == maps.flags.size

// The way from one pixel to another.
data Offset { across: Step, down: Step }

type Step = Int where -max_radius <= it <= max_radius

// Every circle fits in a square with this side.
const square_side = 2 * max_radius + 1
const max_offsets = square_side * square_side

// The way from the circle's center to each of its pixels, row by row.
fn Smoothing.offsets(self) -> List<Offset> {
  claim result.size <= max_offsets

  var offsets = List<Offset>()
  for n in 0..max_offsets {
    (across, down) = (n % square_side - max_radius, n / square_side - max_radius)
    if across * across + down * down <= @radius * @radius { offsets.push(Offset { across, down }) }
  }

  offsets
}

fn Smoother.smooth_each(self) -> Columns {
  claim result.has_size(@low.size)

  offsets = @smoothing.offsets()
  var out = Columns { bone: [], dye: [], without_dye: [], flags: @maps.flags }
  for i in 0..@low.size {
    partners = @find_partners(i, offsets)
    out.bone.push(smoothed_value(@maps.bone.values, i, partners))
    out.dye.push(smoothed_value(@maps.dye.values, i, partners))
    out.without_dye.push(smoothed_value(@maps.without_dye.values, i, partners))
  }

  out
}

// The positions of pixel i's partners. A flagged pixel has none.
fn Smoother.find_partners(self, i: Size, offsets: [Offset]) -> List<Int> {
  require i < @low.size

  claim result.size <= offsets.size and every j in result { 0 <= j < @low.size }

  width = @maps.bone.width
  var partners = List<Int>()
  for offset in offsets {
    j = i + offset.down * width + offset.across
    is_on_slice = 0 <= i % width + offset.across < width and 0 <= j < @low.size
    if is_on_slice and @are_alike(i, j) { partners.push(j) }
  }

  partners
}

fn Smoother.are_alike(self, i: Size, j: Size) -> Bool {
  require i < @low.size, j < @low.size

  not @maps.flags[i]
    and not @maps.flags[j]
    and (Int(@low[i]) - @low[j]).abs() <= @smoothing.edge_limit
    and (Int(@high[i]) - @high[j]).abs() <= @smoothing.edge_limit
}

fn smoothed_value(values: [i16], i: Size, partners: [Int]) -> i16 {
  require i < values.size, partners.size <= max_offsets
  require every j in partners { 0 <= j < values.size }

  if partners.is_empty() { return values[i] }

  var sum = 0
  for j in partners { sum += values[j] }

  rounded_mean(i32(sum), i32(partners.size))
}

// The mean of `count` 16-bit values, to the nearest unit. A half goes away from zero.
inline fn rounded_mean(sum: i32, count: i32) -> i16 {
  require 1 <= count <= max_offsets, -32_768 * count <= sum <= 32_767 * count

  i16((2 * sum + sum.sign() * count) / (2 * count))
}
