// Solves many pixels at once. What depends only on the references is worked out first, which leaves
// three sums of products and some comparisons for each pixel, and no branch.

part of twoenergy

// These ranges follow from `max_reference`, and keep every sum in a lane from overflowing.
type Weight = i16 where -2 * max_reference <= it <= 2 * max_reference
type Area = i32 where -8 * max_reference * max_reference <= it <= 8 * max_reference * max_reference

// No references can be told apart at more noise than this.
const max_noise = max_reference

// `inward_area` for one side of the triangle, multiplied out. `least` is the lowest that noise
// explains.
data Side { low_weight: Weight, high_weight: Weight, offset: Area, least: Area }

// The side from a to b, which is opposite `corner`.
fn Side.new(a: Reading, b: Reading, corner: Reading, noise: i16) -> Side {
  require a.is_in_range(), b.is_in_range(), 1 <= noise <= max_noise

  claim result.least == -Int(noise) * distance(a, b)
  claim every low: i16, high: i16 {
    result.area(low, high) == inward_area(a, b, corner, Reading { low, high })
  }

  sign = if area(a, b, corner) < 0 { -1 } else { 1 }
  low_weight = sign * (Int(a.high) - b.high)
  high_weight = sign * (Int(b.low) - a.low)
  Side {
    low_weight: i16(low_weight),
    high_weight: i16(high_weight),
    offset: i32(-(low_weight * a.low + high_weight * a.high)),
    least: i32(-noise * distance(a, b)),
  }
}

inline fn Side.area(self, low: i16, high: i16) -> i32 {
  i32(low) * i32(@low_weight) + i32(high) * i32(@high_weight) + @offset
}

inline fn Side.allows(self, low: i16, high: i16) -> Bool { @area(low, high) >= @least }

// The readings on one scan that are within the noise allowance of the triangle.
data Span { least: i16, most: i16 }

fn Span.new(a: i16, b: i16, c: i16, noise: i16) -> Span {
  require -max_reference <= min(a, min(b, c)),
    max(a, max(b, c)) <= max_reference,
    1 <= noise <= max_noise

  Span { least: min(a, min(b, c)) - noise, most: max(a, max(b, c)) + noise }
}

inline fn Span.has(self, value: i16) -> Bool { (value >= @least) & (value <= @most) }

// Whether it has none of the values in the wide block at `start`.
inline fn Span.has_none(self, values: [i16], start: Size) -> Bool {
  require start + wide_block_size <= values.size

  claim if result {
    every i in start..start + wide_block_size { not @has(values[i]) }
  }

  masks.bitmask_x64(k => @has(values[start + k])) == 0
}

data Solver {
  low_span: Span,
  high_span: Span,
  tissue: Side,
  bone: Side,
  dye: Side,
  share_per_area: F32,
  hu_per_bone_area: F32,
  tissue_hu: i16,
}

fn Solver.new(calibration: Calibration) -> Solver {
  claim every low: i16, high: i16 { result.solve(low, high) == calibration.pixel(low, high) }

  References { tissue, bone, dye } = calibration.references
  noise = calibration.noise
  proof noise_is_bounded(tissue, bone, dye, noise)
  total = area(tissue, bone, dye).abs()
  solver = Solver {
    low_span: Span(tissue.low, bone.low, dye.low, noise),
    high_span: Span(tissue.high, bone.high, dye.high, noise),
    tissue: Side(bone, dye, tissue, noise),
    bone: Side(dye, tissue, bone, noise),
    dye: Side(tissue, bone, dye, noise),
    share_per_area: F32(whole) / F32(total),
    hu_per_bone_area: F32(Int(bone.high) - tissue.high) / F32(total),
    tissue_hu: tissue.high,
  }

  prove every low: i16, high: i16 { solver.solve(low, high) == calibration.pixel(low, high) } by {
    lane_is_plain(calibration, solver, low, high)
  }

  solver
}

// Flags come from exact integers, so rounding can't move one.
inline fn Solver.is_mix(self, low: i16, high: i16) -> Bool {
  @low_span.has(low)
    & @high_span.has(high)
    & @tissue.allows(low, high)
    & @bone.allows(low, high)
    & @dye.allows(low, high)
}

fn solve_in_bands(solver: Solver, shape: Shape, low: [i16], high: [i16]) -> MapValues {
  require low.size == shape.size, high.size == shape.size

  claim result.has_size(low.size)
  claim every i in 0..low.size { result.pixel(i) == solver.solve(low[i], high[i]) }

  var out = MapValues.blank(low.size)
  edit bone = out.bone[..]
  edit dye = out.dye[..]
  edit without_dye = out.without_dye[..]
  edit flags = out.flags[..]
  parallel.each_index(shape.band_count(), n => {
    solve_in_lanes(
      solver,
      low.chunk_up_to(n, band_size),
      high.chunk_up_to(n, band_size),
      edit bone.chunk_up_to(n, band_size),
      edit dye.chunk_up_to(n, band_size),
      edit without_dye.chunk_up_to(n, band_size),
      edit flags.chunk_up_to(n, band_size),
    )
  })

  out
}

// Filling the lists takes longer than solving, so each gets a thread unless they're short.
fn MapValues.blank(size: Size) -> MapValues {
  claim result.has_size(size)
  claim every i in 0..size { result.pixel(i) == (0, 0, 0, true) }

  // This thread allocates them all, or each of the others would keep a pool of freed lists.
  var bone = with_room<i16>(size), dye = with_room<i16>(size)
  var without_dye = with_room<i16>(size), flags = with_room<Bool>(size)
  if size <= 2 * band_size {
    bone.grow_by(size, 0)
    dye.grow_by(size, 0)
    without_dye.grow_by(size, 0)
    flags.grow_by(size, true)
  } else {
    _ = parallel.both_complete(
      () => parallel.both_complete(() => bone.grow_by(size, 0), () => dye.grow_by(size, 0)),
      () => parallel.both_complete(
        () => without_dye.grow_by(size, 0),
        () => flags.grow_by(size, true),
      ),
    )
  }

  MapValues { bone, dye, without_dye, flags }
}

// The lists start out blank, which in air is right for all but `without_dyes`.
simd fn solve_in_lanes(
  solver: Solver,
  low: [i16],
  high: [i16],
  edit bones: [i16],
  edit dyes: [i16],
  edit without_dyes: [i16],
  edit flags: [Bool],
) {
  require high.size == low.size, bones.size == low.size, dyes.size == low.size
  require without_dyes.size == low.size, flags.size == low.size
  proved require every i in 0..flags.size { bones[i] == 0 and dyes[i] == 0 and flags[i] }

  claim every i in 0..low.size {
    (bones[i], dyes[i], without_dyes[i], flags[i]) == solver.solve(low[i], high[i])
  }

  simd512.enable()

  for n in 0..low.size / wide_block_size {
    invariant every i in 0..wide_block_size * n {
      (bones[i], dyes[i], without_dyes[i], flags[i]) == solver.solve(low[i], high[i])
    }

    invariant every i in wide_block_size * n..low.size {
      bones[i] == 0 and dyes[i] == 0 and flags[i]
    }

    start = wide_block_size * n
    for half in 0..2 {
      ahead = start + lookahead + block_size * half
      high.prefetch(ahead + lookahead)
      without_dyes.prefetch(ahead)
      if high.get(ahead) is some(value) and solver.high_span.has(value) {
        low.prefetch(ahead)
        bones.prefetch(ahead)
        dyes.prefetch(ahead)
        flags.prefetch(ahead)
      }
    }

    // In air, one scan is enough to flag a pixel.
    if solver.high_span.has_none(high, start) {
      without_dyes[start..start + wide_block_size].copy_from(high[start..start + wide_block_size])
      continue
    }

    for i in start..start + wide_block_size {
      (bones[i], dyes[i], without_dyes[i], flags[i]) = solver.solve(low[i], high[i])
    }
  }

  for i in low.size / wide_block_size * wide_block_size..low.size {
    (bones[i], dyes[i], without_dyes[i], flags[i]) = solver.solve(low[i], high[i])
  }
}

// A pixel's bone, dye, value without dye and flag.
inline fn Solver.solve(self, low: i16, high: i16) -> (i16, i16, i16, Bool) {
  bone_area = F32(@bone.area(low, high))
  dye_area = F32(@dye.area(low, high))
  bone = nearest_in_lane(bone_area * @share_per_area)
  dye = nearest_in_lane(dye_area * @share_per_area)
  without_dye = @tissue_hu +% nearest_in_lane(bone_area * @hu_per_bone_area)

  is_mix = @is_mix(low, high)
  (
    if is_mix { bone } else { 0 },
    if is_mix { dye } else { 0 },
    if is_mix & (@dye.area(low, high) != 0) { without_dye } else { high },
    not is_mix,
  )
}

// Only a flagged pixel's value can be clamped here, or wrap above, and that value isn't used.
inline fn nearest_in_lane(value: F32) -> i16 {
  i16(value.round_half_even().to_int_clamped(-32_768, 32_767))
}
