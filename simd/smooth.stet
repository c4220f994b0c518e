// Smooths a block of pixels at once, with a pixel in each lane. Their neighbors at any one offset
// are a block too, so each pixel of the circle takes one pass over the lanes.

part of twoenergy

fn Smoother.smooth_in_bands(self) -> MapValues {
  claim result.has_size(@low.size) and result.flags == @maps.flags
  claim every i in 0..@low.size {
    @gives(i, result.bone[i], result.dye[i], result.without_dye[i])
  }

  offsets = @offsets()
  var bone = List.filled(@low.size, i16(0)), dye = List.filled(@low.size, i16(0))
  var without_dye = List.filled(@low.size, i16(0))
  parallel.each_index(@maps.shape().band_count(), n => {
    @smooth_band(
      offsets,
      n * band_size,
      edit bone.chunk_up_to(n, band_size),
      edit dye.chunk_up_to(n, band_size),
      edit without_dye.chunk_up_to(n, band_size),
    )
  })

  MapValues { bone, dye, without_dye, flags: @maps.flags }
}

// Fills a band of each map, which starts at position `from`.
fn Smoother.smooth_band(
  self,
  offsets: [Offset],
  from: Size,
  edit bones: [i16],
  edit dyes: [i16],
  edit without_dyes: [i16],
) {
  require offsets.size <= max_offsets, from + bones.size <= @low.size
  require dyes.size == bones.size, without_dyes.size == bones.size

  spec rule = @rule()
  claim if rule.is_covered_by(offsets) {
    every i in 0..bones.size { @gives(from + i, bones[i], dyes[i], without_dyes[i]) }
  }

  for n in 0..bones.size.ceil_div(block_size) {
    invariant if rule.is_covered_by(offsets) {
      every i in 0..min(n * block_size, bones.size) {
        @gives(from + i, bones[i], dyes[i], without_dyes[i])
      }
    }

    at = n * block_size
    sums = @add_up_partners(offsets, from + at)
    for k in 0..min(block_size, bones.size - at) {
      invariant if rule.is_covered_by(offsets) {
        every i in 0..at + k { @gives(from + i, bones[i], dyes[i], without_dyes[i]) }
      }

      (bones[at + k], dyes[at + k], without_dyes[at + k]) = @means(from + at + k, sums, k)
    }
  }
}

// The smoothed values of pixel i, whose sums are in lane k. Only a flagged pixel has no partners.
inline fn Smoother.means(self, i: Size, sums: PartnerSums, k: masks.Lane32) -> (i16, i16, i16) {
  require i < @low.size
  proved require sums.fits(max_offsets)

  claim if sums.lane_is_of(k, @maps, @rule().partners(i, @low.size)) {
    @gives(i, result.0, result.1, result.2)
  }

  count = sums.counts[k]
  if count == 0 {
    return (@maps.bone.values[i], @maps.dye.values[i], @maps.without_dye.values[i])
  }

  (
    rounded_mean(sums.bone[k], count),
    rounded_mean(sums.dye[k], count),
    rounded_mean(sums.without_dye[k], count),
  )
}

// For each pixel of a block, how many partners it has, and what their values add up to.
data PartnerSums {
  counts: [i32; block_size] = [0; block_size],
  bone: [i32; block_size] = [0; block_size],
  dye: [i32; block_size] = [0; block_size],
  without_dye: [i32; block_size] = [0; block_size],
}

// Whether each lane could be the sum of its count of 16-bit values, of which there are at most
// `most`.
spec fn are_sums(sums: [i32; block_size], counts: [i32; block_size], most: Int) -> Bool {
  every k in 0..block_size {
    0 <= counts[k] <= most and -32_768 * counts[k] <= sums[k] <= 32_767 * counts[k]
  }
}

spec fn PartnerSums.fits(self, most: Int) -> Bool {
  are_sums(@bone, @counts, most)
    and are_sums(@dye, @counts, most)
    and are_sums(@without_dye, @counts, most)
}

spec fn PartnerSums.lane_is_of(self, k: masks.Lane32, maps: Maps, positions: [Int]) -> Bool {
  @counts[k] == positions.size
    and @bone[k] == values_at(maps.bone.values, positions).sum()
    and @dye[k] == values_at(maps.dye.values, positions).sum()
    and @without_dye[k] == values_at(maps.without_dye.values, positions).sum()
}

simd fn Smoother.add_up_partners(self, offsets: [Offset], start: Size) -> PartnerSums {
  require offsets.size <= max_offsets, start < @low.size

  // This is `fits`, written out. A program that adds the package would keep a guard on each mean if
  // this claim called that, or if this function were `inline`.
  claim every k in 0..block_size {
    0 <= result.counts[k] <= max_offsets
      and -32_768 * result.counts[k] <= result.bone[k] <= 32_767 * result.counts[k]
      and -32_768 * result.counts[k] <= result.dye[k] <= 32_767 * result.counts[k]
      and -32_768 * result.counts[k] <= result.without_dye[k] <= 32_767 * result.counts[k]
  }

  spec rule = @rule()
  claim every k in 0..block_size { result.lane_is_of(k, @maps, rule.found(start + k, offsets)) }

  simd512.enable()

  var sums = PartnerSums {}
  unflagged = unflagged_at(@maps.flags, start)
  if unflagged == 0 { return sums }

  (lows, highs) = (row_at(@low, start), row_at(@high, start))
  margins = Margins(start, @maps.shape().width)

  // No two readings are further apart than this.
  limit = u16(min(@smoothing.edge_limit, 65_535))
  for n, offset in offsets {
    invariant sums.fits(n)
    invariant every k in 0..block_size {
      sums.lane_is_of(k, @maps, rule.found(start + k, offsets[..n]))
    }

    at = start + offset.down * @maps.shape().width + offset.across
    candidates = unflagged & unflagged_at(@maps.flags, at) & margins.allow(offset.across)
    if candidates == 0 {
      prove every k in 0..block_size { not rule.reaches(start + k, offset) }
      continue
    }

    partners = candidates
      & bits_within(lows, row_at(@low, at), limit)
      & bits_within(highs, row_at(@high, at), limit)

    prove every k in 0..block_size { has_bit32(partners, k) == rule.reaches(start + k, offset) }
    sums.add(@maps, at, partners)
  }

  sums
}

// Adds the pixels that `bits` selects from the block at `start`.
inline fn PartnerSums.add(edit self, maps: Maps, start: Int, bits: u32) {
  proved require @fits(max_offsets - 1)

  claim every k in 0..block_size { @counts[k] == (old self).counts[k] + Int(has_bit32(bits, k)) }
  claim has_gained(@bone, old @bone, maps.bone.values, start, bits)
  claim has_gained(@dye, old @dye, maps.dye.values, start, bits)
  claim has_gained(@without_dye, old @without_dye, maps.without_dye.values, start, bits)

  @counts = plus_selected(@counts, [1; block_size], bits)
  @bone = plus_selected(@bone, row_at(maps.bone.values, start), bits)
  @dye = plus_selected(@dye, row_at(maps.dye.values, start), bits)
  @without_dye = plus_selected(@without_dye, row_at(maps.without_dye.values, start), bits)
}

spec fn has_gained(
  after: [i32; block_size],
  before: [i32; block_size],
  values: [i16],
  start: Int,
  bits: u32,
) -> Bool {
  every k in 0..block_size {
    after[k] == before[k] + if has_bit32(bits, k) { value_at(values, start + k) } else { 0 }
  }
}

// How far across each pixel of a block can step, and stay in its row. A block may span several
// rows.
data Margins { least: [i16; block_size], most: [i16; block_size] }

inline fn Margins.new(start: Size, width: Size) -> Margins {
  require width >= 1

  claim every k in 0..block_size {
    result.least[k] == -min((start + k) % width, max_radius)
      and result.most[k] == min(width - 1 - (start + k) % width, max_radius)
  }

  var least = [i16(0); block_size], most = [i16(0); block_size], x = start % width
  for k in 0..block_size {
    invariant x == (start + k) % width

    least[k] = i16(-min(x, max_radius))
    most[k] = i16(min(width - 1 - x, max_radius))
    x = if x + 1 < width { x + 1 } else { 0 }
  }

  Margins { least, most }
}

inline fn Margins.allow(self, across: Step) -> u32 {
  claim every k in 0..block_size { has_bit32(result, k) == (@least[k] <= across <= @most[k]) }

  masks.bitmask_x32(k => (@least[k] <= i16(across)) & (i16(across) <= @most[k]))
}

// The pixels of the block at `start` that are on the slice and aren't flagged.
inline fn unflagged_at(flags: [Bool], start: Int) -> u32 {
  claim every k in 0..block_size { has_bit32(result, k) == is_unflagged(flags, start + k) }

  if 0 <= start <= flags.size - block_size { return ~bits_at(flags, start) }

  var bits: u32 = 0
  for i in max(start, 0)..min(start, flags.size - block_size) + block_size {
    bits |= u32(Int(not flags[i])) << (i - start)
  }

  bits
}

inline fn bits_within(a: [i16; block_size], b: [i16; block_size], limit: u16) -> u32 {
  claim every k in 0..block_size {
    has_bit32(result, k) == (-Int(limit) <= a[k] - b[k] <= limit)
  }

  masks.bitmask_x32(k => u16(i32(max(a[k], b[k])) - min(a[k], b[k])) <= limit)
}

inline fn plus_selected(
  sums: [i32; block_size],
  row: [i16; block_size],
  bits: u32,
) -> [i32; block_size] {
  claim every k in 0..block_size { result[k] == sums[k] + kept_at(row, bits, k) }

  var out = [i32(0); block_size]
  for k in 0..block_size {
    out[k] = sums[k] + if (bits >> k) & 1 != 0 { row[k] } else { 0 }
  }

  out
}
