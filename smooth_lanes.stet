// Smooths a block of pixels at once, with a pixel in each lane. Their neighbors at any one offset
// are a block too, so each pixel of the circle takes one pass over the lanes.

part of twoenergy

fn Smoother.smooth_in_bands(self) -> Columns {
  claim result.has_size(@low.size)

  offsets = @offsets()
  var bone = List.filled(@low.size, i16(0)), dye = List.filled(@low.size, i16(0))
  var without_dye = List.filled(@low.size, i16(0))
  parallel.each_index(@low.size.ceil_div(band_size), n => {
    @smooth_band(
      offsets,
      n * band_size,
      edit bone.chunk_up_to(n, band_size),
      edit dye.chunk_up_to(n, band_size),
      edit without_dye.chunk_up_to(n, band_size),
    )
  })

  Columns { bone, dye, without_dye, flags: @maps.flags }
}

// Fills a band of each map, which starts at position `from`.
simd fn Smoother.smooth_band(
  self,
  offsets: [Offset],
  from: Size,
  edit bones: [i16],
  edit dyes: [i16],
  edit without_dyes: [i16],
) {
  require offsets.size <= max_offsets, from + bones.size <= @low.size
  require dyes.size == bones.size, without_dyes.size == bones.size

  simd512.enable()

  for n in 0..bones.size.ceil_div(block_size) {
    start = from + n * block_size
    sums = @add_up_partners(offsets, start)
    put_means(
      edit bones.chunk_up_to(n, block_size),
      sums.bone,
      sums.counts,
      row_at(@maps.bone.values, start),
    )
    put_means(
      edit dyes.chunk_up_to(n, block_size),
      sums.dye,
      sums.counts,
      row_at(@maps.dye.values, start),
    )
    put_means(
      edit without_dyes.chunk_up_to(n, block_size),
      sums.without_dye,
      sums.counts,
      row_at(@maps.without_dye.values, start),
    )
  }
}

// A flagged pixel has no partners, and keeps its unsmoothed value.
inline fn put_means(
  edit out: [i16],
  sums: [i32; block_size],
  counts: [i32; block_size],
  unsmoothed: [i16; block_size],
) {
  require out.size <= block_size
  proved require are_sums(sums, counts, max_offsets)

  for k in 0..out.size {
    out[k] = if counts[k] == 0 { unsmoothed[k] } else { rounded_mean(sums[k], counts[k]) }
  }
}

// For each pixel of a block, how many partners it has, and what their values add up to.
data PartnerSums {
  counts: [i32; block_size] = [0; block_size],
  bone: [i32; block_size] = [0; block_size],
  dye: [i32; block_size] = [0; block_size],
  without_dye: [i32; block_size] = [0; block_size],
}

// Whether each lane could be the sum of its count of 16-bit values, of which there are at most
// `most`.
spec fn are_sums(sums: [i32; block_size], counts: [i32; block_size], most: Int) -> Bool {
  every k in 0..block_size {
    0 <= counts[k] <= most and -32_768 * counts[k] <= sums[k] <= 32_767 * counts[k]
  }
}

spec fn PartnerSums.fits(self, most: Int) -> Bool {
  are_sums(@bone, @counts, most)
    and are_sums(@dye, @counts, most)
    and are_sums(@without_dye, @counts, most)
}

inline fn Smoother.add_up_partners(self, offsets: [Offset], start: Size) -> PartnerSums {
  require offsets.size <= max_offsets, start < @low.size

  claim result.fits(max_offsets)

  var sums = PartnerSums {}
  unflagged = unflagged_at(@maps.flags, start)
  if unflagged == 0 { return sums }

  (lows, highs) = (row_at(@low, start), row_at(@high, start))
  margins = Margins(start, @maps.bone.width)

  // No two readings are further apart than this.
  limit = u16(min(@smoothing.edge_limit, 65_535))
  for n, offset in offsets {
    invariant sums.fits(n)

    at = start + offset.down * @maps.bone.width + offset.across
    candidates = unflagged & unflagged_at(@maps.flags, at) & margins.allow(offset.across)
    if candidates == 0 { continue }

    partners = candidates
      & bits_within(lows, row_at(@low, at), limit)
      & bits_within(highs, row_at(@high, at), limit)

    sums.counts = plus_selected(sums.counts, [1; block_size], partners)
    sums.bone = plus_selected(sums.bone, row_at(@maps.bone.values, at), partners)
    sums.dye = plus_selected(sums.dye, row_at(@maps.dye.values, at), partners)
    sums.without_dye =
      plus_selected(sums.without_dye, row_at(@maps.without_dye.values, at), partners)
  }

  sums
}

// How far across each pixel of a block can step, and stay in its row. A block may span several
// rows.
data Margins { least: [i16; block_size], most: [i16; block_size] }

inline fn Margins.new(start: Size, width: Size) -> Margins {
  require width >= 1

  var least = [i16(0); block_size], most = [i16(0); block_size], x = start % width
  for k in 0..block_size {
    least[k] = i16(-min(x, max_radius))
    most[k] = i16(min(width - 1 - x, max_radius))
    x = if x + 1 < width { x + 1 } else { 0 }
  }

  Margins { least, most }
}

inline fn Margins.allow(self, across: Step) -> u32 {
  masks.bitmask_x32(k => (@least[k] <= i16(across)) & (i16(across) <= @most[k]))
}

// The pixels of the block at `start` that are on the slice and aren't flagged.
inline fn unflagged_at(flags: [Bool], start: Int) -> u32 {
  if 0 <= start <= flags.size - block_size { return ~bits_at(flags, start) }

  var bits: u32 = 0
  for i in max(start, 0)..min(start, flags.size - block_size) + block_size {
    bits |= u32(Int(not flags[i])) << (i - start)
  }

  bits
}

inline fn bits_within(a: [i16; block_size], b: [i16; block_size], limit: u16) -> u32 {
  masks.bitmask_x32(k => u16(i32(max(a[k], b[k])) - min(a[k], b[k])) <= limit)
}

inline fn plus_selected(
  sums: [i32; block_size],
  row: [i16; block_size],
  bits: u32,
) -> [i32; block_size] {
  var out = [i32(0); block_size]
  for k in 0..block_size {
    out[k] = sums[k] + if (bits >> k) & 1 != 0 { row[k] } else { 0 }
  }

  out
}
