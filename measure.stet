// Measures regions. Nothing here takes a Window or an image, so contrast can't affect an answer.

part of twoenergy

// `deviation` is the standard deviation of the pixels themselves, which divides by their count.
pub data Statistics { mean: F64, deviation: F64, least: F64, most: F64 }

// Of the `pixels` that a region selects, the `flagged` ones are left out of the amounts. There are
// no amounts if all of them are flagged.
pub data Measurement { pixels: Int, flagged: Int, amounts: Amounts? }

pub data Amounts { bone_percent: Statistics, dye_percent: Statistics, without_dye_hu: Statistics }

pub fn Maps.measure(self, region: Region) -> Measurement fails RegionError {
  claim terminates

  spec positions = region.positions(@shape().width, 0, @flags.size)
  spec unflagged = @unflagged(positions)
  claim if not region.fits(@shape()) {
    fails :wrong_mask_size
  } else if positions.is_empty() {
    fails :no_pixels
  } else {
    succeeds
  }

  claim if succeeds {
    result.pixels == positions.size
      and result.flagged == positions.size - unflagged.size
      and (result.amounts is none) == unflagged.is_empty()
  }

  // The amounts are those of the unflagged pixels alone.
  claim if succeeds and result.amounts is some(found) {
    found.bone_percent.describes(values_at(@bone.values, unflagged), 100)
      and found.dye_percent.describes(values_at(@dye.values, unflagged), 100)
      and found.without_dye_hu.describes(values_at(@without_dye.values, unflagged), 1)
  }

  var all = MapTotals {}
  for n, part in region.map_parts(@shape(), blocks => @totals(blocks)) {
    spec done = region.positions(@shape().width, 0, region.part_start(@shape(), n))

    invariant all.are_of(self, done)

    spec next = region.part(@shape(), n)
    prove part.are_of(self, next)
    proof next_part(region, @shape(), n)
    proof map_parts_add_up(self, all, done, part, next)
    all = all.plus(part)
  }

  MapTotals { pixels, mixes, bone, dye, without_dye } = all
  if pixels == 0 { fail :no_pixels }
  if mixes == 0 {
    return Measurement { pixels, flagged: pixels, amounts: none }
  }

  proof spread_is_not_negative(values_at(@bone.values, unflagged))
  proof spread_is_not_negative(values_at(@dye.values, unflagged))
  proof spread_is_not_negative(values_at(@without_dye.values, unflagged))
  amounts = Amounts {
    bone_percent: bone.statistics(mixes, whole / 100),
    dye_percent: dye.statistics(mixes, whole / 100),
    without_dye_hu: without_dye.statistics(mixes, 1),
  }

  Measurement { pixels, flagged: pixels - mixes, amounts }
}

// Measures every pixel of a region, in HU. On a scan of a known material, this gives its reference
// reading and the noise.
pub fn Slice.measure(self, region: Region) -> Statistics fails RegionError {
  claim terminates

  spec positions = region.positions(@width, 0, @values.size)
  claim if not region.fits(@shape()) {
    fails :wrong_mask_size
  } else if positions.is_empty() {
    fails :no_pixels
  } else {
    succeeds and result.describes(values_at(@values, positions), 1)
  }

  var pixels = 0, all = Totals {}
  for n, (count, part) in region.map_parts(@shape(), blocks => @totals(blocks)) {
    spec done = region.positions(@width, 0, region.part_start(@shape(), n))

    invariant pixels == done.size and all.are_of(values_at(@values, done))

    spec next = region.part(@shape(), n)
    prove count == next.size and part.are_of(values_at(@values, next))
    proof next_part(region, @shape(), n)
    proof parts_add_up(@values, done, next)
    pixels += count
    all = all.plus(part)
  }

  if pixels == 0 { fail :no_pixels }
  proof spread_is_not_negative(values_at(@values, positions))
  all.statistics(pixels, 1)
}
