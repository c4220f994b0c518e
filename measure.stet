// Measures regions. Nothing here takes a Window or an image, so contrast can't affect an answer.

part of twoenergy

// `deviation` is the standard deviation of the pixels themselves, which divides by their count.
pub data Statistics { mean: F64, deviation: F64, least: F64, most: F64 }

// Of the `pixels` that a region selects, the `flagged` ones are left out of the amounts. There are
// no amounts if all of them are flagged.
pub data Measurement { pixels: Int, flagged: Int, amounts: Amounts? }

pub data Amounts { bone_percent: Statistics, dye_percent: Statistics, without_dye_hu: Statistics }

pub fn Maps.measure(self, region: Region) -> Measurement fails RegionError {
  claim terminates

  spec positions = region.positions(@shape().width, 0, @flags.size)
  spec kept = unflagged_in(@flags, positions)
  claim if not region.fits(@shape()) {
    fails :wrong_mask_size
  } else if positions.is_empty() {
    fails :no_pixels
  } else {
    succeeds
  }

  claim if succeeds {
    result.pixels == positions.size
      and result.flagged == positions.size - kept.size
      and (result.amounts is none) == kept.is_empty()
  }

  // The amounts are those of the unflagged pixels alone.
  claim if succeeds and result.amounts is some(found) {
    found.bone_percent.describes(values_at(@bone.values, kept), 100)
      and found.dye_percent.describes(values_at(@dye.values, kept), 100)
      and found.without_dye_hu.describes(values_at(@without_dye.values, kept), 1)
  }

  Tally { pixels, unflagged, totals: [bone, dye, without_dye] } = @tally(@shape(), region)
  if unflagged == 0 {
    return Measurement { pixels, flagged: pixels, amounts: none }
  }

  proof spread_is_not_negative(values_at(@bone.values, kept))
  proof spread_is_not_negative(values_at(@dye.values, kept))
  proof spread_is_not_negative(values_at(@without_dye.values, kept))
  amounts = Amounts {
    bone_percent: bone.statistics(unflagged, whole / 100),
    dye_percent: dye.statistics(unflagged, whole / 100),
    without_dye_hu: without_dye.statistics(unflagged, 1),
  }

  Measurement { pixels, flagged: pixels - unflagged, amounts }
}

// Measures every pixel of a region, in HU. On a scan of a known material, this gives its reference
// reading and the noise.
pub fn Slice.measure(self, region: Region) -> Statistics fails RegionError {
  claim terminates

  spec positions = region.positions(@width, 0, @values.size)
  claim if not region.fits(@shape()) {
    fails :wrong_mask_size
  } else if positions.is_empty() {
    fails :no_pixels
  } else {
    succeeds and result.describes(values_at(@values, positions), 1)
  }

  tally = @tally(@shape(), region)
  prove unflagged_in([], positions) == positions
  proof spread_is_not_negative(values_at(@values, positions))
  tally.totals[0].statistics(tally.pixels, 1)
}
