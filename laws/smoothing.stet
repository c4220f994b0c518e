// What a radiologist relies on in smoothed maps. These laws call the plain versions, which the SIMD
// ones are proved to equal.

part of twoenergy

pub proof fn smoothing_leaves_flagged_pixels_alone(
  calibration: Calibration,
  low: Slice,
  high: Slice,
  smoothing: Smoothing,
  i: Size,
) {
  require are_aligned(low, high), i < low.values.size

  spec before = calibration.separate_plain(low, high)
  spec after = calibration.separate_smoothed_plain(low, high, smoothing)
  claim after.flags == before.flags
  claim if before.flags[i] { after.pixel(i) == before.pixel(i) }
}

spec fn Maps.pixel(self, i: Int) -> (i16, i16, i16, Bool) {
  (@bone.values[i], @dye.values[i], @without_dye.values[i], @flags[i])
}

// Two pairs of scans that differ only in what their flagged pixels read give the same values to
// every other pixel.
pub proof fn flagged_pixel_affects_no_other(
  calibration: Calibration,
  low: Slice,
  high: Slice,
  other_low: Slice,
  other_high: Slice,
  smoothing: Smoothing,
  i: Size,
) {
  require are_aligned(low, high), are_aligned(low, other_low), are_aligned(low, other_high)

  spec maps = calibration.separate_plain(low, high)
  spec other_maps = calibration.separate_plain(other_low, other_high)

  require is_unflagged(maps.flags, i), other_maps.flags == maps.flags
  require every j, is_flagged in maps.flags {
    is_flagged or (low.values[j] == other_low.values[j] and high.values[j] == other_high.values[j])
  }

  claim calibration.separate_smoothed_plain(low, high, smoothing).pixel(i)
    == calibration.separate_smoothed_plain(other_low, other_high, smoothing).pixel(i)

  rule = smoothing.rule(low, high, maps)
  other_rule = smoothing.rule(other_low, other_high, other_maps)
  prove every j in 0..maps.flags.size { rule.are_alike(i, j) == other_rule.are_alike(i, j) }
  partners = rule.partners(i, maps.flags.size)
  prove partners == other_rule.partners(i, maps.flags.size)
  prove every j in partners {
    is_unflagged(maps.flags, j) and maps.pixel(j) == other_maps.pixel(j)
  }

  prove values_at(maps.bone.values, partners) == values_at(other_maps.bone.values, partners)
  prove values_at(maps.dye.values, partners) == values_at(other_maps.dye.values, partners)
  prove values_at(maps.without_dye.values, partners)
    == values_at(other_maps.without_dye.values, partners)
}

pub proof fn nothing_crosses_an_edge(
  calibration: Calibration,
  low: Slice,
  high: Slice,
  smoothing: Smoothing,
  i: Size,
) {
  require are_aligned(low, high)

  spec before = calibration.separate_plain(low, high)
  spec after = calibration.separate_smoothed_plain(low, high, smoothing)
  spec partners = smoothing.rule(low, high, before).partners(i, before.flags.size)

  require is_unflagged(before.flags, i)

  claim partners.has(i)
  claim is_among(after.bone.values[i], values_at(before.bone.values, partners))
  claim is_among(after.dye.values[i], values_at(before.dye.values, partners))
  claim is_among(after.without_dye.values[i], values_at(before.without_dye.values, partners))
  claim if partners.all(j => value_at(before.dye.values, j) == 0) { after.dye.values[i] == 0 }

  pixel_is_its_own_partner(smoothing.rule(low, high, before), i, before.flags.size)
  mean_is_among(values_at(before.bone.values, partners))
  mean_is_among(values_at(before.dye.values, partners))
  mean_is_among(values_at(before.without_dye.values, partners))
}

spec fn is_among(value: Int, values: [i16]) -> Bool { least_of(values) <= value <= most_of(values) }

// Plaque gets none of a vessel's dye if they differ by more than the limit on either scan. This
// doesn't mention partners, so a slip in `PartnerRule` can't make it true.
pub proof fn dye_stays_behind_its_edge(
  calibration: Calibration,
  low: Slice,
  high: Slice,
  smoothing: Smoothing,
  i: Size,
) {
  require are_aligned(low, high), i < low.values.size

  spec before = calibration.separate_plain(low, high)

  require every j, dye in before.dye.values {
    dye == 0
      or (Int(low.values[j]) - low.values[i]).abs() > smoothing.edge_limit
      or (Int(high.values[j]) - high.values[i]).abs() > smoothing.edge_limit
  }

  claim calibration.separate_smoothed_plain(low, high, smoothing).dye.values[i] == 0

  equal_partners_change_nothing(smoothing.rule(low, high, before), before.dye.values, i)
}

pub proof fn zero_radius_or_limit_changes_nothing(
  calibration: Calibration,
  low: Slice,
  high: Slice,
  smoothing: Smoothing,
) {
  require are_aligned(low, high), smoothing.radius == 0 or smoothing.edge_limit == 0

  spec before = calibration.separate_plain(low, high)
  spec after = calibration.separate_smoothed_plain(low, high, smoothing)
  claim after == before

  rule = smoothing.rule(low, high, before)
  prove every i in 0..before.flags.size { after.pixel(i) == before.pixel(i) } by {
    prove every j in 0..before.flags.size {
      if rule.is_in_circle(i, j) and rule.are_alike(i, j) { before.pixel(j) == before.pixel(i) }
    } by {
      smallest_circle_is_its_center(rule, i, j)
    }

    equal_partners_change_nothing(rule, before.bone.values, i)
    equal_partners_change_nothing(rule, before.dye.values, i)
    equal_partners_change_nothing(rule, before.without_dye.values, i)
  }
}
