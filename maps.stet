// Separates two whole slices.

part of twoenergy

// The `Mix` of every pixel. A flagged pixel has no bone and no dye, and `without_dye` keeps what
// the high-energy scan read there.
pub type Maps {
  pub readonly bone: Slice,
  pub readonly dye: Slice,
  pub readonly without_dye: Slice,
  pub readonly flags: List<Bool>,
} where dye.has_shape_of(bone) and without_dye.has_shape_of(bone) and flags.size == bone.values.size

// Separates the slices a pixel at a time.
pub fn Calibration.separate_plain(self, low: Slice, high: Slice) -> Maps fails SliceError {
  if not low.has_shape_of(high) { fail :different_shapes }

  count = low.values.size
  var bone = List.filled(count, i16(0)), dye = List.filled(count, i16(0))
  var without_dye = List.filled(count, i16(0)), flags = List.filled(count, false)
  solve_each(self, low.values, high.values, edit bone, edit dye, edit without_dye, edit flags)

  Maps {
    bone: Slice { ..low, values: bone },
    dye: Slice { ..low, values: dye },
    without_dye: Slice { ..low, values: without_dye },
    flags,
  }
}

fn solve_each(
  calibration: Calibration,
  low: [i16],
  high: [i16],
  edit bone: [i16],
  edit dye: [i16],
  edit without_dye: [i16],
  edit flags: [Bool],
) {
  require high.size == low.size, bone.size == low.size, dye.size == low.size
  require without_dye.size == low.size, flags.size == low.size

  for i in 0..low.size {
    solved = calibration.solve(Reading { low: low[i], high: high[i] })
    mix = solved else Mix { bone: 0, dye: 0, without_dye: high[i] }
    bone[i] = mix.bone
    dye[i] = mix.dye
    without_dye[i] = mix.without_dye
    flags[i] = solved is none
  }
}
