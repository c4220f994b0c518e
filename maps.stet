// Separates two whole slices.

part of twoenergy

// The `Mix` of every pixel, which may be smoothed. A flagged pixel has no bone and no dye, and
// `without_dye` keeps what the high-energy scan read there.
pub type Maps {
  pub readonly bone: MaterialMap,
  pub readonly dye: MaterialMap,
  pub readonly without_dye: MaterialMap,
  pub readonly flags: List<Bool>,
}
  where dye.shape() == bone.shape()
    and without_dye.shape() == bone.shape()
    and flags.size == bone.values.size

// The shape of all three maps and of the flags. Other claims call this, so it has one of its own.
fn Maps.shape(self) -> Shape {
  claim result.width == @bone.width and result.height == @bone.height and result.size == @flags.size

  @bone.shape()
}

// Separates two aligned slices with SIMD.
pub fn Calibration.separate(self, low: Slice, high: Slice) -> Maps fails SliceError {
  claim terminates
  claim same as Calibration.separate_plain
  claim if are_aligned(low, high) { succeeds } else { fails :different_shapes }
  claim if succeeds { @are_right_maps(result, low, high) }

  if low.shape() != high.shape() { fail :different_shapes }
  solve_in_bands(Solver.new(self), low.shape(), low.values, high.values).into_maps(low.shape())
}

// Gives the same answers as `separate`, a pixel at a time.
pub fn Calibration.separate_plain(self, low: Slice, high: Slice) -> Maps fails SliceError {
  claim terminates
  claim if are_aligned(low, high) { succeeds } else { fails :different_shapes }
  claim if succeeds { @are_right_maps(result, low, high) }

  if low.shape() != high.shape() { fail :different_shapes }
  solve_each(self, low.values, high.values).into_maps(low.shape())
}

// This doesn't call `Slice.shape`, since a slip there would then change the claims too.
spec fn are_aligned(a: Slice, b: Slice) -> Bool { (a.width, a.height) == (b.width, b.height) }

spec fn Maps.are_aligned_with(self, scan: Slice) -> Bool {
  (@shape().width, @shape().height) == (scan.width, scan.height)
}

// Both versions claim this, so they flag exactly the same pixels.
spec fn Calibration.are_right_maps(self, maps: Maps, low: Slice, high: Slice) -> Bool {
  maps.are_aligned_with(low) and are_aligned(high, low) and every i in 0..low.values.size {
    (maps.bone.values[i], maps.dye.values[i], maps.without_dye.values[i], maps.flags[i])
      == @pixel(low.values[i], high.values[i])
  }
}

// A pixel's bone, dye, value without dye and flag.
spec fn Calibration.pixel(self, low: i16, high: i16) -> (i16, i16, i16, Bool) {
  match @solve(Reading { low, high }) {
    some(mix) => (mix.bone, mix.dye, mix.without_dye, false)
    none => (0, 0, high, true)
  }
}

// The values of the maps, before they're given a shape.
data MapValues { bone: List<i16>, dye: List<i16>, without_dye: List<i16>, flags: List<Bool> }

fn MapValues.has_size(self, size: Int) -> Bool {
  @bone.size == size and @dye.size == size and @without_dye.size == size and @flags.size == size
}

spec fn MapValues.pixel(self, i: Int) -> (i16, i16, i16, Bool) {
  (@bone[i], @dye[i], @without_dye[i], @flags[i])
}

fn MapValues.into_maps(take self, shape: Shape) -> Maps {
  require @has_size(shape.size)

  Shape { width, height, .. } = shape
  MapValues { bone, dye, without_dye, flags } = take self
  Maps {
    bone: MaterialMap { width, height, values: bone },
    dye: MaterialMap { width, height, values: dye },
    without_dye: MaterialMap { width, height, values: without_dye },
    flags,
  }
}

fn solve_each(calibration: Calibration, low: [i16], high: [i16]) -> MapValues {
  require high.size == low.size

  claim result.has_size(low.size)
  claim every i in 0..low.size { result.pixel(i) == calibration.pixel(low[i], high[i]) }

  var out = MapValues { bone: [], dye: [], without_dye: [], flags: [] }
  for i in 0..low.size {
    solved = calibration.solve(Reading { low: low[i], high: high[i] })
    mix = solved else Mix { bone: 0, dye: 0, without_dye: high[i] }
    out.bone.push(mix.bone)
    out.dye.push(mix.dye)
    out.without_dye.push(mix.without_dye)
    out.flags.push(solved is none)
  }

  out
}
