// The reference materials, and whether two scans can tell them apart.
//
// Plot each reading with the low-energy scan on one axis and the high-energy scan on the other. The
// three references are then the corners of a triangle, and their mixes fill it.

part of twoenergy

// The standard CT scale ends at 3071 HU. Up to this limit, the areas that solve a pixel fit in a
// 32-bit lane, so they're exact.
pub const max_reference = 8000

// What one material or pixel reads on the low-energy and the high-energy scan, in HU.
pub data Reading { low: i16, high: i16 }

// Each of these counts as 100% of its material, so give the densest bone and the strongest dye that
// the scans may show.
pub data References { tissue: Reading, bone: Reading, dye: Reading }

pub type CalibrationError = reference_out_of_range | noise_too_small | too_alike

CalibrationError is Shown {
  fn text(self) -> Text {
    match self {
      :reference_out_of_range => "a reference is outside -{max_reference} to {max_reference} HU"
      :noise_too_small => "the noise allowance must be at least 1 HU, since readings are rounded"
      :too_alike => "the reference materials are too alike to separate at this much noise"
    }
  }
}

// References that can be told apart, even if noise moves each reading by up to `noise` HU.
pub type Calibration { pub readonly references: References, pub readonly noise: i16 }
  where references.is_in_range() and noise >= 1 and references.is_separable(noise)

pub fn Calibration.new(references: References, noise: i16) -> Calibration fails CalibrationError {
  claim succeeds == (references.is_in_range() and noise >= 1 and references.is_separable(noise))
  claim if succeeds { result.references == references and result.noise == noise }

  // The limit is written out, so that a slip in `is_in_range` can't move it.
  spec is_off_scale = [references.tissue, references.bone, references.dye].any(reading => {
    not -8000 <= reading.low <= 8000 or not -8000 <= reading.high <= 8000
  })

  claim if is_off_scale {
    fails :reference_out_of_range
  } else if noise < 1 {
    fails :noise_too_small
  } else {
    succeeds or fails :too_alike
  }

  if not references.is_in_range() { fail :reference_out_of_range }
  if noise < 1 { fail :noise_too_small }
  if not references.is_separable(noise) { fail :too_alike }
  Calibration { references, noise }
}

fn References.is_in_range(self) -> Bool {
  @tissue.is_in_range() and @bone.is_in_range() and @dye.is_in_range()
}

fn Reading.is_in_range(self) -> Bool {
  -max_reference <= @low <= max_reference and -max_reference <= @high <= max_reference
}

// Whether noise moves every share by less than a half. At a half, one pixel could be either a pure
// material or have none of it.
fn References.is_separable(self, noise: i16) -> Bool {
  longest_side = max(distance(@tissue, @bone), max(distance(@bone, @dye), distance(@dye, @tissue)))
  2 * Int(noise) * longest_side < area(@tissue, @bone, @dye).abs()
}

// Twice the area of a triangle, which is negative if its corners run clockwise.
fn area(a: Reading, b: Reading, c: Reading) -> Int {
  (Int(b.low) - a.low) * (Int(c.high) - a.high) - (Int(b.high) - a.high) * (Int(c.low) - a.low)
}

// The most that `area(a, b, c)` changes when c moves by 1 HU on both scans.
fn distance(a: Reading, b: Reading) -> Int {
  (Int(b.low) - a.low).abs() + (Int(b.high) - a.high).abs()
}
