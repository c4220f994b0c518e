// A slow model of solving a pixel, which shares no code or method with the package.
import twoenergy { Reading, References }

// The shares of bone and dye that give a reading, from 0 to 1, by elimination.
pub fn shares(references: References, reading: Reading) -> (F64, F64) {
  References { tissue, bone, dye } = references
  var first = equation(tissue.low, bone.low, dye.low, reading.low)
  var second = equation(tissue.high, bone.high, dye.high, reading.high)
  if first.bone.abs() < second.bone.abs() { swap(edit first, edit second) }

  factor = second.bone / first.bone
  dye_share = (second.total - factor * first.total) / (second.dye - factor * first.dye)
  ((first.total - dye_share * first.dye) / first.bone, dye_share)
}

data Equation { bone: F64, dye: F64, total: F64 }

fn equation(tissue: Int, bone: Int, dye: Int, value: Int) -> Equation {
  Equation { bone: F64(bone - tissue), dye: F64(dye - tissue), total: F64(value - tissue) }
}

// Whether some mix is within `noise` of the reading on both scans. Either the reading is a mix
// itself, or the nearest mix has only two materials.
pub fn makes_sense(references: References, noise: Int, reading: Reading) -> Bool {
  References { tissue, bone, dye } = references
  (bone_share, dye_share) = shares(references, reading)
  if bone_share >= 0.0 and dye_share >= 0.0 and bone_share + dye_share <= 1.0 { return true }

  [(tissue, bone), (bone, dye), (dye, tissue)].any(((from, to)) => {
    (low_start, low_end) = fitting_shares(from.low, to.low, reading.low, noise)
    (high_start, high_end) = fitting_shares(from.high, to.high, reading.high, noise)
    max(0.0, max(low_start, high_start)) <= min(1.0, min(low_end, high_end))
  })
}

// The range of shares of `to` that bring a mix of two materials within `noise` of `value`. Each end
// is one division of small integers, so comparing two ends is exact.
fn fitting_shares(from: Int, to: Int, value: Int, noise: Int) -> (F64, F64) {
  if from == to {
    return if (value - from).abs() <= noise { (0.0, 1.0) } else { (1.0, 0.0) }
  }

  a = F64(value - noise - from) / F64(to - from)
  b = F64(value + noise - from) / F64(to - from)
  (min(a, b), max(a, b))
}
