// The references and scans that the tests and the benchmarks share. This isn't a .tests file,
// because sweep.stet and the benchmarks are built as programs.
import twoenergy { Reading, References, Slice }

pub fn reading(low: Int, high: Int) -> Reading { Reading { low: i16(low), high: i16(high) } }

// The README's references.
pub const typical = References {
  tissue: reading(50, 40),
  bone: reading(1550, 900),
  dye: reading(1050, 390),
}

// The largest triangle. It allows up to 3999 HU of noise.
pub const widest = References {
  tissue: reading(-8000, -8000),
  bone: reading(8000, 8000),
  dye: reading(8000, -8000),
}

// The low-energy slice and the high-energy one that have these readings, row by row.
pub fn scans_of(width: Size, readings: [Reading]) -> (Slice, Slice) {
  height = readings.size / width
  (
    Slice(width, height, readings.map(pixel => pixel.low)),
    Slice(width, height, readings.map(pixel => pixel.high)),
  )
}

// The same, where each pixel is written as (low, high).
pub fn scans(width: Size, pixels: [(i16, i16)]) -> (Slice, Slice) {
  scans_of(width, pixels.map(((low, high)) => Reading { low, high }))
}
