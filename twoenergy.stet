// Separates a pair of X-ray scan slices, taken at two energies, into maps of bone and contrast dye.
// Readings are in Hounsfield units (HU), in which air is -1000 and water is 0.

pub module

// No call can fail an index, a sum or a conversion, whatever its arguments.
must not panic

import masks
import parallel
import cpu/simd512

part calibration, solve, grid, slice, material_map, maps, gray, color, color_views, region
part measure, totals, smooth, dye_color
part simd/block, simd/separate, simd/smooth, simd/gray, simd/color, simd/measure
part specs/drawing, specs/measuring
part laws/separating, laws/smoothing, laws/drawing
part proofs/flags, proofs/refusal, proofs/shares, proofs/regions, proofs/totals, proofs/partners
part proofs/means, proofs/mixes, proofs/shades
