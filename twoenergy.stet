// Separates a pair of X-ray scan slices, taken at two energies, into maps of bone and contrast dye.
// Readings are in Hounsfield units (HU), in which air is -1000 and water is 0.
//
// To read the code, start with `Calibration.solve` in solve.stet, which separates one pixel, and
// then maps.stet, which separates two whole slices. All of the other jobs start from its `Maps`.

pub module

// No call can fail an index, a sum or a conversion, whatever its arguments.
must not panic

import masks
import parallel
import cpu/simd512

// Scans and maps.
part grid, slice, material_map

// The public calls and their claims, a line for each job: separating, smoothing, drawing and
// measuring.
part calibration, solve, maps
part smooth
part gray, dye_color, color, color_views
part region, measure, totals

// The vector code and the threads behind those calls. simd/block has what the others share.
part simd/block, simd/separate, simd/smooth, simd/gray, simd/color, simd/measure

// The terms that the claims on drawing and measuring use. The other jobs define theirs in place.
part specs/drawing, specs/measuring

// What a radiologist relies on, beyond what any one call claims.
part laws/separating, laws/smoothing, laws/drawing

// The lemmas, again a line for each job. They only help the prover, and promise nothing new.
part proofs/mixes, proofs/flags, proofs/refusal, proofs/shares
part proofs/partners, proofs/means
part proofs/shades
part proofs/regions, proofs/totals
