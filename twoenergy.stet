// Separates a pair of X-ray scan slices, taken at two energies, into maps of bone and contrast dye.
// Readings are in Hounsfield units (HU), in which air is -1000 and water is 0.

pub module

part calibration, solve, slice, maps, vector
