# twoenergy

A Stet package that separates a pair of X-ray scan slices, taken at two energies, into maps of bone
and contrast dye.
