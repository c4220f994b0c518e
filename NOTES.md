# Notes

## Open questions about the spec
None.

## Rules that must always hold
1. Reference materials that are too alike to separate are refused.
2. Neither the display contrast nor the dye's color ever changes a map or a measurement.
3. A higher value never appears darker in the gray view.
4. The SIMD and plain versions give exactly the same flags and maps, smoothed or not, on any number
   of cores.
5. A real mix of the references is never flagged, as long as its noise is within the allowance.
   A pixel that no such mix explains is always flagged.
6. Apart from noise, a pixel of just bone and tissue shows no dye in unsmoothed maps, and removing
   the dye leaves it as it was. Rounding a reading to whole HU counts as noise.
7. A flagged pixel is never shown as dye, and never counts toward a measured amount, however a map
   is asked to be measured. In the marked dye-free view, a pixel is gray exactly when it isn't
   flagged.
8. Each pixel of a region counts exactly once.
9. The overlay draws each unflagged pixel's dye as the dye window says, and no other dye. Giving no
   color is exactly the same as choosing orange, (255, 130, 0).
10. Solid dye is never nearly gray: its largest and smallest numbers differ by at least 48.
11. Smoothing never changes a flag, and a flagged pixel never affects another pixel's values.
12. Nothing crosses an edge. Each smoothed value lies between the least and the most of its
    partners' unsmoothed values. So bone can show dye that a partner has, and no other, and a radius
    of 0 gives exactly the unsmoothed maps.
13. A new program with nothing cached can add the package without an error, and can be released with
    any of its calls, even if it forbids panics.

## Other rules
- A pixel can be any 16-bit number, though a reference can't.
- An error about references names one that's out of range first, then an allowance below 1 HU, and
  then materials that are too alike.
- Noise can take a share below 0% or above 100%. It isn't cut off, which would bias a mean.
- A caller who copies a map's values into a new `Slice` has made a scan, and measuring that takes
  every pixel.
- A window's white is above its black, and both are 16-bit numbers. An odd width has its extra unit
  above the level.
- A color's error names a number that's out of range, even if the color is also gray or blue.
- A region that reaches past the edge measures the pixels that are on the slice. One that's all
  flagged has counts and no amounts.
- A standard deviation divides by the number of pixels, and not by one less.
- If a smoothing's radius and edge limit are both wrong, the error names the radius.
- What lies between two pixels doesn't affect whether they're partners.
