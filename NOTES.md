# Notes

## Open questions about the spec
None.

## Rules that must always hold
1. Reference materials that are too alike to separate are refused.
2. Changing the display contrast never changes a measurement.
3. A higher value never appears darker in the gray view.
4. The SIMD and plain versions flag exactly the same pixels. They give exactly the same smoothed maps
   too, on any number of cores.
5. A real mix of the references is never flagged, as long as its noise is within the allowance.
   A pixel that no such mix explains is always flagged.
6. Apart from noise, a pixel of just bone and tissue shows no dye, and removing the dye leaves it as
   it was. Rounding a reading to whole HU counts as noise. In smoothed maps, bone takes the mean of
   its partners, so it can show dye that a partner has, and no other.
7. A flagged pixel is never shown as dye, and never counts toward a measured amount, however a map
   is asked to be measured.
8. Each pixel of a region counts exactly once.
9. The overlay draws each unflagged pixel's dye as the dye window says, and no other dye.
10. A new program with nothing cached can add the package without an error, and can be released with
    any of its calls, even if it forbids panics.
11. Smoothing never changes a flag, and a flagged pixel never affects another pixel's values.
12. Nothing crosses an edge. Each smoothed value lies between the least and the most of its partners'
    unsmoothed values, so a pixel whose partners have no dye gets none.
13. A radius of 0 gives exactly the unsmoothed maps.
14. Choosing the dye's color never changes a map or a measurement.
15. Choosing orange, (255, 130, 0), gives exactly the picture that giving no color does.
16. In the marked dye-free view, a pixel is gray exactly when it isn't flagged.
17. Solid dye is never nearly gray: its largest and smallest numbers differ by at least 48.

## Other rules
- There are three references: tissue, bone and dye. Fat, air and metal are none of the three, and
  are flagged where they fill a pixel. So is dye or bone that is stronger than its reference.
- One noise allowance decides both which references are refused and which pixels are flagged.
- References are too alike only when the allowed noise could move a share by a half. Accepted ones
  can show false dye in a pixel, and the README's warning about that is enough.
- Dye is removed from the high-energy scan.
- The maps' fields are public, for callers to read. A caller who copies a map's values into a new
  `Slice` has made a scan, and measuring that takes every pixel.
- A reference must be within -8000 to 8000 HU, so that flags are exact in 32-bit lanes. A pixel can
  be any 16-bit number.
- The noise allowance is at least 1 HU, since readings are whole numbers.
- Noise can take a share below 0% or above 100%. It isn't cut off, which would bias a mean.
- A flagged pixel has 0 in the bone and dye maps, and keeps its high-energy reading in the view
  with the dye removed.
- A window's white is above its black, and both are 16-bit numbers. An odd width has its extra unit
  above the level.
- The dye's color goes from clear to solid by the dye window alone.
- A color's red, green and blue are each from 0 to 255. An error names the first that isn't, even if
  the color is also gray or blue.
- A region that reaches past the edge measures the pixels that are on the slice, and one with no
  such pixel is refused. A region that's all flagged has counts and no amounts.
- A standard deviation divides by the number of pixels, and not by one less.
- Smoothing takes a radius from 0 to 8 pixels, and an edge limit of 0 HU or more, with no upper
  bound. An error says which is wrong, and names the radius if both are.
- An unflagged pixel's partners are the unflagged pixels of the slice, itself included, that are in
  measuring's circle of that radius around it, and read within the limit of it on each scan. What
  lies between two pixels doesn't matter.
- Each smoothed value is the mean of the partners' values in the unsmoothed map, rounded to the
  nearest unit, with a half going away from zero. A flagged pixel keeps its unsmoothed values.
- Smoothed maps are drawn and measured like any others.
