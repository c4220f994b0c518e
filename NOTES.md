# Notes

## Open questions about the spec
- **Is a half the right limit for "too alike"?** References are refused only when the allowed noise
  could move a share by 50%. So with the README's references and an allowance of 70 HU, a pixel of
  bone and tissue can show 49% dye and not be flagged. A lower limit, or one that the caller gives,
  would rule that out, but would refuse references that are accepted today.

## Rules that must always hold
1. Reference materials that are too alike to separate are refused.
2. Changing the display contrast never changes a measurement.
3. A higher value never appears darker in the gray view.
4. The SIMD and plain versions flag exactly the same pixels.
5. A real mix of the references is never flagged, as long as its noise is within the allowance.
   A pixel that no such mix explains is always flagged.
6. Apart from noise, bone shows no dye, and removing the dye leaves bone as it was. Rounding a
   reading to whole HU counts as noise.
7. A flagged pixel is never shown as dye, and never counts toward a measured amount.
8. Each pixel of a region counts exactly once.
9. The overlay draws each unflagged pixel's dye as the dye window says, and no other dye.
10. A new program with nothing cached can add the package without an error, and can be released with
    any of its calls, even if it forbids panics.

## Other rules
- There are three references: tissue, bone and dye. Fat, air and metal are none of the three, and
  are flagged. So is dye or bone that is stronger than its reference.
- One noise allowance decides both which references are refused and which pixels are flagged.
- Dye is removed from the high-energy scan.
- The maps' fields are public, for callers to read.
- A reference must be within -8000 to 8000 HU, so that flags are exact in 32-bit lanes. A pixel can
  be any 16-bit number.
- The noise allowance is at least 1 HU, since readings are whole numbers.
- Noise can take a share below 0% or above 100%. It isn't cut off, which would bias a mean.
- A flagged pixel has 0 in the bone and dye maps, and keeps its high-energy reading in the view
  with the dye removed.
- A window's white is above its black, and both are 16-bit numbers. An odd width has its extra unit
  above the level.
- Orange follows the dye window alone. If that window's black is below 0, a pixel with no dye is
  tinted too.
- A region that reaches past the edge measures the pixels that are on the slice, and one with no
  such pixel is refused. A region that's all flagged has counts and no amounts.
- A standard deviation divides by the number of pixels, and not by one less.
