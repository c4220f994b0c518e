# Notes

## Open questions about the spec
- **Which materials?** The spec names bone and dye. Two scans can tell three shares that add up to
  100%, so the third reference is the tissue that they sit in. Fat, air and metal are none of the
  three, and are flagged. So is dye or bone that is stronger than its reference.
- **How alike is too alike, and which mix makes no sense?** The spec gives no numbers. Both follow
  from one that the caller gives: how far noise can move a reading.
- **Which scan is the dye removed from?** The high-energy one, where dye shows least.

## Rules that must always hold
1. Reference materials that are too alike to separate are refused.
2. Changing the display contrast never changes a measurement.
3. A higher value never appears darker in the gray view.
4. The SIMD and plain versions flag exactly the same pixels.
5. A real mix of the references is never flagged, as long as its noise is within the allowance.
6. Bone is never passed off as dye, and removing the dye leaves bone as it was.
7. A flagged pixel is never shown as dye, and never counts toward a measured amount.
