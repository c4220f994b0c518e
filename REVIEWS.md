# Reviews

## 2027-01-08, at 4f8b6f1
**No bug found.**

### What I tried
- 906 made-up cases through a new program that adds the package, against an independent model of
  refusals, flags, shares, smoothing, drawing and measuring. They had references at the edge of too
  alike, noise at and just past the allowance, ties, thin slices, and the largest windows, limits and
  regions. All agreed, with and without AVX-512, on 1, 3 and 4 cores.
- All 16,777,216 colors, which are accepted or refused just as the README says, and the ticket's cases.
- Drawing the same maps in 16 colors at once, and from a canceled task. Building or editing a color
  or a flag past its checks doesn't compile.
- Slices of 8191 x 8193, 1 x 16,000,001 and 16,000,001 x 1. Smoothing at radius 8 took at most about
  1.2 s, and green takes as long as orange.
- The README's example, released with `must not panic` and an empty cache. The demo's ten older
  pictures are byte for byte what they were before the ticket.

### For the owner to decide
These follow from rules or gaps that README.md or NOTES.md names, but could hurt a user. All use the
README's references and an allowance of 20 HU.

1. **A sixth of all colors are refused, though the ticket refuses only numbers out of range.** That's
   2,788,096 blues and 256 grays, among them pure blue, sky blue (135, 206, 235) and white. A teacher
   can't match a workstation that uses one. Both are open questions in NOTES.md.
2. **Accepted colors can still do the harm that those refusals are for.** In (41, 40, 40), with the
   windows of the ticket's case 1, 100% dye is (41, 40, 40) and tissue is (40, 40, 40). In
   (64, 0, 255), with windows of 0 to 1000 and 0 to 5100, 8% dye (130, 68) is (18, 8, 48) and flagged
   fat (-110, -80) is (9, 22, 63). Both are dark blues.
3. **Dye that's stronger than its reference stays in the view with the dye removed.** 100% dye
   (1050, 390) becomes 40 HU, but 110% (1150, 425) is flagged and keeps 425 HU. The gray view doesn't
   mark flags, so at level 40 and width 400 it's white, like bone.
4. **A little metal can turn dye into bone, with no flag.** A pixel of 30% dye with a twentieth of it
   in metal (3071, 3071) reads (486, 291), and is solved as 29% bone and -0.5% dye.
5. **A dye window whose black is below 0 colors pixels that have no dye.** That's easy to ask for by
   level and width. With `Window.centered(1000, 4000)`, tissue whose gray is 40 is drawn (94, 63, 30).

The two gaps that the owner has already accepted are as the README says: 20 HU of noise can give bone
14% dye, and an edge limit of 67 blends 20% bone with 30% dye.

## 2027-01-08, at 0697ab5
**No bug found.** This review looked at other kinds of build and of caller, and at mixes with fat and air.

### What I tried
- 300 made-up cases, of which 238 had accepted references, with readings over all 16 bits and circles
  of the largest radius. They print the same in a plain, `--dev`, `--min`, JavaScript and WASI build,
  on 2 and 64 threads, and under valgrind, which reports no error. I couldn't build for ARM.
- A web page that smooths, draws and measures a 512 x 512 slice, and maps that are built as constants.
- A library that wraps the package and forbids panics, released for Python and Wasm. From Python, I
  tried the ticket's cases 5 and 6, case 2's first picture, 64-bit extremes as colors and sizes, and
  16 threads at once.
- 40 large jobs that were stopped by a limit on time or memory, many of them inside the package's
  threads. The next job's answer was unchanged each time.
- slow/each_call.sh, which the gate doesn't run, and `stet prove deps` in a new program. Both pass.
- Even regions with a deviation of 15 HU and an allowance of 60. From tissue to 100% bone or dye, the
  means are within 0.1 points of the truth, smoothed or not.
- The demo twice, and where it can't save. Its 11 PNG files have right checksums. The benchmarks run.

### For the owner to decide
The five above are still open. These use the same references and allowance.

6. **Bone that shares a pixel with air or fat is shown as dye, with no flag and no noise.** 70% bone
   with 30% air reads (785, 330), as the wall of a sinus might. It's solved as 10% bone and 59% dye,
   and is solid orange with the ticket's windows. 20% bone with 80% of the demo's fat reads (222, 116),
   as marrow might, and is solved as 5% bone and 10% dye. The README says that a fourth material can
   read like a mix, but gives air and fat only as things that are flagged. Its advice to measure a
   region doesn't help here: 40,000 noisy pixels of that marrow, with an allowance of 60, measure
   10.2% dye, smoothed or not.
7. **Measuring one map by itself counts its flagged pixels.** Take 30% dye (350, 145) beside air
   (-1000, -1000), and a region with both. `maps.measure` gives 30% dye, 40 HU without it, and one
   flagged pixel. `maps.dye.measure` gives 1500 (15%), and `maps.without_dye.measure` gives -480 HU,
   with no count of flags. The README offers `slice.measure` for scans and says that it takes every
   pixel. But a map is a slice too, and rule 7 in NOTES.md says that a flagged pixel never counts.

The README's 0.33% of false dye from rounding isn't quite the worst case. 2.034% bone rounds to
(81, 57), which shows 0.35%. That's within its proved bound.
