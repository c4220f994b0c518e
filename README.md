# twoenergy

Bone and contrast dye can look equally bright on one X-ray scan, but they fade differently at a
higher energy. This Stet package takes two aligned slices and reference readings for tissue, bone
and dye. It solves each pixel for its mix with SIMD, flags the pixels that no mix explains, and
gives you material maps, a view with the dye removed, a dye overlay and measurements of regions.
It can smooth the noise out of the maps too. It's made for teaching, and not for diagnosis.

## Use it
Add this folder with `stet add DIR scans/twoenergy`. With nothing cached, that takes about 45 seconds
on four cores (150 seconds of processor time), because Stet proves that no call panics. Your program
can say `must not panic` too, and then its first release takes about 25 seconds.

```stet
import scans/twoenergy { Calibration, Circle, DyeColor, Reading, References, Slice, Smoothing, Window }

fn main() {
  // What each pure material reads at the low and the high energy, in Hounsfield units (HU).
  references = References {
    tissue: Reading { low: 50, high: 40 },
    bone: Reading { low: 1550, high: 900 },
    dye: Reading { low: 1050, high: 390 },
  }

  // Noise may move a reading by up to 20 HU. This fails if the references are too alike for that.
  calibration = Calibration(references, 20)

  // Bone, dye that's just as bright at the low energy, and air.
  low = Slice(3, 1, [350, 350, -1000])
  high = Slice(3, 1, [212, 145, -1000])
  maps = calibration.separate(low, high)
  Console.print("{maps.flags}")  // [false, false, true]

  // The view with the dye removed. The air is flagged, so it's marked in blue.
  window = Window.centered(40, 400)
  marked = maps.dye_free_view(window)
  Console.print("{marked.pixels[8..11].map(shade => Int(shade))}")  // [9, 22, 63]

  // A plain gray view doesn't mark flags.
  view = maps.without_dye.gray_view(window)
  Console.print("{view.pixels.map(gray => Int(gray))}")  // [237, 127, 0]

  // The orange starts at 8% dye, and is solid at 70%.
  overlay = maps.dye_overlay(window, Window(800, 7000))
  Console.print("{overlay.pixels.size} bytes of RGBA")  // 12 bytes of RGBA

  // The same maps, with the dye in green. A color is its red, green and blue.
  green = maps.dye_overlay(window, Window(800, 7000), DyeColor(0, 255, 0))
  Console.print("{green.pixels[4..7].map(shade => Int(shade))}")  // [82, 172, 82]

  measured = maps.measure(:circle(Circle { x: 1, y: 0, radius: 0 }))
  if measured.amounts is some(amounts) {
    Console.print("{amounts.dye_percent.mean}% dye")  // 30% dye
  }

  // Two noisy pixels of tissue, beside dye. This smooths with a radius of 3 and a limit of 20 HU.
  noisy_low = Slice(3, 1, [42, 58, 350])
  noisy_high = Slice(3, 1, [44, 36, 145])
  smoothed = calibration.separate_smoothed(noisy_low, noisy_high, Smoothing(3, 20))
  Console.print("{smoothed.dye.values}")  // [0, 0, 3000]
}
```

| Call | What it gives |
|-|-|
| `Calibration(references, noise)` | Checked references. Each counts as 100%, so give the densest bone and the strongest dye that you expect. About four standard deviations is a good `noise`. |
| `calibration.separate(low, high)` | `bone` and `dye` in hundredths of a percent, `without_dye` in HU on the high-energy scan, and `flags`. `separate_plain` does the same without SIMD, and `solve` does one pixel. |
| `Smoothing(radius, edge_limit)` | A checked radius of 0 to 8 pixels, and an edge limit of 0 HU or more. |
| `calibration.separate_smoothed(low, high, smoothing)` | Smoothed maps, which you draw and measure like any others. `separate_smoothed_plain` does the same without SIMD. |
| `Window(black, white)`, `Window.centered(level, width)` | A display contrast, in the units of what it shows. |
| `slice.gray_view(window)`, `map.gray_view(window)` | A byte for each pixel of a scan or a map. It doesn't mark flags. |
| `maps.dye_free_view(window)` | RGBA bytes: the gray view of `without_dye`, with flagged pixels in the overlay's blue. |
| `maps.dye_overlay(window, dye_window)` | RGBA bytes: orange dye over the view without it, and flagged pixels in blue. |
| `DyeColor(red, green, blue)` | A checked color, with each number from 0 to 255. An error names the first that isn't. Grays and blues are refused too, as below. |
| `maps.dye_overlay(window, dye_window, color)` | The overlay with that color in place of the orange, which is (255, 130, 0). |
| `maps.measure(region)` | The mean, standard deviation and range of each map in a `:rectangle`, `:circle` or `:mask`. Flagged pixels are counted, and left out of those. |
| `slice.measure(region)` | The same for every pixel of a scan, which is how to get a reference reading. |

A scan is a `Slice`, and each map is a `MaterialMap`. Both have `width`, `height`, `values`, `get` and
`gray_view`. But one map doesn't know its flags, so it has no `measure`. Use `maps.measure`.

A pixel is **flagged** if no mix of the references comes within `noise` of both of its readings, as
with a pixel that's all air, fat or metal, or with dye that's well over its reference.
References are **too alike** if that much noise could move a material's share by half or more.
Accepted ones can still show false dye in a single pixel. With those above, bone can show 0.35% dye
from rounding alone, 14% with 20 HU of noise, and 49% if you allow 70 HU. Measuring a region
averages that noise out.

A flagged pixel keeps its high-energy reading when the dye is removed, and **the plain gray view
doesn't mark it.** At level 40 and width 400, 110% dye (1150, 425) stays white there, exactly like
bone. So show `maps.dye_free_view`, where it's a pale blue.

## What two scans can't show
**Where fat, air or metal shares a pixel with other materials, the answer can be wrong, with no flag.**
Such a pixel can read just like a real mix, even without noise. So bone beside fat or air can show as
dye, and dye beside metal as bone. With the references above and an allowance of 20 HU:

| The pixel | Its readings | What it's solved as |
|-|-|-|
| Marrow, of 20% bone and 80% fat | (222, 116) | 10% dye and 5% bone |
| A sinus wall, of 70% bone and 30% air | (785, 330) | 59% dye and 10% bone |
| 30% dye, with a twentieth of metal | (486, 291) | 29% bone and no dye |

This isn't noise, so **neither smoothing nor measuring a region removes it.** The same goes for any
other material that happens to read like a mix.

## The dye's color
The overlay uses gray for no dye and blue for a flag, so dye can't have those colors.

- **A color that's gray or nearly gray fails with `:gray`,** since even solid dye would look like
  tissue or bone. That's any whose largest and smallest numbers differ by less than 48, even if its
  hue is blue.
- **A blue fails with `:like_flags`,** since fat and metal would look like dye. That's any hue above
  195 degrees and below 255. (0, 192, 255) and (64, 0, 255) are just outside, so they're accepted, as
  are cyan, purple and magenta.

**A dye window whose black is below 0 tints pixels that have no dye.** That's easy to ask for by level
and width, as in `Window.centered(1000, 4000)`, so keep its black at 0 or above.

## Smoothing
Separating magnifies noise. With the references above, a deviation of 15 HU in the scans becomes
41 HU in the view with the dye removed. `Smoothing(3, 60)` brings that under 10 HU.

Each unflagged pixel takes the mean of its **partners**. Those are the unflagged pixels, itself
included, that are within the radius of it, and read within the edge limit of it on both scans. The
flags don't change, and a flagged pixel keeps its values.

- **Start with the noise allowance as the edge limit.** A lower one keeps fainter edges, and more
  noise.
- **In smoothed maps, bone can show dye that a partner has, and no other.** An edge is only kept
  between pixels that differ by more than the limit. 20% bone and 30% dye are 67 HU apart, so a limit
  of 67 blends them where they meet, in all three maps. With noise, a lower one blends them in part.
- **Smoothing lowers a measured deviation,** so measure noise in unsmoothed maps.
- **It dims a faint spot that's smaller than the circle,** since the tissue around it is in its mean.

## The demo
    mkdir -p tmp && stet build demo/main.stet -o tmp/demo && tmp/demo

It scans a made-up oval with rods of bone and dye, a narrowed vessel, fat and metal. It prints what
each rod measures, and saves six pictures in tmp/views. Compare low.png, where the two rows of rods
look the same, with overlay.png.

Then it adds a faint lesion of 12% dye near the top, and scans again with a deviation of 15 HU and an
allowance of 60. It prints the lesion's mean dye and deviation, unsmoothed and smoothed, and saves the
overlay and the dye-free view of each. Compare noisy_unsmoothed_overlay.png with
noisy_smoothed_overlay.png, and with noisy_smoothed_overlay_green.png, which has the dye in green.
All three dye-free pictures have their flags marked.

## Speed
Separating, smoothing, drawing and measuring share a large slice among the machine's cores, and give
the same answers on any number of them. Set `STET_CORES` to use fewer.

bench/study.stet times a viewer's session with 300 pairs of 512 x 512 slices. It separates them all
5 times, and draws and measures them all at 20 contrasts. These are its typical times for a slice, on
a Xeon. Most of that time is spent waiting for memory.

| | `separate` | `gray_view` | `dye_overlay` | Ten circles | Whole slice | Mask | The session |
|-|-|-|-|-|-|-|-|
| Four cores, AVX-512 | 0.22 ms | 36 us | 100 us | 33 us | 30 us | 15 us | 1.6 s |
| Four cores, AVX2 | 0.23 ms | 40 us | 115 us | 60 us | 50 us | 24 us | 2.1 s |
| One core, AVX-512 | 0.52 ms | 60 us | 125 us | 24 us | 62 us | 28 us | 2.6 s |

The session peaks at 838 MiB, of which 300 are its scans and 525 are their maps, at 7 bytes a pixel.
bench/main.stet also times `separate_plain`, which takes over 3 ms, and bench/shapes.stet times tiny,
thin and huge slices. An overlay takes as long in a chosen color as in orange, and `dye_free_view`
takes no longer.

These are bench/main.stet's times for `separate_smoothed` on one 512 x 512 pair with no air to skip,
on an AMD EPYC. They include separating. The plain version takes about 80 ms at radius 3.

| | Radius 1 | Radius 3 | Radius 8 |
|-|-|-|-|
| Four cores, AVX-512 | 0.7 ms | 1.1 ms | 3.3 ms |
| Four cores, AVX2 | 0.9 ms | 2.1 ms | 9.7 ms |
| One core, AVX-512 | 2.2 ms | 3.4 ms | 12 ms |

## What's proved
Each call's own claims are beside its code, and laws/ has the other promises. proofs/ has their lemmas.

**Every call**
- No call panics, and separating, smoothing, drawing and measuring always end. Running out of memory
  isn't covered. No rule is left to a check at run time, apart from refusing bad input.
- A color is accepted exactly when its numbers are in range and it isn't nearly gray or a blue, and
  keeps them.
- A slice, a window or a smoothing is accepted exactly when its numbers are valid, and keeps them.
  `get` gives each pixel's value in a scan or a map, and none for any place that's outside it.
- Each refusal has the error that names its cause.

**Separating, without smoothing**
- References from -8000 to 8000 HU, with a `noise` of at least 1, are refused exactly when one is
  within twice the noise of a mix of the other two, so that noise could make them meet. With
  accepted ones, no reading is within the noise of both a pure material and a mix of the other two.
- The SIMD and plain versions give exactly the same flags and maps, and refuse only slices of
  different shapes. Each pixel gets `solve`'s answer. A flagged one has 0 in the bone and dye maps,
  and keeps its high-energy reading.
- A real mix is never flagged while its noise is within the allowance, and a pixel that no mix
  explains is always flagged.
- A reading that's exactly a mix gets that mix's shares and dye-free value, to within 2 units
  (0.02%, or 2 HU). One that's exactly tissue and bone shows no dye, and reads the same with the dye
  removed. Any pixel that isn't flagged is as close to the exact solution for its readings.
- Few readings are exact, even without noise, since they're rounded to whole HU. With the references
  above, each HU of noise or rounding within the allowance adds at most 0.72 percentage points of error
  to a share, and 6.2 HU to the dye-free value. For others, find the most `noise` that they're accepted
  with (70 here), and divide 50 points by it, or half of the high-energy gap from tissue to bone.

**Smoothing**
- The SIMD and plain versions give exactly the same maps, and refuse only slices of different shapes.
- An unflagged pixel is its own partner, and each of its values is the exact mean of its partners'
  unsmoothed ones, rounded to the nearest unit, with a half going away from zero. The circle is the
  one that measuring uses.
- No flag changes, and a flagged pixel keeps its values. What it reads affects no other pixel.
- Each smoothed value is between the least and the most of its partners' unsmoothed values. A pixel
  gets no dye if its partners have none, and none from a pixel that reads more than the edge limit
  away from it. False dye from noise or rounding counts as dye, so smoothed bone can still show some.
- A radius of 0, or a limit of 0, gives exactly the unsmoothed maps.

**Drawing**
- A higher value is never darker in the gray view. A window's ends are black and white, and each
  gray between them is within 0.51 of a shade of a straight line.
- In `dye_free_view`, a pixel is gray exactly when it isn't flagged. An unflagged one has exactly its
  gray from the plain view, and a flagged one exactly its blue from the overlay.
- Each unflagged pixel of the overlay is the nearest color to the exact blend of the dye's color over
  the dye-free view's gray. Its opacity is the shade, from 0 to 255, that `dye_window` gives its dye,
  so it stays gray at or below that window's black.
- A flagged pixel is tinted blue, whatever the dye's color. It differs from every unflagged pixel of
  its overlay by over 10 shades of red, green or blue.
- Solid dye is drawn in exactly the dye's color, so its largest and smallest numbers differ by at
  least 48. Faint dye can round to a gray.
- Choosing (255, 130, 0) gives exactly the picture that giving no color does.

It isn't proved that a viewer can see those differences. In (64, 0, 255), faint dye over dark tissue
is a dark blue, much like a flag.

**Measuring**
- A measurement counts each pixel of its region once, and no other, whatever the shape. A region is
  refused exactly when it has no pixel of the slice, or is a mask of the wrong size.
- The amounts come from the exact count, sums and range of just the region's unflagged pixels, by
  the usual formulas in 64-bit floats. `slice.measure` does the same with all of a scan's pixels.
- So a measurement depends only on the maps and the region. Contrast and color can't change it,
  because drawing only reads the maps. The compiler enforces that.
- The compiler also refuses to measure one map by itself, or to take one for a scan, as
  test/one_map.sh shows.

## What's only tested
- That shares and dye-free values are within 0.51 of a unit of the exact solution, which is closer
  than the prover can follow the rounding. They're compared with an independent model.
- That the last rounding of a mean or a deviation is small. It's within 1e-9 on made-up scans.
- How much noise smoothing removes. With `Smoothing(3, 60)`, under 0.5% of tissue with a deviation of
  15 HU shows over 8% dye, where over 10% of it did before.
- That the built code does what its source says, on real vector instructions and threads.
  test/vectors.sh runs every pair of readings from -1024 to 3071 HU for two calibrations, and
  compares made-up scans of many shapes with the plain versions in tests/plain.stet. It does that
  with and without AVX-512, and on one core, three and all of them. It also calls from several
  threads at once, and from a canceled task, which the proofs leave out.
- That a new program with an empty cache can add the package, and be released with any of its calls
  even if it forbids panics. test/new_user.sh and test/no_panic.sh release the example above, and
  test/every_call.sh releases all of the calls together. slow/each_call.sh releases each one alone.
  That takes up to 16 minutes, so run it by hand after you change a proof.
- The demo. Nothing is proved about it or the benchmarks.
