# twoenergy

Bone and contrast dye can look equally bright on one X-ray scan, but they fade differently at a
higher energy. This Stet package takes two aligned slices, one at each energy, and works out how
much bone and how much dye each pixel holds. You can then draw the dye in color, draw the slice with
the dye removed, and measure a region. It's made for teaching, and not for diagnosis.

## Separate, draw and measure a pair of scans
Make a program, and add this folder to it:

    stet new viewer tool empty
    cd viewer
    stet add PATH/TO/THIS/FOLDER scans/twoenergy

With nothing cached, the last step takes a minute or two on four cores, because Stet proves that no
call panics. Put this in src/main.stet, and run it with `stet run src/main.stet`.

```stet
import scans/twoenergy { Calibration, Reading, Rectangle, References, Slice, Window }

fn main() {
  // What each pure material reads at the low and the high energy, in Hounsfield units (HU).
  references = References {
    tissue: Reading { low: 50, high: 40 },
    bone: Reading { low: 1550, high: 900 },
    dye: Reading { low: 1050, high: 390 },
  }

  // Noise may move a reading by up to 20 HU. This fails if the references are too alike for that.
  calibration = Calibration(references, 20)

  // Separate three pixels: bone, dye that's just as bright at the low energy, and air.
  low = Slice(3, 1, [350, 350, -1000])
  high = Slice(3, 1, [212, 145, -1000])
  maps = calibration.separate(low, high)
  Console.print("{maps.flags}")  // [false, false, true]

  // Draw them. The first window sets the gray's contrast, and the second takes the dye from clear
  // at 8% to solid at 70%. The bone is gray, the dye is orange and the air is blue.
  window = Window.centered(40, 400)
  dye_window = Window(800, 7000)
  overlay = maps.dye_overlay(window, dye_window)
  colors = overlay.pixels.chunks(4).map(rgba => rgba.map(shade => Int(shade)))
  Console.print("{colors}")  // [[237, 237, 237, 255], [172, 128, 82, 255], [9, 22, 63, 255]]

  // Measure the dye and the air together. The air is left out of the mean.
  measured = maps.measure(:rectangle(Rectangle { left: 1, top: 0, width: 2, height: 1 }))
  if measured.amounts is some(amounts) {
    Console.print("{amounts.dye_percent.mean}% dye")  // 30% dye
  }
}
```

The air is **flagged**, which means that no mix of tissue, bone and dye comes within the noise
allowance of both of its readings. So is a pixel that's all fat or metal, or one with bone or dye
that's well over its reference. A flagged pixel has 0 in the bone and dye maps, and keeps its
high-energy reading when the dye is removed. It's blue in the color pictures, and a measurement
counts it but leaves it out of the amounts.

References are **too alike**, and are refused, if that same allowance of noise could move a
material's share by half or more.

## The calls
| Call | What it gives |
|-|-|
| `Slice(width, height, values)` | A scan, with its values in HU, row by row from the top left. |
| `Calibration(references, noise)` | Checked references, from -8000 to 8000 HU. Each counts as 100%, so give the densest bone and the strongest dye that you expect. `noise` is at least 1 HU, and about four standard deviations is a good choice. |
| `calibration.separate(low, high)` | `bone` and `dye` in hundredths of a percent, `without_dye` in HU on the high-energy scan, and `flags`. `separate_plain` does the same without SIMD, and `solve` does one pixel. |
| `Smoothing(radius, edge_limit)` | A checked radius of 0 to 8 pixels, and an edge limit of 0 HU or more. |
| `calibration.separate_smoothed(low, high, smoothing)` | Smoothed maps, which you draw and measure like any others. `separate_smoothed_plain` does the same without SIMD. |
| `Window(black, white)`, `Window.centered(level, width)` | A display contrast, in the units of what it shows. |
| `slice.gray_view(window)`, `map.gray_view(window)` | A byte for each pixel of a scan or a map. It doesn't mark flags. |
| `maps.dye_free_view(window)` | RGBA bytes: the gray view of `without_dye`, with flagged pixels in the overlay's blue. |
| `maps.dye_overlay(window, dye_window)` | RGBA bytes: orange dye over the view without it, and flagged pixels in blue. |
| `DyeColor(red, green, blue)` | A checked color, with each number from 0 to 255. An error names the first that isn't. Grays and blues are refused too, as below. |
| `maps.dye_overlay(window, dye_window, color)` | The overlay with that color in place of the orange, which is (255, 130, 0). |
| `maps.measure(region)` | The mean, standard deviation and range of each map in a `:rectangle`, `:circle` or `:mask`. Flagged pixels are counted, and left out of those. |
| `slice.measure(region)` | The same for every pixel of a scan, which is how to get a reference reading. |

A scan is a `Slice`, and each map is a `MaterialMap`. Both have `width`, `height`, `values`, `get` and
`gray_view`. But one map doesn't know its flags, so it has no `measure`. Use `maps.measure`.

You can add these lines to the end of the example's `main`, to try the other views and smoothing.

```stet
  // With the dye removed, the second pixel is tissue. Only the color view marks the air.
  marked = maps.dye_free_view(window)
  Console.print("{marked.pixels[8..11].map(shade => Int(shade))}")  // [9, 22, 63]
  view = maps.without_dye.gray_view(window)
  Console.print("{view.pixels.map(gray => Int(gray))}")  // [237, 127, 0]

  // The same maps, with the dye in green. A color is its red, green and blue.
  green = maps.dye_overlay(window, dye_window, twoenergy.DyeColor(0, 255, 0))
  Console.print("{green.pixels[4..7].map(shade => Int(shade))}")  // [82, 172, 82]

  // Two noisy pixels of tissue, beside dye. This smooths with a radius of 3 and a limit of 20 HU.
  noisy_low = Slice(3, 1, [42, 58, 350])
  noisy_high = Slice(3, 1, [44, 36, 145])
  smoothed = calibration.separate_smoothed(noisy_low, noisy_high, twoenergy.Smoothing(3, 20))
  Console.print("{smoothed.dye.values}")  // [0, 0, 3000]
```

## Answers that can mislead
**Noise can show false dye in a single pixel,** even with references that were accepted. With those
above, bone can show 0.35% dye from rounding alone, 14% with 20 HU of noise, and 49% if you allow
70 HU. Measuring a region averages that noise out.

**The plain gray view doesn't mark flags.** At level 40 and width 400, 110% dye (1150, 425) is
flagged, and stays white there when the dye is removed, exactly like bone. So show
`maps.dye_free_view`, where it's a pale blue.

**Where fat, air or metal shares a pixel with other materials, the answer can be wrong, with no flag.**
Such a pixel can read just like a real mix, even without noise. So bone beside fat or air can show as
dye, and dye beside metal as bone. With the references above and an allowance of 20 HU:

| The pixel | Its readings | What it's solved as |
|-|-|-|
| Marrow, of 20% bone and 80% fat | (222, 116) | 10% dye and 5% bone |
| A sinus wall, of 70% bone and 30% air | (785, 330) | 59% dye and 10% bone |
| 30% dye, with a twentieth of metal | (486, 291) | 29% bone and no dye |

This isn't noise, so **neither smoothing nor measuring a region removes it.** The same goes for any
other material that happens to read like a mix.

**A dye window whose black is below 0 tints pixels that have no dye.** That's easy to ask for by level
and width, as in `Window.centered(1000, 4000)`, so keep its black at 0 or above.

**Some accepted colors are hard to tell from a flag.** In (64, 0, 255), faint dye over dark tissue is
a dark blue, much like one.

Smoothing can mislead too, as its section below says.

## The dye's color
The overlay uses gray for no dye and blue for a flag, so dye can't have those colors.

- **A color that's gray or nearly gray fails with `:gray`,** since even solid dye would look like
  tissue or bone. That's any whose largest and smallest numbers differ by less than 48, even if its
  hue is blue.
- **A blue fails with `:like_flags`,** since fat and metal would look like dye. That's any hue above
  195 degrees and below 255. (0, 192, 255) and (64, 0, 255) are just outside, so they're accepted, as
  are cyan, purple and magenta.

## Smoothing
Separating magnifies noise. With the references above, a deviation of 15 HU in the scans becomes
41 HU in the view with the dye removed. `Smoothing(3, 60)` brings that under 10 HU.

Each unflagged pixel takes the mean of its **partners**. Those are the unflagged pixels, itself
included, that are within the radius of it, and read within the edge limit of it on both scans. The
flags don't change, and a flagged pixel keeps its values.

- **Start with the noise allowance as the edge limit.** A lower one keeps fainter edges, and more
  noise.
- **In smoothed maps, bone can show dye that a partner has, and no other.** An edge is only kept
  between pixels that differ by more than the limit. 20% bone and 30% dye are 67 HU apart, so a limit
  of 67 blends them where they meet, in all three maps. With noise, a lower one blends them in part.
- **Smoothing lowers a measured deviation,** so measure noise in unsmoothed maps.
- **It dims a faint spot that's smaller than the circle,** since the tissue around it is in its mean.

## The demo
    mkdir -p tmp && stet build demo/main.stet -o tmp/demo && tmp/demo

It scans a made-up oval with rods of bone and dye, a narrowed vessel, fat and metal. It prints what
each rod measures, and saves six pictures in tmp/views. Compare low.png, where the two rows of rods
look the same, with overlay.png.

Then it adds a faint lesion of 12% dye near the top, and scans again with a deviation of 15 HU and an
allowance of 60. It prints the lesion's mean dye and deviation, unsmoothed and smoothed, and saves the
overlay and the dye-free view of each. Compare noisy_unsmoothed_overlay.png with
noisy_smoothed_overlay.png, and with noisy_smoothed_overlay_green.png, which has the dye in green.
All three dye-free pictures have their flags marked.

## Speed
Separating, smoothing, drawing and measuring share a large slice among the machine's cores, and give
the same answers on any number of them. Set `STET_CORES` to use fewer.

bench/study.stet times a viewer's session with 300 pairs of 512 x 512 slices. It separates them all
5 times, and draws and measures them all at 20 contrasts. These are its typical times for a slice, on
a Xeon. Most of that time is spent waiting for memory.

| | `separate` | `gray_view` | `dye_overlay` | Ten circles | Whole slice | Mask | The session |
|-|-|-|-|-|-|-|-|
| Four cores, AVX-512 | 0.22 ms | 36 us | 100 us | 33 us | 30 us | 15 us | 1.6 s |
| Four cores, AVX2 | 0.23 ms | 40 us | 115 us | 60 us | 50 us | 24 us | 2.1 s |
| One core, AVX-512 | 0.52 ms | 60 us | 125 us | 24 us | 62 us | 28 us | 2.6 s |

The session peaks at 838 MiB, of which 300 are its scans and 525 are their maps, at 7 bytes a pixel.
bench/main.stet also times `separate_plain`, which takes over 3 ms, and bench/shapes.stet times tiny,
thin and huge slices. An overlay takes as long in a chosen color as in orange, and `dye_free_view`
takes no longer.

These are bench/main.stet's times for `separate_smoothed` on one 512 x 512 pair with no air to skip,
on an AMD EPYC. They include separating. The plain version takes about 80 ms at radius 3.

| | Radius 1 | Radius 3 | Radius 8 |
|-|-|-|-|
| Four cores, AVX-512 | 0.7 ms | 1.1 ms | 3.3 ms |
| Four cores, AVX2 | 0.9 ms | 2.1 ms | 9.7 ms |
| One core, AVX-512 | 2.2 ms | 3.4 ms | 12 ms |

## What's proved
Stet's prover shows that these hold for every input. Each call's own claims are at the top of its
code, and the promises that go beyond one call are in laws/.

### Every call
- **No call panics,** and separating, smoothing, drawing and measuring always end. Running out of
  memory isn't covered. So your program can say `must not panic` too.
- **Only bad input is refused,** with the error that names its cause. A slice, a window, a smoothing
  or a color is accepted exactly when it's valid, and keeps its numbers. No other rule is left to a
  check at run time.
- **`get` reads the right pixel** of a scan or a map, and gives none for any place outside it.
- **The SIMD and plain versions give exactly the same flags and maps,** smoothed or not. They refuse
  only slices of different shapes.

### Separating, without smoothing
- **References are too alike exactly when noise could make them meet,** which is when one is within
  twice the noise of a mix of the other two. With accepted ones, no reading is within the noise of
  both a pure material and a mix of the other two.
- **The flags are right.** A real mix is never flagged while its noise is within the allowance, and
  a pixel that no mix explains is always flagged.
- **Each pixel gets `solve`'s answer.** A flagged one has 0 in the bone and dye maps, and keeps its
  high-energy reading.
- **The maps are within 2 units (0.02%, or 2 HU) of the exact solution** for any unflagged pixel's
  readings. So a reading that's exactly a mix gets that mix's shares and dye-free value that closely.
- **A reading that's exactly tissue and bone shows no dye,** and reads the same with the dye removed.
- **Noise moves an answer only so far.** Few readings are exact, since they're rounded to whole HU.
  With the references above, each HU of noise or rounding within the allowance adds at most 0.72
  percentage points of error to a share, and 6.2 HU to the dye-free value.

To get those last two numbers for other references, find the most `noise` that they're accepted with,
which is 70 here. Divide 50 points by it for a share, and half of the high-energy gap from tissue to
bone for the dye-free value.

### Smoothing
- **Each value is the exact mean of the pixel's partners,** rounded to the nearest unit, with a half
  going away from zero. An unflagged pixel is its own partner, and the circle is the one that
  measuring uses.
- **Flagged pixels are left alone.** No flag changes, a flagged pixel keeps its values, and what it
  reads affects no other pixel.
- **Nothing crosses an edge.** Each value is between the least and the most of its partners'
  unsmoothed values. A pixel gets no dye if its partners have none, and none from a pixel that reads
  more than the edge limit away from it. False dye from noise or rounding counts as dye, so smoothed
  bone can still show some.
- **A radius of 0, or a limit of 0, gives exactly the unsmoothed maps.**

### Drawing
- **A higher value is never darker in the gray view.** A window's ends are black and white, and each
  gray between them is within 0.51 of a shade of a straight line.
- **In `dye_free_view`, a pixel is gray exactly when it isn't flagged.** It has exactly its gray from
  the plain view, or else exactly its blue from the overlay.
- **The overlay draws dye as `dye_window` says.** That window gives an unflagged pixel's dye an
  opacity from 0 to 255, so the pixel stays gray at or below its black. The pixel is the nearest
  color to the exact blend of the dye's color over the dye-free gray.
- **A flag is never drawn as dye.** It's tinted blue, whatever the dye's color, and differs from
  every unflagged pixel of its overlay by over 10 shades of red, green or blue.
- **Solid dye is never nearly gray.** It's drawn in exactly the dye's color, whose largest and
  smallest numbers differ by at least 48. Faint dye can round to a gray.
- **Choosing (255, 130, 0) gives exactly the picture that giving no color does.**

It isn't proved that a viewer can see those differences.

### Measuring
- **Each pixel of a region counts once,** and no other pixel does. A region is refused exactly when
  it has no pixel of the slice, or is a mask of the wrong size.
- **The amounts are those of the unflagged pixels alone.** They come from their exact count, sums and
  range, by the usual formulas in 64-bit floats. `slice.measure` does the same with every pixel.
- **Contrast and color can't change a measurement.** It depends only on the maps and the region, and
  the compiler makes sure that drawing only reads the maps.
- **One map can't be measured by itself, or taken for a scan.** The compiler refuses both, as
  test/one_map.sh shows.

## What's only tested
- Shares and dye-free values are within 0.51 of a unit of the exact solution, which is closer than
  the prover can follow the rounding. The tests compare them with an independent model.
- The last rounding of a mean or a deviation is small. It's within 1e-9 on made-up scans.
- Smoothing removes most of the noise. With `Smoothing(3, 60)`, under 0.5% of tissue with a deviation
  of 15 HU shows over 8% dye, where over 10% of it did before.
- The built code does what its source says, on real vector instructions and threads.
  test/vectors.sh runs every pair of readings from -1024 to 3071 HU for two calibrations, and
  compares made-up scans of many shapes with the plain versions in tests/plain.stet. It does that
  with and without AVX-512, and on one core, three and all of them. It also calls from several
  threads at once, and from a canceled task, which the proofs leave out.
- A new program with an empty cache can add the package, and be released with any of its calls even
  if it forbids panics. test/new_user.sh and test/no_panic.sh release the examples above, and
  test/every_call.sh releases all of the calls together. slow/each_call.sh releases each one alone.
  That takes up to 16 minutes, so run it by hand after you change a proof.
- The demo's rods measure as what they're made of. Nothing is proved about it or the benchmarks.
