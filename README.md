# twoenergy

Bone and contrast dye can look equally bright on one X-ray scan, but they fade differently at a
higher energy. This Stet package takes two aligned slices and reference readings for tissue, bone
and dye. It solves each pixel for its mix with SIMD, flags the pixels that no mix explains, and
gives you material maps, a view with the dye removed, a dye overlay and measurements of regions.
It's made for teaching, and not for diagnosis.

## Use it
Add this folder with `stet add DIR scans/twoenergy`. With nothing cached, that takes about 30 seconds
on four cores (90 seconds of processor time), because Stet proves that no call panics. Your program
can say `must not panic` too, and then its first release takes about 20 seconds.

```stet
import scans/twoenergy { Calibration, Circle, Reading, References, Slice, Window }

fn main() {
  // What each pure material reads at the low and the high energy, in Hounsfield units (HU).
  references = References {
    tissue: Reading { low: 50, high: 40 },
    bone: Reading { low: 1550, high: 900 },
    dye: Reading { low: 1050, high: 390 },
  }

  // Noise may move a reading by up to 20 HU. This fails if the references are too alike for that.
  calibration = Calibration(references, 20)

  // Bone, dye that's just as bright at the low energy, and air.
  low = Slice(3, 1, [350, 350, -1000])
  high = Slice(3, 1, [212, 145, -1000])
  maps = calibration.separate(low, high)
  Console.print("{maps.flags}")  // [false, false, true]

  window = Window.centered(40, 400)
  view = maps.without_dye.gray_view(window)
  Console.print("{view.pixels.map(gray => Int(gray))}")  // [237, 127, 0]

  // The orange starts at 8% dye, and is solid at 70%.
  overlay = maps.dye_overlay(window, Window(800, 7000))
  Console.print("{overlay.pixels.size} bytes of RGBA")  // 12 bytes of RGBA

  measured = maps.measure(:circle(Circle { x: 1, y: 0, radius: 0 }))
  if measured.amounts is some(amounts) {
    Console.print("{amounts.dye_percent.mean}% dye")  // 30% dye
  }
}
```

| Call | What it gives |
|-|-|
| `Calibration(references, noise)` | Checked references. Each counts as 100%, so give the densest bone and the strongest dye that you expect. About four standard deviations is a good `noise`. |
| `calibration.separate(low, high)` | `bone` and `dye` in hundredths of a percent, `without_dye` in HU on the high-energy scan, and `flags`. `separate_plain` does the same without SIMD, and `solve` does one pixel. |
| `Window(black, white)`, `Window.centered(level, width)` | A display contrast, in the units of what it shows. |
| `slice.gray_view(window)` | A byte for each pixel of a scan or a map. |
| `maps.dye_overlay(window, dye_window)` | RGBA bytes: orange dye over the view without it, and flagged pixels in blue. |
| `maps.measure(region)` | The mean, standard deviation and range of each map in a `:rectangle`, `:circle` or `:mask`. Flagged pixels are counted, and left out of those. |
| `slice.measure(region)` | The same for every pixel of a scan, which is how to get a reference reading. |

A pixel is **flagged** if no mix of the references comes within `noise` of both of its readings, as
with air, fat and metal. Two scans can't expose a fourth material that happens to read like a mix.
References are **too alike** if that much noise could move a material's share by half or more.
Accepted ones can still show false dye in a single pixel. With those above, bone can show 0.33% dye
from rounding alone, 14% with 20 HU of noise, and 49% if you allow 70 HU. So measure a region.

## The demo
    mkdir -p tmp && stet build demo/main.stet -o tmp/demo && tmp/demo

It scans a made-up oval with rods of bone and dye, a narrowed vessel, fat and metal. It prints what
each rod measures, and saves six pictures in tmp/views. Compare low.png, where the two rows of rods
look the same, with overlay.png.

## Speed
Separating, drawing and measuring share a large slice among the machine's cores, and give the same
answers on any number of them. Set `STET_CORES` to use fewer.

bench/study.stet times a viewer's session with 300 pairs of 512 x 512 slices. It separates them all
5 times, and draws and measures them all at 20 contrasts. These are its typical times for a slice, on
a Xeon. Most of that time is spent waiting for memory.

| | `separate` | `gray_view` | `dye_overlay` | Ten circles | Whole slice | Mask | The session |
|-|-|-|-|-|-|-|-|
| Four cores, AVX-512 | 0.22 ms | 36 us | 100 us | 33 us | 30 us | 15 us | 1.6 s |
| Four cores, AVX2 | 0.23 ms | 40 us | 115 us | 60 us | 50 us | 24 us | 2.1 s |
| One core, AVX-512 | 0.52 ms | 60 us | 125 us | 24 us | 62 us | 28 us | 2.6 s |

The session peaks at 838 MiB, of which 300 are its scans and 525 are their maps, at 7 bytes a pixel.
bench/main.stet also times `separate_plain`, which takes over 3 ms, and bench/shapes.stet times tiny,
thin and huge slices.

## What's proved
The claims are beside the code, and laws.stet has those about real mixes. proofs/ has their lemmas.

**Every call**
- No call panics, and separating, drawing and measuring always end. Running out of memory isn't
  covered. No rule is left to a check at run time, apart from refusing bad input.
- A slice or a window is accepted exactly when its numbers are valid, and keeps those numbers.
  `slice.get` gives each pixel's value, and none for any place that's outside the slice.
- Each refusal has the error that names its cause.

**Separating**
- References from -8000 to 8000 HU, with a `noise` of at least 1, are refused exactly when one is
  within twice the noise of a mix of the other two, so that noise could make them meet. With
  accepted ones, no reading is within the noise of both a pure material and a mix of the other two.
- The SIMD and plain versions give exactly the same flags and maps, and refuse only slices of
  different shapes. Each pixel gets `solve`'s answer. A flagged one has 0 in the bone and dye maps,
  and keeps its high-energy reading.
- A real mix is never flagged while its noise is within the allowance, and a pixel that no mix
  explains is always flagged.
- A reading that's exactly a mix gets that mix's shares and dye-free value, to within 2 units
  (0.02%, or 2 HU). One that's exactly tissue and bone shows no dye, and reads the same with the dye
  removed. Any pixel that isn't flagged is as close to the exact solution for its readings.
- Few readings are exact, even without noise, since they're rounded to whole HU. Within the
  allowance, each HU of noise or rounding moves a share by at most 50% / N more, where N is the most
  `noise` that your references would be accepted with. The dye-free value moves by at most that part
  of the gap from tissue to bone. For the references above, N is 70, so that's 0.72% for each HU.

**Drawing**
- A higher value is never darker in the gray view. A window's ends are black and white, and each
  gray between them is within 0.51 of a shade of a straight line.
- Each pixel of the overlay has the nearest color to its exact blend. A flagged pixel is more blue
  than red, so it never has the dye's color. Any other is more red than blue by just the shade that
  `dye_window` gives its dye, and is the gray view's if its dye is at or below that window's black.

**Measuring**
- A measurement counts each pixel of its region once, and no other, whatever the shape. A region is
  refused exactly when it has no pixel of the slice, or is a mask of the wrong size.
- The amounts come from the exact count, sums and range of just the region's unflagged pixels, by
  the usual formulas in 64-bit floats. `slice.measure` does the same with all of its pixels.
- So a measurement depends only on the maps and the region. Contrast can't change it, because
  drawing only reads the maps. The compiler enforces that.

## What's only tested
- That shares and dye-free values are within 0.51 of a unit of the exact solution, which is closer
  than the prover can follow the rounding. They're compared with an independent model.
- That the last rounding of a mean or a deviation is small. It's within 1e-9 on made-up scans.
- That the built code does what its source says, on real vector instructions and threads.
  test/vectors.sh runs every pair of readings from -1024 to 3071 HU for two calibrations, and
  compares made-up scans of many shapes with the plain versions in tests/plain.stet. It does that
  with and without AVX-512, and on one core, three and all of them. It also calls from several
  threads at once, and from a canceled task, which the proofs leave out.
- That a new program with an empty cache can add the package, and be released with any of its calls
  even if it forbids panics. test/new_user.sh and test/no_panic.sh release the example above, and
  test/every_call.sh releases all of the calls together. slow/each_call.sh releases each one alone.
  That takes five minutes, so run it by hand after you change a proof.
- The demo. Nothing is proved about it or the benchmarks.
