// Runs every pair of readings on the standard CT scale through the package, as one 4096 x 4096
// slice, and a sample of all the others. It panics at the first answer that isn't the plain one.
import parallel
import tasks
import twoenergy { Calibration, Maps, Rectangle, References, Slice, Window }
import ./compare
import ./samples { typical, widest }

fn main() {
  mirrored = References { ..typical, bone: typical.dye, dye: typical.bone }
  sweep(Calibration(typical, 20), 4096, step => step - 1024)
  sweep(Calibration(mirrored, 70), 4096, step => step - 1024)

  // An odd size leaves some pixels over after the last whole vector.
  sweep(Calibration(widest, 3999), 1287, step => min(51 * step - 32_768, 32_767))

  // Made-up scans of many shapes, with regions and contrasts of every kind.
  for seed in 0..3000 { compare.with_plain(seed, 1 + seed % 131, 1 + seed % 37) }
  for seed in 0..12 { compare.with_plain(seed, 512, 512) }
  for seed in 0..12 { compare.with_plain(seed, 301 + 47 * seed, 777) }
  compare.with_plain(1, 1, 300_001)
  compare.with_plain(2, 300_001, 1)

  // Callers on several threads at once share the threads that the package uses.
  parallel.each_index(8, seed => compare.with_plain(seed, 301, 257))

  // The proofs assume that nothing is canceled. A canceled task mustn't get half of an answer.
  tasks.limit_waits(0s, () => compare.with_plain(3, 512, 512))
}

fn sweep(calibration: Calibration, side: Size, reading_at: fn(Int) -> Int) {
  low = Slice(side, side, List.filled_by(side * side, i => i16(reading_at(i % side))))
  high = Slice(side, side, List.filled_by(side * side, i => i16(reading_at(i / side))))
  maps = calibration.separate(low, high)
  if maps != calibration.separate_plain(low, high) { panic("SIMD and plain maps differ") }

  check_views(maps)
  check_measurement(maps)
}

fn check_views(maps: Maps) {
  window = Window.centered(40, 400)
  dye_window = Window(0, 255)
  grays = maps.without_dye.gray_view(window).pixels
  colors = maps.dye_overlay(window, dye_window).pixels
  for i, value in maps.without_dye.values {
    gray = ((Int(value).clamp(-160, 240) + 160) * 255 + 200) / 400

    // A value that's exactly between two shades may take either.
    is_tie = ((Int(value) + 160) * 255 + 200) % 400 == 0
    if grays[i] != gray and not (is_tie and grays[i] == gray - 1) { panic("a gray is wrong") }

    (tint, opacity) = if maps.flags[i] {
      ([30, 70, 200], 80)
    } else {
      ([255, 130, 0], Int(maps.dye.values[i]).clamp(0, 255))
    }

    for channel in 0..3 {
      expected = (grays[i] * (255 - opacity) + tint[channel] * opacity + 127) / 255
      if colors[4 * i + channel] != expected { panic("a color is wrong") }
    }
  }
}

fn check_measurement(maps: Maps) {
  var count = 0, sum = 0
  for i, dye in maps.dye.values {
    if maps.flags[i] { continue }
    count += 1
    sum += dye
  }

  side = i32(maps.dye.width)
  measured = maps.measure(:rectangle(Rectangle { left: 0, top: 0, width: side, height: side }))
  amounts = measured.amounts else panic("a sweep crosses the triangle")
  if measured.pixels - measured.flagged != count { panic("the count is wrong") }
  if not amounts.dye_percent.mean.is_near(F64(sum) / F64(100 * count), 1e-9) {
    panic("the mean is wrong")
  }
}
