// Scans a made-up test object at two energies, and measures what each of its rods is made of.
// Then it smooths a noisier scan, to bring out a faint lesion. It saves the views as PNG files in
// tmp/views.
import io
import twoenergy { Calibration, DyeColor, Maps, Region, Slice, Smoothing, Statistics, Window }
import ./phantom
import ./png_file

fn main() {
  (low, high) = phantom.scan(1)

  // Four times the scanner's standard deviation, so that noise alone almost never flags a pixel.
  calibration = Calibration(phantom.references, 20)
  maps = calibration.separate(low, high)

  print_row("rod", ["low HU", "high HU", "bone %", "dye %", "no dye HU", "flagged"])
  for rod in phantom.rods { print_row(rod.name, cells(rod.middle(), low, high, maps)) }

  save_views(low, high, maps)
  show_smoothing()
  Console.print("The pictures are in tmp/views.")
}

// The contrast for HU, and that for shares. Starting at 8% keeps most of the noise out of sight.
fn windows() -> (Window, Window) { (Window.centered(300, 1100), Window(800, 7000)) }

fn save_views(low: Slice, high: Slice, maps: Maps) {
  (window, shares) = windows()
  io.make_folders("tmp/views")
  io.save("tmp/views/low.png", png_file.of_gray(low.gray_view(window)))
  io.save("tmp/views/high.png", png_file.of_gray(high.gray_view(window)))
  io.save("tmp/views/without_dye.png", png_file.of_color(maps.dye_free_view(window)))
  io.save("tmp/views/bone.png", png_file.of_gray(maps.bone.gray_view(shares)))
  io.save("tmp/views/dye.png", png_file.of_gray(maps.dye.gray_view(shares)))
  io.save("tmp/views/overlay.png", png_file.of_color(maps.dye_overlay(window, shares)))
}

fn show_smoothing() {
  (low, high) = phantom.noisy_scan(1)
  calibration = Calibration(phantom.references, 60)
  smoothing = Smoothing(3, calibration.noise)

  Console.print("")
  print_row(phantom.lesion.name, ["dye %", "deviation"])
  show_lesion("unsmoothed", calibration.separate(low, high))
  smoothed = calibration.separate_smoothed(low, high, smoothing)
  show_lesion("smoothed", smoothed)

  (window, shares) = windows()
  in_green = smoothed.dye_overlay(window, shares, DyeColor(0, 255, 0))
  io.save("tmp/views/noisy_smoothed_overlay_green.png", png_file.of_color(in_green))
}

fn show_lesion(name: Str, maps: Maps) {
  amounts = maps.measure(phantom.lesion.middle()).amounts else panic("the lesion is a mix")
  print_row(name, [amounts.dye_percent.mean.to_fixed(1), amounts.dye_percent.deviation.to_fixed(1)])

  (window, shares) = windows()
  without_dye = maps.dye_free_view(window)
  overlay = maps.dye_overlay(window, shares)
  io.save("tmp/views/noisy_{name}_without_dye.png", png_file.of_color(without_dye))
  io.save("tmp/views/noisy_{name}_overlay.png", png_file.of_color(overlay))
}

fn cells(region: Region, low: Slice, high: Slice, maps: Maps) -> List<Text> {
  measured = maps.measure(region)
  amounts: List<Text> = match measured.amounts {
    some(found) => [mean(found.bone_percent), mean(found.dye_percent), mean(found.without_dye_hu)]
    none => ["-", "-", "-"]
  }

  [mean(low.measure(region)), mean(high.measure(region))]
    + amounts
    + ["{measured.flagged}/{measured.pixels}"]
}

fn mean(statistics: Statistics) -> Text {
  "{statistics.mean.round().to_int() else panic("a mean is finite")}"
}

fn print_row(name: Str, cells: [Text]) {
  Console.print(name.pad_end(20) + cells.map(cell => cell.pad_start(10)).join(""))
}
