// Scans a made-up test object at two energies, and measures what each of its rods is made of.
import twoenergy { Calibration, Maps, Region, Slice, Statistics }
import ./phantom

fn main() {
  (low, high) = phantom.scan(1)

  // Four times the scanner's standard deviation, so that noise alone almost never flags a pixel.
  calibration = Calibration(phantom.references, 20)
  maps = calibration.separate(low, high)

  print_row("rod", ["low HU", "high HU", "bone %", "dye %", "no dye HU", "flagged"])
  for rod in phantom.rods { print_row(rod.name, cells(rod.middle(), low, high, maps)) }
}

fn cells(region: Region, low: Slice, high: Slice, maps: Maps) -> List<Text> {
  measured = maps.measure(region)
  amounts: List<Text> = match measured.amounts {
    some(found) => [mean(found.bone_percent), mean(found.dye_percent), mean(found.without_dye_hu)]
    none => ["-", "-", "-"]
  }

  [mean(low.measure(region)), mean(high.measure(region))]
    + amounts
    + ["{measured.flagged}/{measured.pixels}"]
}

fn mean(statistics: Statistics) -> Text {
  "{statistics.mean.round().to_int() else panic("a mean is finite")}"
}

fn print_row(name: Str, cells: [Text]) {
  Console.print(name.pad_end(20) + cells.map(cell => cell.pad_start(10)).join(""))
}
