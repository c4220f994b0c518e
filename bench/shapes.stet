// Times slices that are unlike a study: tiny, thin or huge, and with no air to skip.
import twoenergy { Calibration, Circle, Rectangle, Region, Smoothing, Window }
import extra/timing
import ../tests/samples { typical }
import ./noise { noisy_slice }

fn main() {
  for (width, height) in [(3, 2), (150, 150), (1, 262_144), (4096, 4096)] {
    low = noisy_slice(width, height, 1, 500, 800)
    high = noisy_slice(width, height, 2, 250, 350)
    calibrations = timing.inputs([Calibration(typical, 20)])
    windows = timing.inputs([Window.centered(600, 400)])
    maps = Calibration(typical, 20).separate(low, high)
    dye_window = Window(1000, 6000)
    circles = timing.inputs([Circle { x: 1, y: i32(height / 2), radius: i32(height / 2) }])
    columns = timing.inputs([Rectangle { left: 0, top: 0, width: 1, height: i32(height) }])
    mask: Region = :mask(List.filled_by(width * height, i => i % 2 == 0))
    report = timing.run((edit bench) => {
      bench.time("separate", calibrations, calibration => calibration.separate(low, high))
      bench.time("smoothed", calibrations, calibration => {
        calibration.separate_smoothed(low, high, Smoothing(3, 60))
      })

      bench.time("gray_view", windows, window => low.gray_view(window))
      bench.time("dye_free_view", windows, window => maps.dye_free_view(window))
      bench.time("dye_overlay", windows, window => maps.dye_overlay(window, dye_window))
      bench.time("circle", circles, circle => maps.measure(:circle(circle)))
      bench.time("column", columns, column => maps.measure(:rectangle(column)))
      bench.time("mask", columns, _ => maps.measure(mask))
      bench.time("scan", circles, circle => low.measure(:circle(circle)))
    })

    Console.print("{width}x{height}\n{report.text()}")
  }
}
