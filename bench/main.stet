// Times each step on one slice of the usual size.
import twoenergy { Calibration, Circle, DyeColor, Smoothing, Window }
import extra/timing
import ../tests/samples { typical }
import ./noise { noisy_slice }

const side = 512

fn main() {
  low = noisy_slice(side, side, 1, 500, 800)
  high = noisy_slice(side, side, 2, 250, 350)
  calibrations = timing.inputs([Calibration(typical, 20)])
  windows = timing.inputs([Window.centered(600, 400)])
  maps = Calibration(typical, 20).separate(low, high)
  dye_window = Window(1000, 6000)
  red = DyeColor(200, 30, 60)
  circles = timing.inputs([Circle { x: 256, y: 256, radius: 256 }])
  report = timing.run((edit bench) => {
    bench.time("separate_plain", calibrations, calibration => calibration.separate_plain(low, high))
    bench.time("separate", calibrations, calibration => calibration.separate(low, high))
    for radius in [1, 3, 8] {
      smoothing = Smoothing(radius, 60)
      bench.time("separate_smoothed, radius {radius}", calibrations, calibration => {
        calibration.separate_smoothed(low, high, smoothing)
      })
    }

    bench.time("separate_smoothed_plain, radius 3", calibrations, calibration => {
      calibration.separate_smoothed_plain(low, high, Smoothing(3, 60))
    })

    bench.time("gray_view", windows, window => low.gray_view(window))
    bench.time("dye_free_view", windows, window => maps.dye_free_view(window))
    bench.time("dye_overlay", windows, window => maps.dye_overlay(window, dye_window))
    bench.time("dye_overlay, in red", windows, window => maps.dye_overlay(window, dye_window, red))
    bench.time("measure", circles, circle => maps.measure(:circle(circle)))
  })

  Console.print(report.text())
}
