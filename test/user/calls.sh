# Does what setup.sh does, and then lets a script release programs made of the calls in calls.txt.
. test/user/setup.sh

calls=$(grep -v '^#' "$package/test/user/calls.txt")

# Releases and runs a program that forbids panics, and makes each call on a line of $1. Their
# arguments come from its command line, so no proof can depend on them.
release_calls() {
  cat > src/main.stet <<END
must not panic

import scans/twoenergy {
  Calibration, CalibrationError, Circle, DyeColor, DyeColorError, Maps, Reading, Rectangle,
  References, RegionError, Slice, SliceError, Smoothing, SmoothingError, Window, WindowError,
}

const references = References {
  tissue: Reading { low: 50, high: 40 },
  bone: Reading { low: 1550, high: 900 },
  dye: Reading { low: 1050, high: 390 },
}

fn calibration(noise: i16) -> Calibration { Calibration(references, noise) }
fn slice(values: [i16]) -> Slice { Slice(values.size, 1, values) }
fn window(black: i16) -> Window { Window(black, 1000) }
fn maps(values: [i16]) -> Maps { calibration(20).separate(slice(values), slice(values)) }

fn main() {
  values = Env.args().filter_map(arg => i16.of(try arg.to_int()))
  value = values.first() else return
  number = Int(value)
  rectangle = Rectangle { left: 0, top: 0, width: value, height: value }
  circle = Circle { x: 0, y: 0, radius: value }
  mask = values.map(item => item > 0)
$(printf '%s\n' "$1" | sed 's/^/  _ = /')
  Console.print("done")
}
END

  empty_cache
  passes stet release
  [ "$(out/main 1)" = done ]
}
