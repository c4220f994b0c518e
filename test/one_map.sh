#!/bin/sh
# One map doesn't know which of its pixels are flagged, so measuring it by itself mustn't compile.
set -e
mkdir -p tmp
trap 'rm -f tmp/one_map.stet' EXIT

# Prints the value of an expression about 30% dye beside air, or why it doesn't compile.
run() {
  cat > tmp/one_map.stet <<END
import twoenergy { Calibration, Maps, Reading, References, Region, Slice, Smoothing }

const references = References {
  tissue: Reading { low: 50, high: 40 },
  bone: Reading { low: 1550, high: 900 },
  dye: Reading { low: 1050, high: 390 },
}

pub fn low() -> Slice { Slice(2, 1, [350, -1000]) }
pub fn high() -> Slice { Slice(2, 1, [145, -1000]) }
pub fn both() -> Region { :mask([true, true]) }
pub fn maps() -> Maps { Calibration(references, 20).separate(low(), high()) }

pub fn smoothed() -> Maps {
  Calibration(references, 20).separate_smoothed(low(), high(), Smoothing(2, 40))
}

fn main() { Console.print("{$1}") }
END

  stet run tmp/one_map.stet 2>&1
}

gives() {
  printed=$(run "$1") && [ "$printed" = "$2" ] || { echo "$1 gave $printed"; exit 1; }
}

is_refused() {
  if printed=$(run "$1") || ! echo "$printed" | grep -qF "$2"; then
    echo "$1 gave $printed"
    exit 1
  fi
}

gives 'maps().measure(both()).amounts?.dye_percent.mean else 0.0' 30
gives 'high().measure(both()).mean' -427.5

for maps in 'maps()' 'smoothed()'; do
  for map in dye bone without_dye; do
    is_refused "$maps.$map.measure(both()).mean" 'has no `measure`'
  done
done

# Nor can a map be passed off as a scan.
is_refused 'Slice.measure(maps().dye, both()).mean' type-mismatch
