#!/bin/sh
# A program that forbids panics can be released with the README's example, and can measure.
. test/user/setup.sh

empty_cache
release_longer_example 'must not panic'

cat > src/main.stet <<'END'
must not panic

import scans/twoenergy { Calibration, Reading, Rectangle, References, Slice, Statistics }

fn show(name: Str, found: Statistics) {
  Console.print("{name}: {found.mean} +- {found.deviation}, {found.least} to {found.most}")
}

fn main() {
  slice = Slice(2, 2, [-32768, 32767, -32768, 32767])
  show("all", slice.measure(:rectangle(Rectangle { left: 0, top: 0, width: 2, height: 2 })))
  show("left", slice.measure(:mask([true, false, true, false])))

  references = References {
    tissue: Reading { low: 50, high: 40 },
    bone: Reading { low: 1550, high: 900 },
    dye: Reading { low: 1050, high: 390 },
  }

  low = Slice(3, 1, [350, 350, -1000])
  high = Slice(3, 1, [212, 145, -1000])
  measured = Calibration(references, 20).separate(low, high).measure(:mask([true, true, true]))
  Console.print("{measured.pixels} pixels, {measured.flagged} flagged")
  if measured.amounts is some(amounts) {
    show("bone", amounts.bone_percent)
    show("dye", amounts.dye_percent)
    show("without dye", amounts.without_dye_hu)
  }
}
END

release_prints \
  'all: -0.5 +- 32767.5, -32768 to 32767' \
  'left: -32768 +- 0, -32768 to -32768' \
  '3 pixels, 1 flagged' \
  'bone: 10 +- 10, 0 to 20' \
  'dye: 15 +- 15, 0 to 30' \
  'without dye: 126 +- 86, 40 to 212'
