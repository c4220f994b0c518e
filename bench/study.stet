// Times a viewer's session with a whole study: it separates every slice, and then draws and
// measures all of them at each of many contrasts. Its checksum covers what the session looked at.
import random
import twoenergy {
  Calibration, Circle, Maps, Reading, Rectangle, References, Region, Slice, Window,
}
import ../tests/samples { typical }

const side = 512
const slice_count = 300
const contrast_count = 20

data Pair { low: Slice, high: Slice }

fn main() {
  study = List.filled_by(slice_count, i => scan(i))
  circles = List.filled_by(10, i => circle(i))
  whole_slice: Region = :rectangle(Rectangle { left: 0, top: 0, width: side, height: side })
  organ: Region = :mask(List.filled_by(side * side, i => is_in_organ(i % side, i / side)))

  var watch = Stopwatch { last: Clock.monotonic() }, checksum = 0
  first = calibration(0)
  var all_maps = study.map(pair => first.separate(pair.low, pair.high))
  watch.lap(:first_separate)

  for round in 0..contrast_count {
    if round % 5 == 4 {
      changed = calibration(round)
      for i, pair in study { all_maps[i] = changed.separate(pair.low, pair.high) }
      watch.lap(:separate_again)
    }

    window = Window.centered(40 + 10 * round, 350 + 50 * round)
    dye_window = Window(800 + 20 * round, 7000 - 100 * round)
    for maps in all_maps {
      checksum = with_image(checksum, maps.without_dye.gray_view(window).pixels)
      watch.lap(:gray_view)
      checksum = with_image(checksum, maps.dye_overlay(window, dye_window).pixels)
      watch.lap(:dye_overlay)
      for region in circles { checksum = with_measurement(checksum, maps, region) }
      watch.lap(:circles)
      checksum = with_measurement(checksum, maps, whole_slice)
      watch.lap(:rectangle)
      checksum = with_measurement(checksum, maps, organ)
      watch.lap(:mask)
    }
  }

  for step in Step.all {
    Console.print("{step.name}: {watch.times[Int(step)].ms()} ms")
  }

  Console.print("session: {watch.times.sum(time => time.micros()) / 1000} ms")
  Console.print("checksum {checksum}")
}

type Step = first_separate | separate_again | gray_view | dye_overlay | circles | rectangle | mask

data Stopwatch { last: MonotonicTime, times: List<Duration> = List.filled(Step.all.size, 0s) }

// Charges the time since the last lap to a step.
fn Stopwatch.lap(edit self, step: Step) {
  now = Clock.monotonic()
  @times[Int(step)] += now - @last
  @last = now
}

// The usual references, moved a little in each round.
fn calibration(round: Int) -> Calibration {
  References { tissue, bone, dye } = typical
  references = References {
    tissue,
    bone: Reading { low: i16(bone.low + 2 * round), high: i16(bone.high + round) },
    dye: Reading { low: i16(dye.low + 3 * round), high: i16(dye.high + round) },
  }

  Calibration(references, 20)
}

fn circle(i: Int) -> Region {
  (x, y) = (130 + 63 * (i % 5), 200 + 110 * (i / 5))
  :circle(Circle { x: i32(x), y: i32(y), radius: i32(5 + 5 * i) })
}

// A blob with a wavy outline.
fn is_in_organ(x: Int, y: Int) -> Bool {
  (across, down) = (F64(x - 215) / 145.0, F64(y - 250) / 115.0)
  angle = down.atan2(across)
  across.hypot(down) < 1.0 + 0.08 * (3.0 * angle).sin() + 0.04 * (7.0 * angle).cos()
}

fn with_image(checksum: Int, pixels: [u8]) -> Int {
  var sum = 0
  for k in 0..16 { sum += pixels[(checksum + k * 65_537) % pixels.size] }
  mixed(checksum, sum)
}

fn with_measurement(checksum: Int, maps: Maps, region: Region) -> Int {
  measured = maps.measure(region)
  var sum = measured.pixels + 3 * measured.flagged
  if measured.amounts is some(found) {
    for of in [found.bone_percent, found.dye_percent, found.without_dye_hu] {
      sum += Int((of.mean + of.deviation + of.least + of.most).bits() % 1_000_003)
    }
  }

  mixed(checksum, sum)
}

fn mixed(checksum: Int, value: Int) -> Int { (checksum * 31 + value) % 1_000_000_007 }

// The scanner's noise has a standard deviation of 5 HU.
fn scan(index: Int) -> Pair {
  var rng = random.new(index), low = List<i16>(), high = List<i16>()
  low.reserve_exact(side * side)
  high.reserve_exact(side * side)
  for y in 0..side {
    for x in 0..side {
      reading = body(x, y, index)
      dice = rng.below(1 << 24)
      low.push(reading.low + noise(dice))
      high.push(reading.high + noise(dice >> 12))
    }
  }

  Pair { low: Slice(side, side, low), high: Slice(side, side, high) }
}

// The sum of four dice with eight sides is close to a bell curve.
fn noise(dice: Int) -> i16 {
  i16((dice & 7) + ((dice >> 3) & 7) + ((dice >> 6) & 7) + ((dice >> 9) & 7) - 14)
}

// An oval in air, with a rim of fat, a ring of ribs, a spine and three vessels.
fn body(x: Int, y: Int, index: Int) -> Reading {
  (across, down) = (F64(x - 256) / F64(222 + index / 20), F64(y - 256) / F64(176 + index / 25))
  depth = across * across + down * down
  if depth > 1.0 { return Reading { low: -1000, high: -1000 } }
  if depth > 0.85 { return Reading { low: -110, high: -80 } }
  if 0.68 < depth < 0.76 and (x + index) / 24 % 2 == 0 { return Reading { low: 800, high: 470 } }
  if is_within(x - 256, y - 355, 30) { return Reading { low: 650, high: 384 } }

  is_in_vessel = is_within(x - 275, y - 295, 17)
    or is_within(x - 225, y - 285, 12)
    or is_within(x - 150 - index / 4, y - 220, 7)
  if is_in_vessel { Reading { low: 550, high: 215 } } else { Reading { low: 50, high: 40 } }
}

fn is_within(x: Int, y: Int, radius: Int) -> Bool { x * x + y * y <= radius * radius }
