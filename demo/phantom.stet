// A made-up test object: an oval of tissue with rods through it, and a noisy scan of it.
import random
import twoenergy { Circle, Reading, References, Region, Slice }

pub const side = 512

// Roughly what soft tissue, dense bone and strong iodine read at 80 kV and at 140 kV.
pub const references = References {
  tissue: Reading { low: 50, high: 40 },
  bone: Reading { low: 1550, high: 900 },
  dye: Reading { low: 1050, high: 390 },
}

const air = Reading { low: -1000, high: -1000 }

pub data Rod { name: Text, place: Circle, reading: Reading }

// Well inside the rod, and clear of any rod that's drawn over its side.
pub fn Rod.middle(self) -> Region { :circle(Circle { ..@place, radius: @place.radius / 2 }) }

// Each rod of bone has a rod of dye below it that's just as bright on the low-energy scan.
pub const rods: List<Rod> = [
  rod("bone 10%", 121, 156, 30, mix(10, 0)),
  rod("bone 20%", 211, 156, 30, mix(20, 0)),
  rod("bone 40%", 301, 156, 30, mix(40, 0)),
  rod("bone 60%", 391, 156, 30, mix(60, 0)),
  rod("dye 15%", 121, 246, 30, mix(0, 15)),
  rod("dye 30%", 211, 246, 30, mix(0, 30)),
  rod("dye 60%", 301, 246, 30, mix(0, 60)),
  rod("dye 90%", 391, 246, 30, mix(0, 90)),
  rod("bone 20%, dye 30%", 211, 351, 36, mix(20, 30)),
  // On the low-energy scan this vessel looks wide open, because its plaque is as bright as its dye.
  rod("plaque, bone 40%", 301, 351, 36, mix(40, 0)),
  rod("its channel, dye 60%", 326, 360, 8, mix(0, 60)),
  rod("fat", 128, 336, 20, Reading { low: -110, high: -80 }),
  rod("metal", 384, 336, 9, Reading { low: 3071, high: 3071 }),
]

// Only the noisy scan has this.
pub const lesion = rod("lesion, dye 12%", 256, 100, 12, mix(0, 12))

fn rod(name: Str, x: i32, y: i32, radius: i32, reading: Reading) -> Rod {
  Rod { name, place: Circle { x, y, radius }, reading }
}

fn mix(bone_percent: Int, dye_percent: Int) -> Reading {
  References { tissue, bone, dye } = references
  low = bone_percent * (bone.low - tissue.low) + dye_percent * (dye.low - tissue.low)
  high = bone_percent * (bone.high - tissue.high) + dye_percent * (dye.high - tissue.high)
  Reading { low: i16(tissue.low + low / 100), high: i16(tissue.high + (high + 50) / 100) }
}

// Returns the low-energy slice and the high-energy one.
pub fn scan(seed: Int) -> (Slice, Slice) { scan_of(rods, 5.0, seed) }

// A scan with a scanner's usual noise, and a faint lesion that's hard to see in it.
pub fn noisy_scan(seed: Int) -> (Slice, Slice) { scan_of(rods + [lesion], 15.0, seed) }

// `deviation` is the standard deviation of the scanner's noise, in HU.
fn scan_of(contents: [Rod], deviation: F64, seed: Int) -> (Slice, Slice) {
  var rng = random.new(seed), low = List<i16>(), high = List<i16>()
  for y in 0..side {
    for x in 0..side {
      (true_low, true_high) = true_reading(contents, F64(x), F64(y))
      low.push(with_noise(true_low, deviation, edit rng))
      high.push(with_noise(true_high, deviation, edit rng))
    }
  }

  (Slice(side, side, low), Slice(side, side, high))
}

// A pixel on an edge reads between the materials on its two sides, as in a real scan.
fn true_reading(contents: [Rod], x: F64, y: F64) -> (F64, F64) {
  (across, down) = ((x - 256.0) / 240.0, (y - 256.0) / 195.0)
  depth_in_body = 210.0 * (1.0 - (across * across + down * down).sqrt())
  var reading = cover((F64(air.low), F64(air.high)), references.tissue, depth_in_body)
  for Rod { place, reading: inside, .. } in contents {
    (dx, dy) = (x - F64(place.x), y - F64(place.y))
    reading = cover(reading, inside, F64(place.radius) - (dx * dx + dy * dy).sqrt())
  }

  reading
}

// `depth` is how far the pixel's center is inside the shape that covers it.
fn cover(under: (F64, F64), over: Reading, depth: F64) -> (F64, F64) {
  part = (depth + 0.5).clamp(0.0, 1.0)
  (under.0 + part * (F64(over.low) - under.0), under.1 + part * (F64(over.high) - under.1))
}

// A scanner's scale ends at -1024 and 3071.
fn with_noise(value: F64, deviation: F64, edit rng: random.Rng) -> i16 {
  i16((value + deviation * rng.normal()).round().to_int_clamped(-1024, 3071))
}
