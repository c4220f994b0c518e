// Measures regions. Nothing here takes a Window or an image, so contrast can't affect an answer.

part of twoenergy

// `deviation` is the standard deviation of the pixels themselves, which divides by their count.
pub data Statistics { mean: F64, deviation: F64, least: F64, most: F64 }

// Of the `pixels` that a region selects, the `flagged` ones are left out of the amounts. There are
// no amounts if all of them are flagged.
pub data Measurement { pixels: Int, flagged: Int, amounts: Amounts? }

pub data Amounts { bone_percent: Statistics, dye_percent: Statistics, without_dye_hu: Statistics }

pub fn Maps.measure(self, region: Region) -> Measurement fails RegionError {
  runs = region.runs(@bone)
  pixels = runs.sum(run => run.end - run.start)
  bone = totals(@bone.values, runs, i => not @flags[i])
  if bone.count == 0 {
    return Measurement { pixels, flagged: pixels, amounts: none }
  }

  amounts = Amounts {
    bone_percent: bone.statistics(whole / 100),
    dye_percent: totals(@dye.values, runs, i => not @flags[i]).statistics(whole / 100),
    without_dye_hu: totals(@without_dye.values, runs, i => not @flags[i]).statistics(1),
  }

  Measurement { pixels, flagged: pixels - bone.count, amounts }
}

// Measures every pixel of a region, in the slice's own units. On a scan of a known material, this
// gives its reference reading and the noise.
pub fn Slice.measure(self, region: Region) -> Statistics fails RegionError {
  totals(@values, region.runs(self), _ => true).statistics(1)
}

// These are integers, so they don't depend on the order in which lanes are added up.
data Totals { count: Int, sum: i128, squares: i128, least: i16, most: i16 }

// The sum of this many values fits in a 32-bit lane.
const block_size = 65_536

simd fn totals(values: [i16], runs: [Run], is_counted: fn(Int) -> Bool) -> Totals {
  var all = Totals { count: 0, sum: 0, squares: 0, least: 32_767, most: -32_768 }
  for run in runs {
    for start in run.start..run.end by block_size {
      var count: i32 = 0, sum: i32 = 0, squares = 0, least = all.least, most = all.most
      for i in start..min(start + block_size, run.end) {
        is_in = is_counted(i)
        value = if is_in { i32(values[i]) } else { 0 }
        count += if is_in { 1 } else { 0 }
        sum += value
        squares += value * value
        least = min(least, if is_in { values[i] } else { 32_767 })
        most = max(most, if is_in { values[i] } else { -32_768 })
      }

      all = Totals {
        count: all.count + count,
        sum: all.sum + sum,
        squares: all.squares + squares,
        least,
        most,
      }
    }
  }

  all
}

// `unit` is how many steps of a value make 1 in the answer.
fn Totals.statistics(self, unit: Int) -> Statistics {
  require @count >= 1

  // This difference is exact. In floats, a bright and even region would lose its digits.
  spread = @count * @squares - @sum * @sum
  divisor = F64(@count) * F64(unit)
  Statistics {
    mean: F64(@sum) / divisor,
    deviation: F64(spread).sqrt() / divisor,
    least: F64(@least) / F64(unit),
    most: F64(@most) / F64(unit),
  }
}
