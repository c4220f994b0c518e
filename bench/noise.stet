import random
import twoenergy { Slice }

// A slice of values that are spread evenly from `least` to `most`.
pub fn noisy_slice(width: Size, height: Size, seed: Int, least: Int, most: Int) -> Slice {
  var rng = random.new(seed)
  Slice(width, height, List.filled_by(width * height, _ => i16(rng.between(least, most))))
}
