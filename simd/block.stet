// Vector code works on blocks of pixels that are next to each other in a slice's values.

part of twoenergy

// Memory is read and prefetched this many bytes at a time. An AVX-512 vector holds as many.
const cache_line = 64

// A block's 16-bit values fill one cache line, and a u32 has a bit for each of its pixels.
const block_size = 32
const every_bit: u32 = 0xffff_ffff

// Separating and the gray view write a flag or a gray for each pixel, which is just one byte. They
// take two blocks at a time, so that those fill a cache line too.
const wide_block_size = 2 * block_size

// Threads share out a slice in bands of this many pixels. Every job uses the same bands, so that a
// core tends to get those that are in its cache from the job before.
const band_size = 16_384

fn Shape.band_count(self) -> Size { @size.ceil_div(band_size) }

// A study is far larger than the caches, so most loops here wait for memory. The processor's own
// prefetching doesn't keep up, so they ask for what they'll read or write this many pixels later.
const lookahead = 1024

// Some of a block's pixels. Bit k is set for the pixel at `start + k`.
data Block { start: Size, bits: u32 }

// Proofs read a list as if it went on past its ends with zeros, as a block does.
spec fn value_at(values: [i16], i: Int) -> i16 {
  if 0 <= i < values.size { values[i] } else { 0 }
}

spec fn is_set(bools: [Bool], i: Int) -> Bool { 0 <= i < bools.size and bools[i] }

// The block at `start`, with zeros in place of anything past either end.
inline fn row_at(values: [i16], start: Int) -> [i16; block_size] {
  claim every k in 0..block_size { result[k] == value_at(values, start + k) }

  var row = [i16(0); block_size]
  if 0 <= start <= values.size - block_size {
    for k in 0..block_size { row[k] = values[start + k] }
  } else {
    var padded = [i16(0); block_size]
    for i in max(start, 0)..min(start, values.size - block_size) + block_size {
      padded[i - start] = values[i]
    }

    row = padded
  }

  row
}

inline fn bits_at(bools: [Bool], start: Size) -> u32 {
  claim every k in 0..block_size { has_bit32(result, k) == is_set(bools, start + k) }

  if start <= bools.size - block_size { return masks.bitmask_x32(k => bools[start + k]) }

  var bits: u32 = 0
  for i in start..bools.size { bits |= u32(Int(bools[i])) << (i - start) }

  bits
}

// An empty list that can grow to `capacity` items without allocating again.
fn with_room<T: Plain>(capacity: Size) -> List<T> {
  var list = List<T>()
  list.reserve(capacity)
  list
}
