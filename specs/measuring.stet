// What the claims about measurements mean, in terms of plain lists of values.

part of twoenergy

spec fn unflagged_in(flags: [Bool], positions: [Int]) -> List<Int> {
  positions.filter(i => not is_set(flags, i))
}

// Whether these are the statistics of some values, of which `unit` steps make 1. The sums are
// exact, so only the floats' last few steps round.
spec fn Statistics.describes(self, values: [i16], unit: Int) -> Bool {
  spread = values.size * squares_of(values) - square(values.sum())
  divisor = F64(values.size) * F64(unit)
  spread >= 0
    and identical(@mean, F64(values.sum()) / divisor)
    and identical(@deviation, F64(spread).sqrt() / divisor)
    and identical(@least, F64(least_of(values)) / F64(unit))
    and identical(@most, F64(most_of(values)) / F64(unit))
}

spec fn values_at(values: [i16], positions: [Int]) -> List<i16> {
  positions.map(i => value_at(values, i))
}

spec fn square(value: Int) -> Int { value * value }

spec fn squares_of(values: [i16]) -> Int {
  claim 0 <= result <= (1 << 30) * values.size

  values.sum(value => square(value))
}

spec fn least_of(values: [i16]) -> i16 {
  claim every value in values { result <= value }
  claim values.is_empty() or values.has(result)

  last = values.last() else return 32_767
  min(least_of(values[..values.size - 1]), last)
}

spec fn most_of(values: [i16]) -> i16 {
  claim every value in values { value <= result }
  claim values.is_empty() or values.has(result)

  last = values.last() else return -32_768
  max(most_of(values[..values.size - 1]), last)
}
