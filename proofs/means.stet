// Shows that a rounded mean stays within the range of its values.

part of twoenergy

proof fn mean_is_among(values: [i16]) {
  require not values.is_empty()

  claim is_among(nearest(values.sum(), values.size), values)
}

proof fn mean_is_between(values: [i16], least: Int, most: Int) {
  require not values.is_empty(), every value in values { least <= value <= most }

  claim least <= nearest(values.sum(), values.size) <= most
}

proof fn equal_partners_change_nothing(rule: PartnerRule, values: [i16], i: Int) {
  require every j in 0..rule.flags.size {
    if rule.is_in_circle(i, j) and rule.are_alike(i, j) {
      value_at(values, j) == value_at(values, i)
    }
  }

  claim rule.smoothed(values, i) == value_at(values, i)

  found = values_at(values, rule.partners(i, rule.flags.size))
  if not found.is_empty() {
    mean_is_between(found, value_at(values, i), value_at(values, i))
  }
}

proof fn smallest_circle_is_its_center(rule: PartnerRule, i: Int, j: Int) {
  claim if rule.smoothing.radius == 0 and rule.is_in_circle(i, j) { i == j }
}
