// Shows that trying each offset of the circle finds each of a pixel's partners once, in order.

part of twoenergy

// The partners of pixel i that some offsets lead to.
spec fn PartnerRule.found(self, i: Int, offsets: [Offset]) -> List<Int> {
  claim is_unflagged(@flags, i) or result.is_empty()

  last = offsets.last() else return []
  @found(i, offsets[..offsets.size - 1]) + if @reaches(i, last) { [@moved(i, last)] } else { [] }
}

spec fn PartnerRule.moved(self, i: Int, offset: Offset) -> Int {
  i + offset.down * @width + offset.across
}

spec fn PartnerRule.reaches(self, i: Int, offset: Offset) -> Bool {
  @width >= 1 and 0 <= i % @width + offset.across < @width and @are_alike(i, @moved(i, offset))
}

spec fn PartnerRule.is_covered_by(self, offsets: [Offset]) -> Bool {
  every i in 0..@flags.size { @found(i, offsets) == @partners(i, @flags.size) }
}

// The position that's so far across and down from pixel i, or the nearer end of that row.
spec fn PartnerRule.cut(self, i: Int, across: Int, down: Int) -> Int {
  if @width < 1 { return 0 }
  (i / @width + down) * @width + max(0, min(i % @width + across, @width))
}

// Whether the offsets lead to just the partners that come before this place in the square.
spec fn PartnerRule.is_searched(self, offsets: [Offset], across: Int, down: Int) -> Bool {
  opaque
  every i in 0..@flags.size { @found(i, offsets) == @partners(i, @cut(i, across, down)) }
}

proof fn search_starts(rule: PartnerRule) {
  require rule.width >= 1

  claim rule.is_searched([], -max_radius, -max_radius)

  prove every i in 0..rule.flags.size {
    rule.partners(i, rule.cut(i, -max_radius, -max_radius)).is_empty()
  } by {
    prove every j in 0..rule.cut(i, -max_radius, -max_radius) { not rule.is_in_circle(i, j) } by {
      circle_is_in_square(rule, i, j, -max_radius - 1)
    }
  }
}

proof fn search_steps_across(rule: PartnerRule, offsets: [Offset], next: Offset) {
  require rule.width >= 1, rule.is_searched(offsets, next.across, next.down)

  spec longer = if rule.has(next) { offsets + [next] } else { offsets }
  claim rule.is_searched(longer, next.across + 1, next.down)

  prove every i in 0..rule.flags.size {
    rule.found(i, longer) == rule.partners(i, rule.cut(i, next.across + 1, next.down))
  } by {
    next_partner(rule, i, next)
  }
}

spec fn PartnerRule.has(self, offset: Offset) -> Bool {
  square(offset.across) + square(offset.down) <= square(@smoothing.radius)
}

proof fn next_partner(rule: PartnerRule, i: Int, next: Offset) {
  require rule.width >= 1, i >= 0

  spec j = rule.moved(i, next)
  claim rule.partners(i, rule.cut(i, next.across + 1, next.down))
    == rule.partners(i, rule.cut(i, next.across, next.down))
      + if rule.has(next) and rule.reaches(i, next) { [j] } else { [] }

  (x, y) = (i % rule.width + next.across, i / rule.width + next.down)
  if 0 <= x < rule.width and j >= 0 {
    position_splits(j, x, y, rule.width)
    prove rule.is_in_circle(i, j) == rule.has(next)
  }
}

proof fn position_splits(j: Int, x: Int, y: Int, width: Int) {
  require 0 <= x < width, j >= 0, j == y * width + x

  claim j % width == x and j / width == y
}

proof fn search_steps_down(rule: PartnerRule, offsets: [Offset], down: Int) {
  require rule.width >= 1, rule.is_searched(offsets, max_radius + 1, down)

  claim rule.is_searched(offsets, -max_radius, down + 1)

  prove every i in 0..rule.flags.size {
    rule.partners(i, rule.cut(i, max_radius + 1, down))
      == rule.partners(i, rule.cut(i, -max_radius, down + 1))
  } by {
    prove every j in max(0, rule.cut(i, max_radius + 1, down))..rule.cut(i, -max_radius, down + 1) {
      not rule.is_in_circle(i, j)
    } by {
      circle_is_in_square(rule, i, j, down)
    }

    no_partners_between(
      rule,
      i,
      rule.cut(i, max_radius + 1, down),
      rule.cut(i, -max_radius, down + 1),
    )
  }
}

proof fn search_ends(rule: PartnerRule, offsets: [Offset]) {
  require rule.width >= 1, rule.is_searched(offsets, -max_radius, max_radius + 1)

  claim rule.is_covered_by(offsets)

  size = rule.flags.size
  prove every i in 0..size {
    rule.partners(i, rule.cut(i, -max_radius, max_radius + 1)) == rule.partners(i, size)
  } by {
    spec end = rule.cut(i, -max_radius, max_radius + 1)
    prove every j in max(0, end)..size { not rule.is_in_circle(i, j) } by {
      circle_is_in_square(rule, i, j, max_radius)
    }

    no_partners_between(rule, i, min(end, size), max(end, size))
  }
}

// A pixel of the circle isn't between one row of the square and the next.
proof fn circle_is_in_square(rule: PartnerRule, i: Int, j: Int, down: Int) {
  require rule.width >= 1, i >= 0, j >= 0

  claim if rule.is_in_circle(i, j) {
    (down >= -max_radius and j < rule.cut(i, max_radius + 1, down))
      or (down < max_radius and j >= rule.cut(i, -max_radius, down + 1))
  }

  (x, y) = (j % rule.width - i % rule.width, j / rule.width - i / rule.width)
  row_misses_circle(x, y, rule.smoothing.radius)
  row_misses_circle(y, x, rule.smoothing.radius)
}

proof fn no_partners_between(rule: PartnerRule, i: Int, from: Int, to: Int) {
  require from <= to
  require every j in max(from, 0)..min(to, rule.flags.size) { not rule.is_in_circle(i, j) }
  decreases to - from

  claim rule.partners(i, from) == rule.partners(i, to)

  if from < to { no_partners_between(rule, i, from, to - 1) }
}

proof fn pixel_is_its_own_partner(rule: PartnerRule, i: Int, end: Int) {
  require rule.width >= 1, is_unflagged(rule.flags, i), i < end
  decreases end

  claim rule.partners(i, end).has(i)

  if i < end - 1 { pixel_is_its_own_partner(rule, i, end - 1) }
}
