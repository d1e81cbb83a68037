// Why flags and delayed carries give the same digits as a sum that's done on paper.
part of column

// The wheels below the arm are finished, and those above it haven't had their carries yet.
spec fn is_carried_to(sum: [Wheel], a: [Wheel], b: [Wheel], level: Int) -> Bool {
  sum.size == a.size and a.size == b.size and every i, wheel in sum {
    wheel.worth()
      == a[i].digit
        + b[i].digit
        + (if i <= level { carry_into(a, b, i) } else { 0 })
        - (if i < level { 10 * carry_into(a, b, i + 1) } else { 0 })
  }
}

proof fn is_sum(sum: [Wheel], a: [Wheel], b: [Wheel]) {
  require is_carried_to(sum, a, b, sum.size)
  claim every wheel in sum { not wheel.is_flagged }
  claim shows(sum, spelled(a) + spelled(b))

  is_sum_from(sum, a, b, 0)
}

proof fn is_sum_from(sum: [Wheel], a: [Wheel], b: [Wheel], level: Int) {
  require is_carried_to(sum, a, b, sum.size), 0 <= level <= sum.size
  decreases sum.size - level
  claim spelled(a[level..]) + spelled(b[level..]) + carry_into(a, b, level)
    == spelled(sum[level..])
      + if carry_into(a, b, sum.size) == 1 { capacity(sum.size - level) } else { 0 }

  if level < sum.size { is_sum_from(sum, a, b, level + 1) }
}
