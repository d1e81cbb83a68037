// Why the paper can be taken at its word.
part of printout

spec fn x_ends_within(series: Series, n: Int, places: Int) -> Bool {
  (series.x_top(n) * capacity(places)) % series.x_bottom() == 0
}

// Each x is the first plus some steps, so it needs no more decimals than the first two.
proof fn every_x_ends_within(series: Series, n: Int, places: Int) {
  require x_ends_within(series, 0, places), x_ends_within(series, 1, places)
  claim x_ends_within(series, n, places)

  (first, second) = (series.x_top(0) * capacity(places), series.x_top(1) * capacity(places))

  // A step ends within the places, and so do n of them.
  multiple_plus(second, first, series.x_bottom())
  multiple_times(second - first, n, series.x_bottom())
  multiple_plus(first, (second - first) * n, series.x_bottom())
}

proof fn tells_the_truth(line: Line, row: Row, series: Series, n: Int) {
  require is_line_for(line, row)
  require row.exact.numerator.value() == series.value_top(n)
  require row.exact.denominator.value() == series.scale()
  claim is_honest(line, series, n, row.places)

  figures.reads_back(row.printed.value(), row.places)
}
