// Why a polynomial's differences run out. By Horner's rule it's a constant plus x times a shorter
// polynomial, its tail, and multiplying by x adds just one order of differences.
part of series

// A difference of the polynomial that's left when the first `from` coefficients are dropped.
spec fn tail_difference(series: Series, from: Int, order: Int, row: Int) -> Int {
  require 0 <= from <= series.polynomial.numerators.size
  decreases order

  if order <= 0 {
    return horner(series.polynomial.numerators[from..], series.x_top(row), series.x_bottom())
  }

  tail_difference(series, from, order - 1, row + 1) - tail_difference(series, from, order - 1, row)
}

proof fn is_tail_difference(series: Series, order: Int, row: Int) {
  decreases order
  claim series.difference_top(order, row) == tail_difference(series, 0, order, row)

  if order > 0 {
    is_tail_difference(series, order - 1, row)
    is_tail_difference(series, order - 1, row + 1)
  }
}

// The product rule for differences.
proof fn times_x(series: Series, from: Int, order: Int, row: Int) {
  require 0 <= from < series.polynomial.numerators.size, order >= 1
  decreases order

  spec stride = series.step.numerator.value() * series.start.denominator.value()
  claim tail_difference(series, from, order, row)
    == series.x_top(row + order) * tail_difference(series, from + 1, order, row)
      + order * stride * tail_difference(series, from + 1, order - 1, row)

  if order > 1 {
    times_x(series, from, order - 1, row)
    times_x(series, from, order - 1, row + 1)
  }
}

proof fn tail_differences_end(series: Series, from: Int, order: Int, row: Int) {
  spec size = series.polynomial.numerators.size

  require 0 <= from <= size, order >= size - from
  decreases size - from + order

  claim tail_difference(series, from, order, row) == 0

  if from < size {
    times_x(series, from, order, row)
    tail_differences_end(series, from + 1, order, row)
    tail_differences_end(series, from + 1, order - 1, row)
  } else if order > 0 {
    tail_differences_end(series, from, order - 1, row)
    tail_differences_end(series, from, order - 1, row + 1)
  }
}

proof fn whole_difference(series: Series, order: Int, row: Int) {
  spec polynomial = series.polynomial

  require every top in polynomial.numerators { top.value() % polynomial.denominator.value() == 0 }
  require series.start.numerator.value() % series.start.denominator.value() == 0
  require series.step.numerator.value() % series.step.denominator.value() == 0
  decreases order

  claim series.difference_top(order, row) % series.scale() == 0

  if order > 0 {
    whole_difference(series, order - 1, row)
    whole_difference(series, order - 1, row + 1)
  } else {
    x = series.start.numerator.value() / series.start.denominator.value()
      + row * (series.step.numerator.value() / series.step.denominator.value())
    prove series.x_top(row) == x * series.x_bottom()
    whole_horner(polynomial.numerators, polynomial.denominator.value(), x, series.x_bottom())
  }
}

proof fn whole_horner(coefficients: [Integer], denominator: Int, x: Int, bottom: Int) {
  require denominator > 0, bottom > 0
  require every top in coefficients { top.value() % denominator == 0 }

  spec scale = denominator * bottom.power(coefficients.size)
  claim scale > 0 and horner(coefficients, x * bottom, bottom) % scale == 0

  if coefficients.size > 0 { whole_horner(coefficients[1..], denominator, x, bottom) }
}
