// Why working on the coefficients gives the right value at every x.
part of polynomial

// The coefficient of a power, which is zero outside the list.
spec fn at(coefficients: [Integer], power: Int) -> Int {
  if 0 <= power < coefficients.size { coefficients[power].value() } else { 0 }
}

// Whether the polynomial's coefficients are these over `denominator`, perhaps in lower terms.
spec fn has_coefficients(polynomial: Polynomial, numerators: [Integer], denominator: Int) -> Bool {
  denominator != 0
    and polynomial.numerators.size <= numerators.size
    and every power in 0..numerators.size {
      at(polynomial.numerators, power) * denominator
        == at(numerators, power) * polynomial.denominator.value()
    }
}

// The sum of the first `count` terms at x, with the fractions cleared as `horner` clears them.
spec fn terms(coefficients: [Integer], count: Int, x: Fraction) -> Int {
  if count <= 0 { return 0 }
  last = at(coefficients, count - 1) * x.numerator.value().power(count - 1)
  x.denominator.value() * (terms(coefficients, count - 1, x) + last)
}

proof fn without_constant(coefficients: [Integer], count: Int, x: Fraction) {
  require coefficients.size >= 1, count >= 1
  decreases count
  claim terms(coefficients, count, x)
    == coefficients[0].value() * x.denominator.value().power(count)
      + x.numerator.value() * terms(coefficients[1..], count - 1, x)

  if count > 1 { without_constant(coefficients, count - 1, x) }
}

// Terms past the end of the list add nothing, but each clears one more denominator.
proof fn is_horner(coefficients: [Integer], count: Int, x: Fraction) {
  require count >= coefficients.size
  decreases count
  claim terms(coefficients, count, x)
    == horner(coefficients, x.numerator.value(), x.denominator.value())
      * x.denominator.value().power(count - coefficients.size)

  if count > coefficients.size {
    is_horner(coefficients, count - 1, x)
  } else if count > 0 {
    without_constant(coefficients, count, x)
    is_horner(coefficients[1..], count - 1, x)
  }
}

// If each coefficient is a mix of two others, then so is the sum of the terms.
proof fn mixes(
  c: [Integer],
  k: Int,
  a: [Integer],
  m: Int,
  b: [Integer],
  n: Int,
  count: Int,
  x: Fraction,
) {
  require every power in 0..count { at(c, power) * k == at(a, power) * m + at(b, power) * n }
  decreases count
  claim terms(c, count, x) * k == terms(a, count, x) * m + terms(b, count, x) * n

  if count > 0 {
    mixes(c, k, a, m, b, n, count - 1, x)
    prove at(c, count - 1) * k == at(a, count - 1) * m + at(b, count - 1) * n
  }
}

proof fn keeps_value(polynomial: Polynomial, numerators: [Integer], denominator: Int, x: Fraction) {
  require has_coefficients(polynomial, numerators, denominator)

  spec bottom = x.denominator.value()
  claim polynomial.comes_to(
    x,
    terms(numerators, numerators.size, x),
    denominator * bottom.power(numerators.size),
  )

  (own, size) = (polynomial.numerators, numerators.size)
  mixes(own, denominator, numerators, polynomial.denominator.value(), [], 0, size, x)
  is_horner(own, size, x)
  power_of_sum(bottom, own.size, size - own.size)
}

// A value can be given by any fraction that's equal to it.
proof fn restated(
  polynomial: Polynomial,
  x: Fraction,
  top: Int,
  bottom: Int,
  new_top: Int,
  new_bottom: Int,
) {
  require polynomial.comes_to(x, top, bottom), new_bottom != 0, top * new_bottom == new_top * bottom
  claim polynomial.comes_to(x, new_top, new_bottom)
}

proof fn is_multiple(
  multiple: Polynomial,
  numerators: [Integer],
  a: Polynomial,
  up: Int,
  down: Int,
  x: Fraction,
) {
  require has_coefficients(multiple, numerators, a.denominator.value() * down)
  require numerators.size == a.numerators.size
  require every power, numerator in numerators {
    numerator.value() == a.numerators[power].value() * up
  }

  claim multiple.comes_to(x, a.top(x) * up, a.bottom(x) * down)

  keeps_value(multiple, numerators, a.denominator.value() * down, x)
  mixes(numerators, 1, a.numerators, up, [], 0, numerators.size, x)
  is_horner(a.numerators, numerators.size, x)
}

proof fn is_sum(sum: Polynomial, sums: [Integer], a: Polynomial, b: Polynomial, x: Fraction) {
  spec under_a = a.denominator.value()
  spec under_b = b.denominator.value()

  require has_coefficients(sum, sums, under_a * under_b)
  require sums.size == max(a.numerators.size, b.numerators.size)
  require every power, total in sums {
    total.value() == at(a.numerators, power) * under_b + at(b.numerators, power) * under_a
  }

  claim sum.is_sum_at(x, a, b)

  bottom = x.denominator.value()
  keeps_value(sum, sums, under_a * under_b, x)
  mixes(sums, 1, a.numerators, under_b, b.numerators, under_a, sums.size, x)
  is_horner(a.numerators, sums.size, x)
  is_horner(b.numerators, sums.size, x)
  power_of_sum(bottom, a.numerators.size, sums.size - a.numerators.size)
  power_of_sum(bottom, b.numerators.size, sums.size - b.numerators.size)
  restated(
    sum,
    x,
    terms(sums, sums.size, x),
    under_a * under_b * bottom.power(sums.size),
    a.top(x) * b.bottom(x) + b.top(x) * a.bottom(x),
    a.bottom(x) * b.bottom(x),
  )
}

// What the first `rows` terms of `a`, each times all of `b`, give to one power.
spec fn gathered(a: [Integer], b: [Integer], rows: Int, power: Int) -> Int {
  claim if power >= rows + b.size - 1 { result == 0 }

  if rows <= 0 { return 0 }
  gathered(a, b, rows - 1, power) + at(a, rows - 1) * at(b, power - rows + 1)
}

// As `terms`, for the coefficients that have been gathered.
spec fn gathered_terms(a: [Integer], b: [Integer], rows: Int, count: Int, x: Fraction) -> Int {
  decreases count
  claim if rows <= 0 { result == 0 }

  if count <= 0 { return 0 }
  last = gathered(a, b, rows, count - 1) * x.numerator.value().power(count - 1)
  x.denominator.value() * (gathered_terms(a, b, rows, count - 1, x) + last)
}

proof fn one_more_row(a: [Integer], b: [Integer], rows: Int, count: Int, x: Fraction) {
  require rows >= 0
  decreases count
  claim gathered_terms(a, b, rows + 1, count, x)
    == gathered_terms(a, b, rows, count, x)
      + at(a, rows) * x.numerator.value().power(rows) * terms(b, count - rows, x)

  if count > 0 { one_more_row(a, b, rows, count - 1, x) }
  if count > rows { power_of_sum(x.numerator.value(), rows, count - 1 - rows) }
}

proof fn all_rows(a: [Integer], b: [Integer], rows: Int, x: Fraction) {
  require rows >= 0
  decreases rows
  claim gathered_terms(a, b, rows, rows + b.size, x) == terms(a, rows, x) * terms(b, b.size, x)

  if rows > 0 {
    all_rows(a, b, rows - 1, x)
    one_more_row(a, b, rows - 1, rows + b.size, x)
  }
}

proof fn is_gathered(products: [Integer], a: [Integer], b: [Integer], count: Int, x: Fraction) {
  require products.size == a.size + b.size - 1
  require every power, product in products { product.value() == gathered(a, b, a.size, power) }
  decreases count
  claim terms(products, count, x) == gathered_terms(a, b, a.size, count, x)

  if count > 0 { is_gathered(products, a, b, count - 1, x) }
}

proof fn is_product(
  product: Polynomial,
  products: [Integer],
  a: Polynomial,
  b: Polynomial,
  x: Fraction,
) {
  spec denominator = a.denominator.value() * b.denominator.value()

  require has_coefficients(product, products, denominator)
  require products.size == a.numerators.size + b.numerators.size - 1
  require every power, total in products {
    total.value() == gathered(a.numerators, b.numerators, a.numerators.size, power)
  }

  claim product.is_product_at(x, a, b)

  bottom = x.denominator.value()
  keeps_value(product, products, denominator, x)
  is_gathered(products, a.numerators, b.numerators, products.size + 1, x)
  all_rows(a.numerators, b.numerators, a.numerators.size, x)
  is_horner(a.numerators, a.numerators.size, x)
  is_horner(b.numerators, b.numerators.size, x)
  power_of_sum(bottom, a.numerators.size, b.numerators.size)
  prove terms(products, products.size, x) * bottom == a.top(x) * b.top(x)
  prove denominator * bottom.power(products.size) * bottom == a.bottom(x) * b.bottom(x)
  restated(
    product,
    x,
    terms(products, products.size, x),
    denominator * bottom.power(products.size),
    a.top(x) * b.top(x),
    a.bottom(x) * b.bottom(x),
  )
}
