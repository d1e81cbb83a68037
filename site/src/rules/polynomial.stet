// Polynomials in x with exact coefficients, and the algebra that's needed to multiply one out.
import big { Integer }
import ./figures
import ./fraction { Fraction, canceled, gcd }

part proofs/polynomial

// The coefficients are `numerators` over one shared denominator, and the constant comes first.
// They're kept in lowest terms with no zeros at the end, so equal polynomials are `==`.
pub type Polynomial { pub readonly numerators: List<Integer>, pub readonly denominator: Integer }
  claim @numerators.size >= 1 and @denominator.value() > 0

// Horner's rule at top / bottom, with the fractions cleared by a power of `bottom`.
pub spec fn horner(coefficients: [Integer], top: Int, bottom: Int) -> Int {
  if coefficients.size == 0 { return 0 }
  coefficients[0].value() * bottom.power(coefficients.size)
    + top * horner(coefficients[1..], top, bottom)
}

// A polynomial's value at x is `top` over `bottom`.
pub spec fn Polynomial.top(self, x: Fraction) -> Int {
  horner(@numerators, x.numerator.value(), x.denominator.value())
}

pub spec fn Polynomial.bottom(self, x: Fraction) -> Int {
  claim result > 0

  @denominator.value() * x.denominator.value().power(@numerators.size)
}

// Whether its value at x is top / bottom.
pub spec fn Polynomial.comes_to(self, x: Fraction, top: Int, bottom: Int) -> Bool {
  bottom != 0 and @top(x) * bottom == top * @bottom(x)
}

fn Polynomial.new(numerators: [Integer], denominator: Integer) -> Polynomial {
  require numerators.size >= 1
  claim has_coefficients(result, numerators, denominator.value())

  highest = numerators.find_last_where(it => not it.is_zero()) else 0
  var common = denominator.abs()
  for numerator in numerators { common = gcd(common, numerator) }
  if denominator.negative { common = common.neg() }
  lowest = canceled(denominator, common)
  if lowest.sign() <= 0 { panic("a denominator is zero") }

  Polynomial {
    numerators: numerators[..=highest].map(it => canceled(it, common)),
    denominator: lowest,
  }
}

pub fn Polynomial.constant(value: Fraction) -> Polynomial {
  claim every x: Fraction {
    result.comes_to(x, value.numerator.value(), value.denominator.value())
  }

  constant = Polynomial([value.numerator], value.denominator)
  prove every x: Fraction {
    constant.comes_to(x, value.numerator.value(), value.denominator.value())
  } by {
    keeps_value(constant, [value.numerator], value.denominator.value(), x)
  }

  constant
}

pub fn Polynomial.x() -> Polynomial {
  claim every x: Fraction {
    result.comes_to(x, x.numerator.value(), x.denominator.value())
  }

  Polynomial {
    numerators: [Integer.from_int(0), Integer.from_int(1)],
    denominator: Integer.from_int(1),
  }
}

pub fn Polynomial.degree(self) -> Size { @numerators.size - 1 }

pub fn Polynomial.as_constant(self) -> Fraction? {
  claim (result is none) == (@numerators.size > 1)
  claim if result is some(value) {
    every x: Fraction {
      @comes_to(x, value.numerator.value(), value.denominator.value())
    }
  }

  if @degree() == 0 { Fraction(@numerators[0], @denominator) } else { none }
}

fn Polynomial.numerator(self, power: Int) -> Integer {
  @numerators.get(power) else Integer.from_int(0)
}

pub fn Polynomial.negated(self) -> Polynomial {
  claim every x: Fraction { result.comes_to(x, -@top(x), @bottom(x)) }

  numerators = @numerators.map(it => it.neg())
  negated = Polynomial(numerators, @denominator)
  prove every x: Fraction { negated.comes_to(x, -@top(x), @bottom(x)) } by {
    is_multiple(negated, numerators, self, -1, 1, x)
  }

  negated
}

pub spec fn Polynomial.is_sum_at(self, x: Fraction, a: Polynomial, b: Polynomial) -> Bool {
  @comes_to(x, a.top(x) * b.bottom(x) + b.top(x) * a.bottom(x), a.bottom(x) * b.bottom(x))
}

pub fn Polynomial.plus(self, other: Polynomial) -> Polynomial {
  claim every x: Fraction { result.is_sum_at(x, self, other) }

  sums = List.filled_by(max(@numerators.size, other.numerators.size), power => {
    @numerator(power).mul(other.denominator).add(other.numerator(power).mul(@denominator))
  })

  sum = Polynomial(sums, @denominator.mul(other.denominator))
  prove every x: Fraction { sum.is_sum_at(x, self, other) } by { is_sum(sum, sums, self, other, x) }
  sum
}

pub spec fn Polynomial.is_product_at(self, x: Fraction, a: Polynomial, b: Polynomial) -> Bool {
  @comes_to(x, a.top(x) * b.top(x), a.bottom(x) * b.bottom(x))
}

pub fn Polynomial.times(self, other: Polynomial) -> Polynomial {
  claim every x: Fraction { result.is_product_at(x, self, other) }

  var products = List.filled(@degree() + other.degree() + 1, Integer.from_int(0))
  for i, a in @numerators {
    invariant every power, product in products {
      product.value() == gathered(@numerators, other.numerators, i, power)
    }

    for j, b in other.numerators {
      invariant every power, product in products {
        product.value()
          == gathered(@numerators, other.numerators, if power < i + j { i + 1 } else { i }, power)
      }

      products[i + j] = products[i + j].add(a.mul(b))
    }
  }

  product = Polynomial(products, @denominator.mul(other.denominator))
  prove every x: Fraction { product.is_product_at(x, self, other) } by {
    is_product(product, products, self, other, x)
  }

  product
}

pub fn Polynomial.over(self, divisor: Fraction) -> Polynomial {
  require not divisor.is_zero()
  spec up = divisor.denominator.value()
  spec down = divisor.numerator.value()
  claim every x: Fraction { result.comes_to(x, @top(x) * up, @bottom(x) * down) }

  numerators = @numerators.map(it => it.mul(divisor.denominator))
  share = Polynomial(numerators, @denominator.mul(divisor.numerator))
  prove every x: Fraction { share.comes_to(x, @top(x) * up, @bottom(x) * down) } by {
    is_multiple(share, numerators, self, up, down, x)
  }

  share
}

// The polynomial multiplied out, from its highest power down, as in "x³/6 − 2x + 0.5".
pub fn Polynomial.written(self) -> Text {
  var text = ""
  for power, numerator in reverse @numerators {
    if numerator.is_zero() { continue }
    if not text.is_empty() {
      text.add(if numerator.negative { " − " } else { " + " })
    } else if numerator.negative {
      text.add("−")
    }

    text.add(term(Fraction(numerator.abs(), @denominator).reduced(), power))
  }

  if text.is_empty() { "0" } else { text }
}

fn term(coefficient: Fraction, power: Int) -> Text {
  if power == 0 { return figures.in_full(coefficient) }
  letter = if power == 1 { "x" } else { "x{figures.superscript(power)}" }
  (top, bottom) = (coefficient.numerator.decimal(), coefficient.denominator.decimal())
  if top == "1" {
    return if bottom == "1" { letter } else { "{letter}/{bottom}" }
  }

  number = figures.in_full(coefficient)
  if number.has('/') { "{top}{letter}/{bottom}" } else { "{number}{letter}" }
}
