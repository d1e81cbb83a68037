// Polynomials in x with exact coefficients, and the algebra that's needed to multiply one out.
import big { Integer }
import ./figures
import ./fraction { Fraction, gcd, quotient }

// The coefficients are `numerators` over one shared denominator, and the constant comes first.
// They're kept in lowest terms with no zeros at the end, so equal polynomials are `==`.
pub type Polynomial { pub readonly numerators: List<Integer>, pub readonly denominator: Integer }
  claim @numerators.size >= 1 and @denominator.value() > 0

fn Polynomial.new(take numerators: List<Integer>, denominator: Integer) -> Polynomial {
  require numerators.size >= 1

  while numerators.size > 1 and numerators[numerators.size - 1].is_zero() { _ = numerators.pop() }
  var common = denominator.abs()
  for numerator in numerators { common = gcd(common, numerator) }
  if denominator.negative { common = common.neg() }
  lowest = quotient(denominator, common)
  if lowest.sign() <= 0 { panic("a denominator is zero") }

  Polynomial { numerators: numerators.map(it => quotient(it, common)), denominator: lowest }
}

pub fn Polynomial.constant(value: Fraction) -> Polynomial {
  Polynomial([value.numerator], value.denominator)
}

pub fn Polynomial.x() -> Polynomial {
  Polynomial([Integer.from_int(0), Integer.from_int(1)], Integer.from_int(1))
}

pub fn Polynomial.degree(self) -> Size { @numerators.size - 1 }

pub fn Polynomial.as_constant(self) -> Fraction? {
  if @degree() == 0 { Fraction(@numerators[0], @denominator) } else { none }
}

fn Polynomial.numerator(self, power: Int) -> Integer {
  @numerators.get(power) else Integer.from_int(0)
}

pub fn Polynomial.negated(self) -> Polynomial {
  Polynomial(@numerators.map(it => it.neg()), @denominator)
}

pub fn Polynomial.plus(self, other: Polynomial) -> Polynomial {
  sums = List.filled_by(max(@numerators.size, other.numerators.size), power => {
    @numerator(power).mul(other.denominator).add(other.numerator(power).mul(@denominator))
  })

  Polynomial(sums, @denominator.mul(other.denominator))
}

pub fn Polynomial.times(self, other: Polynomial) -> Polynomial {
  var products = List.filled(@degree() + other.degree() + 1, Integer.from_int(0))
  for i, a in @numerators {
    for j, b in other.numerators { products[i + j] = products[i + j].add(a.mul(b)) }
  }

  Polynomial(products, @denominator.mul(other.denominator))
}

pub fn Polynomial.over(self, divisor: Fraction) -> Polynomial {
  require not divisor.is_zero()

  Polynomial(
    @numerators.map(it => it.mul(divisor.denominator)),
    @denominator.mul(divisor.numerator),
  )
}

// The polynomial multiplied out, from its highest power down, as in "x³/6 − 2x + 0.5".
pub fn Polynomial.written(self) -> Text {
  var text = ""
  for power, numerator in reverse @numerators {
    if numerator.is_zero() { continue }
    if not text.is_empty() {
      text.add(if numerator.negative { " − " } else { " + " })
    } else if numerator.negative {
      text.add("−")
    }

    text.add(term(Fraction(numerator.abs(), @denominator).reduced(), power))
  }

  if text.is_empty() { "0" } else { text }
}

fn term(coefficient: Fraction, power: Int) -> Text {
  if power == 0 { return figures.in_full(coefficient) }
  letter = if power == 1 { "x" } else { "x{figures.superscript(power)}" }
  (top, bottom) = (coefficient.numerator.decimal(), coefficient.denominator.decimal())
  if top == "1" {
    return if bottom == "1" { letter } else { "{letter}/{bottom}" }
  }

  number = figures.in_full(coefficient)
  if number.has('/') { "{top}{letter}/{bottom}" } else { "{number}{letter}" }
}
