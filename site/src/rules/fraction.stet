// Exact fractions of any size, which are what the engine's results are judged against.
import big { Integer }
import ./column { capacity }

// It needn't be in its lowest terms.
pub type Fraction { pub readonly numerator: Integer, pub readonly denominator: Integer }
  claim @denominator.value() > 0

pub fn Fraction.new(numerator: Integer, denominator: Integer) -> Fraction {
  require denominator.sign() > 0
  claim result.numerator == numerator and result.denominator == denominator

  Fraction { numerator, denominator }
}

pub spec fn Fraction.equals(self, other: Fraction) -> Bool {
  @numerator.value() * other.denominator.value() == other.numerator.value() * @denominator.value()
}

// Whether it's just `units` of its last decimal place, with nothing left over.
pub spec fn Fraction.is_decimal(self, units: Int, places: Int) -> Bool {
  units * @denominator.value() == @numerator.value() * capacity(places)
}

pub spec fn Fraction.has_decimal(self, places: Int) -> Bool {
  (@numerator.value() * capacity(places)) % @denominator.value() == 0
}

pub fn Fraction.of(numerator: Int, denominator: Int = 1) -> Fraction {
  Fraction(Integer.from_int(numerator), Integer.from_int(denominator))
}

// A count of tenths, hundredths or the like.
pub fn Fraction.decimal(units: Integer, places: Size) -> Fraction {
  claim result.numerator == units and result.denominator.value() == capacity(places)

  Fraction { numerator: units, denominator: power_of_ten(places) }
}

pub fn power_of_ten(exponent: Size) -> Integer {
  claim result.value() == capacity(exponent)

  var power = Integer.from_int(1)
  for done in 0..exponent {
    invariant power.value() == capacity(done)

    power = power.mul_int(10)
  }

  power
}

pub fn Fraction.is_zero(self) -> Bool { @numerator.is_zero() }

pub fn Fraction.minus(self, other: Fraction) -> Fraction {
  numerator = @numerator.mul(other.denominator).sub(other.numerator.mul(@denominator))
  Fraction(numerator, @denominator.mul(other.denominator))
}

pub fn Fraction.reduced(self) -> Fraction {
  claim result.equals(self)

  common = gcd(@numerator, @denominator)
  Fraction(canceled(@numerator, common), canceled(@denominator, common))
}

pub fn gcd(a: Integer, b: Integer) -> Integer { a.magnitude.gcd(b.magnitude).to_integer() }

// Stet's gcd isn't proved, so this checks on every call that the factor really is one.
pub fn canceled(number: Integer, factor: Integer) -> Integer {
  claim result.value() * factor.value() == number.value() and factor.value() != 0

  division = number.div_rem_floor(factor) else panic("a factor is zero")
  if not division.remainder.is_zero() { panic("a common factor leaves a remainder") }
  division.quotient
}

// This rounds toward zero.
pub fn quotient(a: Integer, b: Integer) -> Integer {
  claim if a.value() >= 0 and b.value() > 0 { result.value() == a.value() / b.value() }

  a.div_rounded(b, :down) else panic("a divisor is zero")
}

// Whether `nearest` is the whole number nearest to top / bottom, with a tie going away from zero.
pub spec fn is_nearest(nearest: Int, top: Int, bottom: Int) -> Bool {
  excess = 2 * (nearest * bottom - top)
  if top >= 0 { -bottom < excess <= bottom } else { -bottom <= excess < bottom }
}

// Rounding loses nothing just when a number ends within the places that are kept.
pub proof fn Fraction.rounds_exactly(self, units: Int, places: Int) {
  spec scaled = @numerator.value() * capacity(places)

  require is_nearest(units, scaled, @denominator.value())

  claim @is_decimal(units, places) == @has_decimal(places)
}

// The fraction as a count of its last decimal place, so 2/3 to two places is 67.
pub fn Fraction.rounded(self, places: Size) -> Integer {
  claim is_nearest(result.value(), @numerator.value() * capacity(places), @denominator.value())
  claim @is_decimal(result.value(), places) == @has_decimal(places)

  scaled = @numerator.mul(power_of_ten(places))
  units = scaled.div_rounded(@denominator, :half_up) else panic("a denominator is zero")
  proof @rounds_exactly(units.value(), places)
  units
}

// Whether it can be written in full with this many decimal places.
pub fn Fraction.ends_within(self, places: Size) -> Bool {
  claim result == @has_decimal(places)

  @minus(Fraction.decimal(@rounded(places), places)).is_zero()
}

// Whether it lies just halfway between two numbers with this many decimal places.
pub fn Fraction.is_tie(self, places: Size) -> Bool {
  Fraction(@numerator.mul_int(2), @denominator).ends_within(places) and not @ends_within(places)
}

expect Fraction.of(2, 3).rounded(2).decimal() == "67"
expect Fraction.of(5, 2).rounded(0).decimal() == "3"
expect Fraction.of(-5, 2).rounded(0).decimal() == "-3"
expect Fraction.of(1, 2).minus(Fraction.of(5, 6)).reduced() == Fraction.of(-1, 3)
expect Fraction.of(1, 8).ends_within(3) and not Fraction.of(1, 8).ends_within(2)
expect [1, 2, 3].map(places => Fraction.of(-1, 8).is_tie(places)) == [false, true, false]
