// A polynomial's exact values at evenly spaced points, and the differences between them.
//
// All of them are fractions over one denominator, `scale`, so the claims here speak of numerators.
import big { Integer }
import ./fraction { Fraction }
import ./polynomial { Polynomial, horner }

part proofs/series

// Row 0 is at `start`. Rows before it have negative numbers.
pub data Series { polynomial: Polynomial, start: Fraction, step: Fraction }

// A row's x is `x_top` over `x_bottom`.
pub spec fn Series.x_top(self, row: Int) -> Int {
  @start.numerator.value() * @step.denominator.value()
    + row * (@step.numerator.value() * @start.denominator.value())
}

pub spec fn Series.x_bottom(self) -> Int { @start.denominator.value() * @step.denominator.value() }

pub spec fn Series.scale(self) -> Int {
  claim result > 0

  @polynomial.denominator.value() * @x_bottom().power(@polynomial.numerators.size)
}

pub spec fn Series.value_top(self, row: Int) -> Int {
  horner(@polynomial.numerators, @x_top(row), @x_bottom())
}

// Order 0 is the value itself, and each order is the change in the one before it.
pub spec fn Series.difference_top(self, order: Int, row: Int) -> Int {
  decreases order

  if order <= 0 { return @value_top(row) }
  @difference_top(order - 1, row + 1) - @difference_top(order - 1, row)
}

// This is why a few columns are enough: past its degree, a polynomial's differences are all zero.
pub proof fn Series.differences_end(self, order: Int, row: Int) {
  require order >= @polynomial.numerators.size
  claim @difference_top(order, row) == 0

  is_tail_difference(self, order, row)
  tail_differences_end(self, 0, order, row)
}

// Whether the starting differences are all whole numbers. The coefficients needn't be.
pub spec fn Series.is_whole(self) -> Bool {
  every order in 0..@polynomial.numerators.size {
    @difference_top(order, -(order / 2)) % @scale() == 0
  }
}

// Whole starting differences give whole differences in every later row, and so whole values.
pub proof fn Series.stays_whole(self, order: Int, row: Int) {
  require @is_whole(), order >= 0, row >= 0
  decreases row
  claim @difference_top(order, row - order / 2) % @scale() == 0

  if order >= @polynomial.numerators.size {
    @differences_end(order, row - order / 2)
  } else if row > 0 {
    @stays_whole(order, row - 1)
    @stays_whole(order + 1, row - 1)
    @stays_whole(order + 2, row - 1)
  }
}

// Whole coefficients, a whole first x and a whole step give whole starting differences.
pub proof fn Series.whole_entries_are_whole(self) {
  require every top in @polynomial.numerators { top.value() % @polynomial.denominator.value() == 0 }
  require @start.numerator.value() % @start.denominator.value() == 0
  require @step.numerator.value() % @step.denominator.value() == 0
  claim @is_whole()

  prove every order in 0..@polynomial.numerators.size {
    @difference_top(order, -(order / 2)) % @scale() == 0
  } by {
    whole_difference(self, order, -(order / 2))
  }
}

// So does x(x + 1)/2 from 0 in steps of 1, though its coefficients are halves.
pub proof fn Series.triangles_are_whole(self) {
  require @polynomial.numerators.map(it => it.value()) == [0, 1, 1]
  require @polynomial.denominator.value() == 2
  require @start.numerator.value() == 0, @start.denominator.value() == 1
  require @step.numerator.value() == 1, @step.denominator.value() == 1
  claim @is_whole()
}

pub fn Series.x(self, row: Int) -> Fraction {
  claim result.numerator.value() == @x_top(row) and result.denominator.value() == @x_bottom()

  stride = @step.numerator.mul(@start.denominator)
  top = @start.numerator.mul(@step.denominator).add(stride.mul_int(row))
  Fraction(top, @start.denominator.mul(@step.denominator))
}

pub fn Series.value(self, row: Int) -> Fraction {
  claim result.numerator.value() == @value_top(row) and result.denominator.value() == @scale()

  x = @x(row)
  coefficients = @polynomial.numerators
  var top = Integer.from_int(0), bottom = Integer.from_int(1)
  for power, coefficient in reverse coefficients {
    invariant top.value()
      == horner(coefficients[power..], x.numerator.value(), x.denominator.value())
    invariant bottom.value() == x.denominator.value().power(coefficients.size - power)

    bottom = bottom.mul(x.denominator)
    top = coefficient.mul(bottom).add(x.numerator.mul(top))
  }

  Fraction(top, @polynomial.denominator.mul(bottom))
}

pub fn Series.difference(self, order: Size, row: Int) -> Fraction {
  decreases order
  claim result.numerator.value() == @difference_top(order, row)
  claim result.denominator.value() == @scale()

  if order == 0 { return @value(row) }
  (next, this) = (@difference(order - 1, row + 1), @difference(order - 1, row))
  Fraction(next.numerator.sub(this.numerator), this.denominator)
}

// The row whose difference a column starts with. An odd column is given its neighbor's total after
// that has already moved on, so each pair of columns has to start a row behind the pair before.
pub fn starting_row(order: Size) -> Int { -(order / 2) }

pub fn Series.starting_differences(self) -> List<Fraction> {
  claim result.size == @polynomial.numerators.size
  claim every order, difference in result {
    difference.numerator.value() == @difference_top(order, starting_row(order))
      and difference.denominator.value() == @scale()
  }

  List.filled_by(@polynomial.numerators.size, order => @difference(order, starting_row(order)))
}
