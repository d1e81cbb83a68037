// One line of the printed table, and the check of it against the exact value.
import big { Integer }
import ./column { capacity }
import ./fraction { Fraction, is_nearest }

pub type Mark = sound | drifted | overflowed

// `held` is the number on the result column. The printer rounds that to `places` decimals, and
// `printed` and `correct` are counts of the last of them.
pub type Row {
  pub readonly exact: Fraction,
  pub readonly held: Fraction,
  pub readonly places: Size,
  pub readonly printed: Integer,
  pub readonly correct: Integer,
  pub readonly mark: Mark,
}
  claim rounds_to(@held, @places, @printed) and rounds_to(@exact, @places, @correct)
  // No wrong figure is ever left unmarked.
  claim if @mark == :sound { rounds_to(@exact, @places, @printed) }
  // No right figure is said to have drifted.
  claim if @mark == :drifted { @printed.value() != @correct.value() }

pub spec fn rounds_to(number: Fraction, places: Int, units: Integer) -> Bool {
  is_nearest(units.value(), number.numerator.value() * capacity(places), number.denominator.value())
}

pub fn Row.new(exact: Fraction, held: Fraction, places: Size, has_overflowed: Bool) -> Row {
  claim result.exact == exact and result.held == held and result.places == places
  claim (result.mark == :overflowed) == has_overflowed

  (printed, correct) = (held.rounded(places), exact.rounded(places))
  mark: Mark = if has_overflowed {
    :overflowed
  } else if printed.compare(correct) != 0 {
    :drifted
  } else {
    :sound
  }

  Row { exact, held, places, printed, correct, mark }
}

// How far the wheels are from the truth, which may not show in the printed figures yet.
pub fn Row.error(self) -> Fraction { @held.minus(@exact) }

fn mark_of(exact: Fraction, thousandths: Int) -> Mark {
  Row(exact, Fraction.of(thousandths, 1000), 2, false).mark
}

test "an error is marked only once it reaches a printed figure" {
  expect mark_of(Fraction.of(1, 3), 334) == :sound
  expect mark_of(Fraction.of(1, 3), 335) == :drifted
}

test "a tie is rounded away from zero, so the least error below it is a drift" {
  expect mark_of(Fraction.of(1, 8), 125) == :sound and mark_of(Fraction.of(1, 8), 124) == :drifted
  expect mark_of(Fraction.of(-1, 8), -125) == :sound
  expect mark_of(Fraction.of(-1, 8), -124) == :drifted
}
