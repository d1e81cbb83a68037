// A column of figure wheels, and how another column is added to it, one click at a time.
//
// An addition has two parts. First every wheel turns forward together, each by the digit on the
// wheel beside it, and one that passes from 9 to 0 raises a flag. Then an arm climbs the column,
// and trades each flag for one more step of the wheel above.
import big { Integer }

part proofs/column

// The largest digit takes this many clicks to add.
pub const adding_clicks = 9

pub type Digit = Int where 0 <= it <= 9
pub data Wheel { digit: Digit, is_flagged: Bool = false }

// The lowest wheel comes first. `raised` counts each time that a wheel has passed from 9 to 0, and
// `carried` counts the carries.
pub type Column {
  pub readonly wheels: List<Wheel>,
  pub readonly raised: Int = 0,
  pub readonly carried: Int = 0,
}
  // Each flag that was ever raised is still up, or else has had one carry of its own.
  claim @raised == @carried + @wheels.count(wheel => wheel.is_flagged)

// A flag stands for a ten that hasn't been passed on yet.
spec fn Wheel.worth(self) -> Int {
  @digit + if @is_flagged { 10 } else { 0 }
}

// The number that the digits spell.
pub spec fn spelled(wheels: [Wheel]) -> Int {
  claim 0 <= result < capacity(wheels.size)

  if wheels.size == 0 { 0 } else { wheels[0].digit + 10 * spelled(wheels[1..]) }
}

// How many different numbers a column of this size can show.
pub spec fn capacity(size: Int) -> Int {
  claim result >= 1

  if size <= 0 { 1 } else { 10 * capacity(size - 1) }
}

// Whether the wheels show the low digits of `number`, or of its complement if it's negative.
pub spec fn shows(wheels: [Wheel], number: Int) -> Bool {
  spelled(wheels) == number.floor_mod(capacity(wheels.size))
}

pub spec fn Column.is_at_rest(self) -> Bool {
  every wheel in @wheels { not wheel.is_flagged }
}

// What's carried into a place when `a` and `b` are added on paper.
spec fn carry_into(a: [Wheel], b: [Wheel], level: Int) -> Int {
  require level <= a.size, level <= b.size
  claim 0 <= result <= 1

  if level <= 0 { return 0 }
  (a[level - 1].digit + b[level - 1].digit + carry_into(a, b, level - 1)) / 10
}

// How many of the places below `level` carry, on paper.
spec fn carries_below(a: [Wheel], b: [Wheel], level: Int) -> Int {
  require level <= a.size, level <= b.size

  if level <= 0 { 0 } else { carries_below(a, b, level - 1) + carry_into(a, b, level) }
}

// Whether each digit and flag is where it should be, `clicks` into adding `addend` to `start`.
// A wheel gains one a click until it has had its neighbor's digit. It gains the carry from below
// just before the arm reaches it, and then gives up its own ten.
pub spec fn Column.is_partway(self, start: Column, addend: Column, clicks: Int) -> Bool {
  (a, b, arm) = (start.wheels, addend.wheels, clicks - adding_clicks)
  @wheels.size == a.size
    and a.size == b.size
    and arm <= a.size
    and @carried == start.carried + carries_below(a, b, arm)
    and every level, wheel in @wheels {
      wheel.worth()
        == a[level].digit
          + min(b[level].digit, clicks)
          + (if level <= arm { carry_into(a, b, level) } else { 0 })
          - (if level < arm { 10 * carry_into(a, b, level + 1) } else { 0 })
    }
}

// What someone who watches a column may see from one click to the next. `arm` is the level at which
// the arm carries in that click, and is outside the column if it doesn't.
pub spec fn Column.follows(self, before: Column, arm: Int) -> Bool {
  is_carry = 0 <= arm < before.wheels.size and before.wheels[arm].is_flagged
  @wheels.size == before.wheels.size
    and @carried == before.carried + (if is_carry { 1 } else { 0 })
    and every level, wheel in @wheels {
      was = before.wheels[level]
      has_turned = wheel.digit != was.digit
      has_passed_nine = has_turned and was.digit == 9

      // A wheel takes one step at most, and once the adding is over, only for a carry from below.
      (if has_turned { wheel.digit == (was.digit + 1) % 10 })
        and (if arm >= 0 { has_turned == (is_carry and level == arm + 1) })
        // A flag goes up just as its wheel passes 9, and comes down just as the arm reaches it.
        and wheel.is_flagged == (has_passed_nine or (was.is_flagged and level != arm))
        and not (has_passed_nine and was.is_flagged)
    }
}

pub proof fn one_click(before: Column, after: Column, start: Column, addend: Column, clicks: Int) {
  require clicks >= 0
  require before.is_partway(start, addend, clicks), after.is_partway(start, addend, clicks + 1)
  claim after.follows(before, clicks - adding_clicks)
}

pub fn Column.new(number: Integer, size: Size) -> Column {
  claim result.wheels.size == size and result.is_at_rest()
  claim shows(result.wheels, number.value()) and result.raised == 0

  Column { wheels: low_digits(number, size) }
}

// Dividing downward leaves a negative number as its tens' complement, so -2 becomes 998.
fn low_digits(number: Integer, size: Size) -> List<Wheel> {
  decreases size
  claim result.size == size and shows(result, number.value())
  claim every wheel in result { not wheel.is_flagged }

  if size == 0 { return [] }
  division = number.div_rem_floor(Integer.from_int(10)) else panic("ten isn't zero")
  digit = division.remainder.to_int() else panic("a digit fits in an Int")
  [Wheel { digit }] + low_digits(division.quotient, size - 1)
}

// The column as it stands `clicks` into the addition of `addend`.
pub fn Column.adding(self, addend: Column, clicks: Size) -> Column {
  proved require @is_at_rest() and addend.wheels.size == @wheels.size
  proved require clicks <= adding_clicks + @wheels.size
  claim result.is_partway(self, addend, clicks)
  claim if clicks == adding_clicks + @wheels.size {
    result.is_at_rest()
      and result.raised == result.carried
      and shows(result.wheels, spelled(@wheels) + spelled(addend.wheels))
  }

  var column = self
  for click in 0..min(clicks, adding_clicks) {
    invariant every i, wheel in column.wheels {
      wheel.worth() == @wheels[i].digit + min(addend.wheels[i].digit, click)
    }

    column.mesh(addend, click)
  }

  if clicks < adding_clicks { return column }
  for level in 0..clicks - adding_clicks {
    invariant is_carried_to(column.wheels, @wheels, addend.wheels, level)
    invariant column.carried == @carried + carries_below(@wheels, addend.wheels, level)

    column.carry(level)
  }

  proof if clicks == adding_clicks + @wheels.size { is_sum(column.wheels, @wheels, addend.wheels) }
  column
}

// One click of adding, which turns each wheel whose neighbor's digit isn't used up yet.
fn Column.mesh(edit self, addend: Column, click: Int) {
  proved require addend.wheels.size == @wheels.size
  proved require every wheel in @wheels { wheel.worth() < 19 }
  claim @wheels.size == old @wheels.size and @carried == old @carried
  claim every i, wheel in @wheels {
    wheel.worth() == (old @wheels)[i].worth() + if click < addend.wheels[i].digit { 1 } else { 0 }
  }

  for level, neighbor in addend.wheels {
    if click < neighbor.digit { @advance(level) }
  }
}

// One click of carrying. The top wheel's carry has nowhere to go, and is lost.
fn Column.carry(edit self, level: Size) {
  proved require level < @wheels.size
  proved require if level + 1 < @wheels.size { @wheels[level + 1].worth() < 19 }
  spec carries = if (old @wheels)[level].is_flagged { 1 } else { 0 }
  claim @wheels.size == old @wheels.size and @carried == old @carried + carries

  // The flag falls, the wheel above gains one, and nothing else moves.
  claim every i, wheel in @wheels {
    wheel.worth() - (old @wheels)[i].worth()
      == if i == level { -10 * carries } else if i == level + 1 { carries } else { 0 }
  }

  if not @wheels[level].is_flagged { return }
  @wheels[level].is_flagged = false
  @carried += 1
  if level + 1 < @wheels.size { @advance(level + 1) }
}

fn Column.advance(edit self, level: Size) {
  // A wheel never passes 9 while its flag is still up, which would lose a carry.
  proved require level < @wheels.size and @wheels[level].worth() < 19
  claim @wheels.size == old @wheels.size and @carried == old @carried
  claim every i, wheel in @wheels {
    wheel.worth() == (old @wheels)[i].worth() + if i == level { 1 } else { 0 }
  }

  if @wheels[level].digit < 9 {
    @wheels[level].digit += 1
  } else {
    @wheels[level] = Wheel { digit: 0, is_flagged: true }
    @raised += 1
  }
}

// Whether `number` is one that a column can be read as. A signed column gives half of its range
// to the negative numbers.
pub spec fn fits(number: Int, size: Int, is_signed: Bool) -> Bool {
  if is_signed {
    -capacity(size) <= 2 * number < capacity(size)
  } else {
    0 <= number < capacity(size)
  }
}

// Of all the numbers that some wheels could stand for, only one fits them.
pub proof fn only_one_fits(wheels: [Wheel], a: Int, b: Int, is_signed: Bool) {
  require shows(wheels, a), shows(wheels, b), fits(a, wheels.size, is_signed)
  claim fits(b, wheels.size, is_signed) == (a == b)
}

// The number on the wheels. In a signed column, a top digit of 5 or more makes it negative.
pub fn Column.reading(self, is_signed: Bool) -> Integer {
  claim shows(@wheels, result.value()) and fits(result.value(), @wheels.size, is_signed)

  var number = Integer.from_int(0), range = Integer.from_int(1)
  for level, wheel in reverse @wheels {
    invariant number.value() == spelled(@wheels[level..])
    invariant range.value() == capacity(@wheels.size - level)

    number = number.mul_int(10).add_int(wheel.digit)
    range = range.mul_int(10)
  }

  if is_signed and number.mul_int(2).compare(range) >= 0 { number.sub(range) } else { number }
}
