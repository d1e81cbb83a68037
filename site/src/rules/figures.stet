// How numbers are written on the page.
//
// `fixed`, `in_decimals`, `in_full` and `ratio` write all of a number. Three functions shorten one,
// each for its own part of the page:
// - `for_cell` is for the paper's Exact column and the worksheet's differences.
// - `for_label` is for the ends of the curve's scale, and of x on both charts.
// - `for_plate` is for the number under each of the engine's columns.
// They all do it by `cut_after` or `with_power_of_ten`, which cut figures off and never round.
import big { Integer }
import ./column { capacity }
import ./fraction { Fraction, power_of_ten, quotient }

part proofs/figures

// A number that needs more decimal places than this is written as a ratio.
const longest_decimal = 40

// A longer number is shortened on the plate under its column. The wheels still show it all.
const longest_reading = 12

// A cell goes this many places past a rounding, so that a visitor sees what was rounded away.
const extra_places = 3

// Outside these sizes, a label has a power of ten. The smallest without one, such as −0.00000123…,
// just fits a plate. The largest has nine figures before the point, and more are hard to count.
const smallest_plain_exponent = -6
const largest_plain_exponent = 8

// A label has room for this many decimals, which keeps values such as 1234.0625 and 1234.125 apart.
// A small number gets more, as its three figures need.
const label_places = 4

// How a count of the last decimal place is written.
pub spec fn numeral(units: Int, places: Int) -> [u8] {
  require places >= 0

  digits = zero_padded(max(units, -units), places + 1)
  point = digits.size - places
  minus_if(units < 0) + if places == 0 { digits } else { digits[..point] + "." + digits[point..] }
}

spec fn minus_if(is_negative: Bool) -> [u8] {
  if is_negative { "−".bytes } else { [] }
}

// What a visitor takes some figures to mean, as a count of their last place. It's none unless they
// are digits with `places` of them after a point, and perhaps a minus sign.
pub spec fn read_back(text: [u8], places: Int) -> Int? {
  require places >= 0

  is_negative = text.starts_with("−")
  body = if is_negative { text["−".size..] } else { text }
  point = body.size - places - 1
  if places > 0 and (point < 1 or body[point] != '.') { return none }
  digits = if places == 0 { body } else { body[..point] + body[point + 1..] }
  if digits.size == 0 or any digit in digits { digit_of(digit) >= 10 } { return none }
  if is_negative { -value_of_digits(digits, 10) } else { value_of_digits(digits, 10) }
}

// Whether the text is all of a number, to this many decimal places.
pub spec fn is_in_decimals(text: [u8], number: Fraction, places: Int) -> Bool {
  places >= 0
    and number.has_decimal(places)
    and text
      == numeral(number.numerator.value() * capacity(places) / number.denominator.value(), places)
}

// Whether the text is a number in full, or else its first `most` decimals and a sign of more.
spec fn is_expansion(text: [u8], number: Fraction, least: Int, most: Int) -> Bool {
  require most >= 0

  (top, bottom) = (number.numerator.value(), number.denominator.value())
  if number.has_decimal(most) {
    any places in least..=most { is_in_decimals(text, number, places) }
  } else {
    text == minus_if(top < 0) + numeral(max(top, -top) * capacity(most) / bottom, most) + "…"
  }
}

// Whether the text is a number in full, or else cut after three significant figures or more.
spec fn keeps_figures(text: [u8], number: Fraction) -> Bool {
  any places: Size {
    is_expansion(text, number, 0, places)
      and (number.has_decimal(places)
        or number.numerator.value().abs() * capacity(places) >= 100 * number.denominator.value())
  }
}

// Whether `lead` times ten to the `exponent` is the number. A negative power has a capacity of 1.
spec fn is_scaled(lead: Fraction, exponent: Int, number: Fraction) -> Bool {
  lead.numerator.value() * capacity(exponent) * number.denominator.value()
    == number.numerator.value() * capacity(-exponent) * lead.denominator.value()
}

// Whether the text keeps a number's sign, figures and size, by its point or by a power of ten.
spec fn is_true_to(text: [u8], number: Fraction) -> Bool {
  keeps_figures(text, number) or any lead: Fraction, exponent: Int, front: Text {
    is_scaled(lead, exponent, number)
      and keeps_figures(front, lead)
      and text == front + " × 10" + superscript(exponent)
  }
}

// Whether a number that isn't zero would be cut to nothing but zeros.
spec fn vanishes_at(number: Fraction, places: Int) -> Bool {
  0 < number.numerator.value().abs() * capacity(places) < number.denominator.value()
}

// Whether the text is a number cut at `most` decimals, or else keeps the figures that lie past
// them.
pub spec fn is_shortened(text: [u8], number: Fraction, least: Int, most: Int) -> Bool {
  require most >= 0

  if vanishes_at(number, most) {
    is_true_to(text, number)
  } else {
    is_expansion(text, number, least, most)
  }
}

pub spec fn is_ratio(text: [u8], number: Fraction) -> Bool {
  any same: Fraction { same.equals(number) and text == top_over_bottom(same) }
}

spec fn top_over_bottom(number: Fraction) -> [u8] {
  (top, bottom) = (numeral(number.numerator.value(), 0), number.denominator.value())
  if bottom == 1 { top } else { top + "/" + numeral(bottom, 0) }
}

// A count of the last place, with its decimal point, so -5 to two places is "−0.05".
pub fn fixed(units: Integer, places: Size) -> Text {
  claim result == numeral(units.value(), places)
  claim read_back(result, places) == some(units.value())

  proof reads_back(units.value(), places)
  proof one_byte_each(decimal(units.magnitude.value()))
  digits = units.magnitude.decimal().pad_start(places + 1, '0')
  point = digits.size - places
  sign = if units.negative { "−" } else { "" }
  prove sign == minus_if(units.value() < 0)
  if places == 0 { "{sign}{digits}" } else { "{sign}{digits[..point]}.{digits[point..]}" }
}

// The fewest places, from `least` to `most`, that show all of a number.
fn places_for(number: Fraction, least: Size, most: Size) -> Size? {
  claim if result is some(places) { least <= places <= most and number.has_decimal(places) }
  claim if result is none and least <= most { not number.has_decimal(most) }

  for places in least..=most {
    if number.ends_within(places) { return places }
  }

  none
}

// The fewest places that show all of these numbers, or none if one has to be a ratio.
pub fn shared_places(numbers: [Fraction]) -> Size? {
  claim if result is some(places) {
    every number in numbers { number.has_decimal(places) }
  }

  var places: Size = 0
  for done, number in numbers {
    more = try places_for(number, places, longest_decimal)
    prove every earlier in numbers[..done] { earlier.has_decimal(more) } by {
      has_longer_decimal(earlier, places, more)
    }

    places = more
  }

  places
}

// A number to some decimal places, which is all of it if it ends within them.
pub fn in_decimals(number: Fraction, places: Size) -> Text {
  claim if number.has_decimal(places) { is_in_decimals(result, number, places) }

  fixed(number.rounded(places), places)
}

// A number in full, as a decimal if it has one, and otherwise as a ratio.
pub fn in_full(number: Fraction) -> Text {
  if places_for(number, 0, longest_decimal) is some(places) { return in_decimals(number, places) }

  ratio(number)
}

// An exact value, to stand beside its rounding to `places` decimals. It's cut a few places further
// on, unless that would leave only zeros. One that ends sooner is padded to `least` decimals.
pub fn for_cell(number: Fraction, places: Size, least: Size = 0) -> Text {
  claim if least <= places + 3 { is_shortened(result, number, least, places + 3) }

  most = places + extra_places
  is_tiny = number.numerator.abs().mul(power_of_ten(most)).compare(number.denominator) < 0
  if is_tiny and not number.is_zero() { for_label(number) } else { cut_after(number, least, most) }
}

// A number that's short enough for a label. It keeps at least three significant figures.
pub fn for_label(number: Fraction) -> Text {
  claim is_true_to(result, number)

  (lead, exponent) = lead_and_exponent(number)
  if exponent < smallest_plain_exponent or exponent > largest_plain_exponent {
    return with_power_of_ten(number)
  }

  places: Size = max(label_places, 2 - exponent)
  proof if not number.is_zero() { has_three_figures(number, lead, exponent, places) }
  cut_after(number, 0, places)
}

// A column's number, as a count of its last place, in a form that fits under the column.
pub fn for_plate(units: Integer, places: Size) -> Text {
  claim result == numeral(units.value(), places) or any spaced: Text {
    is_true_to(spaced, Fraction.decimal(units, places)) and result == spaced.replace(" ", "")
  }

  whole = fixed(units, places)
  if whole.char_count() <= longest_reading { return whole }
  number = Fraction.decimal(units, places)
  label = for_label(number)
  short = if label.char_count() <= longest_reading { label } else { with_power_of_ten(number) }

  // A space would look like the gap between two columns.
  short.replace(" ", "")
}

// The leading digits of a number, unrounded. It ends in "…" if there are more.
fn cut_after(number: Fraction, least: Size, most: Size) -> Text {
  // Every number that's cut is cut here, so none can lose all its figures.
  proved require not vanishes_at(number, most)
  claim if least <= most { is_expansion(result, number, least, most) }

  if places_for(number, least, most) is some(places) {
    proof has_longer_decimal(number, places, most)
    return in_decimals(number, places)
  }

  leading = quotient(number.numerator.abs().mul(power_of_ten(most)), number.denominator)
  "{if number.numerator.negative { "−" } else { "" }}{fixed(leading, most)}…"
}

// A number's first three figures, and its power of ten.
fn with_power_of_ten(number: Fraction) -> Text {
  claim is_true_to(result, number)

  (lead, exponent) = lead_and_exponent(number)
  "{cut_after(lead, 0, 2)} × 10{superscript(exponent)}"
}

// Moves the point to just after the first significant figure, so 0.025 gives 2.5 and -2.
fn lead_and_exponent(number: Fraction) -> (Fraction, Int) {
  claim is_scaled(result.0, result.1, number)
  claim number.is_zero() or result.0.numerator.value().abs() >= result.0.denominator.value()

  if number.is_zero() { return (number, 0) }
  var top = number.numerator, bottom = number.denominator, exponent = 0
  while top.abs().compare(bottom.mul_int(10)) >= 0 {
    invariant exponent >= 0 and bottom.value() == number.denominator.value() * capacity(exponent)
    invariant exponent == 0 or top.value().abs() >= bottom.value()

    bottom = bottom.mul_int(10)
    exponent += 1
  }

  while top.abs().compare(bottom) < 0 {
    invariant top.value() == number.numerator.value() * capacity(-exponent)
    invariant bottom.value() == number.denominator.value() * capacity(exponent)

    top = top.mul_int(10)
    exponent -= 1
  }

  (Fraction(top, bottom), exponent)
}

pub fn ratio(number: Fraction) -> Text {
  claim is_ratio(result, number)

  lowest = number.reduced()
  top = fixed(lowest.numerator, 0)
  if lowest.denominator.to_int() == 1 { top } else { "{top}/{fixed(lowest.denominator, 0)}" }
}

pub const superscripts: List<Text> = ["⁰", "¹", "²", "³", "⁴", "⁵", "⁶", "⁷", "⁸", "⁹"]

pub fn superscript(number: Int) -> Text {
  if number < 0 { return "⁻{superscript(-number)}" }
  if number < 10 {
    superscripts[number]
  } else {
    superscript(number / 10) + superscripts[number % 10]
  }
}

// What a digit is worth, `exponent` places above the units.
pub fn place_value(exponent: Int) -> Text {
  match exponent {
    0..=3 => power_of_ten(exponent).decimal()
    -3..=-1 => fixed(Integer.from_int(1), -exponent)
    else => "10{superscript(exponent)}"
  }
}

pub fn column_name(order: Int) -> Text {
  if order == 0 { "Result" } else { "Δ{superscript(order)}" }
}

expect fixed(Integer.from_int(-5), 2) == "−0.05"
expect fixed(Integer.from_int(1200), 0) == "1200"
expect cut_after(Fraction.of(2, 3), 2, 4) == "0.6666…"
expect cut_after(Fraction.of(1, 2), 2, 4) == "0.50"
expect cut_after(Fraction.of(1, 8), 2, 4) == "0.125"
expect for_cell(Fraction.of(-1, 3000), 0) == "−0.000333…"
expect for_cell(Fraction.of(1, 990), 0) == "0.001…"
expect for_cell(Fraction.of(1, 1010), 0) == "0.000990…"
expect for_cell(Fraction.of(0, 7), 2, least: 2) == "0.00"
expect in_full(Fraction.of(6, 4)) == "1.5"
expect in_full(Fraction.of(-8, 6)) == "−4/3"
expect ratio(Fraction.of(0, 6)) == "0"
expect [12, 3, 0, -2, -4].map(place_value) == ["10¹²", "1000", "1", "0.01", "10⁻⁴"]
expect shared_places([Fraction.of(1, 4), Fraction.of(1, 2)]) == 2
expect shared_places([Fraction.of(1), Fraction.of(4, 3)]) is none
expect for_label(Fraction.of(-12_345_678_901)) == "−1.23… × 10¹⁰"
expect for_label(Fraction.of(245, 2)) == "122.5"
expect for_label(Fraction.of(1, 810)) == "0.00123…"
expect for_label(Fraction.of(-1, 8_100_000)) == "−1.23… × 10⁻⁷"
expect for_label(Fraction.of(0, 7)) == "0"
