// How numbers are written on the page.
import big { Integer }
import ./fraction { Fraction, power_of_ten, quotient }

// A number that needs more decimal places than this is written as a ratio.
const longest_decimal = 40

// A count of the last place, with its decimal point, so -5 to two places is "−0.05".
pub fn fixed(units: Integer, places: Size) -> Text {
  digits = units.magnitude.decimal().pad_start(places + 1, '0')
  point = digits.size - places
  sign = if units.negative { "−" } else { "" }
  if places == 0 { "{sign}{digits}" } else { "{sign}{digits[..point]}.{digits[point..]}" }
}

// The fewest places, from `least` to `most`, that show all of a number.
fn places_for(number: Fraction, least: Size, most: Size) -> Size? {
  for places in least..=most {
    if number.ends_within(places) { return places }
  }

  none
}

// The fewest places that show all of these numbers, or none if one has to be a ratio.
pub fn shared_places(numbers: [Fraction]) -> Size? {
  var places: Size = 0
  for number in numbers { places = try places_for(number, places, longest_decimal) }
  places
}

// The leading digits of a number, unrounded. It ends in "…" if there are more.
pub fn expansion(number: Fraction, least: Size, most: Size) -> Text {
  if places_for(number, least, most) is some(places) {
    return fixed(number.rounded(places), places)
  }

  leading = quotient(number.numerator.abs().mul(power_of_ten(most)), number.denominator)
  "{if number.numerator.negative { "−" } else { "" }}{fixed(leading, most)}…"
}

// A number in full, as a decimal if it has one, and otherwise as a ratio.
pub fn in_full(number: Fraction) -> Text {
  if places_for(number, 0, longest_decimal) is some(places) {
    return fixed(number.rounded(places), places)
  }

  ratio(number)
}

// A number that's short enough to label a chart with.
pub fn brief(number: Fraction) -> Text {
  exponent = quotient(number.numerator, number.denominator).magnitude.decimal().size - 1
  if exponent < 9 { return expansion(number, 0, 4) }
  leading = Fraction(number.numerator, number.denominator.mul(power_of_ten(exponent)))
  "{expansion(leading, 0, 2)} × 10{superscript(exponent)}"
}

pub fn ratio(number: Fraction) -> Text {
  lowest = number.reduced()
  top = fixed(lowest.numerator, 0)
  if lowest.ends_within(0) { top } else { "{top}/{lowest.denominator}" }
}

const superscripts: List<Text> = ["⁰", "¹", "²", "³", "⁴", "⁵", "⁶", "⁷", "⁸", "⁹"]

pub fn superscript(number: Int) -> Text {
  if number < 0 { return "⁻{superscript(-number)}" }
  if number < 10 {
    superscripts[number]
  } else {
    superscript(number / 10) + superscripts[number % 10]
  }
}

// What a digit is worth, `exponent` places above the units.
pub fn place_value(exponent: Int) -> Text {
  match exponent {
    0..=3 => power_of_ten(exponent).decimal()
    -3..=-1 => fixed(Integer.from_int(1), -exponent)
    else => "10{superscript(exponent)}"
  }
}

pub fn column_name(order: Int) -> Text {
  if order == 0 { "Result" } else { "Δ{superscript(order)}" }
}

expect fixed(Integer.from_int(-5), 2) == "−0.05"
expect fixed(Integer.from_int(1200), 0) == "1200"
expect expansion(Fraction.of(2, 3), 2, 4) == "0.6666…"
expect expansion(Fraction.of(-1, 3000), 0, 2) == "−0.00…"
expect expansion(Fraction.of(1, 2), 2, 4) == "0.50"
expect expansion(Fraction.of(1, 8), 2, 4) == "0.125"
expect in_full(Fraction.of(6, 4)) == "1.5"
expect in_full(Fraction.of(-8, 6)) == "−4/3"
expect ratio(Fraction.of(0, 6)) == "0"
expect [12, 3, 0, -2, -4].map(place_value) == ["10¹²", "1000", "1", "0.01", "10⁻⁴"]
expect shared_places([Fraction.of(1, 4), Fraction.of(1, 2)]) == 2
expect shared_places([Fraction.of(1), Fraction.of(4, 3)]) is none
expect brief(Fraction.of(-12_345_678_901)) == "−1.23… × 10¹⁰"
expect brief(Fraction.of(245, 2)) == "122.5"
