// Why the figures that are written for a number read back as that number.
part of figures

pub proof fn reads_back(units: Int, places: Int) {
  require places >= 0
  claim read_back(numeral(units, places), places) == some(units)

  size = max(units, -units)
  int_reads_back(size, places + 1)
  digits = zero_padded(size, places + 1)
  point = digits.size - places
  prove digits[..point] + digits[point..] == digits
}

proof fn has_longer_decimal(number: Fraction, places: Int, more: Int) {
  require 0 <= places <= more, number.has_decimal(places)
  decreases more - places
  claim number.has_decimal(more)

  if places < more { has_longer_decimal(number, places + 1, more) }
}

// Two places past its first significant figure, a number has three of them.
proof fn has_three_figures(number: Fraction, lead: Fraction, exponent: Int, places: Int) {
  require is_scaled(lead, exponent, number)
  require lead.numerator.value().abs() >= lead.denominator.value()
  require places >= 2, places >= 2 - exponent
  decreases places
  claim number.numerator.value().abs() * capacity(places) >= 100 * number.denominator.value()

  prove number.numerator.value().abs() * capacity(-exponent) >= number.denominator.value()

  if places > max(2, 2 - exponent) { has_three_figures(number, lead, exponent, places - 1) }
}

// Padding counts characters, and `numeral` counts bytes.
proof fn one_byte_each(digits: [u8]) {
  require every digit in digits { '0' <= digit <= '9' }
  claim digits.char_count() == digits.size

  if digits.size > 0 { one_byte_each(digits[..digits.size - 1]) }
}
