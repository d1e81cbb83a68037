import ../helpers { reads_as }

// The figures are all nines, or have zeros that end them or that hide a last one.
test "a number of any length is engraved truly, wherever its point is" {
  sign = each("", "-")
  length = each(1..=31)
  zeros = "0".repeat(length)
  for digits in [
    zeros,
    "9".repeat(length),
    "1" + zeros[1..],
    ("1" + zeros)[..length - 1] + "1",
    ("1239" + zeros)[..length],
  ] {
    units = Integer.parse_decimal(sign + digits) else panic("digits make a number")
    for places in 0..=30 {
      (text, whole) = (for_plate(units, places), fixed(units, places))
      expect reads_as(text, Fraction.decimal(units, places))
      expect text.char_count() <= 12 and (text == whole or whole.char_count() > 12)
    }
  }
}

test "any fraction is labelled truly" (top: Int, bottom: u32, up: u8, down: u8) {
  number = Fraction(
    Integer.from_int(top).mul(power_of_ten(up % 20)),
    power_of_ten(down % 40).mul_int(Int(bottom) + 1),
  )
  expect reads_as(for_label(number), number)
}

test "a number that lies past the last place is still written truly" (
  top: i8,
  bottom: u8,
  down: u8,
) {
  places: Size = each(0, 7, 30)
  number = Fraction(Integer.from_int(top), power_of_ten(places + 6 + down).mul_int(Int(bottom) + 1))
  expect reads_as(for_cell(number, places), number)
}
