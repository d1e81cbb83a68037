fn reads(text: Str) -> Text { read_polynomial(text).written() }

test "a formula is multiplied out" {
  expect reads("41 + x + x^2") == "x² + x + 41"
  expect reads("x(x+1)/2") == "x²/2 + x/2"
  expect reads("(x - 1)^3") == "x³ − 3x² + 3x − 1"
  expect reads("2x^2/3 - .75X + 1/3") == "2x²/3 − 0.75x + 1/3"
  expect reads("x − x³ ÷ 6") == "−x³/6 + x"
  expect reads("x^2 - x**2") == "0"
}

test "powers come before signs, and the rest goes from left to right" {
  expect reads("-x^2") == "−x²" and reads("-2^2") == "−4"
  expect reads("1/2x") == "x/2" and reads("8/4/2") == "1" and reads("5 - 3 - 1") == "1"
  expect reads("x/-2") == "−x/2" and reads("2*-x") == "−2x" and reads("x^0") == "1"
}

test "each mistake gets its own advice" {
  expect read_polynomial("  ") fails Mistake.empty
  expect read_polynomial("x +") fails Mistake.unfinished
  expect read_polynomial("sin(x)") fails Mistake.unreadable
  expect read_polynomial("1e5") fails Mistake.unreadable
  expect read_polynomial("x2") fails Mistake.no_operator
  expect read_polynomial("1 000") fails Mistake.no_operator
  expect read_polynomial("0,5") fails Mistake.comma
  expect read_polynomial("(x + 1") fails Mistake.unmatched
  expect read_polynomial("x + 1)") fails Mistake.unmatched
  expect read_polynomial("x^-1") fails Mistake.bad_power
  expect read_polynomial("x^1.5") fails Mistake.bad_power
  expect read_polynomial("2^x") fails Mistake.bad_power
  expect read_polynomial("x^2^3") fails Mistake.bad_power
  expect read_polynomial("1/x") fails Mistake.divides_by_x
  expect read_polynomial("x/(1 - 1)") fails Mistake.divides_by_zero
  expect read_polynomial("x^8") fails Mistake.degree_too_high
  expect read_polynomial("(9^99)^99") fails Mistake.too_long
  expect read_polynomial("1^999999999999") fails Mistake.too_long
  expect read_number("2x") fails Mistake.has_x
}

test "brackets can go as deep as a formula is long" {
  expect reads("(".repeat(199) + "x" + ")".repeat(199)) == "x"
  expect read_polynomial("(".repeat(400)) fails Mistake.unfinished
}

test "what's written reads back as the same polynomial" (a: i8, b: i8, c: i8, d: u8) {
  polynomial = read_polynomial("({a}x^3 + {b}x + {c})/{Int(d) + 1}")
  expect read_polynomial(polynomial.written()) == polynomial
}

const pieces: List<Text> = ["x", "0", "7", ".", "+", "-", "*", "/", "^", "(", ")", " ", "²", "é"]

test "any run of signs is either read or refused" (choices: List<u8>) {
  polynomial = read_polynomial(choices.map(it => pieces[it % pieces.size]).join("")) catch _ {
    return
  }

  expect polynomial.degree() <= highest_degree
}
