import ./series { Series }

fn reads(text: Str) -> Text { read_polynomial(text).written() }

test "a formula is multiplied out" {
  expect reads("41 + x + x^2") == "x² + x + 41"
  expect reads("x(x+1)/2") == "x²/2 + x/2"
  expect reads("(x - 1)^3") == "x³ − 3x² + 3x − 1"
  expect reads("2x^2/3 - .75X + 1/3") == "2x²/3 − 0.75x + 1/3"
  expect reads("x − x³ ÷ 6") == "−x³/6 + x"
  expect reads("x^2 - x**2") == "0"
}

test "powers come before signs, and the rest goes from left to right" {
  expect reads("-x^2") == "−x²" and reads("-2^2") == "−4"
  expect reads("1/2x") == "x/2" and reads("8/4/2") == "1" and reads("5 - 3 - 1") == "1"
  expect reads("x/-2") == "−x/2" and reads("2*-x") == "−2x" and reads("x^0") == "1"
}

test "each way of writing a sign means the same" {
  expect ["6*2", "6×2", "6 · 2", "6(2)", "6\u{a0}*\t2"].all(text => reads(text) == "12")
  expect ["6-2", "6−2", "6–2"].all(text => reads(text) == "4")
  expect ["6/2", "6÷2"].all(text => reads(text) == "3")
  expect ["6^2", "6**2", "6²"].all(text => reads(text) == "36")
  expect ["3⁰", "3¹", "3²", "3³", "3⁴", "3⁵", "3⁶", "3⁷", "3⁸", "3⁹"].map(reads)
    == ["1", "3", "9", "27", "81", "243", "729", "2187", "6561", "19683"]
}

test "a run of raised digits is one power, and a plain digit isn't part of it" {
  expect reads("2¹⁰x") == "1024x"
  expect read_polynomial("x¹⁰") fails Mistake.degree_too_high
  expect read_polynomial("2¹0") fails Mistake.no_operator
}

test "a polynomial may begin with one name, and a number with none" {
  for text in ["y = x^2", "f(x)=x^2", " Y=X²", "F ( x )\u{a0}= x^2"] { expect reads(text) == "x²" }
  expect reads("y = -3") == "−3"
  expect read_polynomial("y =") fails Mistake.unfinished
  for text in ["y = y = x", "y = f(x) = x", "x^2 = 4", "x = y", "= x", "y == x", "2y = x", "y x"] {
    expect read_polynomial(text) fails Mistake.unreadable
  }

  expect read_number("y = 1") fails Mistake.unreadable
  expect read_number("f(x) = 1") fails Mistake.unreadable
}

test "a power's brackets hold a whole number, and nothing more" {
  expect ["x^(2)", "x ** ( 2 )"].all(text => reads(text) == "x²")
  expect reads("x^(2)(x + 1)/2") == "x³/2 + x²/2"
    and read_number("1/10^(3)") == Fraction.of(1, 1000)
  for text in ["x^(1/2)", "x^(2.5)", "x^(-1)", "x^(x)", "x^(2x)", "x^(1 + 1)", "x^()", "x^(2)^3"] {
    expect read_polynomial(text) fails Mistake.bad_power
  }

  expect read_polynomial("x^(2") fails Mistake.unmatched
  expect read_polynomial("x^(2)3") fails Mistake.no_operator
  expect read_polynomial("x^(8)") fails Mistake.degree_too_high
}

test "a decimal with a raised point isn't taken for a product" {
  expect read_number("0·1") fails Mistake.raised_point
  expect read_polynomial("3·14159x^2") fails Mistake.raised_point
  expect reads("2·x·5") == "10x" and reads("x²·5") == "5x²" and reads("2·(5)") == "10"
}

test "what's only like a root or a recurring decimal is still read" {
  expect reads("x^3/2") == "x³/2" and reads("2^11/2") == "1024"
  expect ["x^(1)/2", "x¹/2", "x^1÷2", "x^1*1/2"].all(text => reads(text) == "x/2")
  expect ["0.1*(6)x", "0.1 (6)x", "0.1( 6 )x", "0.1(6x)"].all(text => reads(text) == "0.6x")
  expect reads("2(3)x") == "6x" and reads("0.5(2+1)x") == "1.5x" and reads("2.(1.5)") == "3"
}

// The marks that people put between the figures of one number, as a point or to group them.
const number_marks: List<Text> = [
  ".",
  ",",
  "·",
  "⋅",
  "∙",
  "•",
  "٫",
  "．",
  "'",
  "’",
  "_",
  " ",
  "\u{a0}",
  "\u{2009}",
  "\u{202f}",
]

test "a mark inside a number is read as a decimal point or refused" (whole: u8, decimals: u16) {
  for mark in number_marks {
    for place in ["#", "#x", "x + #", "x/#", "(#)^2", "2^#", "2^(#)", "x·#"] {
      polynomial = read_polynomial(place.replace("#", "{whole}{mark}{decimals}")) catch _ {
        continue
      }

      expect polynomial.written() == reads(place.replace("#", "{whole}.{decimals}"))
    }
  }
}

const gaps: List<Text> = ["", " ", "\t ", "\u{a0}"]

test "a root is never read as a division, however it's spaced" (base: u8, root: u8, gap: [u8; 3]) {
  [a, b, c] = gap.map(it => gaps[it % gaps.size]) else panic("there are three")
  for sign in ["^", "**"] {
    power = "{sign}{a}1{b}/{c}{root}"
    expect read_number("{base}{power}") fails _
    for place in ["x#", "y = 3x# + 1", "(x + {base})#", "(2#)x", "x^2 - x #"] {
      expect read_polynomial(place.replace("#", power)) fails _
    }
  }
}

test "a recurring decimal is never read as a product" (whole: u8?, fixed: u8?, recurring: u32) {
  (front, middle) = (whole.map(it => "{it}") else "", fixed.map(it => "{it}") else "")
  decimal = "{front}.{middle}({recurring})"
  for place in ["#", "-#", "1 + #", "2*#/3", "(#)^2"] {
    expect read_number(place.replace("#", decimal)) fails _
    expect read_polynomial(place.replace("#", decimal) + "x") fails _
  }
}

test "each mistake gets its own advice" {
  expect read_polynomial("  ") fails Mistake.empty
  expect read_polynomial("x +") fails Mistake.unfinished
  expect read_polynomial("sin(x)") fails Mistake.unreadable
  expect read_polynomial("1e5") fails Mistake.unreadable
  expect read_polynomial("x2") fails Mistake.no_operator
  expect read_polynomial("1 000") fails Mistake.no_operator
  expect read_polynomial("0,5") fails Mistake.comma
  expect read_polynomial("(x + 1") fails Mistake.unmatched
  expect read_polynomial("x + 1)") fails Mistake.unmatched
  expect read_polynomial("x^-1") fails Mistake.bad_power
  expect read_polynomial("x^1.5") fails Mistake.bad_power
  expect read_polynomial("2^x") fails Mistake.bad_power
  expect read_polynomial("x^2^3") fails Mistake.bad_power
  expect read_polynomial("x^1/2") fails Mistake.root
  expect read_number("0.(3)") fails Mistake.recurring
  expect read_number("0.()") fails Mistake.unreadable
  expect read_number("0.(3") fails Mistake.unmatched
  expect read_number("0.") == Fraction.of(0)
  expect read_polynomial("1/x") fails Mistake.divides_by_x
  expect read_polynomial("x/(1 - 1)") fails Mistake.divides_by_zero
  expect read_polynomial("x^8") fails Mistake.degree_too_high
  expect read_polynomial("(9^99)^99") fails Mistake.too_long
  expect read_polynomial("1^999999999999") fails Mistake.too_long
  expect read_number("2x") fails Mistake.has_x
}

test "a raised point or a root is named before other mistakes, and a recurring decimal in its turn" {
  expect read_polynomial("1/x + x^1/2 + 2·5") fails Mistake.raised_point
  expect read_polynomial("1/x + 0.1(6) + x^1/2") fails Mistake.root
  expect read_polynomial("1/x + 0.1(6)") fails Mistake.divides_by_x
  expect read_polynomial("0.1(6) + 1/x") fails Mistake.recurring
  expect read_polynomial("x^0.1(6)") fails Mistake.bad_power
  expect read_number(".(3)") fails Mistake.recurring
}

test "brackets can go as deep as a formula is long" {
  expect reads("(".repeat(199) + "x" + ")".repeat(199)) == "x"
  expect read_polynomial("(".repeat(400)) fails Mistake.unfinished
}

test "what's written reads back as the same polynomial" (a: i8, b: i8, c: i8, d: u8) {
  polynomial = read_polynomial("({a}x^3 + {b}x + {c})/{Int(d) + 1}")
  expect read_polynomial(polynomial.written()) == polynomial
}

const pieces: List<Text> = [
  "x", "0", "7", ".", "+", "-", "*", "/", "^", "(", ")", " ", "²", "é", "y", "=",
]

test "any run of signs is either read or refused" (choices: List<u8>) {
  polynomial = read_polynomial(choices.map(it => pieces[it % pieces.size]).join("")) catch _ {
    return
  }

  expect polynomial.degree() <= highest_degree
}

test "every digit of a long number counts, wherever its point is" {
  written = "918273645546372819908172635445362718291"
  for size in 1..=written.size {
    for point in 0..=size {
      number = read_number("{written[..point]}.{written[point..size]}")
      scaled = number.numerator.mul(Integer.from_int(10).pow(size - point))
      division = scaled.div_rem_floor(number.denominator) else panic("a denominator is zero")
      expect division.quotient.decimal() == written[..size] and division.remainder.is_zero()
    }
  }

  expect reads("9".repeat(40)) == "9".repeat(40)
  expect read_number("9".repeat(41)) fails Mistake.too_long
}

// The model below types a formula out and works out its value at one x, as a person would. It
// shares no code with the reader, or with the multiplying out.

table Operator | sign: Str {
  plus         | " + "
  hyphen       | "-"
  minus        | " − "
  dash         | "–"
  star         | "*"
  cross        | " × "
  dot          | "·"
  beside       | ""
  slash        | "/"
  obelus       | "\u{a0}÷\u{a0}"
}

type Raising = caret | brackets | stars | raised
type Exponent = Int where 0 <= it <= 12

type Formula =
  | x
  | capital_x
  | whole(u8)
  | hundredths(u16)
  | negated(Formula)
  | bracketed(Formula)
  | power(Formula, Raising, Exponent)
  | joined(Formula, Operator, Formula)

// How tightly a piece holds together, which says where it needs brackets.
type Binding = sum | product | signed | power | atom

// Its value is `top` over `bottom`. No part of it has a degree above `degree`, or a number of more
// than `digits` digits. It's ambiguous if some part could be a root or a recurring decimal.
data Typed {
  text: Text,
  binding: Binding = :atom,
  top: Integer,
  bottom: Integer,
  degree: Int = 0,
  digits: Int,
  is_ambiguous: Bool = false,
}

fn Typed.within(self, binding: Binding) -> Text {
  if Int(@binding) >= Int(binding) { @text } else { "({@text})" }
}

// This is none if the formula divides by zero or by something with x in it.
fn typed(formula: Formula, at: Fraction) -> Typed? {
  (one, hundred) = (Integer.from_int(1), Integer.from_int(100))
  match formula {
    :x | :capital_x => Typed {
      text: if formula is :x { "x" } else { "X" },
      top: at.numerator,
      bottom: at.denominator,
      degree: 1,
      digits: 1,
    }
    :whole(n) => Typed { text: "{n}", top: Integer.from_int(n), bottom: one, digits: 3 }
    :hundredths(n) => Typed {
      text: "{if n < 50 { "" } else { "{n / 100}" }}.{Int(n % 100).zero_pad(2)}",
      top: Integer.from_int(n),
      bottom: hundred,
      digits: 5,
    }
    :negated(inner) => {
      a = try typed(inner, at)
      Typed { ..a, text: "-{a.within(:signed)}", binding: :signed, top: a.top.neg() }
    }
    :bracketed(inner) => {
      a = try typed(inner, at)
      Typed { ..a, text: "( {a.text} )", binding: :atom }
    }
    :power(base, raising, exponent) => try raised(try typed(base, at), raising, exponent)
    :joined(left, operator, right) =>
      try joined(try typed(left, at), operator, try typed(right, at))
  }
}

const raised_digits: List<Text> = [
  "⁰", "¹", "²", "³", "⁴", "⁵", "⁶", "⁷", "⁸", "⁹", "¹⁰", "¹¹", "¹²",
]

fn raised(base: Typed, raising: Raising, exponent: Exponent) -> Typed? {
  // A tower of powers would take the model too long, and the reader's limit is far below this.
  if base.digits > 1000 { return none }
  written = match raising {
    :caret => "^{exponent}"
    :brackets => "^({exponent})"
    :stars => " ** {exponent}"
    :raised => raised_digits[exponent]
  }

  Typed {
    text: base.within(:atom) + written,
    binding: :power,
    top: base.top.pow(exponent),
    bottom: base.bottom.pow(exponent),
    degree: base.degree * max(exponent, 1),
    digits: (base.digits + 1) * max(exponent, 1),
    is_ambiguous: base.is_ambiguous,
  }
}

// The model's decimals all have two places.
fn could_be_misread(before: Str, operator: Operator, after: Str) -> Bool {
  match operator {
    :slash => before.ends_with("^1") or before.ends_with("** 1")
    :beside => before.bytes.get(before.size - 3) == '.' and after.bytes.all(it => it.is_digit())
    else => false
  }
}

fn joined(a: Typed, operator: Operator, b: Typed) -> Typed? {
  (left, right) = (a.top.mul(b.bottom), b.top.mul(a.bottom))
  (before, after) = (a.within(:product), b.within(:signed))

  // With no spaces, a dot between two digits would look like a decimal point.
  needs_spaces = operator == :dot and before[before.size - 1].is_digit() and after[0].is_digit()
  product = Typed {
    text: before + (if needs_spaces { " · " } else { operator.sign }) + after,
    binding: :product,
    top: a.top.mul(b.top),
    bottom: a.bottom.mul(b.bottom),
    degree: a.degree + b.degree,
    digits: a.digits + b.digits + 1,
    is_ambiguous: a.is_ambiguous or b.is_ambiguous or could_be_misread(before, operator, b.text),
  }

  match operator {
    :plus | :hyphen | :minus | :dash => Typed {
      ..product,
      text: a.text + operator.sign + b.within(:product),
      binding: :sum,
      top: if operator == :plus { left.add(right) } else { left.sub(right) },
      degree: max(a.degree, b.degree),
    }
    :star | :cross | :dot => product
    :beside => {
      factor = b.within(:power)
      is_plain = factor[0] is 'x' | 'X' | '('
      Typed { ..product, text: a.within(:product) + if is_plain { factor } else { "({factor})" } }
    }
    :slash | :obelus if b.degree > 0 or b.top.is_zero() => none
    :slash | :obelus => Typed { ..product, top: left, bottom: right }
  }
}

// Two polynomials of degree 7 or less that agree at eight points are the same.
fn expect_read_as_typed(formula: Formula) {
  for sevenths in [-20, -7, -1, 0, 2, 7, 15, 70] {
    at = Fraction.of(sevenths, 7)
    model = typed(formula, at) else return
    if model.is_ambiguous {
      expect read_polynomial(model.text) fails _
      return
    }

    polynomial = read_polynomial(model.text) catch mistake {
      is_too_long = mistake == :too_long and (model.digits > 40 or model.text.size > 400)
      expect is_too_long or (mistake == :degree_too_high and model.degree > 7)
      return
    }

    value = Series { polynomial, start: at, step: Fraction.of(1) }.value(0)
    expect value.numerator.mul(model.bottom) == model.top.mul(value.denominator)
  }
}

test "a formula has the value that it had as typed" (formula: Formula) {
  expect_read_as_typed(formula)
}

test "every pair of signs is read in the right order" {
  for first in Operator.all {
    for second in Operator.all {
      for (a, b, c) in [
        (Formula.x, Formula.whole(7), Formula.whole(3)),
        (:whole(5), :negated(:x), :power(:x, :raised, 2)),
        (:power(:x, :caret, 1), :hundredths(150), :whole(3)),
      ] {
        expect_read_as_typed(:joined(:joined(a, first, b), second, c))
        expect_read_as_typed(:joined(a, first, :joined(b, second, c)))
      }
    }
  }
}
