// Reads a polynomial as a visitor would write it, such as "x^2 + x + 41" or "x(x + 1)/2".
import big { Integer }
import scan { Scanner }
import ./ambiguity
import ./figures
import ./fraction { Fraction }
import ./polynomial { Polynomial }

// Babbage's second design had a column for the result, and seven for its differences.
pub const highest_degree = 7

// These limits keep the page quick, whatever is typed.
const longest_formula = 400
const longest_number = 40

pub const digits = ascii_set("0123456789")

pub table Mistake | advice: Str {
  empty           | "There’s nothing here yet."
  unfinished      | "Something is missing at the end."
  unreadable      | "Use only numbers, x, brackets and + − * / ^."
  no_operator     | "A sign is missing before a number. For a power, write x^2."
  comma           | "Write decimals with a point, and no commas."
  raised_point    | "Write a decimal as 2.5, or a product as 2*5."
  recurring       | "Write a recurring decimal as a fraction, or a product with *."
  root            | "A power has to be a whole number, and half of x is x/2."
  unmatched       | "The brackets don’t pair up."
  bad_power       | "A power has to be a whole number, as in x^3."
  divides_by_x    | "Dividing by x doesn’t give a polynomial."
  divides_by_zero | "That divides by zero."
  degree_too_high | "The engine has eight columns, so it stops at x⁷."
  too_long        | "That’s too long for the engine."
  has_x           | "This has to be a plain number, with no x."
}

pub fn read_polynomial(text: Str) -> Polynomial { read_formula(text, may_be_named: true) }

pub fn read_number(text: Str) -> Fraction {
  read_formula(text).as_constant() else fail Mistake.has_x
}

fn read_formula(text: Str, may_be_named: Bool = false) -> Polynomial {
  if text.size > longest_formula { fail Mistake.too_long }
  typed = with_plain_powers_and_spaces(text)
  ambiguity.refuse_in_formula(typed)
  plain = respelled(typed)
  if plain.is_blank() { fail Mistake.empty }
  var input = scan.new(if may_be_named { without_name(plain) } else { plain })
  polynomial = read_sum(edit input)
  match input.skip_to_token() {
    none => polynomial
    some(next) => fail mistake_at(next)
  }
}

// Takes one "y =" or "f(x) =" off the front, however it's spaced.
fn without_name(plain: Str) -> Str {
  (name, some(formula)) = plain.cut('=') else return plain
  if name.words().list().join("") is "y" | "f(x)" { formula } else { plain }
}

// These two changes make no formula more or less ambiguous, so they can come before that's judged.
fn with_plain_powers_and_spaces(text: Str) -> Text {
  text.replace("**", "^").replace("\u{a0}", " ")
}

// Turns the signs of a printed formula into those of a keyboard.
fn respelled(text: Str) -> Text {
  var plain = text.lower_ascii().replace("−", "-").replace("–", "-")
  plain = plain.replace("×", "*").replace("·", "*").replace("÷", "/")
  with_carets(plain)
}

// A run of raised digits is one power. The space after it keeps a plain digit from joining in.
fn with_carets(text: Str) -> Text {
  var plain = "", was_raised = false
  for letter in text.chars {
    raised = figures.superscripts.find("{letter}")
    if raised is some(digit) {
      plain.add(if was_raised { "{digit}" } else { "^{digit}" })
    } else {
      plain.add(if was_raised { " {letter}" } else { "{letter}" })
    }

    was_raised = raised is not none
  }

  plain
}

table mistake_at(unexpected: u8) -> Mistake {
  '0'..='9' or '.' => :no_operator
  ','              => :comma
  ')'              => :unmatched
  '^'              => :bad_power
  else             => :unreadable
}

// The length of a formula limits how deep this recursion goes.
fn read_sum(edit input: Scanner) -> Polynomial fails Mistake {
  var sum = read_product(edit input)
  loop {
    if input.eat_token("+") {
      sum = within_limits(sum.plus(read_product(edit input)))
    } else if input.eat_token("-") {
      sum = within_limits(sum.plus(read_product(edit input).negated()))
    } else {
      return sum
    }
  }
}

// Factors that stand side by side are multiplied, from left to right, so 1/2x is half of x.
fn read_product(edit input: Scanner) -> Polynomial fails Mistake {
  var product = read_factor(edit input)
  loop {
    if input.eat_token("/") {
      divisor = read_factor(edit input).as_constant() else fail Mistake.divides_by_x
      if divisor.is_zero() { fail Mistake.divides_by_zero }
      product = within_limits(product.over(divisor))
    } else if input.eat_token("*") or input.skip_to_token() is some('x' | '(') {
      product = within_limits(product.times(read_factor(edit input)))
    } else {
      return product
    }
  }
}

fn read_factor(edit input: Scanner) -> Polynomial fails Mistake {
  if input.eat_token("-") { return read_factor(edit input).negated() }
  if input.eat_token("+") { return read_factor(edit input) }
  base = read_base(edit input)
  if not input.eat_token("^") { return base }
  exponent = read_exponent(edit input)
  var power = Polynomial.constant(Fraction.of(1))
  for _ in 0..exponent { power = within_limits(power.times(base)) }
  power
}

fn read_exponent(edit input: Scanner) -> u8 {
  is_bracketed = input.eat_token("(")
  written: Text = input.eat_word(digits)
  if written.is_empty() or input.peek_byte() == '.' { fail Mistake.bad_power }
  if is_bracketed and not input.eat_token(")") {
    fail if input.skip_to_token() is none { Mistake.unmatched } else { Mistake.bad_power }
  }

  u8.of(written.to_int() else fail Mistake.too_long) else fail Mistake.too_long
}

fn read_base(edit input: Scanner) -> Polynomial fails Mistake {
  if input.eat_token("x") { return Polynomial.x() }
  if input.eat_token("(") {
    inside = read_sum(edit input)
    if input.eat_token(")") { return inside }
    fail mistake_at(input.skip_to_token() else fail Mistake.unmatched)
  }

  within_limits(Polynomial.constant(read_decimal(edit input)))
}

fn read_decimal(edit input: Scanner) -> Fraction {
  next = input.skip_to_token() else fail Mistake.unfinished
  whole: Text = input.eat_while(digits)
  has_point = input.eat(".")
  decimals: Text = if has_point { input.eat_while(digits) } else { "" }
  if has_point { ambiguity.refuse_after_decimal(input.rest) }
  units = Integer.parse_decimal(whole + decimals)
    else fail if next == ',' { Mistake.comma } else { Mistake.unreadable }
  Fraction.decimal(units, decimals.size)
}

fn within_limits(take polynomial: Polynomial) -> Polynomial {
  if polynomial.degree() > highest_degree { fail Mistake.degree_too_high }
  if is_long(polynomial.denominator) or polynomial.numerators.any(is_long) { fail Mistake.too_long }
  polynomial
}

fn is_long(number: Integer) -> Bool { number.magnitude.decimal().size > longest_number }
