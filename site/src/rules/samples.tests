// What tests build their polynomials and series from.
import ./formula
import ./series { Series }

// These keep a generated polynomial small.
pub type Small = Int where -9 <= it <= 9
pub type Divisor = Int where 1 <= it <= 12

pub fn series_of(polynomial: Str, start: Str, step: Str) -> Series {
  Series {
    polynomial: formula.read_polynomial(polynomial),
    start: formula.read_number(start),
    step: formula.read_number(step),
  }
}
