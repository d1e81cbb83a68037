// The numbers behind the two charts. A height runs from 0 at the bottom to 1 at the top.
import big { Integer }
import ./figures
import ./fraction { Fraction, power_of_ten }
import ./row { Mark }
import ./tabulation { Tabulation }

pub data Point { exact: F64, printed: F64, mark: Mark }
pub data ValuePlot { points: List<Point>, lowest: Text, highest: Text }

// The scale is worked out in whole numbers over one denominator, since the values may be too large
// or too close for floats, and its labels mustn't be rounded.
pub fn value_plot(tabulation: Tabulation) -> ValuePlot {
  exact_bottom = tabulation.rows[0].exact.denominator  // Every row has the same one.
  printed_bottom = power_of_ten(tabulation.settings.places)
  bottom = exact_bottom.mul(printed_bottom)
  exact = tabulation.rows.map(row => row.exact.numerator.mul(printed_bottom))
  printed = tabulation.rows.map(row => row.printed.mul(exact_bottom))
  var sorted = exact + printed
  sorted.sort_with((a, b) => a.compare(b) < 0)
  (low, high) = (sorted[0], sorted[sorted.size - 1])
  points = List.filled_by(exact.size, n => Point {
    exact: height_of(exact[n], low, high),
    printed: height_of(printed[n], low, high),
    mark: tabulation.rows[n].mark,
  })

  ValuePlot {
    points,
    lowest: figures.for_label(Fraction(low, bottom)),
    highest: figures.for_label(Fraction(high, bottom)),
  }
}

// A table that's all one value runs along the middle.
fn height_of(value: Integer, low: Integer, high: Integer) -> F64 {
  value.sub(low).divide_to_float(high.sub(low)) else 0.5
}

// A row with no error has no bar.
pub data Bar { height: F64?, mark: Mark }

// The scale has a step for each power of ten from `lowest` to `highest`. `visible` is the height
// of one unit in the last printed place, and an error that large always spoils a figure.
pub data ErrorPlot { bars: List<Bar>, lowest: Int, highest: Int, visible: F64 }

pub fn error_plot(tabulation: Tabulation) -> ErrorPlot {
  settings = tabulation.settings
  sizes = tabulation.rows.map(row => magnitude(row.error()))
  largest = sizes.filter_map(size => size?.ceil().to_int()).max() else -settings.places
  (lowest, highest) = (-settings.decimals - 2, max(largest, 1 - settings.places))
  span = F64(highest - lowest)
  bars = List.filled_by(sizes.size, n => Bar {
    height: sizes[n].map(size => max(size - F64(lowest), 0.0) / span),
    mark: tabulation.rows[n].mark,
  })

  ErrorPlot { bars, lowest, highest, visible: F64(-settings.places - lowest) / span }
}

// The logarithm to base ten of a number's size.
fn magnitude(number: Fraction) -> F64? {
  if number.is_zero() { none } else { log10(number.numerator) - log10(number.denominator) }
}

fn log10(number: Integer) -> F64 {
  digits = number.magnitude.decimal()
  ("0.{digits}".to_float() else panic("digits make a number")).log10() + F64(digits.size)
}

expect magnitude(Fraction.of(-1, 1000)) is some(size) and (size + 3.0).abs() < 1e-9
expect (log10(power_of_ten(400)) - 400.0).abs() < 1e-9
