import ./figures
import ./row { Mark }
import ./samples { Small, series_of }

fn rows_of(
  series: Series,
  wheels: WheelCount,
  decimals: Size,
  places: Size,
  turns: Size,
) -> List<Row> {
  tabulate(Settings { series, wheels, decimals, places }, turns).rows
}

fn printed(rows: [Row]) -> List<Text> { rows.map(row => figures.fixed(row.printed, row.places)) }
fn marks(rows: [Row]) -> List<Mark> { rows.map(row => row.mark) }

test "Babbage's demonstration prints primes" {
  expect printed(rows_of(series_of("x^2 + x + 41", "0", "1"), 4, 0, 0, 4))
    == ["41", "43", "47", "53", "61"]
}

test "three wheels run out between 31² and 32²" {
  rows = rows_of(series_of("x^2", "30", "1"), 3, 0, 0, 3)
  expect printed(rows) == ["900", "961", "24", "89"]
  expect marks(rows) == [:sound, :sound, :overflowed, :overflowed]
}

test "a table that goes negative has half the range each way" {
  rows = rows_of(series_of("x", "-51", "1"), 2, 0, 0, 101)
  expect printed([rows[0], rows[1], rows[100], rows[101]]) == ["49", "−50", "49", "−50"]
  expect marks([rows[0], rows[1], rows[100], rows[101]])
    == [:overflowed, :sound, :sound, :overflowed]
}

test "a result that comes back into range is right again" {
  rows = rows_of(series_of("100x^2", "-2", "1"), 2, 0, 0, 2)
  expect marks(rows) == [:overflowed, :overflowed, :sound] and printed(rows)[2] == "0"
}

test "a third that's set as 0.33 falls behind by one part in three hundred at each turn" {
  rows = rows_of(series_of("x/3", "0", "1"), 4, 2, 1, 8)
  expect printed(rows) == ["0.0", "0.3", "0.7", "1.0", "1.3", "1.7", "2.0", "2.3", "2.6"]
  expect rows.find_where(row => row.mark != :sound) == 8 and rows[8].mark == :drifted
  expect figures.ratio(rows[8].error()) == "−2/75"
}

test "the triangular numbers are exact until they outgrow the wheels, though they have halves" {
  for n, row in rows_of(series_of("x(x + 1)/2", "0", "1"), 3, 0, 0, 50) {
    expect row.printed.to_int() == n * (n + 1) / 2 % 1000
    expect row.mark == if n <= 44 { :sound } else { :overflowed }
  }
}

test "whole-number settings agree with ordinary arithmetic" (
  coefficients: [Small; 8],
  start: Small,
  step: Small,
) {
  text = List.filled_by(8, power => "{coefficients[power]}x^{power}").join(" + ")
  for n, row in rows_of(series_of(text, "{start}", "{step}"), 18, 1, 0, 9) {
    x = start + n * step
    expected = List.filled_by(8, power => coefficients[power] * x.pow(power)).sum()
    expect row.printed.to_int() == expected and row.mark == :sound
  }
}

test "a row is marked just when it's wrong, in a cramped engine" (a: Small, b: Small, c: Small) {
  // At x = n/3, a hundred times the value is this numerator over 63.
  for n, row in rows_of(series_of("({a}x^2 + {b}x + {c})/7", "0", "1/3"), 4, 3, 2, 12) {
    expected = (a * n * n + 3 * b * n + 9 * c).mul_div(100, 63, :half_up)
    expect (row.mark == :sound) == (row.printed.to_int() == expected)
  }
}
