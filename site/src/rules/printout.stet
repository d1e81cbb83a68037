// The rows of a table in words and figures, as they go on the paper.
import fields
import ./column { capacity }
import ./figures { is_in_decimals, is_ratio, is_shortened, numeral, read_back }
import ./fraction { Fraction, is_nearest }
import ./proofs/arithmetic { multiple_plus, multiple_times }
import ./row { Mark, Row }
import ./series { Series }
import ./tabulation { Tabulation }

part proofs/printout

// The printed value is `right` and then `wrong`, which begins at its first false figure.
// `correct` is what should have been printed.
pub data Line {
  number: Int,
  x: Text,
  right: Text,
  wrong: Text,
  correct: Text,
  exact: Text,
  mark: Mark,
  note: Text,
}

pub Line is fields.Fields

// Whether the figures and the words on a line are those of a row.
pub spec fn is_line_for(line: Line, row: Row) -> Bool {
  line.mark == row.mark
    and line.right + line.wrong == numeral(row.printed.value(), row.places)
    and line.correct == numeral(row.correct.value(), row.places)
    and line.correct.starts_with(line.right)
    and line.wrong.is_empty() == (row.printed.value() == row.correct.value())
    and is_shortened(line.exact, row.exact, row.places, row.places + 3)
    and is_note_for(line.note, row)
}

// The arrow compares the printed number with the true value, and not with its rounding.
spec fn is_note_for(note: [u8], row: Row) -> Bool {
  excess = row.printed.value() * row.exact.denominator.value()
    - row.exact.numerator.value() * capacity(row.places)
  match row.mark {
    :overflowed => note == "overflow"
    :drifted => (note == "drift ↓" and excess < 0) or (note == "drift ↑" and excess > 0)
    :sound => if excess == 0 { note == "exact" } else { note == "rounded" }
  }
}

// Whether a visitor can trust row `n`, going only by what's on the paper. Unless the note warns of
// a drift or an overflow, the figures are the polynomial's value, exactly or correctly rounded.
spec fn is_honest(line: Line, series: Series, n: Int, places: Size) -> Bool {
  units = read_back(line.right + line.wrong, places) else return false
  (top, bottom) = (series.value_top(n) * capacity(places), series.scale())
  if line.note == "exact" { return units * bottom == top }
  if line.note == "rounded" {
    return is_nearest(units, top, bottom) and units * bottom != top
  }

  if line.note == "overflow" { return true }
  (line.note == "drift ↓" or line.note == "drift ↑") and not is_nearest(units, top, bottom)
}

// Whether the text is a row's x in full, as a decimal or a ratio.
pub spec fn is_x(text: [u8], series: Series, n: Int) -> Bool {
  any x: Fraction {
    x.numerator.value() == series.x_top(n)
      and x.denominator.value() == series.x_bottom()
      and (is_ratio(text, x) or any places: Size { is_in_decimals(text, x, places) })
  }
}

pub fn lines_of(tabulation: Tabulation) -> List<Line> {
  spec settings = tabulation.settings
  claim result.size == tabulation.rows.size
  claim every n, line in result { line.number == n and is_x(line.x, settings.series, n) }
  claim every n, line in result { is_line_for(line, tabulation.rows[n]) }
  claim every n, line in result { is_honest(line, settings.series, n, settings.places) }

  series = tabulation.settings.series
  x_places = places_of_x(series)
  List.filled_by(tabulation.rows.size, n => {
    line = line_of(tabulation.rows[n], n, written_x(series, n, x_places))
    proof tells_the_truth(line, tabulation.rows[n], series, n)
    line
  })
}

// How many lines are marked, and the first that is.
pub data Spoilage { count: Size, first: Line }

pub fn spoilage_in(lines: [Line]) -> Spoilage? {
  spec marked = lines.filter(line => line.mark != :sound)
  claim (result is none) == marked.is_empty()
  claim if result is some(spoilage) {
    spoilage.count == marked.size and spoilage.first == marked[0]
  }

  first = try lines.first_where(line => line.mark != :sound)
  Spoilage { count: lines.count(line => line.mark != :sound), first }
}

// A row's x, as the paper writes it.
pub fn x_on_paper(series: Series, n: Size) -> Text {
  claim is_x(result, series, n)

  written_x(series, n, places_of_x(series))
}

// Each x gets as many decimals as the first two need, so that their points line up.
fn places_of_x(series: Series) -> Size? { figures.shared_places([series.x(0), series.x(1)]) }

fn written_x(series: Series, n: Size, shared_places: Size?) -> Text {
  proved require if shared_places is some(places) {
    x_ends_within(series, 0, places) and x_ends_within(series, 1, places)
  }

  claim is_x(result, series, n)

  x = series.x(n)
  places = shared_places else return figures.ratio(x)
  proof every_x_ends_within(series, n, places)
  figures.in_decimals(x, places)
}

fn line_of(row: Row, number: Int, x: Str) -> Line {
  claim result.number == number and result.x == x and is_line_for(result, row)

  printed = figures.fixed(row.printed, row.places)
  correct = figures.fixed(row.correct, row.places)
  (right, wrong) = split_at_error(printed, correct)
  exact = figures.for_cell(row.exact, row.places, least: row.places)
  Line { number, x, right, wrong, correct, exact, mark: row.mark, note: note_on(row) }
}

fn split_at_error(printed: Str, correct: Str) -> (Text, Text) {
  claim result.0 + result.1 == printed and correct.starts_with(result.0)
  claim if not printed.is_empty() { result.1.is_empty() == (printed == correct) }

  if printed == correct { return (printed, "") }
  if printed.size != correct.size { return ("", printed) }
  agreed = printed.size.partition_point(end => printed.bytes[..=end] == correct.bytes[..=end])
  (printed[..agreed], printed[agreed..])
}

fn note_on(row: Row) -> Text {
  claim is_note_for(result, row)

  proof row.exact.rounds_exactly(row.correct.value(), row.places)
  match row.mark {
    :overflowed => "overflow"
    :drifted => if row.printed.compare(row.correct) < 0 { "drift ↓" } else { "drift ↑" }
    :sound => if row.exact.ends_within(row.places) { "exact" } else { "rounded" }
  }
}

expect split_at_error("0.2799", "0.2801") == ("0.2", "799")
expect split_at_error("−12", "−13") == ("−1", "2")
expect split_at_error("−1", "1000") == ("", "−1")
expect split_at_error("024", "024") == ("024", "")
expect split_at_error("99", "100") == ("", "99")
