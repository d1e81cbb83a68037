// The rows of a table in words and figures, as they go on the paper.
import big { Integer }
import fields
import ./figures
import ./fraction { power_of_ten }
import ./row { Mark, Row }
import ./tabulation { Tabulation }

// The exact value is written to this many more places than the printed one.
const extra_places = 3

// The printed value is `right` and then `wrong`, which begins at its first false figure.
// `correct` is what should have been printed.
pub data Line {
  number: Int,
  x: Text,
  right: Text,
  wrong: Text,
  correct: Text,
  exact: Text,
  mark: Mark,
  note: Text,
}

pub Line is fields.Fields

pub fn lines_of(tabulation: Tabulation) -> List<Line> {
  claim result.size == tabulation.rows.size
  claim every n, line in result { line.mark == tabulation.rows[n].mark }

  series = tabulation.settings.series

  // Each x gets as many decimals as the first two need, so that their points line up.
  x_places = figures.shared_places([series.x(0), series.x(1)])
  List.filled_by(tabulation.rows.size, n => {
    x = if x_places is some(places) {
      figures.fixed(series.x(n).rounded(places), places)
    } else {
      figures.ratio(series.x(n))
    }

    line_of(tabulation.rows[n], n, x)
  })
}

fn line_of(row: Row, number: Int, x: Str) -> Line {
  claim result.mark == row.mark

  printed = figures.fixed(row.printed, row.places)
  correct = figures.fixed(row.correct, row.places)
  (right, wrong) = split_at_error(printed, correct)
  exact = figures.expansion(row.exact, row.places, row.places + extra_places)
  Line { number, x, right, wrong, correct, exact, mark: row.mark, note: note_on(row) }
}

fn split_at_error(printed: Str, correct: Str) -> (Text, Text) {
  if printed == correct { return (printed, "") }
  if printed.size != correct.size { return ("", printed) }
  agreed = printed.size.partition_point(end => printed.bytes[..=end] == correct.bytes[..=end])
  (printed[..agreed], printed[agreed..])
}

fn note_on(row: Row) -> Text {
  match row.mark {
    :overflowed => "overflow"
    :drifted => if row.printed.compare(row.correct) < 0 { "drift ↓" } else { "drift ↑" }
    :sound => if row.exact.ends_within(row.places) { "exact" } else { "rounded" }
  }
}

// A sentence or two on the lines that have been printed so far.
pub fn verdict_on(lines: [Line], tabulation: Tabulation) -> Text {
  marked = lines.filter(line => line.mark != :sound)
  first = marked.first() else {
    return if lines.size == 1 {
      "The first row is set by hand. The crank makes the rest."
    } else {
      "All {lines.size} rows are right."
    }
  }

  count = "{marked.size} of {lines.size.with_noun("row")} {if marked.size == 1 { "is" } else { "are" }} marked."
  cause = if first.mark == :overflowed {
    "the result ran out of wheels, which hold only {result_range(tabulation)}."
  } else {
    "rounding in the setup gave {first.right}{first.wrong} in place of {first.correct}."
      + " More wheels after the point hold that off."
  }

  "{count} At x = {first.x}, {cause}"
}

fn result_range(tabulation: Tabulation) -> Text {
  settings = tabulation.settings
  count = power_of_ten(settings.wheels)
  lowest = if tabulation.is_signed[0] {
    power_of_ten(settings.wheels - 1).mul_int(-5)
  } else {
    Integer.from_int(0)
  }

  highest = lowest.add(count).sub_int(1)
  "{figures.fixed(lowest, settings.decimals)} to {figures.fixed(highest, settings.decimals)}"
}

expect split_at_error("0.2799", "0.2801") == ("0.2", "799")
expect split_at_error("−12", "−13") == ("−1", "2")
expect split_at_error("−1", "1000") == ("", "−1")
expect split_at_error("024", "024") == ("024", "")
expect split_at_error("99", "100") == ("", "99")
