// Why a copy comes apart into the paper's rows and numbers.
part of transcript

spec fn is_one_cell(text: [u8]) -> Bool { not text.has('\t') and not text.has('\n') }

proof fn numeral_is_plain(units: Int, places: Int) {
  require places >= 0
  claim is_one_cell(numeral(units, places))
  claim plain(numeral(units, places))
    == if units < 0 { "-".bytes + numeral(-units, places) } else { numeral(units, places) }
}

proof fn x_is_one_cell(text: [u8], series: Series, n: Int) {
  require is_x(text, series, n)
  claim is_one_cell(text)
}

proof fn entry_reads_back(line: Line, row: Row, series: Series, n: Int) {
  require is_line_for(line, row), is_x(line.x, series, n)
  claim not entry(line).has('\n') and reads_as_row(entry(line), line.x, row)

  x_is_one_cell(line.x, series, n)
  numeral_is_plain(row.printed.value(), row.places)
  (x, printed) = (plain(line.x), plain(line.right + line.wrong))
  prove is_one_cell(x) and is_one_cell(printed) and is_one_cell(line.note)
}

proof fn splits_into_entries(heading: [u8], lines: [Line]) {
  require not heading.has('\n'), every line in lines { not entry(line).has('\n') }

  spec found = transcript(heading, lines).parts('\n')

  decreases lines.size

  claim found.size == lines.size + 2 and found[0] == heading and found[lines.size + 1].size == 0
  claim every n, line in lines { found[n + 1] == entry(line) }

  if lines.size > 0 {
    // What follows the heading is like a shorter copy, headed by the first entry.
    rest = transcript(entry(lines[0]), lines[1..])
    prove transcript(heading, lines) == heading + "\n" + rest
    splits_into_entries(entry(lines[0]), lines[1..])
  }
}
