// The paper as plain text, for a spreadsheet or a handout.
import ./figures { numeral }
import ./printout { Line, is_line_for, is_x }
import ./row { Row }
import ./series { Series }

part proofs/transcript

// A number from the paper, with a hyphen for any minus sign.
spec fn plain(number: [u8]) -> [u8] {
  if number.starts_with("−") { "-".bytes + number["−".size..] } else { number }
}

spec fn entry(line: Line) -> [u8] {
  numbers = plain(line.x) + "\t" + plain(line.right + line.wrong)
  if line.mark == :sound { numbers } else { numbers + "\t" + line.note }
}

spec fn transcript(heading: [u8], lines: [Line]) -> [u8] {
  heading + "\n" + lines.flat_map(line => entry(line) + "\n")
}

// Whether a spreadsheet that cuts the text at its tabs finds the x, every figure that the engine
// printed, and a warning just if those are spoiled.
spec fn reads_as_row(text: [u8], x: [u8], row: Row) -> Bool {
  units = row.printed.value()
  printed = if units < 0 {
    "-".bytes + numeral(-units, row.places)
  } else {
    numeral(units, row.places)
  }

  cells = text.parts('\t')
  cells.size >= 2 and cells[0] == plain(x) and cells[1] == printed and match row.mark {
    :sound => cells.size == 2
    :overflowed => cells.size == 3 and cells[2] == "overflow"
    :drifted => cells.size == 3 and (cells[2] == "drift ↑" or cells[2] == "drift ↓")
  }
}

// After its heading, a copy has a line for each row that's been printed, in order, and no more.
// What's required of the lines is what `lines_of` claims for them.
pub proof fn copy_reads_back(heading: Str, lines: [Line], rows: [Row], series: Series) {
  require not heading.bytes.has('\n'), lines.size <= rows.size
  require every n, line in lines { is_line_for(line, rows[n]) and is_x(line.x, series, n) }

  spec found = transcript_of(heading, lines).bytes.parts('\n')
  claim found.size == lines.size + 2
    and found[0] == heading.bytes
    and found[lines.size + 1].size == 0
  claim every n, line in lines { reads_as_row(found[n + 1], line.x, rows[n]) }

  prove every n, line in lines {
    not entry(line).has('\n') and reads_as_row(entry(line), line.x, rows[n])
  } by {
    entry_reads_back(line, rows[n], series, n)
  }

  splits_into_entries(heading, lines)
}

pub fn transcript_of(heading: Str, lines: [Line]) -> Text {
  claim result == transcript(heading, lines)

  var text = "{heading}\n"
  for line in lines { text.add(entry_for(line)) }
  text
}

// A spoiled result is always marked, so its note goes with it, in a field of its own.
fn entry_for(line: Line) -> Text {
  claim result == entry(line) + "\n"

  numbers = "{with_hyphen(line.x)}\t{with_hyphen(line.right + line.wrong)}"
  if line.mark == :sound { "{numbers}\n" } else { "{numbers}\t{line.note}\n" }
}

// A spreadsheet takes a number with a true minus sign for a word.
fn with_hyphen(number: Str) -> Text {
  claim result == plain(number)

  if number.strip_prefix("−") is some(unsigned) { "-{unsigned}" } else { number }
}
