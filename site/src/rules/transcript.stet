// The paper as plain text, for a spreadsheet or a handout.
import ./printout { Line }

pub fn transcript_of(heading: Str, lines: [Line]) -> Text {
  var text = "{heading}\n"
  for line in lines { text.add(entry_for(line)) }
  text
}

// A spoiled result is always marked, so its note goes with it, in a field of its own.
fn entry_for(line: Line) -> Text {
  numbers = "{with_hyphen(line.x)}\t{with_hyphen(line.right + line.wrong)}"
  if line.mark == :sound { "{numbers}\n" } else { "{numbers}\t{line.note}\n" }
}

// A spreadsheet takes a number with a true minus sign for a word.
fn with_hyphen(number: Str) -> Text {
  if number.strip_prefix("−") is some(figures) { "-{figures}" } else { number }
}
