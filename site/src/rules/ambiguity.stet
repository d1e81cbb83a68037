// Refuses the spellings that the reader could take one way, and a visitor could mean another. A
// wrong guess would spoil the Exact column too, so no row would be marked.
import ./formula { Mistake, digits }

// These two go by the signs that were typed, so they're looked for before the formula is respelled
// and read. By then 2·5 would look like 2*5, and x¹/2 like x^1/2.
pub fn refuse_in_formula(typed: Str) {
  if could_be_raised_point(typed) { fail Mistake.raised_point }
  if could_be_root(typed) { fail Mistake.root }
}

// This one goes by what follows a decimal, so the reader asks as it reaches the end of each. Any
// mistake that it met on the way is reported instead.
pub fn refuse_after_decimal(rest: Str) {
  if could_be_recurring(rest) { fail Mistake.recurring }
}

// 2·5 is two and a half in an old British table, and ten elsewhere.
fn could_be_raised_point(typed: Str) -> Bool {
  parts = typed.split_text("·").list()
  (parts.size - 1).any_below(i => {
    parts[i].bytes.last() is some('0'..='9') and parts[i + 1].bytes.first() is some('0'..='9')
  })
}

// x^1/2 is far likelier to mean a square root than half of x, however it's spaced.
fn could_be_root(typed: Str) -> Bool { typed.words().list().join("").contains("^1/") }

// 0.1(6) is a sixth to many visitors, and not 0.1 times 6.
fn could_be_recurring(rest: Str) -> Bool {
  inside = rest.strip_prefix("(") else return false
  end = inside.bytes.skip(0, digits)
  end > 0 and inside.bytes.get(end) == ')'
}
