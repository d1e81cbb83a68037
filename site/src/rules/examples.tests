import ./figures
import ./tabulation { Tabulation, tabulate, turns_in_table }

fn table_for(example: Example) -> Tabulation {
  entries = entries_for(example)
  tabulate(entries.settings_for(entries.series() else panic("it's unreadable")), turns_in_table)
}

fn first_marked(example: Example) -> Size? {
  table_for(example).rows.find_where(row => row.mark != :sound)
}

test "the examples that aren't about going wrong are right to the last row" {
  for example in [Example.cubes, :primes, :ripple, :ball, :full] {
    expect first_marked(example) is none
  }
}

// These rows were worked out separately, with Python's fractions.
test "the others go wrong where they should" {
  expect first_marked(:tight) == 4
  expect first_marked(:circle) == 26
  expect first_marked(:sine) == 23
}

test "the stories are true" {
  primes = table_for(:primes).rows[..40].filter_map(row => row.printed.to_int())
  expect primes.size == 40 and primes.all(n => not n.any_below(d => d > 1 and n % d == 0))
  expect table_for(:ripple).engines[3].columns[0].carried == 7
  expect figures.fixed(table_for(:ball).engines[0].columns[2].reading(false), 3) == "9999.902"
  expect table_for(:full).engines[0].columns.size == 8
}
