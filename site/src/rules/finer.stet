// Whether more wheels after the point would put off a drift, which is what the verdict advises on.
import ./cycle { most_wheels }
import ./survey { Survey, bears_out, is_right_through }
import ./tabulation { Tabulation }

// Whether some choice with more wheels after the point prints row `n` and every earlier one right.
pub fn can_put_off(survey: Survey, table: Tabulation, n: Size) -> Bool {
  require survey.is_about(table), n < table.rows.size
  claim if result { finer_wheels_help(table, n) } else { no_finer_wheels_help(table, n) }

  prove every other: Tabulation {
    if is_finer(other, table) { bears_out(survey, other, n) }
  } by {
    if is_finer(other, table) { survey.foretells_first_mark(other, n) }
  }

  for trial in survey.trials {
    if trial.decimals > table.settings.decimals and trial.rows_before_mark > n {
      prove decimals_help(trial.decimals, table, n)
      return true
    }
  }

  false
}

// What a no means: no table with more wheels after the point, on columns of any width, is right
// through row `n`.
pub spec fn no_finer_wheels_help(table: Tabulation, n: Int) -> Bool {
  every other: Tabulation { not (is_finer(other, table) and is_right_through(other, n)) }
}

// What a yes means. The plain negation of the above would say that some such table exists, and that
// can't be shown, since `tabulate` isn't proved to return. So this names the wheels instead, and
// speaks of whatever table they print.
pub spec fn finer_wheels_help(table: Tabulation, n: Int) -> Bool {
  any decimals in table.settings.decimals + 1..most_wheels { decimals_help(decimals, table, n) }
}

// Whether the widest columns, with these wheels after the point, are right through row `n`.
spec fn decimals_help(decimals: Int, table: Tabulation, n: Int) -> Bool {
  every other: Tabulation {
    if is_finer(other, table)
        and other.settings.wheels == most_wheels
        and other.settings.decimals == decimals {
      is_right_through(other, n)
    }
  }
}

// Whether `other` is the same table with more wheels after the point.
spec fn is_finer(other: Tabulation, table: Tabulation) -> Bool {
  other.settings.series == table.settings.series
    and other.settings.places == table.settings.places
    and other.rows.size == table.rows.size
    and other.settings.decimals > table.settings.decimals
}
