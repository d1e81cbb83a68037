// The sentences under the paper, which say how many rows are spoiled, and why the first one is.
import big { Integer }
import ./figures
import ./finer { can_put_off, finer_wheels_help, no_finer_wheels_help }
import ./fraction { power_of_ten }
import ./printout { Line, is_x, spoilage_in, x_on_paper }
import ./row { Mark }
import ./survey { Survey }
import ./tabulation { Tabulation }

// The result is said to go below zero just where the polynomial does. Otherwise drift is blamed.
spec fn ends_with_reason(text: [u8], tabulation: Tabulation) -> Bool {
  any n: Size, x: Text {
    tabulation.first_goes_negative_at(n)
      and is_x(x, tabulation.settings.series, n)
      and if tabulation.settings.series.value_top(n) < 0 {
        text.ends_with(" since the result goes below zero at x = " + x + ".")
      } else {
        text.ends_with(" since drift takes the result below zero at x = " + x + ".")
      }
  }
}

spec fn ends_with_advice(text: [u8], tabulation: Tabulation, n: Int) -> Bool {
  (text.ends_with("More wheels after the point hold that off.")
      and finer_wheels_help(tabulation, n))
    or (text.ends_with("More wheels after the point can’t put off the first spoiled row.")
      and no_finer_wheels_help(tabulation, n))
}

// All three have to be about one table. `lines` are those of `tabulation` that have been printed so
// far, and `survey` tells what other wheels would make of it.
pub fn verdict_on(lines: [Line], tabulation: Tabulation, survey: Survey) -> Text {
  require survey.is_about(tabulation), lines.size <= tabulation.rows.size
  require every n, line in lines { line.number == n and line.mark == tabulation.rows[n].mark }

  // It never calls a spoiled table right, and it counts every spoiled line.
  spec spoiled = lines.count(line => line.mark != :sound)
  claim if spoiled > 0 { result.starts_with("{spoiled} of ") }

  // An overflow of a signed result ends with the x at which that first goes below zero.
  claim if lines.filter(line => line.mark != :sound).first()?.mark == Mark.overflowed
      and tabulation.is_signed[0] {
    ends_with_reason(result, tabulation)
  }

  // Except at a tie, it advises more wheels just when some that could really be set would help.
  claim if lines.filter(line => line.mark != :sound).first() is some(line)
      and line.mark == :drifted
      and not tabulation.rows[line.number].exact.is_tie(tabulation.settings.places) {
    ends_with_advice(result, tabulation, line.number)
  }

  spoilage = spoilage_in(lines) else {
    return if lines.size == 1 {
      "The first row is set by hand. The crank makes the rest."
    } else {
      "All {lines.size} rows are right."
    }
  }

  (count, first) = (spoilage.count, spoilage.first)
  tally = "{count} of {lines.size.with_noun("row")} {if count == 1 { "is" } else { "are" }} marked."
  cause = if first.mark == :overflowed {
    "the result ran out of wheels, which hold only {result_range(tabulation)}."
      + reason_for_range(tabulation)
  } else {
    "rounding in the setup gave {first.right}{first.wrong} in place of {first.correct}."
      + " {advice_on_drift(tabulation, first.number, survey)}"
  }

  "{tally} At x = {first.x}, {cause}"
}

// What to do about a drift in row `n`, which is the first that's marked. There are three answers.
// - At a tie, nothing is promised. Wheels that fall short of it, as 13.4999 does of 13.5, round the
//   wrong way however near they come.
// - More wheels after the point are advised if some choice with them is right through that row.
// - Otherwise they're said to be no use. There may be none left to add, or they may leave too few
//   before the point, or spoil an earlier row.
fn advice_on_drift(tabulation: Tabulation, n: Size, survey: Survey) -> Str {
  row = tabulation.rows[n]
  if row.exact.is_tie(row.places) {
    "The exact value is a tie, which the least error can tip, so more wheels may not mend it."
  } else if can_put_off(survey, tabulation, n) {
    "More wheels after the point hold that off."
  } else {
    "More wheels after the point can’t put off the first spoiled row."
  }
}

fn result_range(tabulation: Tabulation) -> Text {
  settings = tabulation.settings
  count = power_of_ten(settings.wheels)
  lowest = if tabulation.is_signed[0] {
    power_of_ten(settings.wheels - 1).mul_int(-5)
  } else {
    Integer.from_int(0)
  }

  highest = lowest.add(count).sub_int(1)
  "{figures.fixed(lowest, settings.decimals)} to {figures.fixed(highest, settings.decimals)}"
}

// A sentence on why the range is halved, or nothing if it isn't.
fn reason_for_range(tabulation: Tabulation) -> Text {
  claim if tabulation.is_signed[0] { ends_with_reason(result, tabulation) } else { result == "" }

  n = tabulation.first_negative_row() else return ""
  x = x_on_paper(tabulation.settings.series, n)
  is_negative = tabulation.rows[n].exact.numerator.sign() < 0
  prove is_negative == (tabulation.settings.series.value_top(n) < 0)
  cause = if is_negative { "the result goes" } else { "drift takes the result" }
  " Half of their range is kept for negative numbers, since {cause} below zero at x = {x}."
}
