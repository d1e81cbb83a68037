// What every choice of wheels would print, worked out without turning any.
//
// The running totals depend only on the wheels after the point. So one trial for each number of
// those tells how many rows drift, and how many wheels per column keep them all from overflowing.
import big { Integer }
import ./cycle { WheelCount, most_wheels }
import ./engine { totals_after_turn }
import ./fraction { Fraction, power_of_ten }
import ./series { Series }

// `drifted` counts the rows that would drift with unlimited wheels before the point. `wheels` is
// the fewest on which no row overflows, or none if a column can't have enough.
pub data Trial { decimals: Size, drifted: Size, wheels: WheelCount? }

// There's a trial for each number of wheels after the point, from the `places` printed upward.
pub type Survey {
  pub readonly series: Series,
  pub readonly places: Size,
  pub readonly turns: Size,
  pub readonly trials: List<Trial>,
}

pub fn Survey.new(series: Series, places: Size, turns: Size) -> Survey {
  require places < most_wheels

  differences = series.starting_differences()
  correct = List.filled_by(turns + 1, n => series.value(n).rounded(places))
  trials = List.filled_by(most_wheels - places, unprinted => {
    decimals = places + unprinted
    totals = result_totals(differences.map(difference => difference.rounded(decimals)), turns)
    Trial {
      decimals,
      drifted: count_drifted(totals, correct, unprinted),
      wheels: fewest_wheels(totals, decimals),
    }
  })

  Survey { series, places, turns, trials }
}

// The result column's running total in each row, from what the columns start with.
fn result_totals(start: [Integer], turns: Size) -> List<Integer> {
  var columns: List<Integer> = start
  var totals: List<Integer> = [columns[0]]
  for _ in 0..turns {
    columns = totals_after_turn(columns)
    totals.push(columns[0])
  }

  totals
}

fn count_drifted(totals: [Integer], correct: [Integer], unprinted: Size) -> Size {
  last_place = power_of_ten(unprinted)
  var count: Size = 0
  for n, total in totals {
    if Fraction(total, last_place).rounded(0).compare(correct[n]) != 0 { count += 1 }
  }

  count
}

fn fewest_wheels(totals: [Integer], decimals: Size) -> WheelCount? {
  is_signed = totals.any(total => total.negative)
  var wheels = decimals + 1, range = power_of_ten(decimals + 1)
  for total in totals {
    size = size_on_wheels(total, is_signed)
    while size.compare(range) >= 0 {
      if wheels >= most_wheels { return none }
      wheels += 1
      range = range.mul_int(10)
    }
  }

  wheels
}

// A total fits just when this is below the wheels' range. A signed column has half of it each way.
fn size_on_wheels(total: Integer, is_signed: Bool) -> Integer {
  if not is_signed { return total }
  if total.negative { total.mul_int(-2).sub_int(1) } else { total.mul_int(2) }
}
