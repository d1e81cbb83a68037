// What every choice of wheels would print, worked out without turning any.
//
// The running totals depend only on the wheels after the point. So one trial for each number of
// those tells how many rows drift, and how many wheels per column keep them all from overflowing.
import big { Integer }
import ./column { capacity, fits, only_one_fits }
import ./cycle { WheelCount, most_wheels }
import ./engine { total_at, totals_after_turn }
import ./fraction { Fraction, is_nearest, power_of_ten }
import ./series { Series }
import ./tabulation { Tabulation }

part proofs/survey

// `drifted` counts the rows that would drift with unlimited wheels before the point. `wheels` is
// the fewest on which no row overflows, or none if a column can't have enough.
// `right_rows` counts those before the first that's marked, on all the wheels that it can have.
pub data Trial { decimals: Size, drifted: Size, wheels: WheelCount?, right_rows: Size }

// There's a trial for each number of wheels after the point, from the `places` printed upward.
pub type Survey {
  pub readonly series: Series,
  pub readonly places: Size,
  pub readonly turns: Size,
  pub readonly trials: List<Trial>,
}
  claim @places < most_wheels and @trials.size == most_wheels - @places
  claim every unprinted, trial in @trials {
    trial.decimals == @places + unprinted and is_trial_of(trial, @series, @places, @turns)
  }

pub spec fn Trial.has_room_on(self, wheels: Int) -> Bool {
  @wheels is some(fewest) and fewest <= wheels
}

pub fn Survey.is_about(self, table: Tabulation) -> Bool {
  table.settings.series == @series
    and table.settings.places == @places
    and table.rows.size == @turns + 1
}

pub fn Survey.new(series: Series, places: Size, turns: Size) -> Survey {
  require places < most_wheels
  claim result.series == series and result.places == places and result.turns == turns

  differences = series.starting_differences()
  correct = List.filled_by(turns + 1, n => correct_value(series, n, places))
  prove values_of(correct) == correct_values(series, places, turns)
  trials = List.filled_by(most_wheels - places, unprinted => {
    decimals = places + unprinted
    start = differences.map(difference => difference.rounded(decimals))
    proof starts_alike(start, series, decimals)
    totals = result_totals(start, turns)
    prove values_of(totals) == running_totals(series, decimals, turns)
    drifts = find_drifts(totals, correct, unprinted)
    Trial {
      decimals,
      drifted: drifts.count(has_drifted => has_drifted),
      wheels: fewest_wheels(totals, decimals),
      right_rows: count_right_rows(totals, drifts),
    }
  })

  Survey { series, places, turns, trials }
}

fn correct_value(series: Series, n: Size, places: Size) -> Integer {
  claim result.value() == nearest(series.value_top(n) * capacity(places), series.scale())

  series.value(n).rounded(places)
}

// The result column's running total in each row, from what the columns start with.
fn result_totals(start: [Integer], turns: Size) -> List<Integer> {
  proved require start.size >= 1
  claim result.size == turns + 1
  claim every n, total in result { total.value() == total_after(values_of(start), 0, n) }

  var columns: List<Integer> = start
  var totals: List<Integer> = [columns[0]]
  for turn in 0..turns {
    invariant columns.size == start.size and totals.size == turn + 1
    invariant every order, total in columns {
      total.value() == total_after(values_of(start), order, turn)
    }

    columns = totals_after_turn(columns)
    totals.push(columns[0])
  }

  totals
}

// Whether each row would drift, with unlimited wheels before the point.
fn find_drifts(totals: [Integer], correct: [Integer], unprinted: Size) -> List<Bool> {
  proved require correct.size == totals.size
  claim result.size == totals.size
  claim every n, has_drifted in result {
    has_drifted == (nearest(totals[n].value(), capacity(unprinted)) != correct[n].value())
  }

  claim result.count(has_drifted => has_drifted)
    == misprints(values_of(totals), values_of(correct), unprinted, totals.size)

  last_place = power_of_ten(unprinted)
  var drifts = List<Bool>()
  for n, total in totals {
    invariant drifts.size == n and every earlier, has_drifted in drifts {
      has_drifted
        == (nearest(totals[earlier].value(), capacity(unprinted)) != correct[earlier].value())
    }

    invariant drifts.count(has_drifted => has_drifted)
      == misprints(values_of(totals), values_of(correct), unprinted, n)

    drifts.push(Fraction(total, last_place).rounded(0).compare(correct[n]) != 0)
  }

  drifts
}

fn count_right_rows(totals: [Integer], drifts: [Bool]) -> Size {
  proved require drifts.size == totals.size
  claim result <= totals.size
  claim every n in 0..result { not drifts[n] and fits_widest(values_of(totals), n) }
  claim if result < totals.size { drifts[result] or not fits_widest(values_of(totals), result) }

  is_signed = goes_negative(totals)
  range = power_of_ten(most_wheels)
  for n, total in totals {
    if drifts[n] or size_on_wheels(total, is_signed).compare(range) >= 0 { return n }
  }

  totals.size
}

fn goes_negative(totals: [Integer]) -> Bool {
  claim result == any total in values_of(totals) { total < 0 }

  totals.any(total => total.sign() < 0)
}

fn fewest_wheels(totals: [Integer], decimals: Size) -> WheelCount? {
  proved require decimals < most_wheels
  claim if result is some(fewest) { fewest > decimals }
  claim every wheels in decimals + 1..=most_wheels {
    all_fit(values_of(totals), wheels) == (result is some(fewest) and fewest <= wheels)
  }

  is_signed = goes_negative(totals)
  var largest = Integer.from_int(0)
  for n, total in totals {
    invariant every wheels: Int {
      (largest.value() < capacity(wheels))
        == every earlier in values_of(totals)[..n] { fits(earlier, wheels, is_signed) }
    }

    size = size_on_wheels(total, is_signed)
    if size.compare(largest) > 0 { largest = size }
  }

  wheels_to_hold(largest, decimals + 1)
}

fn wheels_to_hold(size: Integer, least: WheelCount) -> WheelCount? {
  claim if result is some(fewest) { fewest >= least }
  claim every wheels in least..=most_wheels {
    (size.value() < capacity(wheels)) == (result is some(fewest) and fewest <= wheels)
  }

  var range = power_of_ten(least)
  for wheels in least..=most_wheels {
    invariant range.value() == capacity(wheels)

    if size.compare(range) < 0 { return wheels }
    range = range.mul_int(10)
  }

  none
}

// A total fits just when this is below the wheels' range. A signed column has half of it each way.
fn size_on_wheels(total: Integer, is_signed: Bool) -> Integer {
  if not is_signed { return total }
  if total.sign() < 0 { total.mul_int(-2).sub_int(1) } else { total.mul_int(2) }
}

// The rest says what a survey tells of the tables that the engine really prints.

pub spec fn has_overflow(table: Tabulation) -> Bool {
  any row in table.rows { row.mark == :overflowed }
}

pub spec fn drifted_rows(table: Tabulation) -> Int { table.rows.count(row => row.mark == :drifted) }

// Whatever its wheels, a table that's really cranked out is marked as its trial says.
pub proof fn Survey.foretells(self, table: Tabulation) {
  require @is_about(table)

  spec trial = @trials[table.settings.decimals - @places]
  claim has_overflow(table) == not trial.has_room_on(table.settings.wheels)
  claim if not has_overflow(table) { drifted_rows(table) == trial.drifted }

  overflows_as_worked_out(table)
  if not has_overflow(table) { drifts_as_worked_out(table, table.rows.size) }
}

pub spec fn is_right_through(table: Tabulation, n: Int) -> Bool {
  every at, row in table.rows { at > n or row.mark == :sound }
}

// No wheels stay right for longer than their trial says, and the widest columns do just as it says.
pub spec fn bears_out(survey: Survey, table: Tabulation, n: Int) -> Bool {
  require survey.is_about(table)

  if survey.trials[table.settings.decimals - survey.places].right_rows <= n {
    not is_right_through(table, n)
  } else {
    table.settings.wheels < most_wheels or is_right_through(table, n)
  }
}

pub proof fn Survey.foretells_first_mark(self, table: Tabulation, n: Int) {
  require @is_about(table), 0 <= n < table.rows.size
  claim bears_out(self, table, n)

  trial = @trials[table.settings.decimals - @places]
  if trial.right_rows <= n {
    row_is_right(table, trial.right_rows)
  } else if table.settings.wheels == most_wheels {
    prove every at in 0..=n { table.rows[at].mark == :sound } by { row_is_right(table, at) }
  }
}
