// What every choice of wheels would print, worked out without turning any.
//
// The running totals depend only on the wheels after the point. So one trial for each number of
// those tells how many rows drift, and how many wheels per column keep them all from overflowing.
import big { Integer }
import ./column { capacity, fits, only_one_fits }
import ./cycle { WheelCount, most_wheels }
import ./engine { total_at, totals_after_turn }
import ./fraction { Fraction, is_nearest, power_of_ten }
import ./series { Series }
import ./tabulation { Tabulation }

part proofs/survey

// `drifted` counts the rows that would drift with unlimited wheels before the point. `wheels` is
// the fewest on which no row overflows, or none if a column can't have enough.
// `rows_before_mark` is how far 31 wheels get before a row is marked. Later rows may be right too.
pub data Trial { decimals: Size, drifted: Size, wheels: WheelCount?, rows_before_mark: Size }

// There's a trial for each number of wheels after the point, from the `places` printed upward.
pub type Survey {
  pub readonly series: Series,
  pub readonly places: Size,
  pub readonly turns: Size,
  pub readonly trials: List<Trial>,
}
  claim @places < most_wheels and @trials.size == most_wheels - @places
  claim every unprinted, trial in @trials {
    trial.decimals == @places + unprinted and is_trial_of(trial, @series, @places, @turns)
  }

pub spec fn Trial.has_room_on(self, wheels: Int) -> Bool {
  @wheels is some(fewest) and fewest <= wheels
}

pub fn Survey.is_about(self, table: Tabulation) -> Bool {
  table.settings.series == @series
    and table.settings.places == @places
    and table.rows.size == @turns + 1
}

pub fn Survey.new(series: Series, places: Size, turns: Size) -> Survey {
  require places < most_wheels
  claim result.series == series and result.places == places and result.turns == turns

  differences = series.starting_differences()
  correct = List.filled_by(turns + 1, n => correct_value(series, n, places))
  prove values_of(correct) == correct_values(series, places, turns)
  trials = List.filled_by(most_wheels - places, unprinted => {
    decimals = places + unprinted
    start = differences.map(difference => difference.rounded(decimals))
    proof starts_alike(start, series, decimals)
    totals = result_totals(start, turns)
    prove values_of(totals) == running_totals(series, decimals, turns)
    drifts = find_drifts(totals, correct, unprinted)
    sizes = sizes_on_wheels(totals)
    Trial {
      decimals,
      drifted: drifts.count(has_drifted => has_drifted),
      wheels: fewest_wheels(sizes, decimals),
      rows_before_mark: count_before_mark(sizes, drifts),
    }
  })

  Survey { series, places, turns, trials }
}

fn correct_value(series: Series, n: Size, places: Size) -> Integer {
  claim result.value() == nearest(series.value_top(n) * capacity(places), series.scale())

  series.value(n).rounded(places)
}

// The result column's running total in each row, from what the columns start with.
fn result_totals(start: [Integer], turns: Size) -> List<Integer> {
  proved require start.size >= 1
  claim result.size == turns + 1
  claim every n, total in result { total.value() == total_after(values_of(start), 0, n) }

  var columns: List<Integer> = start
  var totals: List<Integer> = [columns[0]]
  for turn in 0..turns {
    invariant columns.size == start.size and totals.size == turn + 1
    invariant every order, total in columns {
      total.value() == total_after(values_of(start), order, turn)
    }

    columns = totals_after_turn(columns)
    totals.push(columns[0])
  }

  totals
}

// Whether each row would drift, with unlimited wheels before the point.
fn find_drifts(totals: [Integer], correct: [Integer], unprinted: Size) -> List<Bool> {
  proved require correct.size == totals.size
  claim result.size == totals.size
  claim every n, has_drifted in result {
    has_drifted == (nearest(totals[n].value(), capacity(unprinted)) != correct[n].value())
  }

  claim result.count(has_drifted => has_drifted)
    == misprints(values_of(totals), values_of(correct), unprinted, totals.size)

  last_place = power_of_ten(unprinted)
  var drifts = List<Bool>()
  for n, total in totals {
    invariant drifts.size == n and every earlier, has_drifted in drifts {
      has_drifted
        == (nearest(totals[earlier].value(), capacity(unprinted)) != correct[earlier].value())
    }

    invariant drifts.count(has_drifted => has_drifted)
      == misprints(values_of(totals), values_of(correct), unprinted, n)

    drifts.push(Fraction(total, last_place).rounded(0).compare(correct[n]) != 0)
  }

  drifts
}

// How much room each total needs. It fits some wheels just when its size is below their range.
fn sizes_on_wheels(totals: [Integer]) -> List<Integer> {
  claim result.size == totals.size
  claim every n, size in result {
    fits_widest(values_of(totals), n) == (size.value() < capacity(most_wheels))
  }

  claim every wheels: Int {
    all_fit(values_of(totals), wheels) == are_in_range(result, wheels)
  }

  is_signed = goes_negative(totals)
  totals.map(total => size_on_wheels(total, is_signed))
}

fn goes_negative(totals: [Integer]) -> Bool {
  claim result == any total in values_of(totals) { total < 0 }

  totals.any(total => total.sign() < 0)
}

// A signed column has half of its range each way, so a total takes twice the room there.
fn size_on_wheels(total: Integer, is_signed: Bool) -> Integer {
  if not is_signed { return total }
  if total.sign() < 0 { total.mul_int(-2).sub_int(1) } else { total.mul_int(2) }
}

// How many rows the widest columns print before one drifts or overflows.
fn count_before_mark(sizes: [Integer], drifts: [Bool]) -> Size {
  proved require drifts.size == sizes.size
  claim result <= sizes.size
  claim every n in 0..result { not drifts[n] and sizes[n].value() < capacity(most_wheels) }
  claim if result < sizes.size {
    drifts[result] or sizes[result].value() >= capacity(most_wheels)
  }

  range = power_of_ten(most_wheels)
  for n, size in sizes {
    if drifts[n] or size.compare(range) >= 0 { return n }
  }

  sizes.size
}

fn fewest_wheels(sizes: [Integer], decimals: Size) -> WheelCount? {
  proved require decimals < most_wheels
  claim if result is some(fewest) { fewest > decimals }
  claim every wheels in decimals + 1..=most_wheels {
    are_in_range(sizes, wheels) == (result is some(fewest) and fewest <= wheels)
  }

  var largest = Integer.from_int(0)
  for n, size in sizes {
    invariant every wheels: Int {
      (largest.value() < capacity(wheels)) == are_in_range(sizes[..n], wheels)
    }

    if size.compare(largest) > 0 { largest = size }
  }

  wheels_to_hold(largest, decimals + 1)
}

fn wheels_to_hold(size: Integer, least: WheelCount) -> WheelCount? {
  claim if result is some(fewest) { fewest >= least }
  claim every wheels in least..=most_wheels {
    (size.value() < capacity(wheels)) == (result is some(fewest) and fewest <= wheels)
  }

  var range = power_of_ten(least)
  for wheels in least..=most_wheels {
    invariant range.value() == capacity(wheels)

    if size.compare(range) < 0 { return wheels }
    range = range.mul_int(10)
  }

  none
}

// The rest says what a survey tells of the tables that the engine really prints.

pub spec fn has_overflow(table: Tabulation) -> Bool {
  any row in table.rows { row.mark == :overflowed }
}

pub spec fn drifted_rows(table: Tabulation) -> Int { table.rows.count(row => row.mark == :drifted) }

// Whatever its wheels, a table that's really cranked out is marked as its trial says.
pub proof fn Survey.foretells(self, table: Tabulation) {
  require @is_about(table)

  spec trial = @trials[table.settings.decimals - @places]
  claim has_overflow(table) == not trial.has_room_on(table.settings.wheels)
  claim if not has_overflow(table) { drifted_rows(table) == trial.drifted }

  overflows_as_worked_out(table)
  if not has_overflow(table) { drifts_as_worked_out(table, table.rows.size) }
}

pub spec fn is_right_through(table: Tabulation, n: Int) -> Bool {
  every at, row in table.rows { at > n or row.mark == :sound }
}

// No wheels stay right for longer than their trial says, and the widest columns do just as it says.
pub spec fn bears_out(survey: Survey, table: Tabulation, n: Int) -> Bool {
  require survey.is_about(table)

  if survey.trials[table.settings.decimals - survey.places].rows_before_mark <= n {
    not is_right_through(table, n)
  } else {
    table.settings.wheels < most_wheels or is_right_through(table, n)
  }
}

pub proof fn Survey.foretells_first_mark(self, table: Tabulation, n: Int) {
  require @is_about(table), 0 <= n < table.rows.size
  claim bears_out(self, table, n)

  trial = @trials[table.settings.decimals - @places]
  if trial.rows_before_mark <= n {
    row_is_right(table, trial.rows_before_mark)
  } else if table.settings.wheels == most_wheels {
    prove every at in 0..=n { table.rows[at].mark == :sound } by { row_is_right(table, at) }
  }
}
