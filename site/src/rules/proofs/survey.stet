// Why a trial tells what the engine would print. Both are shown to have the same running totals.
part of survey

spec fn nearest(top: Int, bottom: Int) -> Int {
  require bottom > 0
  claim is_nearest(result, top, bottom)

  if top >= 0 { (2 * top + bottom) / (2 * bottom) } else { -((bottom - 2 * top) / (2 * bottom)) }
}

// What a column with no top holds after some turns, given what the columns start with.
spec fn total_after(start: [Int], order: Int, turns: Int) -> Int {
  decreases turns

  if order < 0 or order >= start.size { return 0 }
  if turns <= 0 { return start[order] }
  total_after(start, order, turns - 1)
    + total_after(start, order + 1, turns - 1)
    + if order % 2 == 1 { total_after(start, order + 2, turns - 1) } else { 0 }
}

spec fn values_of(numbers: [Integer]) -> [Int] { numbers.map(number => number.value()) }

spec fn rounded_differences(series: Series, decimals: Int) -> [Int] {
  range_list(0, series.polynomial.numerators.size).map(order => {
    nearest(series.difference_top(order, -(order / 2)) * capacity(decimals), series.scale())
  })
}

spec fn running_totals(series: Series, decimals: Int, turns: Int) -> [Int] {
  range_list(0, turns + 1).map(n => total_after(rounded_differences(series, decimals), 0, n))
}

spec fn correct_values(series: Series, places: Int, turns: Int) -> [Int] {
  range_list(0, turns + 1).map(n => nearest(series.value_top(n) * capacity(places), series.scale()))
}

// How many of the first `count` totals aren't correct once their unprinted wheels are rounded off.
spec fn misprints(totals: [Int], correct: [Int], unprinted: Int, count: Int) -> Int {
  require count <= totals.size, count <= correct.size
  decreases count

  if count <= 0 { return 0 }
  misprints(totals, correct, unprinted, count - 1)
    + if nearest(totals[count - 1], capacity(unprinted)) == correct[count - 1] { 0 } else { 1 }
}

spec fn all_fit(totals: [Int], wheels: Int) -> Bool {
  is_signed = any total in totals { total < 0 }
  every total in totals { fits(total, wheels, is_signed) }
}

spec fn are_in_range(sizes: [Integer], wheels: Int) -> Bool {
  every size in sizes { size.value() < capacity(wheels) }
}

spec fn fits_widest(totals: [Int], n: Int) -> Bool {
  require 0 <= n < totals.size

  fits(totals[n], most_wheels, any total in totals { total < 0 })
}

spec fn is_right_on_widest(totals: [Int], correct: [Int], unprinted: Int, n: Int) -> Bool {
  require 0 <= n < totals.size, n < correct.size

  fits_widest(totals, n) and nearest(totals[n], capacity(unprinted)) == correct[n]
}

// Whether the first `count` rows are right on the widest columns, and any next one isn't.
spec fn are_before_mark(count: Int, totals: [Int], correct: [Int], unprinted: Int) -> Bool {
  require correct.size == totals.size

  0 <= count <= totals.size
    and (every n in 0..count { is_right_on_widest(totals, correct, unprinted, n) })
    and (count == totals.size or not is_right_on_widest(totals, correct, unprinted, count))
}

spec fn is_trial_of(trial: Trial, series: Series, places: Int, turns: Size) -> Bool {
  totals = running_totals(series, trial.decimals, turns)
  correct = correct_values(series, places, turns)
  trial.drifted == misprints(totals, correct, trial.decimals - places, turns + 1)
    and are_before_mark(trial.rows_before_mark, totals, correct, trial.decimals - places)
    and not trial.has_room_on(trial.decimals)
    and every wheels in trial.decimals + 1..=most_wheels {
      trial.has_room_on(wheels) == all_fit(totals, wheels)
    }
}

proof fn starts_alike(start: [Integer], series: Series, decimals: Int) {
  require start.size == series.polynomial.numerators.size
  require every order, total in start {
    is_nearest(
      total.value(),
      series.difference_top(order, -(order / 2)) * capacity(decimals),
      series.scale(),
    )
  }

  claim values_of(start) == rounded_differences(series, decimals)
}

proof fn engine_follows(table: Tabulation, n: Int) {
  require 0 <= n < table.engines.size
  decreases n
  claim every order: Int {
    total_at(table.engines[n].totals, order)
      == total_after(values_of(table.engines[0].totals), order, n)
  }

  if n > 0 { engine_follows(table, n - 1) }
}

spec fn totals_of(table: Tabulation) -> [Int] {
  running_totals(table.settings.series, table.settings.decimals, table.rows.size - 1)
}

proof fn has_running_totals(table: Tabulation) {
  claim totals_of(table) == table.engines.map(engine => total_at(engine.totals, 0))

  starts_alike(table.engines[0].totals, table.settings.series, table.settings.decimals)
  prove every n, engine in table.engines { total_at(engine.totals, 0) == totals_of(table)[n] } by {
    engine_follows(table, n)
  }
}

proof fn overflows_as_worked_out(table: Tabulation) {
  claim has_overflow(table) == not all_fit(totals_of(table), table.settings.wheels)

  has_running_totals(table)
}

proof fn drifts_as_worked_out(table: Tabulation, count: Int) {
  spec settings = table.settings
  spec correct = correct_values(settings.series, settings.places, table.rows.size - 1)

  require not has_overflow(table), 0 <= count <= table.rows.size
  decreases count

  claim table.rows[..count].count(row => row.mark == :drifted)
    == misprints(totals_of(table), correct, settings.decimals - settings.places, count)

  if count > 0 {
    drifts_as_worked_out(table, count - 1)
    has_running_totals(table)
    row_drifts(table, count - 1)
  }
}

proof fn row_is_right(table: Tabulation, n: Int) {
  spec settings = table.settings
  spec correct = correct_values(settings.series, settings.places, table.rows.size - 1)

  require 0 <= n < table.rows.size

  spec is_right =
    is_right_on_widest(totals_of(table), correct, settings.decimals - settings.places, n)
  claim if table.rows[n].mark == :sound { is_right }
  claim if is_right and settings.wheels == most_wheels { table.rows[n].mark == :sound }

  has_running_totals(table)
  capacity_grows(settings.wheels, most_wheels)
  if table.rows[n].mark != :overflowed { row_drifts(table, n) }
}

proof fn capacity_grows(wheels: Int, more: Int) {
  require wheels <= more
  decreases more - wheels
  claim capacity(wheels) <= capacity(more)

  if wheels < more { capacity_grows(wheels, more - 1) }
}

proof fn row_drifts(table: Tabulation, n: Int) {
  spec settings = table.settings

  require 0 <= n < table.rows.size, table.rows[n].mark != :overflowed

  claim (table.rows[n].mark == :drifted)
    == (nearest(total_at(table.engines[n].totals, 0), capacity(settings.decimals - settings.places))
      != nearest(settings.series.value_top(n) * capacity(settings.places), settings.series.scale()))

  (row, engine) = (table.rows[n], table.engines[n])
  total = total_at(engine.totals, 0)

  // With no overflow, the number on the wheels is the running total.
  only_one_fits(engine.columns[0].wheels, row.held.numerator.value(), total, table.is_signed[0])
  rounds_off(row.printed.value(), total, settings.places, settings.decimals - settings.places)
}

// Rounding to the printed places is the same as rounding off the unprinted wheels.
proof fn rounds_off(units: Int, total: Int, places: Int, unprinted: Int) {
  require places >= 0, unprinted >= 0
  require is_nearest(units, total * capacity(places), capacity(places + unprinted))
  claim units == nearest(total, capacity(unprinted))
}
