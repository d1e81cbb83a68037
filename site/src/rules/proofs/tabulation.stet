// Why a table is exact if nothing was rounded in the setup.
part of tabulation

// Whether the engine's totals are the true differences for a row.
spec fn is_true(engine: Engine, settings: Settings, row: Int) -> Bool {
  every order, total in engine.totals {
    total.value() * settings.series.scale()
      == settings.series.difference_top(order, row - order / 2) * capacity(settings.decimals)
  }
}

spec fn are_on_course(engines: [Engine], settings: Settings) -> Bool {
  every n, engine in engines {
    if settings.need_no_rounding() { is_true(engine, settings, n) }
  }
}

proof fn starts_true(engine: Engine, settings: Settings) {
  require is_built_for(engine, settings), is_set_up(engine, settings), settings.need_no_rounding()
  claim is_true(engine, settings, 0)
}

// A turn takes the true differences for one row to those for the next.
proof fn stays_true(engine: Engine, next: Engine, settings: Settings, row: Int) {
  require is_built_for(engine, settings),
    is_built_for(next, settings),
    is_true(engine, settings, row)
  require every order, total in next.totals { total.value() == after_turn(engine.totals, order) }
  claim is_true(next, settings, row + 1)

  prove every order in 0..next.totals.size {
    after_turn(engine.totals, order) * settings.series.scale()
      == settings.series.difference_top(order, row + 1 - order / 2) * capacity(settings.decimals)
  } by {
    moves_on(engine, settings, order, row)
  }
}

proof fn moves_on(engine: Engine, settings: Settings, order: Int, row: Int) {
  require is_built_for(engine, settings), is_true(engine, settings, row), 0 <= order
  claim after_turn(engine.totals, order) * settings.series.scale()
    == settings.series.difference_top(order, row + 1 - order / 2) * capacity(settings.decimals)

  // A column's new total draws on itself and on at most the next two.
  is_true_at(engine, settings, order, row)
  is_true_at(engine, settings, order + 1, row)
  is_true_at(engine, settings, order + 2, row)
}

// The columns that the engine hasn't got would all hold zero.
proof fn is_true_at(engine: Engine, settings: Settings, order: Int, row: Int) {
  require is_built_for(engine, settings), is_true(engine, settings, row), 0 <= order
  claim total_at(engine.totals, order) * settings.series.scale()
    == settings.series.difference_top(order, row - order / 2) * capacity(settings.decimals)

  if order >= engine.totals.size { settings.series.differences_end(order, row - order / 2) }
}

// Equal fractions round alike, so a row whose wheels are exact hasn't drifted.
proof fn rounds_alike(row: Row) {
  require row.held.numerator.value() * row.exact.denominator.value()
    == row.exact.numerator.value() * row.held.denominator.value()
  claim row.printed.value() == row.correct.value()
}

// Rounding leaves a whole number as it is.
proof fn whole_is_kept(number: Fraction, places: Int, units: Integer) {
  spec top = number.numerator.value()
  spec bottom = number.denominator.value()

  require top % bottom == 0, rounds_to(number, places, units)

  claim units.value() * bottom == top * capacity(places)

  multiple_times(top, capacity(places), bottom)
}

// Before its addition starts and after it ends, the result column is that of an engine at rest.
proof fn stands_still(engine: Engine, still: Engine, click: Int) {
  require engine.columns.size >= 1
  require (click == 0 and still == engine)
    or (click >= adding_clicks + engine.wheels and still.is_turn_after(engine))
  claim every columns: List<Column> {
    if are_partway(columns, engine, click) { columns[0].wheels == still.columns[0].wheels }
  }
}
