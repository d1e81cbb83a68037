// Why whole-number settings give an exact table.
part of tabulation

// Whether the engine's totals are the true differences for a row.
spec fn is_true(engine: Engine, settings: Settings, row: Int) -> Bool {
  every order, total in engine.totals {
    total.value()
      == settings.series.difference_top(order, row + starting_row(order))
        * capacity(settings.decimals)
  }
}

spec fn are_on_course(engines: [Engine], settings: Settings) -> Bool {
  every n, engine in engines {
    if settings.are_whole() { is_true(engine, settings, n) }
  }
}

proof fn whole_scale(settings: Settings) {
  require settings.are_whole()
  claim settings.series.scale() == 1

  power_of_one(settings.series.polynomial.numerators.size)
}

proof fn power_of_one(n: Int) { claim Int(1).power(n) == 1 }

// A turn takes the true differences for one row to those for the next.
proof fn stays_true(engine: Engine, next: Engine, settings: Settings, row: Int) {
  require is_built_for(engine, settings),
    is_built_for(next, settings),
    is_true(engine, settings, row)
  require every order, total in next.totals { total.value() == after_turn(engine.totals, order) }
  claim is_true(next, settings, row + 1)

  prove every order in 0..next.totals.size {
    after_turn(engine.totals, order)
      == settings.series.difference_top(order, row + 1 - order / 2) * capacity(settings.decimals)
  } by {
    moves_on(engine, settings, order, row)
  }
}

proof fn moves_on(engine: Engine, settings: Settings, order: Int, row: Int) {
  require is_built_for(engine, settings), is_true(engine, settings, row), 0 <= order
  claim after_turn(engine.totals, order)
    == settings.series.difference_top(order, row + 1 - order / 2) * capacity(settings.decimals)

  // A column's new total draws on itself and on at most the next two.
  is_true_at(engine, settings, order, row)
  is_true_at(engine, settings, order + 1, row)
  is_true_at(engine, settings, order + 2, row)
}

// The columns that the engine hasn't got would all hold zero.
proof fn is_true_at(engine: Engine, settings: Settings, order: Int, row: Int) {
  require is_built_for(engine, settings), is_true(engine, settings, row), 0 <= order
  claim total_at(engine.totals, order)
    == settings.series.difference_top(order, row - order / 2) * capacity(settings.decimals)

  if order >= engine.totals.size { settings.series.differences_end(order, row - order / 2) }
}

proof fn prints_whole(row: Row, unit: Int) {
  require row.exact.denominator.value() == 1, row.held.denominator.value() == unit
  require row.held.numerator.value() == row.exact.numerator.value() * unit
  claim row.printed.value() == row.exact.numerator.value() * capacity(row.places)
  claim row.correct.value() == row.printed.value()
}
