// Sets the engine up for a polynomial, cranks it through a whole table, and checks each row.
import big { Integer }
import ./column { capacity, fits, shows }
import ./cycle { WheelCount }
import ./engine { Engine, after_turn, total_at }
import ./fraction { Fraction, is_nearest }
import ./row { Row }
import ./series { Series, starting_row }

part proofs/tabulation

// `decimals` of the wheels come after the decimal point, and `places` of those are printed.
pub data Settings { series: Series, wheels: WheelCount, decimals: Size, places: Size }
  where places <= decimals < wheels

// `engines[n]` is the engine after n turns, and `rows[n]` is what it printed then. A column is
// signed if it has to hold a negative number at any point in the table.
pub type Tabulation {
  pub readonly settings: Settings,
  pub readonly engines: List<Engine>,
  pub readonly is_signed: List<Bool>,
  pub readonly rows: List<Row>,
}
  // Whatever the settings, the table comes from the starting differences by addition alone.
  claim are_cranked(@engines, @settings)
  claim @rows.size == @engines.size and @is_signed.size == @engines[0].columns.size
  claim every n, row in @rows { is_checked(row, n, @engines[n], @settings, @is_signed[0]) }

// Whether the engine holds the starting differences, each rounded to the wheels after the point.
spec fn is_set_up(engine: Engine, settings: Settings) -> Bool {
  every order, total in engine.totals {
    is_nearest(
      total.value(),
      settings.series.difference_top(order, -(order / 2)) * capacity(settings.decimals),
      settings.series.scale(),
    )
  }
}

// Whether the first engine is set up, and each later one is one turn on from the one before.
spec fn are_cranked(engines: [Engine], settings: Settings) -> Bool {
  engines.size >= 1
    and is_set_up(engines[0], settings)
    and (every engine in engines { is_built_for(engine, settings) })
    and every n in 1..engines.size { engines[n].is_turn_after(engines[n - 1]) }
}

pub spec fn Settings.are_whole(self) -> Bool {
  @series.polynomial.denominator.value() == 1
    and @series.start.denominator.value() == 1
    and @series.step.denominator.value() == 1
}

// Whether the row puts the number on the result wheels beside the polynomial's true value, and is
// marked as overflowed just when the sum has outgrown those wheels.
spec fn is_checked(row: Row, n: Int, engine: Engine, settings: Settings, is_signed: Bool) -> Bool {
  is_built_for(engine, settings)
    and shows(engine.columns[0].wheels, row.held.numerator.value())
    and fits(row.held.numerator.value(), engine.wheels, is_signed)
    and row.held.denominator.value() == capacity(settings.decimals)
    and row.exact.numerator.value() == settings.series.value_top(n)
    and row.exact.denominator.value() == settings.series.scale()
    and row.places == settings.places
    and (row.mark == :overflowed) == not fits(engine.totals[0].value(), engine.wheels, is_signed)
}

// Whether the row is the polynomial's value exactly, and unmarked, if the wheels have room for it.
spec fn is_exact_if_it_fits(row: Row, n: Int, settings: Settings, is_signed: Bool) -> Bool {
  value = settings.series.value_top(n)
  if fits(value * capacity(settings.decimals), settings.wheels, is_signed) {
    row.printed.value() == value * capacity(settings.places) and row.mark == :sound
  }
}

pub fn tabulate(settings: Settings, turns: Size) -> Tabulation {
  claim result.settings == settings and result.rows.size == turns + 1
  claim if settings.are_whole() {
    every n, row in result.rows { is_exact_if_it_fits(row, n, settings, result.is_signed[0]) }
  }

  // A column that's never negative has the whole range of its wheels.
  claim every order, is_signed in result.is_signed {
    is_signed == any engine in result.engines { total_at(engine.totals, order) < 0 }
  }

  engines = crank(settings, turns)
  is_signed = List.filled_by(engines[0].columns.size, order => goes_negative(engines, order))
  rows = List.filled_by(engines.size, n => print(settings, engines[n], is_signed[0], n))
  Tabulation { settings, engines, is_signed, rows }
}

fn goes_negative(engines: [Engine], order: Size) -> Bool {
  claim result == any engine in engines { total_at(engine.totals, order) < 0 }

  engines.any(engine => engine.totals[order].compare(Integer.from_int(0)) < 0)
}

// This is the only place where anything is rounded on its way into the engine.
fn set_up(settings: Settings) -> Engine {
  claim is_built_for(result, settings) and is_set_up(result, settings)

  differences = settings.series.starting_differences()
  Engine(differences.map(difference => difference.rounded(settings.decimals)), settings.wheels)
}

fn crank(settings: Settings, turns: Size) -> List<Engine> {
  claim result.size == turns + 1 and are_cranked(result, settings)
  claim are_on_course(result, settings)

  var engines: List<Engine> = [set_up(settings)]
  proof if settings.are_whole() { whole_scale(settings) }
  for turn in 0..turns {
    invariant engines.size == turn + 1 and are_cranked(engines, settings)
    invariant are_on_course(engines, settings)

    next = engines[turn].turned()
    proof if settings.are_whole() { stays_true(engines[turn], next, settings, turn) }
    engines.push(next)
  }

  engines
}

fn print(settings: Settings, engine: Engine, is_signed: Bool, n: Size) -> Row {
  proved require is_built_for(engine, settings)
  claim is_checked(result, n, engine, settings, is_signed)
  claim if settings.are_whole() and is_true(engine, settings, n) {
    is_exact_if_it_fits(result, n, settings, is_signed)
  }

  reading = engine.columns[0].reading(is_signed)
  has_overflowed = reading.compare(engine.totals[0]) != 0
  held = Fraction.decimal(reading, settings.decimals)
  row = Row(settings.series.value(n), held, settings.places, has_overflowed)
  proof if settings.are_whole() and is_true(engine, settings, n) and not has_overflowed {
    whole_scale(settings)
    prints_whole(row, capacity(settings.decimals))
  }

  row
}

spec fn is_built_for(engine: Engine, settings: Settings) -> Bool {
  engine.wheels == settings.wheels
    and engine.totals.size == settings.series.polynomial.numerators.size
}
