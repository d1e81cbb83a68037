// Sets the engine up for a polynomial, cranks it through a whole table, and checks each row.
import big { Integer }
import ./column { Column, adding_clicks, capacity, fits, shows }
import ./cycle { WheelCount, clicks_in_half }
import ./engine { Engine, after_turn, are_partway, total_at }
import ./fraction { Fraction, is_nearest }
import ./proofs/arithmetic { divides_back, multiple_times }
import ./row { Row, rounds_to }
import ./series { Series }

part proofs/tabulation

// The page's table has this many rows after its first.
pub const turns_in_table = 100

// `decimals` of the wheels come after the decimal point, and `places` of those are printed.
pub data Settings { series: Series, wheels: WheelCount, decimals: Size, places: Size }
  where places <= decimals < wheels

// `engines[n]` is the engine after n turns, and `rows[n]` is what it printed then. A column is
// signed if it has to hold a negative number at any point in the table.
pub type Tabulation {
  pub readonly settings: Settings,
  pub readonly engines: List<Engine>,
  pub readonly is_signed: List<Bool>,
  pub readonly rows: List<Row>,
}
  // Whatever the settings, the table comes from the starting differences by addition alone.
  claim are_cranked(@engines, @settings)
  claim @rows.size == @engines.size and @is_signed.size == @engines[0].columns.size
  claim every n, row in @rows { is_checked(row, n, @engines[n], @settings, @is_signed[0]) }
  // A column that's never negative has the whole range of its wheels.
  claim every order, is_signed in @is_signed {
    is_signed == any engine in @engines { total_at(engine.totals, order) < 0 }
  }

// Whether the engine holds the starting differences, each rounded to the wheels after the point,
// and has counted no flags yet.
spec fn is_set_up(engine: Engine, settings: Settings) -> Bool {
  (every column in engine.columns { column.raised == 0 }) and every order, total in engine.totals {
    is_nearest(
      total.value(),
      settings.series.difference_top(order, -(order / 2)) * capacity(settings.decimals),
      settings.series.scale(),
    )
  }
}

// Whether the first engine is set up, and each later one is one turn on from the one before.
spec fn are_cranked(engines: [Engine], settings: Settings) -> Bool {
  engines.size >= 1
    and is_set_up(engines[0], settings)
    and (every engine in engines { is_built_for(engine, settings) })
    and every n in 1..engines.size { engines[n].is_turn_after(engines[n - 1]) }
}

// Whether the starting differences all fit the wheels after the point, with nothing to round.
pub spec fn Settings.need_no_rounding(self) -> Bool {
  every order in 0..@series.polynomial.numerators.size {
    (@series.difference_top(order, -(order / 2)) * capacity(@decimals)) % @series.scale() == 0
  }
}

// Whether the row puts the number on the result wheels beside the polynomial's true value, and is
// marked as overflowed just when the sum has outgrown those wheels.
spec fn is_checked(row: Row, n: Int, engine: Engine, settings: Settings, is_signed: Bool) -> Bool {
  is_built_for(engine, settings)
    and shows(engine.columns[0].wheels, row.held.numerator.value())
    and fits(row.held.numerator.value(), engine.wheels, is_signed)
    and row.held.denominator.value() == capacity(settings.decimals)
    and row.exact.numerator.value() == settings.series.value_top(n)
    and row.exact.denominator.value() == settings.series.scale()
    and row.places == settings.places
    and (row.mark == :overflowed) == not fits(engine.totals[0].value(), engine.wheels, is_signed)
}

// Whether the result wheels have room for the polynomial's true value in a row.
spec fn has_room(settings: Settings, n: Int, is_signed: Bool) -> Bool {
  units = settings.series.value_top(n) * capacity(settings.decimals) / settings.series.scale()
  fits(units, settings.wheels, is_signed)
}

// Whether the printed number is the polynomial's value itself, and not just a rounding of it.
spec fn is_exact(row: Row, n: Int, settings: Settings) -> Bool {
  row.printed.value() * settings.series.scale()
    == settings.series.value_top(n) * capacity(settings.places)
}

pub fn tabulate(settings: Settings, turns: Size) -> Tabulation {
  claim result.settings == settings and result.rows.size == turns + 1

  // With whole starting differences and enough wheels, a row is exact and unmarked.
  claim if settings.series.is_whole() {
    every n, row in result.rows {
      if has_room(settings, n, result.is_signed[0]) {
        is_exact(row, n, settings) and row.mark == :sound
      }
    }
  }

  // Only rounding in the setup makes a table drift.
  claim if settings.need_no_rounding() {
    every n, row in result.rows {
      row.mark == if has_room(settings, n, result.is_signed[0]) { :sound } else { :overflowed }
    }
  }

  engines = crank(settings, turns)
  is_signed = List.filled_by(engines[0].columns.size, order => goes_negative(engines, order))
  rows = List.filled_by(engines.size, n => print(settings, engines[n], is_signed[0], n))

  // The claim about whole differences rests on the one about rounding.
  prove if settings.series.is_whole() { settings.need_no_rounding() }
  Tabulation { settings, engines, is_signed, rows }
}

// The row whose mark the engine shows. The result column is finished halfway through a turn, well
// before its row is printed, and until then the mark is that of the row before.
pub fn Tabulation.row_on_wheels(self, turn: Size, click: Size) -> Row {
  require turn + (if click < clicks_in_half(@settings.wheels) { 0 } else { 1 }) < @rows.size
  spec is_finished = click >= adding_clicks + @settings.wheels
  claim result == @rows[if is_finished { turn + 1 } else { turn }]

  // So whenever the result column stands still, the mark is about the number that's on it.
  claim if click == 0 or is_finished {
    shows(@engines[turn].partway(click)[0].wheels, result.held.numerator.value())
  }

  proof if click == 0 or is_finished {
    still = @engines[if is_finished { turn + 1 } else { turn }]
    stands_still(@engines[turn], still, click)
  }

  @rows[if click < clicks_in_half(@settings.wheels) { turn } else { turn + 1 }]
}

pub spec fn Tabulation.first_goes_negative_at(self, n: Int) -> Bool {
  0 <= n < @engines.size
    and total_at(@engines[n].totals, 0) < 0
    and every earlier in 0..n { total_at(@engines[earlier].totals, 0) >= 0 }
}

// The first row whose running total is below zero, which is why the result column is signed.
pub fn Tabulation.first_negative_row(self) -> Size? {
  claim (result is not none) == @is_signed[0]
  claim if result is some(n) { @first_goes_negative_at(n) }

  @engines.find_where(engine => engine.totals[0].compare(Integer.from_int(0)) < 0)
}

fn goes_negative(engines: [Engine], order: Size) -> Bool {
  claim result == any engine in engines { total_at(engine.totals, order) < 0 }

  engines.any(engine => engine.totals[order].compare(Integer.from_int(0)) < 0)
}

// This is the only place where anything is rounded on its way into the engine.
fn set_up(settings: Settings) -> Engine {
  claim is_built_for(result, settings) and is_set_up(result, settings)

  differences = settings.series.starting_differences()
  Engine(differences.map(difference => difference.rounded(settings.decimals)), settings.wheels)
}

fn crank(settings: Settings, turns: Size) -> List<Engine> {
  claim result.size == turns + 1 and are_cranked(result, settings)
  claim are_on_course(result, settings)

  var engines: List<Engine> = [set_up(settings)]
  proof if settings.need_no_rounding() { starts_true(engines[0], settings) }
  for turn in 0..turns {
    invariant engines.size == turn + 1 and are_cranked(engines, settings)
    invariant are_on_course(engines, settings)

    next = engines[turn].turned()
    proof if settings.need_no_rounding() { stays_true(engines[turn], next, settings, turn) }
    engines.push(next)
  }

  engines
}

fn print(settings: Settings, engine: Engine, is_signed: Bool, n: Size) -> Row {
  proved require is_built_for(engine, settings)
  claim is_checked(result, n, engine, settings, is_signed)
  claim if is_true(engine, settings, n) {
    result.mark == if has_room(settings, n, is_signed) { :sound } else { :overflowed }
  }

  claim if settings.series.is_whole() and result.mark == :sound { is_exact(result, n, settings) }

  reading = engine.columns[0].reading(is_signed)
  has_overflowed = reading.compare(engine.totals[0]) != 0
  held = Fraction.decimal(reading, settings.decimals)
  row = Row(settings.series.value(n), held, settings.places, has_overflowed)
  proof if is_true(engine, settings, n) {
    divides_back(
      engine.totals[0].value(),
      settings.series.value_top(n) * capacity(settings.decimals),
      settings.series.scale(),
    )
    if not has_overflowed { rounds_alike(row) }
  }

  proof if settings.series.is_whole() {
    settings.series.stays_whole(0, n)
    whole_is_kept(row.exact, row.places, row.correct)
  }

  row
}

spec fn is_built_for(engine: Engine, settings: Settings) -> Bool {
  engine.wheels == settings.wheels
    and engine.totals.size == settings.series.polynomial.numerators.size
}
