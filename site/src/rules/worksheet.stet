// The table of differences that a human computer would work out by hand, to set the engine up.
import big { Integer }
import fields
import ./column { capacity, fits, only_one_fits }
import ./figures { is_shortened }
import ./series { starting_row }
import ./tabulation { Tabulation }

pub type Emphasis = plain | chosen | setting | inexact
pub data Cell { text: Text, emphasis: Emphasis = :plain }

// There's a cell for each order of difference, as far as the line goes.
pub data Line { id: Text, heading: Text, cells: List<Cell> }
pub Line is fields.Fields

pub fn worksheet_for(tabulation: Tabulation) -> List<Line> {
  degree = tabulation.settings.series.polynomial.degree()
  first = starting_row(degree)
  var lines = List.filled_by(degree + 1, n => differences_at(tabulation, first + n, degree + 1 - n))
  lines.push(Line {
    id: "set",
    heading: "Set on the wheels",
    cells: List.filled_by(degree + 1, order => setting(tabulation, order)),
  })

  lines.push(Line {
    id: "fit",
    heading: "Fit",
    cells: List.filled_by(degree + 1, order => fit(tabulation, order)),
  })

  lines
}

fn differences_at(tabulation: Tabulation, row: Int, count: Size) -> Line {
  claim result.cells.size == count and every order, cell in result.cells {
    is_shortened(
      cell.text,
      tabulation.settings.series.difference(order, row),
      0,
      tabulation.settings.decimals + 3,
    )
  }

  settings = tabulation.settings
  cells = List.filled_by(count, order => Cell {
    text: figures.for_cell(settings.series.difference(order, row), settings.decimals),
    emphasis: if row == starting_row(order) { :chosen } else { :plain },
  })

  Line { id: "{row}", heading: "x = {figures.in_full(settings.series.x(row))}", cells }
}

fn setting(tabulation: Tabulation, order: Size) -> Cell {
  Cell {
    text: figures.fixed(reading(tabulation, order), tabulation.settings.decimals),
    emphasis: :setting,
  }
}

fn reading(tabulation: Tabulation, order: Size) -> Integer {
  tabulation.engines[0].columns[order].reading(tabulation.is_signed[order])
}

fn fit(tabulation: Tabulation, order: Size) -> Cell {
  // It says "exact" just when the wheels were set to the whole of the true difference.
  spec total = tabulation.engines[0].totals[order].value()
  spec series = tabulation.settings.series
  claim (result.text == "exact")
    == (fits(total, tabulation.settings.wheels, tabulation.is_signed[order])
      and total * series.scale()
        == series.difference_top(order, -(order / 2)) * capacity(tabulation.settings.decimals))

  settings = tabulation.settings
  (engine, held) = (tabulation.engines[0], reading(tabulation, order))
  proof only_one_fits(
    engine.columns[order].wheels,
    held.value(),
    total,
    tabulation.is_signed[order],
  )
  if held.compare(engine.totals[order]) != 0 {
    return Cell { text: "top cut off", emphasis: :inexact }
  }

  exact = settings.series.difference(order, starting_row(order))
  proof exact.rounds_exactly(total, settings.decimals)
  if exact.ends_within(settings.decimals) {
    Cell { text: "exact" }
  } else {
    Cell { text: "rounded", emphasis: :inexact }
  }
}
