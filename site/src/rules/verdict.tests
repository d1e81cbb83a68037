import ./printout { lines_of }
import ./samples { series_of }
import ./tabulation { Settings, tabulate }

const promise = "More wheels after the point hold that off."
const no_promise = "More wheels after the point can’t put off the first spoiled row."

fn on_31_wheels(polynomial: Str, decimals: Size, places: Size) -> Tabulation {
  tabulate(Settings { series: series_of(polynomial, "0", "1"), wheels: 31, decimals, places }, 12)
}

fn verdict(tabulation: Tabulation, printed: Size = 13) -> Text {
  survey = Survey(tabulation.settings.series, tabulation.settings.places, 12)
  verdict_on(lines_of(tabulation)[..printed], tabulation, survey)
}

test "more wheels aren't promised to mend a tie that they never reach" {
  // At x = 9 it's 13.5, and the wheels hold 13.4999… however many there are.
  for decimals in [2, 8, 28] {
    said = verdict(on_31_wheels("x^2/6", decimals, 0))
    expect said.contains("At x = 9, rounding in the setup gave 13 in place of 14.")
    expect not said.contains(promise) and said.ends_with("so more wheels may not mend it.")
  }
}

test "the advice on a drift works when it's followed, and is withheld only at a tie or where it fails" {
  power = each(1, 2, 3)
  divisor = each(-24, -6, 3, 6, 7, 8, 12, 14, 24, 60)
  places: Size = each(0, 1)
  polynomial = "x^({power})/{divisor}"
  cramped = on_31_wheels(polynomial, places + 1, places)
  x = cramped.rows.find_where(row => row.mark != :sound) else return
  is_mended = on_31_wheels(polynomial, 20, places).rows[..=x].all(row => row.mark == :sound)
  if verdict(cramped).contains(promise) {
    expect is_mended
  } else if verdict(cramped).contains(no_promise) {
    expect not is_mended
  } else {
    expect 2 * (Int(x).pow(power) * Int(10).pow(places) % divisor.abs()) == divisor.abs()
  }
}

// The added constant leaves room for only a few wheels after the point, or for none.
test "more wheels are advised just when cranking with them gets further" {
  polynomial = each("7x/12", "x^2/7", "-5x^3/24", "x/3 - 4")
  constant = each("0", "10^27", "6*10^28", "10^29")
  (decimals, places): (Size, Size) = each((0, 0), (1, 0), (1, 1), (29, 29), (30, 30))
  formula = "{polynomial} + {constant}"
  cramped = on_31_wheels(formula, decimals, places)
  n = cramped.rows.find_where(row => row.mark != :sound) else return
  said = verdict(cramped)
  if cramped.rows[n].mark == :overflowed or cramped.rows[n].exact.is_tie(places) {
    expect not said.contains("More wheels")
    return
  }

  gets_further = (30 - decimals).any_below(more => {
    on_31_wheels(formula, decimals + 1 + more, places).rows[..=n].all(row => row.mark == :sound)
  })

  expect said.ends_with(if gets_further { promise } else { no_promise })
}

fn on_two_wheels(polynomial: Str, start: Str, step: Str) -> Tabulation {
  series = series_of(polynomial, start, step)
  tabulate(Settings { series, wheels: 2, decimals: 0, places: 0 }, 12)
}

test "the x at which the result goes below zero is written as the paper writes it" {
  expect verdict(on_two_wheels("60 - 64x", "0", "0.25")).ends_with(" below zero at x = 1.00.")
  expect verdict(on_two_wheels("60 - 48x", "0", "1/3")).ends_with(" below zero at x = 4/3.")
}

test "a verdict on a drift gives no reason for the range, though an overflow follows" {
  tabulation = on_two_wheels("-20x/3", "0", "1")
  expect tabulation.rows[2].mark == :drifted and tabulation.rows[12].mark == :overflowed
  expect verdict(tabulation).ends_with(promise)
}

// A negative total can wrap round to look positive on the wheels, and a positive one negative.
test "only an overflow of a signed result gets a reason, which names its first negative total" {
  first = each(-160, -51, -1, 0, 24, 60, 99, 170)
  rise = each(-70, -8, -2, 0, 9)
  printed = each(1, 13)
  totals = List.filled_by(13, x => first + rise * x)
  tabulation = on_two_wheels("{first} + {rise}x", "0", "1")
  said = verdict(tabulation, printed: printed)
  if totals.find_where(total => total < 0) is some(x)
      and totals[..printed].any(total => not (-50 <= total <= 49)) {
    expect said.ends_with(" since the result goes below zero at x = {x}.")
  } else {
    expect not said.contains("below zero")
  }
}
