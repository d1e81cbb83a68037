import ./series { series_of }
import ./tabulation { Settings, tabulate }

const promise = "More wheels after the point hold that off."

fn table_of(polynomial: Str, decimals: Size, places: Size) -> Tabulation {
  tabulate(Settings { series: series_of(polynomial, "0", "1"), wheels: 31, decimals, places }, 12)
}

fn verdict(tabulation: Tabulation) -> Text { verdict_on(lines_of(tabulation), tabulation) }

test "more wheels aren't promised to mend a tie that they never reach" {
  // At x = 9 it's 13.5, and the wheels hold 13.4999… however many there are.
  for decimals in [2, 8, 28] {
    said = verdict(table_of("x^2/6", decimals, 0))
    expect said.contains("At x = 9, rounding in the setup gave 13 in place of 14.")
    expect not said.contains(promise) and said.ends_with("so more wheels may not mend it.")
  }
}

test "the advice on a drift works when it's followed, and only a tie goes without it" {
  power = each(1, 2, 3)
  divisor = each(-24, -6, 3, 6, 7, 8, 12, 14, 24, 60)
  places: Size = each(0, 1)
  polynomial = "x^{power}/{divisor}"
  cramped = table_of(polynomial, places + 1, places)
  x = cramped.rows.find_where(row => row.mark != :sound) else return
  if verdict(cramped).contains(promise) {
    expect table_of(polynomial, 20, places).rows[x].mark == :sound
  } else {
    expect 2 * (Int(x).pow(power) * Int(10).pow(places) % divisor.abs()) == divisor.abs()
  }
}
