import ./samples { Divisor, Small, series_of }
import ./tabulation { Settings, tabulate }

fn survey_of(polynomial: Str, start: Str, step: Str, places: Size) -> Survey {
  Survey(series_of(polynomial, start, step), places, 100)
}

fn drifts(survey: Survey) -> List<Int> { survey.trials.map(trial => Int(trial.drifted)) }

test "the sines drift less with each wheel after the point, from the fifth" {
  survey = survey_of("x - x^3/6 + x^5/120", "0", "0.01", 5)
  expect drifts(survey) == [97, 79, 77, 76, 76, 10, 3] + List.filled(19, 0)
  expect survey.trials[0].decimals == 5 and survey.trials[25].decimals == 30
}

test "more wheels after the point can drift more" {
  expect drifts(survey_of("x^3/6", "0", "0.5", 0)) == [98, 97, 92, 0] + List.filled(27, 8)
}

// These counts were worked out separately, with Python's fractions.
test "a drift is counted even where every column would overflow" {
  survey = survey_of("10^35 + x/3", "0", "1", 0)
  expect drifts(survey)[..4] == [99, 84, 16, 0] and survey.trials.all(trial => trial.wheels is none)
}

fn wheels_for(constant: Str) -> WheelCount? { survey_of(constant, "0", "1", 0).trials[0].wheels }

test "a result needs another wheel just past each end of its range" {
  expect ["0", "9", "10", "-5", "-6"].map(wheels_for) == [1, 1, 2, 1, 2]
  expect ["499 - 5x", "500 - 6x", "-500 + 5x", "-501 + 5x"].map(wheels_for) == [3, 4, 3, 4]
  expect ["10^31 - 1", "10^31", "-5*10^30", "-5*10^30 - 1"].map(wheels_for) == [31, none, 31, none]
}

test "a result that goes below zero only by drift has half the range" {
  expect survey_of("x^2", "-8", "0.13", 0).trials[2..=4].map(trial => trial.wheels) == [5, 5, 6]
}

type Few = Int where 0 <= it <= 4

test "a trial agrees with the engine, at every degree" (
  coefficients: [Small; 8],
  divisor: Divisor,
  start: Small,
  places: Few,
  unprinted: Few,
) {
  for size in 1..=8 {
    terms = List.filled_by(size, power => "{coefficients[power]}x^{power}").join(" + ")
    series = series_of("({terms})/{divisor}", "{start}", "1/{divisor}")
    trial = Survey(series, places, 6).trials[unprinted]
    wheels = trial.wheels else panic("these totals are small")
    settings = Settings { series, wheels, decimals: places + unprinted, places }
    rows = tabulate(settings, 6).rows
    expect rows.count(row => row.mark == :drifted) == trial.drifted
    expect rows.all(row => row.mark != :overflowed)
    if wheels - 1 > settings.decimals {
      cramped = tabulate(Settings { ..settings, wheels: wheels - 1 }, 6)
      expect cramped.rows.any(row => row.mark == :overflowed)
    }
  }
}
