import ./samples { Divisor, Small, series_of }
import ./series { Series }
import ./tabulation { Settings, tabulate }

fn best_for(polynomial: Str, start: Str, step: Str, places: Size) -> (Int, Int, Bool) {
  best = best_choice(Survey(series_of(polynomial, start, step), places, 100))
  (best.wheels, best.decimals, best.is_right)
}

test best_for {
  "x^3", "1", "1", 0                    => (7, 0, true)
  "x^3", "1", "0.1", 0                  => (7, 3, true)
  "x^3", "1", "0.1", 5                  => (9, 5, true)
  "x^3", "1", "0.1", 28                 => (31, 28, false)
  "3.14159265x^2", "1", "0.1", 2        => (11, 8, true)
  "x - x^3/6 + x^5/120", "0", "0.01", 5 => (13, 12, true)
  "x^3/6", "0", "0.5", 0                => (8, 3, true)
  "500 - 5x", "0", "1", 0               => (3, 0, true)
  "500 - 6x", "0", "1", 0               => (4, 0, true)
  "499 - 6x", "0", "1", 0               => (3, 0, true)
  "x/12", "0", "1", 0                   => (4, 3, false)
  "x^7", "26000", "17", 0               => (31, 0, false)
  "0", "0", "0", 0                      => (1, 0, true)
  "1/3", "0", "1", 30                   => (31, 30, true)
}

// Finds the best wheels as README.md defines them, by trying every choice on the engine itself.
fn best_by_cranking(series: Series, places: Size, turns: Size) -> Choice {
  var choices = List<(Int, Int, Int)>()
  for wheels in 1..=31 {
    for decimals in places..wheels {
      rows = tabulate(Settings { series, wheels, decimals, places }, turns).rows
      if rows.any(row => row.mark == :overflowed) { continue }
      choices.push((rows.count(row => row.mark == :drifted), wheels, decimals))
    }
  }

  (drifted, wheels, decimals) = choices.min()
    else return Choice { wheels: 31, decimals: places, is_right: false }
  Choice { wheels, decimals, is_right: drifted == 0 }
}

fn expect_best(polynomial: Str, start: Str, step: Str, places: Size) {
  series = series_of(polynomial, start, step)
  expect best_choice(Survey(series, places, 8)) == best_by_cranking(series, places, 8)
}

test "the best is the one that's found by cranking every choice, in awkward tables" {
  (polynomial, start, step) = each(
    // Ties drift however many wheels there are.
    ("x/12", "0", "1"),
    ("-x^2/6", "3", "1"),
    // With few wheels after the point, these round up to another digit or drift below zero.
    ("9.96", "0", "1"),
    ("x^2", "-3", "0.37"),
    // Only the choices that drift have room, and then none has.
    ("10^29 + x/7", "0", "1"),
    ("10^31 - 4 + x", "0", "1"),
  )

  expect_best(polynomial, start, step, each(0, 1))
}

type Places = Int where 0 <= it <= 30

test "it's also the one that's found by cranking in generated tables" (
  a: Small,
  b: Small,
  c: Small,
  divisor: Divisor,
  places: Places,
) {
  expect_best("({a}x^2 + {b}x + {c})/{divisor}", "-1", "1/3", places)
}
