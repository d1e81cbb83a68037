import test_tabs { BrowserTab, css }
import ../helpers { enter_series, forecast, open_page, set_wheels }

with test_tabs

const all_right = "These wheels will print all 101 rows right."
const no_choice = "No choice of wheels prints them all right."

test "a step that spoils the cubes is forecast before the crank is turned" {
  tab = open_page()
  expect forecast(tab) == all_right
  tab.type("Step", "0.1")
  expect forecast(tab)
    == "99 of 101 rows will be marked, first at x = 1.2."
      + " All would be right on 7 wheels, with 3 after the point."
}

test "the forecast agrees with the paper in every example, wherever the crank is" {
  set_time_limit(120s)
  tab = open_page()
  for (example, marked, x, remedy) in [
    ("Overflow", 97, "32", "5 wheels"),
    ("Circle areas", 34, "3.6", "11 wheels, with 8 after the point"),
    ("Sines", 76, "0.23", "13 wheels, with 12 after the point"),
  ] {
    tab.click(example)
    said = "{marked} of 101 rows will be marked, first at x = {x}. All would be right on {remedy}."
    expect forecast(tab) == said
    tab.click("Skip to the first spoiled row")
    expect forecast(tab) == said and tab.texts(css(".paper .x")).last() == x
    tab.click("Skip to the last row")
    expect forecast(tab) == said
    expect tab.texts(css(".verdict"))[0].starts_with("{marked} of 101 rows are marked. At x = {x},")
  }

  for example in ["Cubes", "Primes", "Long carry", "Full size"] {
    tab.click(example)
    tab.click("Skip to the last row")
    expect forecast(tab) == all_right and tab.is_visible("All 101 rows are right.")
  }
}

test "fewer wheels are offered when they'd do as well" {
  tab = open_page()
  tab.click("Thrown ball")
  expect forecast(tab) == "{all_right} So would 6 wheels, with 3 after the point."
  tab.click("Cubes")
  tab.type("Polynomial", "7")
  expect forecast(tab) == "{all_right} So would 1 wheel."
}

test "fewer wheels after the point are offered when they mend a tie" {
  tab = open_page()
  enter_series(tab, "x^3/6", "0", "0.5")
  set_wheels(tab, 10, 4, 0)
  expect forecast(tab)
    == "8 of 101 rows will be marked, first at x = 3.0."
      + " All would be right on 8 wheels, with 3 after the point."
}

test "nothing is offered when every choice overflows" {
  tab = open_page()
  tab.click("Full size")
  tab.type("First x", "26000")
  expect forecast(tab) == "52 of 101 rows will be marked, first at x = 26833. {no_choice}"
}

test "the forecast writes a ratio as the paper does, and keeps to the table while a field is broken" {
  tab = open_page()
  enter_series(tab, "x", "0", "2/3")
  set_wheels(tab, 7, 1, 1)
  said = forecast(tab)
  expect said.starts_with("99 of 101 rows will be marked, first at x = 4/3. All would be right on ")
  tab.type("First x", "?")
  expect forecast(tab) == said
}
