import test_tabs { css, wait }
import ../helpers {
  enter_series, forecast, open_page, paste_over, position, press, set_wheels, sliders, switch_label,
  verdict, wheels,
}

with test_tabs

const all_right = "These wheels will print all 101 rows right."
const no_choice = "No choice of wheels prints them all right."

test "a step that spoils the cubes is forecast before the crank is turned" {
  tab = open_page()
  expect forecast(tab) == all_right
  tab.type("Step", "0.1")
  expect forecast(tab)
    == "99 of 101 rows will be marked, first at x = 1.2."
      + " All would be right on 7 wheels, with 3 after the point."
}

test "the forecast agrees with the paper in every example, wherever the crank is" {
  set_time_limit(120s)
  tab = open_page()
  for (example, marked, x, remedy) in [
    ("Overflow", 97, "32", "5 wheels"),
    ("Circle areas", 34, "3.6", "11 wheels, with 8 after the point"),
    ("Sines", 76, "0.23", "13 wheels, with 12 after the point"),
  ] {
    tab.click(example)
    said = "{marked} of 101 rows will be marked, first at x = {x}. All would be right on {remedy}."
    expect forecast(tab) == said
    tab.click("Skip to the first spoiled row")
    expect forecast(tab) == said and tab.texts(css(".paper .x")).last() == x
    tab.click("Skip to the last row")
    expect forecast(tab) == said
    expect verdict(tab).starts_with("{marked} of 101 rows are marked. At x = {x},")
  }

  for example in ["Cubes", "Primes", "Long carry", "Full size"] {
    tab.click(example)
    tab.click("Skip to the last row")
    expect forecast(tab) == all_right and tab.is_visible("All 101 rows are right.")
  }
}

test "fewer wheels are offered when they'd do as well" {
  tab = open_page()
  tab.click("Thrown ball")
  expect forecast(tab) == "{all_right} So would 6 wheels, with 3 after the point."
  tab.click("Cubes")
  tab.type("Polynomial", "7")
  expect forecast(tab) == "{all_right} So would 1 wheel."
}

test "fewer wheels after the point are offered when they mend a tie" {
  tab = open_page()
  enter_series(tab, "x^3/6", "0", "0.5")
  set_wheels(tab, 10, 4, 0)
  expect forecast(tab)
    == "8 of 101 rows will be marked, first at x = 3.0."
      + " All would be right on 8 wheels, with 3 after the point."
}

test "nothing is offered when every choice overflows" {
  tab = open_page()
  tab.click("Full size")
  tab.type("First x", "26000")
  expect forecast(tab) == "52 of 101 rows will be marked, first at x = 26833. {no_choice}"
  tab.click(switch_label)
  expect sliders(tab) == "31, 0, 0"
}

test "the forecast writes a ratio as the paper does, and keeps to the table while a field is broken" {
  tab = open_page()
  enter_series(tab, "x", "0", "2/3")
  set_wheels(tab, 7, 1, 1)
  said = forecast(tab)
  expect said.starts_with("99 of 101 rows will be marked, first at x = 4/3. All would be right on ")
  tab.type("First x", "?")
  expect forecast(tab) == said
}

test "the switch starts off, and then the wheels follow the decimals printed up to 30" {
  tab = open_page()
  tab.type("Step", "0.1")
  expect not tab.is_checked(switch_label) and sliders(tab) == "7, 0, 0"
  tab.click(switch_label)
  expect sliders(tab) == "7, 3, 0" and forecast(tab) == all_right
  press(tab, "Forward a turn")
  tab.type("Decimals printed", "5")
  expect sliders(tab) == "9, 5, 5" and wheels(tab, 0) == "000133100"
  expect tab.texts(css(".printed")) == ["1.00000", "1.33100"]
  tab.type("Decimals printed", "28")
  expect sliders(tab) == "31, 28, 28"
  expect forecast(tab) == "11 of 101 rows will be marked, first at x = 10.0. {no_choice}"
  tab.type("Decimals printed", "30")
  expect sliders(tab) == "31, 30, 30" and tab.attribute("Decimals printed", "max") == "30"
  tab.type("Decimals printed", "0")
  expect sliders(tab) == "7, 3, 0" and tab.is_checked(switch_label)
}

test "the switch mends a spoiled row in place, and a wheel slider takes over from it" {
  tab = open_page()
  tab.click("Circle areas")
  tab.click("Skip to the first spoiled row")
  tab.click(switch_label)
  expect sliders(tab) == "11, 8, 2" and position(tab) == "Turn 26, click 0"
  expect tab.texts(css(".printed")).last() == "40.72" and tab.count(css(".note.drifted")) == 0
  tab.type("Wheels after the point", "7")
  expect not tab.is_checked(switch_label) and sliders(tab) == "11, 7, 2"
  expect forecast(tab).starts_with("1 of 101 rows will be marked, ")
  tab.click(switch_label)
  tab.type("Wheels per column", "12")
  expect not tab.is_checked(switch_label) and sliders(tab) == "12, 8, 2"
  expect position(tab) == "Turn 26, click 0"
}

test "an example turns the switch off, and stays spoiled" {
  tab = open_page()
  tab.click("Sines")
  tab.click(switch_label)
  expect sliders(tab) == "13, 12, 5"
  tab.click("Overflow")
  expect not tab.is_checked(switch_label) and sliders(tab) == "3, 0, 0"
}

test "the wheels follow the polynomial, the first x and the step, and each starts a new table" {
  tab = open_page()
  tab.click(switch_label)
  for (polynomial, start, step, best) in [
    ("500 - 5x", "0", "1", "3, 0, 0"),
    ("500 - 6x", "0", "1", "4, 0, 0"),
    ("499 - 6x", "0", "1", "3, 0, 0"),
    ("499 - 6x", "-1", "1", "4, 0, 0"),
    ("499 - 6x", "-1", "100", "6, 0, 0"),
    ("x/12", "0", "1", "4, 3, 0"),
  ] {
    press(tab, "Forward a turn")
    enter_series(tab, polynomial, start, step)
    expect sliders(tab) == best and position(tab) == "Turn 0, click 0"
  }

  expect forecast(tab) == "8 of 101 rows will be marked, first at x = 6. {no_choice}"
}

test "while a field can't be read, the switch goes by the table that the engine kept" {
  tab = open_page()
  enter_series(tab, "x/12", "0", "1")
  tab.click(switch_label)
  said = forecast(tab)
  paste_over(tab, "Polynomial", "x/")
  expect sliders(tab) == "4, 3, 0" and forecast(tab) == said
  tab.type("Wheels per column", "20")
  tab.click(switch_label)
  expect sliders(tab) == "4, 3, 0" and tab.value("Polynomial") == "x/"
  tab.type("Decimals printed", "1")
  expect sliders(tab) == "5, 4, 1" and tab.is_visible("A table of x/12")
}

test "the switch forgets decimals that were squeezed out, and turning it off moves nothing" {
  tab = open_page()
  tab.click("Thrown ball")
  tab.type("Wheels per column", "2")
  expect sliders(tab) == "2, 1, 1"
  tab.click(switch_label)
  expect sliders(tab) == "6, 3, 1"
  tab.click(switch_label)
  expect sliders(tab) == "6, 3, 1" and tab.attribute("Decimals printed", "max") == "3"
  tab.type("Step", "0.001")
  expect sliders(tab) == "6, 3, 1" and not tab.is_checked(switch_label)
}

test "the motor runs on while the switch changes the wheels" {
  tab = open_page()
  tab.click("Circle areas")
  tab.click("Run")
  wait(5s)
  tab.click(switch_label)
  expect tab.is_visible("Pause") and tab.texts(css(".count")) == ["1"]
}
