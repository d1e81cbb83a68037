import test_tabs { BrowserTab, css, wait }
import ../helpers { open_page, paste_over, press, totals, wheels }

with test_tabs

fn remark(tab: BrowserTab) -> Text { tab.texts(css("#remark")).join("") }

fn pressed(tab: BrowserTab) -> List<Text> { tab.texts(css("[aria-pressed=true]")) }

test "the page opens with the story of the cubes" {
  expect remark(open_page())
    == "Turn the crank, and 1, 8, 27 and 64 come out with no multiplying at all."
}

test "an example is pressed, and tells its story, just while the settings are its own" {
  story = "Three wheels stop at 999, and the square of 32 is 1024."
  tab = open_page()
  tab.click("Overflow")
  expect remark(tab) == story
  tab.type("Wheels per column", "4")
  expect remark(tab) == "The engine is set for x², which takes 3 columns."
  expect pressed(tab).is_empty()
  tab.type("Wheels per column", "3")
  expect remark(tab) == story and pressed(tab) == ["Overflow"]
}

test "a typed polynomial gets its starting differences" {
  tab = open_page()
  tab.type("Polynomial", "(x + 1)(x + 2)")
  tab.type("First x", "3")
  tab.type("Step", "2")

  // At 1, 3 and 5 it's 6, 20 and 42.
  expect totals(tab) == ["20", "22", "8"]
  expect remark(tab) == "The engine is set for x² + 3x + 2, which takes 3 columns."
}

test "the polynomial may have a name or a bracketed power, but the step can't have a name" {
  tab = open_page()
  for text in ["y = x^2", "f(x)=x^2", "x^(2)"] {
    tab.click("Cubes")
    tab.type("Polynomial", text)
    expect tab.is_visible("A table of x²") and totals(tab) == ["1", "3", "2"]
  }

  for text in ["y =", "y = y = x", "x^2 = 4", "x^(1/2)"] {
    tab.type("Polynomial", text)
    expect tab.attribute("Polynomial", "aria-invalid") == "true"
  }

  tab.type("Step", "y = 1")
  expect tab.attribute("Step", "aria-invalid") == "true"
}

const root_advice = "A power has to be a whole number, and half of x is x/2."
const recurring_advice = "Write a recurring decimal as a fraction, or a product with *."

test "a root or a recurring decimal is refused in any field, and the engine keeps its table" {
  set_time_limit(120s)
  tab = open_page()
  for (field, text, advice) in [
    ("Polynomial", "x^1/2", root_advice),
    ("Polynomial", "x**1/3", root_advice),
    ("Polynomial", "(x + 1)^1 / 2", root_advice),
    ("Polynomial", "0.1(6)x", recurring_advice),
    ("Step", "0.(3)", recurring_advice),
    ("First x", "2^1/2", root_advice),
  ] {
    tab.click("Cubes")
    paste_over(tab, field, text)
    expect remark(tab).starts_with("{field}: {advice} ")
    expect tab.attribute(field, "aria-invalid") == "true"
    expect tab.is_visible("A table of x³") and totals(tab) == ["1", "7", "6", "6"]
  }
}

test "a negative difference goes on the wheels as its complement" {
  tab = open_page()
  tab.click("Thrown ball")
  expect totals(tab) == ["0.000", "4.851", "−0.098"] and wheels(tab, 2) == "9999902"
  expect tab.value("Step") == "0.1" and tab.value("Wheels after the point") == "3"
  expect pressed(tab) == ["Thrown ball"]
  expect tab.texts(css(".place")) == ["×0.001", "×0.01", "×0.1", "×1", "×10", "×100", "×1000"]
}

test "a half-typed field is explained, and the engine keeps its place" {
  tab = open_page()
  press(tab, "Forward a turn")
  tab.type("Step", "1/")
  expect remark(tab).starts_with("Step: Something is missing at the end.")
  expect tab.attribute("Step", "aria-invalid") == "true" and totals(tab)[0] == "8"
  tab.type("Step", "1/1")
  expect tab.count(css("[aria-invalid=true]")) == 0 and totals(tab)[0] == "8"
}

test "every unreadable field is marked, and the remark explains the first of them" {
  tab = open_page()
  tab.type("Step", "")
  paste_over(tab, "First x", "x")
  paste_over(tab, "Polynomial", "1/x")
  for field in ["Polynomial", "First x", "Step"] {
    expect tab.attribute(field, "aria-invalid") == "true"
  }

  expect remark(tab)
    == "Polynomial: Dividing by x doesn’t give a polynomial."
      + " Until that’s mended, the engine keeps its last table."
  paste_over(tab, "Polynomial", "x^2")
  expect remark(tab).starts_with("First x: This has to be a plain number, with no x.")
  paste_over(tab, "First x", "1")
  expect remark(tab).starts_with("Step: There’s nothing here yet.")
  expect tab.is_visible("A table of x³")
  tab.type("Step", "1")
  expect tab.is_visible("A table of x²")
}

test "a new polynomial stops the motor and starts a new table" {
  tab = open_page()
  tab.click("Run")
  wait(5s)
  tab.type("Polynomial", "5")
  wait(5s)
  expect totals(tab) == ["5"] and tab.is_disabled("Rewind")
}

test "changing the wheels keeps the row, and choosing the example again rewinds" {
  tab = open_page()
  press(tab, "Forward a turn", times: 4)
  tab.type("Wheels per column", "2")
  expect wheels(tab, 0) == "25"
  tab.type("Wheels per column", "3")
  expect wheels(tab, 0) == "125"
  tab.click("Cubes")
  expect wheels(tab, 0) == "0000001"
}

test "decimals that are squeezed out come back with the wheels" {
  tab = open_page()
  tab.click("Sines")
  tab.type("Wheels per column", "1")
  expect tab.texts(css(".slider b")) == ["1", "0", "0"] and tab.is_disabled("Decimals printed")
  tab.type("Wheels per column", "9")
  expect tab.texts(css(".slider b")) == ["9", "8", "5"]
  expect tab.value("Wheels after the point") == "8" and tab.value("Decimals printed") == "5"
  expect tab.count(css(".column[data-order='0'] .decimal")) == 5
  expect tab.count(css(".column[data-order='0'] .unprinted")) == 3
}
