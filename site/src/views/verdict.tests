// What the verdict under the paper says.
import test_tabs
import ../helpers {
  enter_series, open_page, paste_over, printout, set_wheels, skip_to_end, verdict,
}

with test_tabs

const no_remedy = "More wheels after the point can’t put off the first spoiled row."
const remedy = "More wheels after the point hold that off."

const halved = "Half of their range is kept for negative numbers, since the result goes below zero"

const halved_by_drift =
  "Half of their range is kept for negative numbers, since drift takes the result below zero"

test "on opening, the verdict says where the first row comes from" {
  expect verdict(open_page()) == "The first row is set by hand. The crank makes the rest."
}

test "more wheels after the point aren't advised where one would overflow every row" {
  tab = open_page()
  tab.click("Full size")
  paste_over(tab, "Polynomial", "8x^7/9")
  skip_to_end(tab)
  expect verdict(tab).contains(" At x = 20051, ") and verdict(tab).ends_with(no_remedy)
}

test "more wheels after the point are advised until there are none to add" {
  tab = open_page()
  tab.click("Circle areas")
  skip_to_end(tab)
  expect verdict(tab).ends_with(remedy)
  enter_series(tab, "x/3", "0", "0.01")
  set_wheels(tab, 31, 29, 29)
  skip_to_end(tab)
  expect verdict(tab).ends_with(remedy)
  set_wheels(tab, 31, 30, 30)
  skip_to_end(tab)
  expect verdict(tab).contains(" At x = 0.02, ") and verdict(tab).ends_with(no_remedy)
}

test "more wheels after the point aren't advised where they'd spoil an earlier row" {
  tab = open_page()
  enter_series(tab, "7x/12", "0", "1")
  set_wheels(tab, 7, 1, 0)
  skip_to_end(tab)
  expect verdict(tab).contains(" At x = 11, ") and verdict(tab).ends_with(no_remedy)
  set_wheels(tab, 7, 2, 0)
  expect verdict(tab).contains(" At x = 6, ")
    and verdict(tab).ends_with("so more wheels may not mend it.")
}

// Beside 10^29, one wheel after the point drifts at the same row, and two overflow.
test "more wheels after the point are advised only if there's room for enough of them" {
  (polynomial, advice) = each(("10^29 + x/7", no_remedy), ("10^28 + x/7", remedy))
  tab = open_page()
  enter_series(tab, polynomial, "0", "1")
  set_wheels(tab, 31, 0, 0)
  tab.click("Skip to the first spoiled row")
  expect verdict(tab).contains(" At x = 4, ") and verdict(tab).ends_with(advice)
}

test "a table that goes negative overflows at half the range" {
  tab = open_page()
  tab.type("Polynomial", "-x^2")
  tab.type("Wheels per column", "3")
  tab.type("Wheels after the point", "1")
  tab.click("Skip to the first spoiled row")
  expect printout(tab)[6..] == ["7 | −49 | −49 | exact", "8 | 36 | −64 | overflow"]
  expect verdict(tab).ends_with("which hold only −50.0 to 49.9. {halved} at x = 1.")
}

test "the verdict says why a range is halved, before the negative row is printed" {
  tab = open_page()
  enter_series(tab, "99 - x", "0", "1")
  set_wheels(tab, 2, 0, 0)
  expect verdict(tab)
    == "1 of 1 row is marked. At x = 0, the result ran out of wheels, which hold only −50 to 49."
      + " {halved} at x = 100."
}

test "a result that goes below zero only by drift is said to" {
  tab = open_page()
  enter_series(tab, "x^2", "-8", "0.13")
  set_wheels(tab, 4, 2, 0)
  expect verdict(tab).ends_with("which hold only −50.00 to 49.99. {halved_by_drift} at x = −1.89.")

  // The exact value there is 0, which isn't below zero either.
  enter_series(tab, "x^2 - 5x + 6", "0", "1/3")
  set_wheels(tab, 2, 1, 0)
  expect verdict(tab).ends_with("{halved_by_drift} at x = 2.")
}

test "an overflow of the whole range needs no reason, even at the last row" {
  tab = open_page()
  tab.click("Overflow")
  skip_to_end(tab)
  expect verdict(tab).starts_with("97 of 101 ")
    and verdict(tab).ends_with("which hold only 0 to 999.")
}
