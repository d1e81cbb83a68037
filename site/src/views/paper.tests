import test_tabs { BrowserTab, css, wait }
import ../helpers { enter_series, open_page, press, set_wheels }

with test_tabs

const halved = "Half of their range is kept for negative numbers, since the result goes below zero"

// Each line on the paper, with its four cells.
fn printout(tab: BrowserTab) -> List<Text> {
  columns = [
    tab.texts(css(".paper .x")), tab.texts(css(".printed")), tab.texts(css(".exact")),
    tab.texts(css(".note")),
  ]
  List.filled_by(columns[0].size, n => columns.map(cells => cells[n]).join(" | "))
}

fn verdict(tab: BrowserTab) -> Text { tab.texts(css(".verdict")).join("") }

test "a row is printed at the end of a turn, and taken back with it" {
  tab = open_page()
  expect printout(tab) == ["1 | 1 | 1 | exact"] and tab.is_visible("A table of x³")
  press(tab, "Forward a turn", times: 2)
  expect printout(tab) == ["1 | 1 | 1 | exact", "2 | 8 | 8 | exact", "3 | 27 | 27 | exact"]
  expect verdict(tab) == "All 3 rows are right."
  press(tab, "Back a click")
  expect printout(tab).size == 2
}

test "an overflow is marked, and another wheel mends it" {
  tab = open_page()
  tab.click("Overflow")
  tab.click("Skip to the first spoiled row")
  expect printout(tab)[3..] == ["31 | 961 | 961 | exact", "32 | 24 | 1024 | overflow"]
  expect tab.texts(css("mark")) == ["24"] and tab.count(css(".note.overflowed")) == 1
  expect verdict(tab)
    == "1 of 5 rows is marked. At x = 32, the result ran out of wheels, which hold only 0 to 999."
  tab.type("Wheels per column", "4")
  expect printout(tab)[4] == "32 | 1024 | 1024 | exact" and tab.count(css("mark")) == 0
}

test "a drift is marked from its first false figure" {
  tab = open_page()
  tab.type("Polynomial", "x")
  tab.type("First x", "0")
  tab.type("Step", "2/3")
  tab.type("Wheels after the point", "1")
  tab.type("Decimals printed", "1")
  press(tab, "Forward a turn", times: 3)
  expect printout(tab) == [
    "0 | 0.0 | 0.0 | exact",
    "2/3 | 0.7 | 0.6666… | rounded",
    "4/3 | 1.4 | 1.3333… | drift ↑",
    "2 | 2.1 | 2.0 | drift ↑",
  ]

  expect tab.texts(css("mark")) == ["4", "1"] and tab.count(css(".note.drifted")) == 2
  expect verdict(tab).starts_with("2 of 4 rows are marked. At x = 4/3, rounding in the setup")
  expect verdict(tab).contains(" gave 1.4 in place of 1.3. ")
}

test "the paper scrolls to its newest row, right to the end of the table" {
  tab = open_page()
  tab.click("Sines")
  tab.click("Skip to the first spoiled row")
  wait(1s)
  expect printout(tab).last() == "0.23 | 0.22797 | 0.22797753… | drift ↓"
  tab.click("Skip to the last row")
  wait(1s)
  expect printout(tab).last() == "1.00 | 0.83333 | 0.84166666… | drift ↓"
  expect verdict(tab).starts_with("76 of 101 rows are marked. At x = 0.23,")
  expect tab.is_disabled("Run") and tab.is_disabled("Forward a click")
  sheet = tab.bounding_box(css(".sheet"))
  expect tab.bounding_box(css(".paper .x", text: "1.00")).overlaps(sheet)
}

test "the largest engine is exact in all 31 figures" {
  tab = open_page()
  tab.click("Full size")
  press(tab, "Forward a turn")

  // This is 20017 to the seventh, by Python.
  expect tab.texts(css(".printed")).last() == "1287635448336197810178469998673"
}

test "a table that goes negative overflows at half the range" {
  tab = open_page()
  tab.type("Polynomial", "-x^2")
  tab.type("Wheels per column", "3")
  tab.type("Wheels after the point", "1")
  tab.click("Skip to the first spoiled row")
  expect printout(tab)[6..] == ["7 | −49 | −49 | exact", "8 | 36 | −64 | overflow"]
  expect verdict(tab).ends_with("which hold only −50.0 to 49.9. {halved} at x = 1.")
}

test "the verdict says why a range is halved, before the negative row is printed" {
  tab = open_page()
  enter_series(tab, "99 - x", "0", "1")
  set_wheels(tab, 2, 0, 0)
  expect verdict(tab)
    == "1 of 1 row is marked. At x = 0, the result ran out of wheels, which hold only −50 to 49."
      + " {halved} at x = 100."
}

test "a result that goes below zero only by drift is the reason too" {
  tab = open_page()
  enter_series(tab, "x^2", "-8", "0.13")
  set_wheels(tab, 4, 2, 0)
  expect verdict(tab).ends_with("which hold only −50.00 to 49.99. {halved} at x = −1.89.")
}

test "an overflow of the whole range needs no reason, even at the last row" {
  tab = open_page()
  tab.click("Overflow")
  tab.click("Skip to the first spoiled row")
  tab.click("Skip to the last row")
  expect verdict(tab).starts_with("97 of 101 ")
    and verdict(tab).ends_with("which hold only 0 to 999.")
}

test "thirteen figures leave the exact value and its check in sight on a small screen" {
  tab = open_page()
  tab.resize(1024, 768)
  tab.type("Polynomial", "x^7")
  tab.type("Wheels per column", "13")
  tab.click("Skip to the first spoiled row")
  wait(1s)
  expect printout(tab).last() == "72 | 30613004288 | 10030613004288 | overflow"
  expect not tab.overflows_horizontally(css(".sheet"))
}

// The widths are the least at which each layout is used. Every row overflows, the longest note.
test "a line fits across the paper, however many figures it has" {
  set_time_limit(480s)
  tab = open_page()
  tab.type("Step", "0")
  for figures in 1..=31 by 2 {
    nines = "9".repeat(figures + 1)
    tab.type("Wheels per column", "{figures}")
    for (polynomial, start) in [("x", nines), ("{nines} + 1/3", "1")] {
      tab.type("Polynomial", polynomial)
      tab.type("First x", start)
      tab.click("Skip to the last row")
      for width in [320, 705, 993, 1201] {
        tab.resize(width, 768)
        expect not tab.overflows_horizontally(css(".sheet"))
      }
    }
  }
}
