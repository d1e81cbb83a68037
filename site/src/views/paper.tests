import test_tabs { css, wait }
import ../helpers { enter_series, open_page, paste_over, press, printout, verdict }

with test_tabs

test "a row is printed at the end of a turn, and taken back with it" {
  tab = open_page()
  expect printout(tab) == ["1 | 1 | 1 | exact"] and tab.is_visible("A table of x³")
  press(tab, "Forward a turn", times: 2)
  expect printout(tab) == ["1 | 1 | 1 | exact", "2 | 8 | 8 | exact", "3 | 27 | 27 | exact"]
  expect verdict(tab) == "All 3 rows are right."
  press(tab, "Back a click")
  expect printout(tab).size == 2
}

test "the example in README.md runs as shown" {
  tab = open_page()
  tab.type("Polynomial", "x^2")
  tab.type("First x", "30")
  tab.type("Wheels per column", "3")
  press(tab, "Forward a turn", times: 2)
  expect tab.is_visible("A table of x²")
  expect printout(tab)
    == ["30 | 900 | 900 | exact", "31 | 961 | 961 | exact", "32 | 24 | 1024 | overflow"]
  expect verdict(tab)
    == "1 of 3 rows is marked. At x = 32, the result ran out of wheels, which hold only 0 to 999."
  tab.type("Wheels per column", "4")
  expect printout(tab).last() == "32 | 1024 | 1024 | exact"
}

test "an overflow is marked, and another wheel mends it" {
  tab = open_page()
  tab.click("Overflow")
  tab.click("Skip to the first spoiled row")
  expect printout(tab)[3..] == ["31 | 961 | 961 | exact", "32 | 24 | 1024 | overflow"]
  expect tab.texts(css("mark")) == ["24"] and tab.count(css(".note.overflowed")) == 1
  expect verdict(tab)
    == "1 of 5 rows is marked. At x = 32, the result ran out of wheels, which hold only 0 to 999."
  tab.type("Wheels per column", "4")
  expect printout(tab)[4] == "32 | 1024 | 1024 | exact" and tab.count(css("mark")) == 0
}

test "a drift is marked from its first false figure" {
  tab = open_page()
  tab.type("Polynomial", "x")
  tab.type("First x", "0")
  tab.type("Step", "2/3")
  tab.type("Wheels after the point", "1")
  tab.type("Decimals printed", "1")
  press(tab, "Forward a turn", times: 3)
  expect printout(tab) == [
    "0 | 0.0 | 0.0 | exact",
    "2/3 | 0.7 | 0.6666… | rounded",
    "4/3 | 1.4 | 1.3333… | drift ↑",
    "2 | 2.1 | 2.0 | drift ↑",
  ]

  expect tab.texts(css("mark")) == ["4", "1"] and tab.count(css(".note.drifted")) == 2
  expect verdict(tab).starts_with("2 of 4 rows are marked. At x = 4/3, rounding in the setup")
  expect verdict(tab).contains(" gave 1.4 in place of 1.3. ")
}

test "the paper scrolls to its newest row, right to the end of the table" {
  tab = open_page()
  tab.click("Sines")
  tab.click("Skip to the first spoiled row")
  wait(1s)
  expect printout(tab).last() == "0.23 | 0.22797 | 0.22797753… | drift ↓"
  tab.click("Skip to the last row")
  wait(1s)
  expect printout(tab).last() == "1.00 | 0.83333 | 0.84166666… | drift ↓"
  expect verdict(tab).starts_with("76 of 101 rows are marked. At x = 0.23,")
  expect tab.is_disabled("Run") and tab.is_disabled("Forward a click")
  sheet = tab.bounding_box(css(".sheet"))
  expect tab.bounding_box(css(".paper .x", text: "1.00")).overlaps(sheet)
}

test "the largest engine is exact in all 31 figures" {
  tab = open_page()
  tab.click("Full size")
  press(tab, "Forward a turn")

  // This is 20017 to the seventh, by Python.
  expect tab.texts(css(".printed")).last() == "1287635448336197810178469998673"
}

test "thirteen figures leave the exact value and its check in sight on a small screen" {
  tab = open_page()
  tab.resize(1024, 768)
  tab.type("Polynomial", "x^7")
  tab.type("Wheels per column", "13")
  tab.click("Skip to the first spoiled row")
  wait(1s)
  expect printout(tab).last() == "72 | 30613004288 | 10030613004288 | overflow"
  expect not tab.overflows_horizontally(css(".sheet"))
}

// The widths are the least at which each layout is used. Every row overflows, the longest note.
test "a line fits across the paper, however many figures it has" {
  set_time_limit(480s)
  tab = open_page()
  tab.type("Step", "0")
  for figures in 1..=31 by 2 {
    nines = "9".repeat(figures + 1)
    tab.type("Wheels per column", "{figures}")
    for (polynomial, start) in [("x", nines), ("{nines} + 1/3", "1")] {
      tab.type("Polynomial", polynomial)
      tab.type("First x", start)
      tab.click("Skip to the last row")
      for width in [320, 705, 993, 1201] {
        tab.resize(width, 768)
        expect not tab.overflows_horizontally(css(".sheet"))
      }
    }
  }
}

test "a tiny exact value keeps its sign, size and figures, and fits on a phone" {
  set_time_limit(120s)
  tab = open_page()
  enter_series(tab, "-x/300000", "0", "1")
  press(tab, "Forward a turn", times: 3)
  expect printout(tab) == [
    "0 | 0 | 0 | exact",
    "1 | 0 | −0.00000333… | rounded",
    "2 | 0 | −0.00000666… | rounded",
    "3 | 0 | −0.00001 | rounded",
  ]

  for width in [320, 390] {
    tab.resize(width, 800)
    expect not tab.overflows_horizontally(css(".sheet"))
  }

  paste_over(tab, "Polynomial", "x/3/10^30")
  press(tab, "Forward a turn")
  expect printout(tab)[1] == "1 | 0 | 3.33… × 10⁻³¹ | rounded"
  for width in [320, 390] {
    tab.resize(width, 800)
    expect not tab.overflows_horizontally(css(".sheet"))
    expect not tab.overflows_horizontally(css("html"))
  }
}
