import test_tabs { BrowserTab, css }
import ../helpers { enter_series, open_page, reads_as, set_wheels, skip_to_end }
import ../rules/samples { series_of }

with test_tabs

// The charts' scales run from 182 at the bottom to 22 at the top.
fn last_dot(tab: BrowserTab) -> Text? { tab.attribute(css(".dot:last-of-type"), "cy") }

test "the dots follow the curve until the wheels overflow" {
  tab = open_page()
  tab.click("Overflow")
  tab.type("First x", "0")
  tab.click("Skip to the first spoiled row")
  expect tab.texts(css(".scale"))[..2] == ["10000", "0"] and tab.is_visible("x from 0 to 100")
  expect tab.count(css(".dot.sound")) == 32 and tab.count(css(".dot.overflowed")) == 1

  // 32² is printed as 24, and the curve passes through 1024 and then 2500 at x = 50.
  expect last_dot(tab) == "181.6"
  points = tab.attribute(css(".curve"), "points") else ""
  expect points.contains(" 168.6,165.6 ") and points.contains(" 260.0,142.0 ")
}

test "an exact table has no error bars" {
  tab = open_page()
  tab.click("Skip to the last row")
  expect tab.is_visible("No error at all so far") and tab.count(css(".bar")) == 0
}

test "the error climbs by powers of ten toward the last printed place" {
  tab = open_page()
  tab.click("Circle areas")
  tab.click("Skip to the first spoiled row")
  expect tab.count(css(".bar.sound")) == 26 and tab.count(css(".bar.drifted")) == 1
  expect tab.texts(css(".scale"))[2..] == ["0.1", "10⁻⁷ or less"]

  // The error is 0.000720744 there, which is 3.858 of the scale's 6 steps up. The line is at 5.
  expect tab.attribute(css(".bar.drifted"), "y2") == "79.1"
  expect tab.attribute(css(".limit"), "y1") == "48.7"
}

test "a constant runs along the middle" {
  tab = open_page()
  tab.type("Polynomial", "0")
  expect last_dot(tab) == "102.0"
}

test "tiny values label the charts with their figures and their size" {
  tab = open_page()
  enter_series(tab, "x^2", "0", "0.0000003")
  set_wheels(tab, 16, 14, 14)
  expect tab.texts(css(".scale"))[..2] == ["9 × 10⁻¹⁰", "0"]
  expect tab.texts(css(".range")) == ["x from 0 to 0.00003", "x from 0 to 0.00003"]
}

test "the curve's scale isn't rounded, however few decimals are printed" {
  tab = open_page()
  enter_series(tab, "x", "0", "1/150")
  expect tab.texts(css(".scale"))[..2] == ["0.6666…", "0"]

  // Every row prints as 0 here, and the exact curve still climbs from the bottom to the top.
  enter_series(tab, "x^2", "0", "0.0000003")
  expect tab.texts(css(".scale"))[..2] == ["9 × 10⁻¹⁰", "0"]
  points = tab.attribute(css(".curve"), "points") else ""
  expect points.starts_with("6.0,182.0 ") and points.ends_with(" 514.0,22.0")
  expect points.contains(" 260.0,142.0 ")
}

test "the curve's scale reaches a printed value that has drifted past it" {
  tab = open_page()
  enter_series(tab, "x", "0", "-2/3")
  set_wheels(tab, 4, 1, 1)
  skip_to_end(tab)

  // A hundred steps of −0.7 make −70, where the curve ends at −66.66….
  expect tab.texts(css(".scale"))[..2] == ["0", "−70"] and last_dot(tab) == "182.0"
  expect (tab.attribute(css(".curve"), "points") else "").ends_with(" 514.0,174.4")
}

// Every row prints as 0 or overflows to a single digit, so the scale's far end is an exact value.
test "the labels read as the ends of the curve and of x, at any size and with either sign" {
  set_time_limit(240s)
  tab = open_page()
  tab.type("Wheels per column", "1")
  for size in ["/10^30", "/10^9", "/10^7", "/10^5", "/10^4", "/10^3", "*1000", "*10^7", "*10^30"] {
    for lead in ["3", "-2/3", "0.99999", "-1.00001"] {
      step = lead + size
      enter_series(tab, "x", step, step)
      series = series_of("x", step, step)
      labels = tab.texts(css(".scale"))
      expect reads_as(labels[if lead.starts_with("-") { 1 } else { 0 }], series.value(100))
      for range in tab.texts(css(".range")) {
        (from, to) = range.replace("x from ", "").cut_text(" to ")
        expect reads_as(from, series.x(0)) and reads_as(to else "", series.x(100))
      }
    }
  }
}
