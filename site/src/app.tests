import test_tabs { BrowserTab, css, wait }
import ./helpers { enter_series, open_page, press, set_wheels, totals, verdict, wheels }
import ./rules/printout { Line, lines_of }
import ./rules/samples { series_of }
import ./rules/tabulation { Settings, tabulate }

with test_tabs

test "the engine starts set up for the cubes" {
  tab = open_page()
  expect tab.texts(css(".name")) == ["Result", "Δ¹", "Δ²", "Δ³"]
  expect [0, 1, 2, 3].map(order => wheels(tab, order))
    == ["0000001", "0000007", "0000006", "0000006"]
  expect totals(tab) == ["1", "7", "6", "6"]
  expect tab.is_disabled("Back a click") and tab.is_disabled("Rewind")
}

test "a flag goes up as a wheel passes 9, and stays until the arm carries it" {
  tab = open_page()
  press(tab, "Forward a click", times: 3)
  expect wheels(tab, 2) == "0000009" and tab.count(css(".flag.up")) == 0
  expect tab.count(css(".pinion.meshed")) == 2
  press(tab, "Forward a click", times: 6)
  expect totals(tab) == ["8", "7", "2", "6"] and tab.count(css(".arm")) == 2
  expect tab.count(css(".flag.up")) == 1
  expect tab.count(css(".column[data-order='2'] .flag.up")) == 1
  press(tab, "Forward a click")
  expect totals(tab) == ["8", "7", "12", "6"] and tab.count(css(".flag.up")) == 0
  press(tab, "Back a click")
  expect totals(tab) == ["8", "7", "2", "6"] and tab.count(css(".flag.up")) == 1
}

test "whole turns go forward and back" {
  tab = open_page()
  press(tab, "Forward a turn", times: 3)
  expect totals(tab) == ["64", "61", "24", "6"]
  press(tab, "Back a turn")
  expect totals(tab) == ["27", "37", "18", "6"]
  tab.click("Rewind")
  expect totals(tab) == ["1", "7", "6", "6"]
}

test "the motor runs until it's paused" {
  tab = open_page()
  tab.click("Run")
  wait(8s)
  press(tab, "Pause")
  expect totals(tab) == ["27", "37", "18", "6"] and tab.is_visible("Run")
}

test "the page fits a phone, even with the largest engine" {
  tab = open_page()
  tab.resize(360, 740)
  for (example, skip) in [
    ("Cubes", "Skip to the last row"),
    ("Sines", "Skip to the first spoiled row"),
    ("Full size", "Skip to the last row"),
  ] {
    tab.click(example)
    tab.click(skip)
    expect not tab.overflows_horizontally(css("html"))
    expect not tab.overflows_horizontally(css(".sheet"))
  }
}

test "random use never breaks the page" {
  set_time_limit(120s)
  open_page().run_random_steps(60)
}

test "the engine marks a spoiled result as soon as its carries are done" {
  set_time_limit(120s)
  tab = open_page()
  tab.click("Overflow")
  tab.click("Skip to the first spoiled row")
  expect tab.texts(css(".alarm")) == ["overflow"]

  // A turn is 27 clicks here, and the result is finished after 12 of them.
  press(tab, "Back a click", times: 15)
  expect totals(tab)[0] == "24" and tab.texts(css(".alarm")) == ["overflow"]
  press(tab, "Back a turn")
  expect totals(tab)[0] == "961" and tab.count(css(".alarm")) == 0
  tab.click("Sines")
  tab.click("Skip to the first spoiled row")
  expect tab.texts(css(".alarm")) == ["drift"]
}

// What the page should show for one row, worked out here in plain Ints.
data Expected { printed: Text, note: Text, mark: Text, alarm: List<Text> }

fn nearest(top: Int, bottom: Int) -> Int {
  top.mul_div(1, bottom, :half_up) else panic("it's too large")
}

// Row n of x itself, from -6 in steps of 1/`parts`, printed in tenths. The wheels count in
// 1/`unit`, and have one place before the point, so they hold -5 to just under 5.
fn expected_row(n: Int, parts: Int, unit: Int) -> Expected {
  total = -6 * unit + n * nearest(unit, parts)
  held = (total + 5 * unit).floor_mod(10 * unit) - 5 * unit
  tenths = nearest(10 * held, unit)
  top = n - 6 * parts
  correct = nearest(10 * top, parts)
  printed = "{if tenths < 0 { "−" } else { "" }}{tenths.abs() / 10}.{tenths.abs() % 10}"
  if held != total {
    Expected { printed, note: "overflow", mark: "overflowed", alarm: ["overflow"] }
  } else if tenths != correct {
    note = if tenths < correct { "drift ↓" } else { "drift ↑" }
    Expected { printed, note, mark: "drifted", alarm: ["drift"] }
  } else {
    note = if top * 10 % parts == 0 { "exact" } else { "rounded" }
    Expected { printed, note, mark: "sound", alarm: [] }
  }
}

// Cranks through a whole table, and returns the notes that it saw.
fn watch_every_row(parts: Int, decimals: Int) -> List<Text> {
  tab = open_page()
  enter_series(tab, "x", "-6", "1/{parts}")
  set_wheels(tab, decimals + 1, decimals, 1)
  tab.type("Speed", "7")
  rows = List.filled_by(101, n => expected_row(n, parts, Int(10).pow(decimals)))
  series = series_of("x", "-6", "1/{parts}")
  lines = lines_of(tabulate(Settings { series, wheels: decimals + 1, decimals, places: 1 }, 100))
  for n, row in rows {
    if n > 0 { press(tab, "Forward a turn") }
    expect_newest_row(tab, row, lines[n])
  }

  marked = rows.count(row => row.mark != "sound")
  expect verdict(tab).starts_with("{marked} of 101 rows are marked.")
  rows.map(row => row.note)
}

// The paper's last row that has anything in it.
const newest = ".paper tr:not(:has(~ tr .note))"

// What's in `line` is proved, so for those parts it's enough that they're drawn.
fn expect_newest_row(tab: BrowserTab, row: Expected, line: Line) {
  expect tab.texts(css(".alarm")) == row.alarm
  expect tab.is_visible(css(".alarm.{row.mark}")) == (row.mark != "sound")
  expect tab.texts(css("{newest} td > span")) == [line.x, row.printed, line.exact, row.note]
  expect tab.is_visible(css("{newest} .note.{row.mark}"))
  expect tab.texts(css("{newest} mark")).join("") == line.wrong
  expect tab.count(css(".dot.{row.mark}:last-of-type")) == 1
}

test "the engine, the paper and the chart agree on every row of a table that's mostly spoiled" {
  set_time_limit(240s)
  notes = watch_every_row(8, 2)
  expect notes[0] == "overflow" and notes[30] == "drift ↑" and notes[100] == "overflow"
}

test "they also agree on every row of a table that drifts now and then" {
  set_time_limit(240s)
  notes = watch_every_row(9, 3)
  expect notes[18] == "exact" and notes[19] == "rounded" and notes.has("drift ↓")
}
