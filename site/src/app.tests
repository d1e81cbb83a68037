import test_tabs { css, wait }
import ./helpers { open_page, press, totals, wheels }

with test_tabs

test "the engine starts set up for the cubes" {
  tab = open_page()
  expect tab.texts(css(".name")) == ["Result", "Δ¹", "Δ²", "Δ³"]
  expect [0, 1, 2, 3].map(order => wheels(tab, order))
    == ["0000001", "0000007", "0000006", "0000006"]
  expect totals(tab) == ["1", "7", "6", "6"]
  expect tab.is_disabled("Back a click") and tab.is_disabled("Rewind")
}

test "a flag goes up as a wheel passes 9, and stays until the arm carries it" {
  tab = open_page()
  press(tab, "Forward a click", times: 3)
  expect wheels(tab, 2) == "0000009" and tab.count(css(".flag.up")) == 0
  expect tab.count(css(".pinion.meshed")) == 2
  press(tab, "Forward a click", times: 6)
  expect totals(tab) == ["8", "7", "2", "6"] and tab.count(css(".arm")) == 2
  expect tab.count(css(".flag.up")) == 1
  expect tab.count(css(".column[data-order='2'] .flag.up")) == 1
  press(tab, "Forward a click")
  expect totals(tab) == ["8", "7", "12", "6"] and tab.count(css(".flag.up")) == 0
  press(tab, "Back a click")
  expect totals(tab) == ["8", "7", "2", "6"] and tab.count(css(".flag.up")) == 1
}

test "whole turns go forward and back" {
  tab = open_page()
  press(tab, "Forward a turn", times: 3)
  expect totals(tab) == ["64", "61", "24", "6"]
  press(tab, "Back a turn")
  expect totals(tab) == ["27", "37", "18", "6"]
  tab.click("Rewind")
  expect totals(tab) == ["1", "7", "6", "6"]
}

test "the motor runs until it's paused" {
  tab = open_page()
  tab.click("Run")
  wait(8s)
  press(tab, "Pause")
  expect totals(tab) == ["27", "37", "18", "6"] and tab.is_visible("Run")
}

test "the page fits a phone, even with the largest engine" {
  tab = open_page()
  tab.resize(360, 740)
  for example in ["Cubes", "Sines", "Full size"] {
    tab.click(example)
    tab.click(css(".output > button"))
    expect not tab.overflows_horizontally(css("html"))
    expect not tab.overflows_horizontally(css(".sheet"))
  }
}

test "random use never breaks the page" {
  set_time_limit(120s)
  open_page().run_random_steps(60)
}

test "the engine marks a spoiled result as soon as its carries are done" {
  set_time_limit(120s)
  tab = open_page()
  tab.click("Overflow")
  tab.click("Skip to the first spoiled row")
  expect tab.texts(css(".alarm")) == ["overflow"]

  // A turn is 27 clicks here, and the result is finished after 12 of them.
  press(tab, "Back a click", times: 15)
  expect totals(tab)[0] == "24" and tab.texts(css(".alarm")) == ["overflow"]
  press(tab, "Back a turn")
  expect totals(tab)[0] == "961" and tab.count(css(".alarm")) == 0
  tab.click("Sines")
  tab.click("Skip to the first spoiled row")
  expect tab.texts(css(".alarm")) == ["drift"]
}
