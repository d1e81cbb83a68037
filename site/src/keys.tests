import test_tabs { css, wait }
import ./helpers { open_page, position }

with test_tabs

test "the arrow keys move by a click, or with Shift by a turn" {
  tab = open_page()
  tab.press("shift+right")
  wait(10s)
  expect position(tab) == "Turn 1, click 0"
  tab.press("left")
  wait(10s)
  expect position(tab) == "Turn 0, click 34"
  tab.press("shift+left")
  wait(10s)
  expect position(tab) == "Turn 0, click 0"
  tab.press_in(css(".dial"), "right")
  tab.press_in(css(".dial"), "up")
  wait(10s)
  expect position(tab) == "Turn 0, click 2"
  tab.press("0")
  tab.press("r")
  expect tab.is_visible("Pause")
}

test "on the crank, the up arrow goes forward a click and the down arrow goes back" {
  tab = open_page()
  tab.focus("Crank")
  for key in ["up", "up", "up", "down"] { tab.press(key) }
  wait(10s)
  expect position(tab) == "Turn 0, click 2"
}

test "fields and sliders keep their own keys" {
  tab = open_page()
  tab.press_in("Polynomial", "right")
  tab.press_in("Speed", "right")
  tab.press_in("Wheels per column", "right")
  wait(10s)
  expect position(tab) == "Turn 0, click 0"
  expect tab.value("Speed") == "3" and tab.value("Wheels per column") == "8"
}

test "the arrow keys scroll an engine that's too wide for the window" {
  tab = open_page()
  tab.resize(360, 740)
  tab.click("Full size")
  highest = css(".name", text: "Δ⁷")
  expect tab.bounding_box(highest).x < 0.0
  for _ in 0..4 {
    tab.press_in(css(".machine"), "left")
    wait(1s)
  }

  expect tab.bounding_box(highest).x > 0.0
}

test "whatever scrolls sideways and takes the focus is scrolled by the arrows, and not cranked" {
  set_time_limit(120s)
  tab = open_page()
  tab.resize(360, 740)
  tab.click("Full size")
  (focused, contents) = (css("div:focus"), css("div:focus :is(table, svg[role=img])"))
  var scrolled = 0
  while not tab.is_focused(css(".differences")) {
    tab.press("tab")
    if tab.count(focused) == 0 or not tab.overflows_horizontally(focused) { continue }
    places = ["left", "right"].map(key => {
      tab.press(key)
      wait(10s)
      expect position(tab) == "Turn 0, click 0"
      tab.bounding_box(contents).x
    })

    expect places[0] > places[1]
    scrolled += 1
  }

  // These are the engine and the worksheet.
  expect scrolled == 2
}
