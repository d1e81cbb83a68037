import test_tabs { BrowserTab, css, wait }
import ./helpers { open_page }

with test_tabs

fn position(tab: BrowserTab) -> Text? {
  wait(10s)
  tab.attribute(css(".dial"), "aria-valuetext")
}

test "the arrow keys move by a click, or with Shift by a turn" {
  tab = open_page()
  tab.press("shift+right")
  expect position(tab) == "Turn 1, click 0"
  tab.press("left")
  expect position(tab) == "Turn 0, click 34"
  tab.press("shift+left")
  expect position(tab) == "Turn 0, click 0"
  tab.press_in(css(".dial"), "right")
  tab.press_in(css(".dial"), "up")
  expect position(tab) == "Turn 0, click 2"
  tab.press("0")
  tab.press("r")
  expect tab.is_visible("Pause")
}

test "fields and sliders keep their own keys" {
  tab = open_page()
  tab.press_in("Polynomial", "right")
  tab.press_in("Speed", "right")
  tab.press_in("Wheels per column", "right")
  expect position(tab) == "Turn 0, click 0"
  expect tab.value("Speed") == "3" and tab.value("Wheels per column") == "8"
}
