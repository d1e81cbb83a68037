import math { tau }
import test_tabs { BrowserTab, css, wait }
import ../helpers { open_on_touch_screen, open_page, position, totals }

with test_tabs

// The point on the dial that's some turns clockwise from the top.
fn spot(tab: BrowserTab, turns: F64) -> (F64, F64) {
  middle = tab.bounding_box(css(".dial")).width / 2.0
  (middle + 70.0 * (turns * tau).sin(), middle - 70.0 * (turns * tau).cos())
}

fn sweep(tab: BrowserTab, turns: [F64]) {
  for turn in turns {
    (x, y) = spot(tab, turn)
    tab.point_at(css(".dial"), x, y)
  }
}

test "dragging clockwise adds, and dragging back undoes it" {
  tab = open_page()
  sweep(tab, [0.0])
  tab.pointer_down()
  sweep(tab, [0.3, 0.6, 0.9, 1.01])
  expect totals(tab) == ["8", "19", "12", "6"] and tab.texts(css(".count")) == ["1"]
  sweep(tab, [0.7, 0.32])
  tab.pointer_up()
  sweep(tab, [0.5, 0.7])
  wait(1s)
  expect position(tab) == "Turn 0, click 11"
  expect tab.texts(css(".sector.current")) == ["carry"] and totals(tab) == ["8", "7", "12", "6"]
}

test "taking hold of the crank stops the motor" {
  tab = open_page()
  tab.click("Run")
  wait(1s)
  sweep(tab, [0.5])
  tab.pointer_down()
  held_at = position(tab)
  wait(2s)
  expect position(tab) == held_at and tab.is_visible("Run")
}

test "a touch that's interrupted leaves the crank on a whole click" {
  tab = open_on_touch_screen(1280, 800)
  (from, to) = (spot(tab, 0.0), spot(tab, 0.25))
  tab.finger_down(css(".dial"), from.0, from.1)
  tab.finger_move(css(".dial"), to.0, to.1)
  tab.cancel_touch()
  wait(1s)
  expect position(tab) == "Turn 0, click 9" and tab.count(css(".dial.held")) == 0
  expect tab.attribute(css(".crank"), "transform") == "rotate(92.6)"
}

test "of two fingers on the crank, only the later one turns it" {
  tab = open_on_touch_screen(1280, 800)
  dial = css(".dial")
  (top, right, bottom, left) = (spot(tab, 0.0), spot(tab, 0.25), spot(tab, 0.5), spot(tab, 0.75))
  tab.finger_down(dial, top.0, top.1, finger: 1)
  tab.finger_down(dial, bottom.0, bottom.1, finger: 2)
  tab.finger_move(dial, right.0, right.1, finger: 1)
  wait(1s)
  expect position(tab) == "Turn 0, click 0"
  expect tab.attribute(css(".crank"), "transform") == "rotate(0.0)"
  tab.finger_move(dial, left.0, left.1, finger: 2)
  tab.finger_up(finger: 1)
  tab.finger_up(finger: 2)
  wait(1s)
  expect position(tab) == "Turn 0, click 9"
}

test "the fastest motor makes eight turns a second" {
  tab = open_page()
  expect tab.is_visible("4 s a turn")
  tab.type("Speed", "7")
  expect tab.is_visible("8 turns a second")
  tab.click("Run")
  wait(2050ms)
  expect tab.texts(css(".count")) == ["16"]
}

test "the needle points at the stage that's lit" {
  tab = open_page()

  // The second carry takes clicks 25 to 31 of 35, and its label is at their middle.
  sweep(tab, [0.0])
  tab.pointer_down()
  sweep(tab, [0.4, 28.5 / 35.0])
  label = tab.bounding_box(css(".sector.current text"))
  needle = tab.bounding_box(css(".needle"))
  expect (needle.x - label.x).hypot(needle.y - label.y) < 30.0
}
