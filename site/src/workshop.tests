import test_tabs { BrowserTab, css, wait }
import ./helpers { open_page, paste_over, press, sliders, wheels }

with test_tabs

// The paper's heading and printed values, and where the crank is.
fn bench(tab: BrowserTab) -> Text {
  "{tab.texts(css(".paper h2 i")).join("")}: {tab.texts(css(".printed")).join(" ")}. {position(tab)}"
}

fn position(tab: BrowserTab) -> Text {
  tab.attribute(css(".dial"), "aria-valuetext") else panic("the dial gives no position")
}

fn append(tab: BrowserTab, field: Str, key: Str) {
  tab.press_in(field, "end")
  tab.press(key)
}

const one_cube = "x³: 1. Turn 0, click 0"
const four_cubes = "x³: 1 8 27 64. Turn 3, click 0"

test "the printed rows come back when a slip is undone" {
  set_time_limit(120s)
  tab = open_page()
  press(tab, "Forward a turn", times: 3)
  press(tab, "Forward a click", times: 5)
  append(tab, "Polynomial", "x")
  expect bench(tab) == "x⁴: 1. Turn 0, click 0"
  tab.press("backspace")
  expect bench(tab) == four_cubes
  tab.type("Polynomial", "x^8+1")
  expect bench(tab) == "x: 1. Turn 0, click 0"
  tab.type("Polynomial", "x*x*x")
  expect bench(tab) == four_cubes
  append(tab, "Step", "0")
  tab.type("Wheels per column", "3")
  append(tab, "Step", "backspace")
  expect bench(tab) == four_cubes and sliders(tab) == "3, 0, 0" and wheels(tab, 0) == "064"
}

test "a whole table comes back, with its last row in view" {
  tab = open_page()
  tab.click("Skip to the last row")
  append(tab, "Polynomial", "x")
  wait(1s)
  tab.press("backspace")
  wait(1s)
  expect position(tab) == "Turn 100, click 0"
  sheet = tab.bounding_box(css(".sheet"))
  expect tab.bounding_box(css(".printed", text: "1030301")).overlaps(sheet)
}

test "rows that the motor printed come back with it off" {
  set_time_limit(120s)
  tab = open_page()
  tab.click("Run")
  wait(14s)
  paste_over(tab, "Step", "2")
  paste_over(tab, "Step", "1")
  wait(10s)
  expect bench(tab) == four_cubes and tab.is_visible("Run")
}

test "moving the crank or picking an example forgets the rows" {
  set_time_limit(120s)
  tab = open_page()
  press(tab, "Forward a turn", times: 3)
  tab.type("Step", "2")
  press(tab, "Forward a click")
  tab.type("Step", "1")
  expect bench(tab) == one_cube
  press(tab, "Forward a turn", times: 3)
  tab.type("Step", "2")
  tab.click("Cubes")
  expect bench(tab) == one_cube
}

test "a hand on the crank forgets the rows only if it turns it, even to put it back" {
  set_time_limit(120s)
  (east, expected) = each((0.0, four_cubes), (40.0, one_cube))
  tab = open_page()
  press(tab, "Forward a turn", times: 3)
  tab.type("Step", "2")
  middle = tab.bounding_box(css(".dial")).width / 2.0
  tab.point_at(css(".dial"), middle, 40.0)
  tab.pointer_down()
  tab.point_at(css(".dial"), middle + east, 40.0)
  tab.point_at(css(".dial"), middle, 40.0)
  tab.pointer_up()
  wait(1s)
  expect position(tab) == "Turn 0, click 0"
  tab.type("Step", "1")
  expect bench(tab) == expected
}
