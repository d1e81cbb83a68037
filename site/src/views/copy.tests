// The button that copies the table, and the message beside it.
import tasks
import test_tabs { BrowserTab, css, wait }
import ../copier { Copier }
import ../helpers {
  enter_series, open_on_touch_screen, open_page, paste_over, position, press, printout, set_wheels,
  skip_to_end, sliders, verdict,
}

with test_tabs

fn message(tab: BrowserTab) -> Text { tab.texts(css(".copier [role=status]")).join("") }

// Presses the button, and returns the lines on the clipboard, each of which has to be ended.
fn copy_lines(tab: BrowserTab) -> List<Text> {
  tab.set_clipboard("stale")
  tab.click("Copy the table")
  text = tab.copied() else panic("the clipboard is empty")
  ended = text.strip_suffix("\n") else panic("the last line has no newline")
  ended.split('\n').list().map(line => "{line}")
}

test "the opening screen copies as one row, and the message goes with the next" {
  tab = open_page()
  expect message(tab) == ""
  expect copy_lines(tab) == ["A table of x³", "1\t1"] and message(tab) == "Copied 1 row."
  press(tab, "Forward a turn")
  expect message(tab) == ""
  press(tab, "Back a turn")
  expect message(tab) == ""
}

test "a turn under way adds no row to the copy, and an unreadable field changes none" {
  tab = open_page()
  press(tab, "Forward a turn", times: 3)
  press(tab, "Forward a click", times: 5)
  cubes: List<Text> = ["A table of x³", "1\t1", "2\t8", "3\t27", "4\t64"]
  expect copy_lines(tab) == cubes and message(tab) == "Copied 4 rows."
  expect position(tab) == "Turn 3, click 5"
  expect sliders(tab) == "7, 0, 0"
  paste_over(tab, "Polynomial", "x^")
  expect message(tab) == "Copied 4 rows." and copy_lines(tab) == cubes
}

test "the copy has the rows that have scrolled out of view, but none that were taken back" {
  tab = open_page()
  tab.click("Thrown ball")
  tab.click("Skip to the last row")
  copied = copy_lines(tab)
  expect copied.size == 102 and copied.last() == "10.0\t0.000"
  expect copied[..3] == ["A table of −4.9x² + 49x", "0.0\t0.000", "0.1\t4.851"]
  for n in 0..=100 {
    height = 49 * n * (100 - n)
    expect copied[n + 1] == "{n / 10}.{n % 10}\t{height / 1000}.{(height % 1000).zero_pad(3)}"
  }

  tab.click("Rewind")
  expect copy_lines(tab) == copied[..2]
}

test "negative numbers are copied with a hyphen" {
  tab = open_page()
  enter_series(tab, "x^2 - 1", "-1", "0.5")
  set_wheels(tab, 7, 2, 2)
  press(tab, "Forward a turn", times: 3)
  expect copy_lines(tab)
    == ["A table of x² − 1", "-1.0\t0.00", "-0.5\t-0.75", "0.0\t-1.00", "0.5\t-0.75"]
}

test "an x that's a ratio is copied as one" {
  tab = open_page()
  enter_series(tab, "3x - 2", "0", "1/3")
  set_wheels(tab, 4, 0, 0)
  press(tab, "Forward a turn", times: 3)
  expect copy_lines(tab)[1..] == ["0\t-2", "1/3\t-1", "2/3\t0", "1\t1"]
}

test "the copy has the printed decimals, and not all that the wheels hold" {
  tab = open_page()
  enter_series(tab, "3.14159265x^2", "1", "0.1")
  set_wheels(tab, 11, 8, 2)
  press(tab, "Forward a turn", times: 2)
  expect copy_lines(tab)[1..] == ["1.0\t3.14", "1.1\t3.80", "1.2\t4.52"]
}

test "all 31 figures are copied, unbroken" {
  tab = open_page()
  tab.click("Full size")
  tab.click("Skip to the last row")
  copied = copy_lines(tab)
  expect copied[2] == "20017\t1287635448336197810178469998673"
  expect copied.last() == "21700\t2265782076281527300000000000000"
  expect message(tab) == "Copied 101 rows."
}

test "the copy marks as many rows as the verdict counts" {
  (example, marked, last) =
    each(("Overflow", 97, "128\t384\toverflow"), ("Sines", 76, "1.00\t0.83333\tdrift ↓"))
  tab = open_page()
  tab.click(example)
  skip_to_end(tab)
  copied = copy_lines(tab)
  expect verdict(tab).starts_with("{marked} of 101 ") and copied.last() == last
  expect copied.count(line => line.split('\t').list().size == 3) == marked
}

test "the message stays until the heading or a row changes" {
  tab = open_page()
  tab.click("Copy the table")
  press(tab, "Forward a click")
  tab.type("Wheels per column", "3")
  tab.type("Wheels after the point", "1")
  expect message(tab) == "Copied 1 row."
  tab.type("Decimals printed", "1")
  expect message(tab) == ""
  expect copy_lines(tab) == ["A table of x³", "1\t1.0"] and message(tab) == "Copied 1 row."
  paste_over(tab, "Polynomial", "x^2")
  expect message(tab) == "" and copy_lines(tab) == ["A table of x²", "1\t1.0"]
}

test "the motor runs on after a copy" {
  tab = open_page()
  tab.click("Run")
  wait(6s)
  expect copy_lines(tab).size == 3 and message(tab) == "Copied 2 rows."
  wait(4s)
  expect tab.is_visible("Pause") and printout(tab).size == 3 and message(tab) == ""
}

type SlowCopier { is_allowed: Bool }

SlowCopier is Copier {
  fn write(self, _text: Str) -> Copier.write {
    _ = tasks.sleep(1s)
    if @is_allowed { :copied } else { :refused }
  }
}

test "a refusal is reported, and nothing else changes"
    with Copier = SlowCopier { is_allowed: false } {
  tab = open_page()
  before = tab.screen()
  tab.click("Copy the table")
  wait(2s)
  refusal = "This browser wouldn't copy it."
  expect message(tab) == refusal and tab.copied() is none
  expect tab.screen().replace("{refusal}\n", "") == before
}

test "a late answer isn't shown beside another paper"
    with Copier = SlowCopier { is_allowed: true } {
  tab = open_page()
  tab.click("Copy the table")
  tab.click("Skip to the last row")
  wait(2s)
  expect message(tab) == ""
  tab.click("Copy the table")
  wait(2s)
  expect message(tab) == "Copied 101 rows."
}

test "Tab reaches the button, and Enter or Space copies without cranking" {
  key = each("enter", "space")
  tab = open_page()
  tab.press_in("Skip to the last row", "shift+tab")
  tab.press(key)
  wait(5s)
  expect tab.copied() == "A table of x³\n1\t1\n" and message(tab) == "Copied 1 row."
  expect position(tab) == "Turn 0, click 0"
  tab.press("shift+right")
  wait(10s)
  expect message(tab) == "" and tab.is_focused("Copy the table")
}

test "a tap copies on a phone, though the paper wraps its numbers there" {
  tab = open_on_touch_screen(320, 740)
  tab.tap("Full size")
  tab.tap("Copy the table")
  expect tab.copied() == "A table of x⁷\n20000\t128{"0".repeat(28)}\n"
  expect message(tab) == "Copied 1 row." and not tab.overflows_horizontally(css("html"))
}

test "the longest message fits beside the button in each layout, and moves nothing"
    with Copier = SlowCopier { is_allowed: false } {
  set_time_limit(120s)
  tab = open_page()
  tab.resize(each(320, 705, 993, 1201), 768)
  height = tab.bounding_box(css(".output")).height
  tab.click("Copy the table")
  wait(2s)
  (paper, button) = (tab.bounding_box(css(".paper")), tab.bounding_box("Copy the table"))
  words = tab.bounding_box(css(".copier p", text: "This browser wouldn't copy it."))
  expect button.y >= paper.y + paper.height and words.x >= button.x + button.width
  expect tab.bounding_box(css(".output")).height == height
  expect not tab.overflows_horizontally(css(".copier"))
  expect not tab.overflows_horizontally(css("html"))
}
