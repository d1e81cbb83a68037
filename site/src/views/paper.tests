import tasks
import test_tabs { BrowserTab, css, wait }
import ../copier { Copier }
import ../helpers {
  enter_series, open_on_touch_screen, open_page, paste_over, position, press, set_wheels,
  skip_to_end, sliders, verdict,
}

with test_tabs

const halved = "Half of their range is kept for negative numbers, since the result goes below zero"

const halved_by_drift =
  "Half of their range is kept for negative numbers, since drift takes the result below zero"

// Each line on the paper, with its four cells.
fn printout(tab: BrowserTab) -> List<Text> {
  columns = [
    tab.texts(css(".paper .x")), tab.texts(css(".printed")), tab.texts(css(".exact")),
    tab.texts(css(".note")),
  ]
  List.filled_by(columns[0].size, n => columns.map(cells => cells[n]).join(" | "))
}

test "a row is printed at the end of a turn, and taken back with it" {
  tab = open_page()
  expect printout(tab) == ["1 | 1 | 1 | exact"] and tab.is_visible("A table of x³")
  press(tab, "Forward a turn", times: 2)
  expect printout(tab) == ["1 | 1 | 1 | exact", "2 | 8 | 8 | exact", "3 | 27 | 27 | exact"]
  expect verdict(tab) == "All 3 rows are right."
  press(tab, "Back a click")
  expect printout(tab).size == 2
}

test "an overflow is marked, and another wheel mends it" {
  tab = open_page()
  tab.click("Overflow")
  tab.click("Skip to the first spoiled row")
  expect printout(tab)[3..] == ["31 | 961 | 961 | exact", "32 | 24 | 1024 | overflow"]
  expect tab.texts(css("mark")) == ["24"] and tab.count(css(".note.overflowed")) == 1
  expect verdict(tab)
    == "1 of 5 rows is marked. At x = 32, the result ran out of wheels, which hold only 0 to 999."
  tab.type("Wheels per column", "4")
  expect printout(tab)[4] == "32 | 1024 | 1024 | exact" and tab.count(css("mark")) == 0
}

test "a drift is marked from its first false figure" {
  tab = open_page()
  tab.type("Polynomial", "x")
  tab.type("First x", "0")
  tab.type("Step", "2/3")
  tab.type("Wheels after the point", "1")
  tab.type("Decimals printed", "1")
  press(tab, "Forward a turn", times: 3)
  expect printout(tab) == [
    "0 | 0.0 | 0.0 | exact",
    "2/3 | 0.7 | 0.6666… | rounded",
    "4/3 | 1.4 | 1.3333… | drift ↑",
    "2 | 2.1 | 2.0 | drift ↑",
  ]

  expect tab.texts(css("mark")) == ["4", "1"] and tab.count(css(".note.drifted")) == 2
  expect verdict(tab).starts_with("2 of 4 rows are marked. At x = 4/3, rounding in the setup")
  expect verdict(tab).contains(" gave 1.4 in place of 1.3. ")
}

const no_remedy = "More wheels after the point can’t put off the first spoiled row."
const remedy = "More wheels after the point hold that off."

test "more wheels after the point aren't advised where one would overflow every row" {
  tab = open_page()
  tab.click("Full size")
  paste_over(tab, "Polynomial", "8x^7/9")
  skip_to_end(tab)
  expect verdict(tab).contains(" At x = 20051, ") and verdict(tab).ends_with(no_remedy)
}

test "more wheels after the point are advised until there are none to add" {
  tab = open_page()
  tab.click("Circle areas")
  skip_to_end(tab)
  expect verdict(tab).ends_with(remedy)
  enter_series(tab, "x/3", "0", "0.01")
  set_wheels(tab, 31, 29, 29)
  skip_to_end(tab)
  expect verdict(tab).ends_with(remedy)
  set_wheels(tab, 31, 30, 30)
  skip_to_end(tab)
  expect verdict(tab).contains(" At x = 0.02, ") and verdict(tab).ends_with(no_remedy)
}

test "more wheels after the point aren't advised where they'd spoil an earlier row" {
  tab = open_page()
  enter_series(tab, "7x/12", "0", "1")
  set_wheels(tab, 7, 1, 0)
  skip_to_end(tab)
  expect verdict(tab).contains(" At x = 11, ") and verdict(tab).ends_with(no_remedy)
  set_wheels(tab, 7, 2, 0)
  expect verdict(tab).contains(" At x = 6, ")
    and verdict(tab).ends_with("so more wheels may not mend it.")
}

test "the paper scrolls to its newest row, right to the end of the table" {
  tab = open_page()
  tab.click("Sines")
  tab.click("Skip to the first spoiled row")
  wait(1s)
  expect printout(tab).last() == "0.23 | 0.22797 | 0.22797753… | drift ↓"
  tab.click("Skip to the last row")
  wait(1s)
  expect printout(tab).last() == "1.00 | 0.83333 | 0.84166666… | drift ↓"
  expect verdict(tab).starts_with("76 of 101 rows are marked. At x = 0.23,")
  expect tab.is_disabled("Run") and tab.is_disabled("Forward a click")
  sheet = tab.bounding_box(css(".sheet"))
  expect tab.bounding_box(css(".paper .x", text: "1.00")).overlaps(sheet)
}

test "the largest engine is exact in all 31 figures" {
  tab = open_page()
  tab.click("Full size")
  press(tab, "Forward a turn")

  // This is 20017 to the seventh, by Python.
  expect tab.texts(css(".printed")).last() == "1287635448336197810178469998673"
}

test "a table that goes negative overflows at half the range" {
  tab = open_page()
  tab.type("Polynomial", "-x^2")
  tab.type("Wheels per column", "3")
  tab.type("Wheels after the point", "1")
  tab.click("Skip to the first spoiled row")
  expect printout(tab)[6..] == ["7 | −49 | −49 | exact", "8 | 36 | −64 | overflow"]
  expect verdict(tab).ends_with("which hold only −50.0 to 49.9. {halved} at x = 1.")
}

test "the verdict says why a range is halved, before the negative row is printed" {
  tab = open_page()
  enter_series(tab, "99 - x", "0", "1")
  set_wheels(tab, 2, 0, 0)
  expect verdict(tab)
    == "1 of 1 row is marked. At x = 0, the result ran out of wheels, which hold only −50 to 49."
      + " {halved} at x = 100."
}

test "a result that goes below zero only by drift is said to" {
  tab = open_page()
  enter_series(tab, "x^2", "-8", "0.13")
  set_wheels(tab, 4, 2, 0)
  expect verdict(tab).ends_with("which hold only −50.00 to 49.99. {halved_by_drift} at x = −1.89.")

  // The exact value there is 0, which isn't below zero either.
  enter_series(tab, "x^2 - 5x + 6", "0", "1/3")
  set_wheels(tab, 2, 1, 0)
  expect verdict(tab).ends_with("{halved_by_drift} at x = 2.")
}

test "an overflow of the whole range needs no reason, even at the last row" {
  tab = open_page()
  tab.click("Overflow")
  skip_to_end(tab)
  expect verdict(tab).starts_with("97 of 101 ")
    and verdict(tab).ends_with("which hold only 0 to 999.")
}

test "thirteen figures leave the exact value and its check in sight on a small screen" {
  tab = open_page()
  tab.resize(1024, 768)
  tab.type("Polynomial", "x^7")
  tab.type("Wheels per column", "13")
  tab.click("Skip to the first spoiled row")
  wait(1s)
  expect printout(tab).last() == "72 | 30613004288 | 10030613004288 | overflow"
  expect not tab.overflows_horizontally(css(".sheet"))
}

// The widths are the least at which each layout is used. Every row overflows, the longest note.
test "a line fits across the paper, however many figures it has" {
  set_time_limit(480s)
  tab = open_page()
  tab.type("Step", "0")
  for figures in 1..=31 by 2 {
    nines = "9".repeat(figures + 1)
    tab.type("Wheels per column", "{figures}")
    for (polynomial, start) in [("x", nines), ("{nines} + 1/3", "1")] {
      tab.type("Polynomial", polynomial)
      tab.type("First x", start)
      tab.click("Skip to the last row")
      for width in [320, 705, 993, 1201] {
        tab.resize(width, 768)
        expect not tab.overflows_horizontally(css(".sheet"))
      }
    }
  }
}

test "a tiny exact value keeps its sign, size and figures, and fits on a phone" {
  set_time_limit(120s)
  tab = open_page()
  enter_series(tab, "-x/300000", "0", "1")
  press(tab, "Forward a turn", times: 3)
  expect printout(tab) == [
    "0 | 0 | 0 | exact",
    "1 | 0 | −0.00000333… | rounded",
    "2 | 0 | −0.00000666… | rounded",
    "3 | 0 | −0.00001 | rounded",
  ]

  for width in [320, 390] {
    tab.resize(width, 800)
    expect not tab.overflows_horizontally(css(".sheet"))
  }

  paste_over(tab, "Polynomial", "x/3/10^30")
  press(tab, "Forward a turn")
  expect printout(tab)[1] == "1 | 0 | 3.33… × 10⁻³¹ | rounded"
  for width in [320, 390] {
    tab.resize(width, 800)
    expect not tab.overflows_horizontally(css(".sheet"))
    expect not tab.overflows_horizontally(css("html"))
  }
}

fn message(tab: BrowserTab) -> Text { tab.texts(css(".copier [role=status]")).join("") }

// Presses the button, and returns the lines on the clipboard, each of which has to be ended.
fn copy_lines(tab: BrowserTab) -> List<Text> {
  tab.set_clipboard("stale")
  tab.click("Copy the table")
  text = tab.copied() else panic("the clipboard is empty")
  ended = text.strip_suffix("\n") else panic("the last line has no newline")
  ended.split('\n').list().map(line => "{line}")
}

test "the opening screen copies as one row, and the message goes with the next" {
  tab = open_page()
  expect message(tab) == ""
  expect copy_lines(tab) == ["A table of x³", "1\t1"] and message(tab) == "Copied 1 row."
  press(tab, "Forward a turn")
  expect message(tab) == ""
  press(tab, "Back a turn")
  expect message(tab) == ""
}

test "a turn under way adds no row to the copy, and an unreadable field changes none" {
  tab = open_page()
  press(tab, "Forward a turn", times: 3)
  press(tab, "Forward a click", times: 5)
  cubes: List<Text> = ["A table of x³", "1\t1", "2\t8", "3\t27", "4\t64"]
  expect copy_lines(tab) == cubes and message(tab) == "Copied 4 rows."
  expect position(tab) == "Turn 3, click 5"
  expect sliders(tab) == "7, 0, 0"
  paste_over(tab, "Polynomial", "x^")
  expect message(tab) == "Copied 4 rows." and copy_lines(tab) == cubes
}

test "the copy has the rows that have scrolled out of view, but none that were taken back" {
  tab = open_page()
  tab.click("Thrown ball")
  tab.click("Skip to the last row")
  copied = copy_lines(tab)
  expect copied.size == 102 and copied.last() == "10.0\t0.000"
  expect copied[..3] == ["A table of −4.9x² + 49x", "0.0\t0.000", "0.1\t4.851"]
  for n in 0..=100 {
    height = 49 * n * (100 - n)
    expect copied[n + 1] == "{n / 10}.{n % 10}\t{height / 1000}.{(height % 1000).zero_pad(3)}"
  }

  tab.click("Rewind")
  expect copy_lines(tab) == copied[..2]
}

test "negative numbers are copied with a hyphen" {
  tab = open_page()
  enter_series(tab, "x^2 - 1", "-1", "0.5")
  set_wheels(tab, 7, 2, 2)
  press(tab, "Forward a turn", times: 3)
  expect copy_lines(tab)
    == ["A table of x² − 1", "-1.0\t0.00", "-0.5\t-0.75", "0.0\t-1.00", "0.5\t-0.75"]
}

test "an x that's a ratio is copied as one" {
  tab = open_page()
  enter_series(tab, "3x - 2", "0", "1/3")
  set_wheels(tab, 4, 0, 0)
  press(tab, "Forward a turn", times: 3)
  expect copy_lines(tab)[1..] == ["0\t-2", "1/3\t-1", "2/3\t0", "1\t1"]
}

test "the copy has the printed decimals, and not all that the wheels hold" {
  tab = open_page()
  enter_series(tab, "3.14159265x^2", "1", "0.1")
  set_wheels(tab, 11, 8, 2)
  press(tab, "Forward a turn", times: 2)
  expect copy_lines(tab)[1..] == ["1.0\t3.14", "1.1\t3.80", "1.2\t4.52"]
}

test "all 31 figures are copied, unbroken" {
  tab = open_page()
  tab.click("Full size")
  tab.click("Skip to the last row")
  copied = copy_lines(tab)
  expect copied[2] == "20017\t1287635448336197810178469998673"
  expect copied.last() == "21700\t2265782076281527300000000000000"
  expect message(tab) == "Copied 101 rows."
}

test "the copy marks as many rows as the verdict counts" {
  (example, marked, last) =
    each(("Overflow", 97, "128\t384\toverflow"), ("Sines", 76, "1.00\t0.83333\tdrift ↓"))
  tab = open_page()
  tab.click(example)
  skip_to_end(tab)
  copied = copy_lines(tab)
  expect verdict(tab).starts_with("{marked} of 101 ") and copied.last() == last
  expect copied.count(line => line.split('\t').list().size == 3) == marked
}

test "the message stays until the heading or a row changes" {
  tab = open_page()
  tab.click("Copy the table")
  press(tab, "Forward a click")
  tab.type("Wheels per column", "3")
  tab.type("Wheels after the point", "1")
  expect message(tab) == "Copied 1 row."
  tab.type("Decimals printed", "1")
  expect message(tab) == ""
  expect copy_lines(tab) == ["A table of x³", "1\t1.0"] and message(tab) == "Copied 1 row."
  paste_over(tab, "Polynomial", "x^2")
  expect message(tab) == "" and copy_lines(tab) == ["A table of x²", "1\t1.0"]
}

test "the motor runs on after a copy" {
  tab = open_page()
  tab.click("Run")
  wait(6s)
  expect copy_lines(tab).size == 3 and message(tab) == "Copied 2 rows."
  wait(4s)
  expect tab.is_visible("Pause") and printout(tab).size == 3 and message(tab) == ""
}

type SlowCopier { is_allowed: Bool }

SlowCopier is Copier {
  fn write(self, _text: Str) -> Copier.write {
    _ = tasks.sleep(1s)
    if @is_allowed { :copied } else { :refused }
  }
}

test "a refusal is reported, and nothing else changes"
    with Copier = SlowCopier { is_allowed: false } {
  tab = open_page()
  before = tab.screen()
  tab.click("Copy the table")
  wait(2s)
  refusal = "This browser wouldn't copy it."
  expect message(tab) == refusal and tab.copied() is none
  expect tab.screen().replace("{refusal}\n", "") == before
}

test "a late answer isn't shown beside another paper"
    with Copier = SlowCopier { is_allowed: true } {
  tab = open_page()
  tab.click("Copy the table")
  tab.click("Skip to the last row")
  wait(2s)
  expect message(tab) == ""
  tab.click("Copy the table")
  wait(2s)
  expect message(tab) == "Copied 101 rows."
}

test "Tab reaches the button, and Enter or Space copies without cranking" {
  key = each("enter", "space")
  tab = open_page()
  tab.press_in("Skip to the last row", "shift+tab")
  tab.press(key)
  wait(5s)
  expect tab.copied() == "A table of x³\n1\t1\n" and message(tab) == "Copied 1 row."
  expect position(tab) == "Turn 0, click 0"
  tab.press("shift+right")
  wait(10s)
  expect message(tab) == "" and tab.is_focused("Copy the table")
}

test "a tap copies on a phone, though the paper wraps its numbers there" {
  tab = open_on_touch_screen(320, 740)
  tab.tap("Full size")
  tab.tap("Copy the table")
  expect tab.copied() == "A table of x⁷\n20000\t128{"0".repeat(28)}\n"
  expect message(tab) == "Copied 1 row." and not tab.overflows_horizontally(css("html"))
}

test "the longest message fits beside the button in each layout, and moves nothing"
    with Copier = SlowCopier { is_allowed: false } {
  set_time_limit(120s)
  tab = open_page()
  tab.resize(each(320, 705, 993, 1201), 768)
  height = tab.bounding_box(css(".output")).height
  tab.click("Copy the table")
  wait(2s)
  (paper, button) = (tab.bounding_box(css(".paper")), tab.bounding_box("Copy the table"))
  words = tab.bounding_box(css(".copier p", text: "This browser wouldn't copy it."))
  expect button.y >= paper.y + paper.height and words.x >= button.x + button.width
  expect tab.bounding_box(css(".output")).height == height
  expect not tab.overflows_horizontally(css(".copier"))
  expect not tab.overflows_horizontally(css("html"))
}
