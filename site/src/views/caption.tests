import test_tabs { BrowserTab, css, wait }
import ../helpers { enter_series, open_page, press, set_wheels, skip_to_end, wheels }
import ../rules/examples { Example }

with test_tabs

fn said(tab: BrowserTab) -> Text { tab.texts(css(".comment")).join("") }
fn counts(tab: BrowserTab) -> List<Text> { tab.texts(css(".tally b")) }

test "the caption names the columns that each half adds" {
  set_time_limit(120s)
  tab = open_page()
  expect said(tab).starts_with("Ready")
  press(tab, "Forward a click")
  expect said(tab).starts_with("Adding Δ³ to Δ², Δ¹ to Result.")
  press(tab, "Forward a click", times: 15)
  expect said(tab).starts_with("Adding Δ² to Δ¹.")
  press(tab, "Forward a click", times: 16)
  expect said(tab).starts_with("Printing")
}

test "a long carry is counted one flag at a time" {
  set_time_limit(120s)
  tab = open_page()
  tab.click("Long carry")
  press(tab, "Forward a turn", times: 2)
  press(tab, "Forward a click", times: 9)
  expect wheels(tab, 0) == "09999990" and counts(tab) == ["1", "0", "1"]
  press(tab, "Forward a click", times: 3)
  expect wheels(tab, 0) == "09990000" and counts(tab) == ["4", "3", "1"]
  expect said(tab).starts_with("Carrying An arm knocks down the flag at ×1000,")
  press(tab, "Forward a click", times: 4)
  expect wheels(tab, 0) == "10000000" and counts(tab) == ["7", "7", "0"]
  expect said(tab).starts_with("Carrying No flag is up")
  press(tab, "Back a turn")
  expect counts(tab) == ["0", "0", "0"]
}

test "the count reads as a sum, and a half with nothing to add says so" {
  set_time_limit(120s)
  tab = open_page()
  tab.click("Long carry")
  press(tab, "Forward a turn", times: 2)
  press(tab, "Forward a click", times: 9)
  expect tab.texts(css(".tally")) == ["1 flag raised = 0 carried + 1 still up"]
  press(tab, "Forward a click", times: 9)
  expect tab.texts(css(".tally")) == ["7 flags raised = 7 carried + 0 still up"]
  expect said(tab) == "Adding With so few columns, there’s nothing to add in this half of the turn."
}

test "a flag is named by its wheel's place value, on either side of the point" {
  set_time_limit(120s)
  tab = open_page()
  enter_series(tab, "x", "0.9", "0.1")
  set_wheels(tab, 3, 1, 1)
  press(tab, "Forward a click", times: 9)
  expect said(tab)
    == "Carrying An arm knocks down the flag at ×0.1, and turns the wheel above by one."
      + " That may raise its flag."

  // In 9.90 + 0.10, the hundredths don't pass 9, and the carry from the tenths ripples upward.
  tab.type("First x", "9.9")
  set_wheels(tab, 4, 2, 1)
  press(tab, "Forward a click", times: 9)
  expect said(tab).contains(" no flag at ×0.01,")
  for place in ["×0.1", "×1"] {
    press(tab, "Forward a click")
    expect said(tab).contains(" knocks down the flag at {place},")
  }
}

test "the carry that's lost in an overflow is pointed out" {
  tab = open_page()
  tab.click("Overflow")
  press(tab, "Forward a turn", times: 3)
  press(tab, "Forward a click", times: 9)

  // In 961 + 63, the units don't pass 9, and the tens do.
  expect said(tab) == "Carrying There’s no flag at ×1, so the arms climb on."
  press(tab, "Forward a click", times: 2)
  expect said(tab).starts_with("Carrying A flag on the top wheel is cleared too")
}

test "a fast run gets one steady caption, until the paper ends" {
  tab = open_page()
  tab.type("Speed", "7")
  tab.click("Run")
  wait(1s)
  expect said(tab).starts_with("Running")
  wait(13s)
  expect said(tab).starts_with("Finished") and counts(tab)[0] == counts(tab)[1]
}

fn expect_in_view(tab: BrowserTab) {
  expect tab.bounding_box(css("h1")).y > 0.0  // Nothing has scrolled.
  for part in [".forecast", ".dial", ".controls", ".caption"] {
    box = tab.bounding_box(css(part))
    expect box.y >= 0.0 and box.y + box.height <= 800.0
    expect not box.overlaps(tab.bounding_box(css(".machine")))
  }
}

test "at 1280 × 800, the commentary is in view with the crank and the forecast in every example" {
  set_time_limit(240s)
  tab = open_page()
  tab.resize(1280, 800)
  for example in Example.all {
    tab.click(example.title)
    expect_in_view(tab)
    engine = tab.bounding_box(css(".machine"))
    expect engine.y + engine.height <= 800.0

    // The comments on adding and on carrying are the longest, and the last turn has the most flags.
    press(tab, "Forward a click")
    expect_in_view(tab)
    press(tab, "Forward a click", times: 8)
    expect_in_view(tab)
    skip_to_end(tab)
    press(tab, "Back a turn")
    press(tab, "Forward a click")
    expect_in_view(tab)
  }
}

test "it stays in view beside the tallest engine" {
  tab = open_page()
  tab.resize(1280, 800)
  tab.click("Long carry")
  tab.type("Wheels per column", "31")
  expect_in_view(tab)
}
