import test_tabs { BrowserTab, css, role, wait }
import ../helpers {
  enter_series, open_on_touch_screen, open_page, paste_over, position, set_wheels, switch_label,
}

with test_tabs

fn numbers(tab: BrowserTab, selector: Str) -> List<Int> {
  tab.texts(css(selector)).map(text => text.to_int() else panic("it isn't a number"))
}

fn counts(tab: BrowserTab) -> List<Int> { numbers(tab, ".drifts") }
fn present(tab: BrowserTab) -> List<Int> { numbers(tab, "[aria-current=true] .decimals") }
fn bar(decimals: Int) -> Text { css(".decimals", text: "{decimals}") }

fn tip(tab: BrowserTab) -> Text {
  wait(1s)
  tab.texts(role(:tooltip)).join("")
}

test "the bars run from the decimals printed to 30, and the present setting stands out" {
  tab = open_page()
  tab.click("Sines")
  expect tab.is_visible("What each wheel buys")
  expect numbers(tab, ".decimals") == List.filled_by(26, n => 5 + n)
  expect counts(tab) == [97, 79, 77, 76, 76, 10, 3] + List.filled(19, 0) and present(tab) == [8]
  tab.click(switch_label)
  expect present(tab) == [12]
  tab.type("Decimals printed", "30")
  expect numbers(tab, ".decimals") == [30] and present(tab) == [30]
}

test "an overflow isn't counted" {
  tab = open_page()
  tab.click("Overflow")
  expect counts(tab) == List.filled(31, 0) and present(tab) == [0]
}

test "the bars can rise again, and stay while a field can't be read" {
  tab = open_page()
  enter_series(tab, "x^3/6", "0", "0.5")
  set_wheels(tab, 10, 4, 0)
  expect counts(tab) == [98, 97, 92, 0] + List.filled(27, 8)
  paste_over(tab, "Polynomial", "x/")
  expect counts(tab) == [98, 97, 92, 0] + List.filled(27, 8) and present(tab) == [4]
}

test "the bars go by the decimals printed as shown, when some are squeezed out" {
  tab = open_page()
  tab.click("Thrown ball")
  tab.type("Wheels per column", "2")
  expect numbers(tab, ".decimals")[0] == 1 and present(tab) == [1]
}

test "a bar's height is its count, but one row still shows and none doesn't" {
  tab = open_page()
  tab.click("Circle areas")
  heights = tab.bounding_boxes(css(".amount")).map(box => box.height)
  drifts = counts(tab)
  expect drifts[3] == 34 and drifts[5..=6] == [1, 0]
  expect (heights[3] / heights[0] - 34.0 / F64(drifts[0])).abs() < 0.01
  expect heights[5] >= 4.0 and heights[6..].all(height => height == 0.0)
}

test "a count is spelled out for the pointer and the keys, which leave the crank alone" {
  tab = open_page()
  tab.resize(1280, 1300)  // A scroll would hide the tooltip.
  tab.click("Sines")
  tab.hover(bar(10))
  expect tip(tab) == "With 10 wheels after the point, 10 of 101 rows would drift."
  tab.focus("Skip to the first spoiled row")
  for (key, decimals, count) in [("tab", 8, 76), ("left", 7, 77), ("end", 30, 0), ("home", 5, 97)] {
    tab.press(key)
    expect tip(tab) == "With {decimals} wheels after the point, {count} of 101 rows would drift."
  }

  tab.press("right")
  expect tip(tab).starts_with("With 6 wheels")
  expect position(tab) == "Turn 0, click 0"
}

test "on a phone, every count is written out clear of its neighbors" {
  tab = open_on_touch_screen(320, 700)

  // Any wheels after the point round this up to a half, which the printer rounds up again.
  paste_over(tab, "Polynomial", "1/2 - 1/10^35")
  expect counts(tab) == [0] + List.filled(30, 101)
  expect not tab.overflows_horizontally(css("html"))
  for n in 0..31 { expect not tab.overflows_horizontally(css("#gain-{n}")) }
}
