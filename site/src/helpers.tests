// Ways to work the page and read it back, as a visitor would.
import big { Integer }
import test_tabs { BrowserTab, css, open_blank_tab, open_tab, wait }
import ./rules/fraction { Fraction }

// A low frame rate keeps the tests quick.
pub fn open_page() -> BrowserTab {
  tab = open_tab("/")
  tab.set_frame_rate(10)
  tab
}

pub fn open_on_touch_screen(width: Int, height: Int) -> BrowserTab {
  tab = open_blank_tab()
  tab.add_touch_screen()
  tab.resize(width, height)
  tab.visit("/")
  tab
}

pub fn enter_series(tab: BrowserTab, polynomial: Str, start: Str, step: Str) {
  tab.type("Polynomial", polynomial)
  tab.type("First x", start)
  tab.type("Step", step)
}

// Unlike typing, this doesn't pass through the text's beginnings, which may be readable.
pub fn paste_over(tab: BrowserTab, field: Str, text: Str) {
  tab.type(field, "")
  tab.paste(field, text)
}

pub fn set_wheels(tab: BrowserTab, count: Int, decimals: Int, places: Int) {
  tab.type("Wheels per column", "{count}")
  tab.type("Wheels after the point", "{decimals}")
  if decimals > 0 { tab.type("Decimals printed", "{places}") }
}

pub const switch_label = "Choose the wheels for me"

// The wheels per column, the wheels after the point and the decimals printed, as they're labeled.
// Each slider's thumb has to agree with its label.
pub fn sliders(tab: BrowserTab) -> Text {
  thumbs =
    ["Wheels per column", "Wheels after the point", "Decimals printed"].map(it => tab.value(it))
  expect tab.texts(css(".slider b")) == thumbs
  thumbs.join(", ")
}

pub fn forecast(tab: BrowserTab) -> Text { tab.texts(css(".forecast")).join("") }

// Each line on the paper, with its four cells.
pub fn printout(tab: BrowserTab) -> List<Text> {
  columns = [
    tab.texts(css(".paper .x")), tab.texts(css(".printed")), tab.texts(css(".exact")),
    tab.texts(css(".note")),
  ]
  List.filled_by(columns[0].size, n => columns.map(cells => cells[n]).join(" | "))
}

pub fn verdict(tab: BrowserTab) -> Text { tab.texts(css(".verdict")).join("") }

// Where the crank is just now, such as "Turn 3, click 5".
pub fn position(tab: BrowserTab) -> Text {
  tab.attribute(css(".dial"), "aria-valuetext") else panic("the dial gives no position")
}

// The digits on a column's wheels, from the top down.
pub fn wheels(tab: BrowserTab, order: Int) -> Text {
  tab.texts(css(".column[data-order='{order}'] .reading")).reversed().join("")
}

// The numbers that are engraved under the columns, with the result first.
pub fn totals(tab: BrowserTab) -> List<Text> { tab.texts(css(".total")) }

// Presses a button some times, and waits for the crank to come to rest.
pub fn press(tab: BrowserTab, label: Str, times: Int = 1) {
  for _ in 0..times { tab.click(label) }
  wait(20s)
}

// Goes to the last row from anywhere. The button stops on the way at the first spoiled row.
pub fn skip_to_end(tab: BrowserTab) {
  if tab.is_visible("Skip to the first spoiled row") { tab.click("Skip to the first spoiled row") }
  if tab.is_enabled("Skip to the last row") { tab.click("Skip to the last row") }
  expect position(tab) == "Turn 100, click 0"
}

// Whether a visitor who reads the text learns the number's sign, size and first figures. With no
// "…" it has to be the number itself. With one, it has to have three significant figures, and fall
// short of the number by less than one in the last of them.
pub fn reads_as(text: Str, number: Fraction) -> Bool {
  (front, power) = text.replace(" × ", "×").cut_text("×10")
  exponent = if power is some(raised) { lowered(raised).to_int() else return false } else { 0 }
  unsigned = front.strip_prefix("−") else front
  (whole, after_point) = (unsigned.strip_suffix("…") else unsigned).cut('.')
  decimals = after_point else ""
  shown = Integer.parse_decimal(whole + decimals) else return false
  if front.starts_with("−") != number.numerator.negative { return false }

  // This is the number's size, as a count of the last place that's shown.
  shift = decimals.size - exponent
  ten = Integer.from_int(10)
  top = number.numerator.abs().mul(ten.pow(max(shift, 0)))
  size = top.div_rem_floor(number.denominator.mul(ten.pow(max(-shift, 0)))) else return false
  is_cut = not size.remainder.is_zero()
  shown == size.quotient
    and front.ends_with("…") == is_cut
    and (not is_cut or shown.decimal().size >= 3)
}

fn lowered(raised: Str) -> Text {
  var plain = raised.replace("⁻", "-")
  for digit, sign in ["⁰", "¹", "²", "³", "⁴", "⁵", "⁶", "⁷", "⁸", "⁹"] {
    plain = plain.replace(sign, "{digit}")
  }

  plain
}

test "a number isn't read from a text that's rounded, too short, or of another sign or size" {
  number = Fraction.of(-12_395, 1_000_000)
  for text in ["−0.012395", "−0.0123…", "−1.23… × 10⁻²"] { expect reads_as(text, number) }
  for text in ["−0.0124…", "−0.012…", "0.0123…", "−1.23… × 10²", "−0.0123", "−0.012395…"] {
    expect not reads_as(text, number)
  }
}
