// Ways to read the page back, as a visitor would.
import test_tabs { BrowserTab, css, open_tab, wait }

// A low frame rate keeps the tests quick.
pub fn open_page() -> BrowserTab {
  tab = open_tab("/")
  tab.set_frame_rate(10)
  tab
}

pub fn enter_series(tab: BrowserTab, polynomial: Str, start: Str, step: Str) {
  tab.type("Polynomial", polynomial)
  tab.type("First x", start)
  tab.type("Step", step)
}

pub fn set_wheels(tab: BrowserTab, count: Int, decimals: Int, places: Int) {
  tab.type("Wheels per column", "{count}")
  tab.type("Wheels after the point", "{decimals}")
  tab.type("Decimals printed", "{places}")
}

// The digits on a column's wheels, from the top down.
pub fn wheels(tab: BrowserTab, order: Int) -> Text {
  tab.texts(css(".column[data-order='{order}'] .reading")).reversed().join("")
}

// The numbers that are engraved under the columns, with the result first.
pub fn totals(tab: BrowserTab) -> List<Text> { tab.texts(css(".total")) }

// Presses a button some times, and waits for the crank to come to rest.
pub fn press(tab: BrowserTab, label: Str, times: Int = 1) {
  for _ in 0..times { tab.click(label) }
  wait(20s)
}
