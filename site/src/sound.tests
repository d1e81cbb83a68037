import test_tabs
import ./helpers { open_page, press, totals }

test "the bell rings only as a row is printed" {
  before = Progress { turn: 1, click: 0, carries: 3 }
  expect noise_between(before, Progress { turn: 2, click: 0, carries: 5 }) == :bell
  expect noise_between(before, Progress { turn: 0, click: 34, carries: 3 }) == :ratchet
  expect noise_between(before, Progress { turn: 1, click: 10, carries: 4 }) == :carry
}

test "sound starts off, and the engine runs with it on" with test_tabs {
  tab = open_page()
  expect not tab.is_checked("Sound")
  tab.click("Sound")
  press(tab, "Forward a turn")
  expect tab.is_checked("Sound") and totals(tab)[0] == "8"
}
