import test_tabs { css }
import ../helpers { open_page }

with test_tabs

test "the cubes are differenced down to a constant six" {
  tab = open_page()
  expect tab.texts(css(".working .heading"))
    == ["x = 0", "x = 1", "x = 2", "x = 3", "Set on the wheels", "Fit"]
  expect tab.texts(css(".entry")).join(" ")
    == "0 1 6 6 1 7 12 8 19 27 1 7 6 6 exact exact exact exact"
  expect tab.texts(css(".chosen")) == ["6", "6", "1", "7"]
}

test "a difference that's rounded or too large for its column says so" {
  tab = open_page()
  tab.click("Circle areas")
  expect tab.texts(css(".chosen")) == ["0.06283185…", "3.14159265", "0.65973445…"]
  expect tab.texts(css(".setting")) == ["3.14159", "0.65973", "0.06283"]
  expect tab.texts(css(".inexact")) == ["rounded", "rounded", "rounded"]
  tab.click("Overflow")
  tab.type("Wheels per column", "2")
  expect tab.texts(css(".setting")) == ["84", "57", "2"]
  expect tab.texts(css(".inexact")) == ["top cut off"]
}

test "a step of zero repeats the same x" {
  tab = open_page()
  tab.type("Step", "0")
  expect tab.count(css(".working .heading", text: "x = 1")) == 4
}

test "a tiny difference keeps its figures, and the other cells are cut as ever" {
  tab = open_page()
  tab.type("Step", "0.01")
  expect tab.texts(css(".entry"))[..10].join(" ")
    == "0.970… 0.029… 0.0006 0.000006 1 0.030… 0.000606 1.030… 0.030… 1.061…"
}
