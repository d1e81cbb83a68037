import test_tabs { css }
import ../helpers { open_page, press, totals }

with test_tabs

test "the sums flow from left to right, with the units at the bottom" {
  tab = open_page()
  names = tab.bounding_boxes(css(".name"))
  expect names[3].x < names[2].x < names[1].x < names[0].x
  rims = tab.bounding_boxes(css(".column[data-order='0'] .rim"))
  expect rims[0].y > rims[1].y and rims[0].x < names[0].x < rims[0].x + rims[0].width
}

test "a wheel's figures go round in order" {
  tab = open_page()
  expect tab.texts(css(".column[data-order='1'] .figure"))[..6] == ["6", "7", "8", "9", "0", "1"]
}

test "the arm is level with the flag that it's about to knock down" {
  tab = open_page()
  tab.click("Long carry")
  press(tab, "Forward a turn", times: 2)
  press(tab, "Forward a click", times: 11)
  (arm, flag) = (tab.bounding_box(css(".arm")), tab.bounding_box(css(".flag.up")))
  expect flag.y < arm.y + arm.height / 2.0 < flag.y + flag.height
}

test "a long number keeps both of its ends on the plate" {
  tab = open_page()
  tab.type("Wheels per column", "20")
  tab.type("Polynomial", "-1234567890123456")
  expect totals(tab) == ["−123…3456"]
}
