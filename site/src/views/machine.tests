import test_tabs { BoundingBox, css }
import ../helpers { enter_series, open_page, press, reads_as, set_wheels, totals, wheels }
import ../rules/figures
import ../rules/fraction { Fraction }
import ../rules/samples { series_of }
import ../rules/tabulation { Settings, tabulate }

with test_tabs

fn middle(box: BoundingBox) -> F64 { box.y + box.height / 2.0 }

test "the sums flow from left to right, with the units at the bottom" {
  tab = open_page()
  names = tab.bounding_boxes(css(".name"))
  expect names[3].x < names[2].x < names[1].x < names[0].x
  rims = tab.bounding_boxes(css(".column[data-order='0'] .rim"))
  expect rims[0].y > rims[1].y and rims[0].x < names[0].x < rims[0].x + rims[0].width
}

test "the dotted line lies between the wheels marked ×1 and ×0.1" {
  set_time_limit(120s)
  tab = open_page()
  enter_series(tab, "x", "0.9", "0.1")
  for (count, decimals) in [(3, 1), (12, 8), (31, 30)] {
    set_wheels(tab, count, decimals, 1)
    expect tab.texts(css(".place"))[decimals - 1..=decimals] == ["×0.1", "×1"]
    rims = tab.bounding_boxes(css(".column[data-order='0'] .rim"))
    labels = tab.bounding_boxes(css(".place"))
    for level, rim in rims { expect rim.y < middle(labels[level]) < rim.y + rim.height }
    (units, tenths) = (rims[decimals], rims[decimals - 1])
    expect units.y + units.height < middle(tab.bounding_box(css(".point"))) < tenths.y
  }

  set_wheels(tab, 3, 0, 0)
  expect tab.count(css(".point")) == 0
}

test "a wheel's figures go round in order" {
  tab = open_page()
  expect tab.texts(css(".column[data-order='1'] .figure"))[..6] == ["6", "7", "8", "9", "0", "1"]
}

test "the arm is level with the flag that it's about to knock down" {
  tab = open_page()
  tab.click("Long carry")
  press(tab, "Forward a turn", times: 2)
  press(tab, "Forward a click", times: 11)
  (arm, flag) = (tab.bounding_box(css(".arm")), tab.bounding_box(css(".flag.up")))
  expect flag.y < arm.y + arm.height / 2.0 < flag.y + flag.height
}

test "a long number keeps its sign, its first figures and its size on the plate" {
  tab = open_page()
  tab.type("Wheels per column", "20")
  tab.type("Polynomial", "-1234567890123456")
  expect totals(tab) == ["−1.23…×10¹⁵"]
}

test "a tiny number keeps its first figures on the plate, unrounded, and zero is zero" {
  tab = open_page()
  tab.click("Sines")
  set_wheels(tab, 16, 12, 5)
  expect totals(tab) == ["0", "0.00999…", "0", "−9.99…×10⁻⁷", "0", "1×10⁻¹⁰"]
}

test "a long number keeps its point on the plate, and one of 12 characters is left whole" {
  tab = open_page()
  enter_series(tab, "x", "123456.789", "1")
  set_wheels(tab, 13, 7, 3)
  expect totals(tab) == ["123456.789", "1.0000000"]
  tab.type("First x", "-123.456")
  expect totals(tab) == ["−123.4560000", "1.0000000"]
  set_wheels(tab, 13, 9, 3)
  expect totals(tab) == ["−123.456", "1.000000000"]
}

test "the largest engine's numbers show how large they are" {
  tab = open_page()
  tab.click("Full size")
  numbers = totals(tab)
  expect numbers[..2] == ["1.28×10³⁰", "7.63…×10²⁷"] and numbers[7] == "2.06…×10¹²"
}

// Each step spreads the eight columns over many sizes, with both signs.
test "whatever is on a column, the number under it reads as that, and is whole if it's short" {
  set_time_limit(240s)
  tab = open_page()
  for (start, step) in [("2/3", "-0.001"), ("-0.1", "0.1"), ("-2000", "17")] {
    enter_series(tab, "x^7", start, step)
    series = series_of("x^7", start, step)
    for decimals in 0..=30 by 3 {
      set_wheels(tab, 31, decimals, 0)
      tabulation = tabulate(Settings { series, wheels: 31, decimals, places: 0 }, 100)
      numbers = totals(tab)
      for order, column in tabulation.engines[0].columns {
        units = column.reading(tabulation.is_signed[order])
        whole = figures.fixed(units, decimals)
        expect reads_as(numbers[order], Fraction.decimal(units, decimals))
        expect numbers[order] == whole or whole.char_count() > 12
      }
    }
  }
}

test "no number touches its neighbor, on a wide screen or a phone" {
  set_time_limit(120s)
  tab = open_page()
  tab.click("Full size")

  // The second has the longest kind of number, such as −1.23…×10⁻¹⁰, in all eight columns.
  for (polynomial, start, step, decimals) in [
    ("x^7", "20000", "17", 0), ("-x^7/11/10^20", "9", "1", 30),
  ] {
    enter_series(tab, polynomial, start, step)
    set_wheels(tab, 31, decimals, 0)
    for width in [1280, 390] {
      tab.resize(width, 800)
      boxes = tab.bounding_boxes(css(".total"))
      expect boxes.size == 8
      for order in 1..8 {
        expect boxes[order].x + boxes[order].width + 2.0 < boxes[order - 1].x
      }
    }
  }
}

// The engine's clicks are proved, so this checks only that the drawing follows them. On the last
// turn, the result comes back into range and every column that's added to raises a flag.
test "each digit and flag, and the warning, is drawn as it stands at every click of a turn" {
  set_time_limit(240s)
  tab = open_page()
  tab.type("Polynomial", "(100 - x)^3 + 37(100 - x)^2 + 899(100 - x) + 70")
  tab.type("First x", "0")
  tab.type("Wheels per column", "3")
  tab.click("Skip to the last row")
  series = series_of("(100 - x)^3 + 37(100 - x)^2 + 899(100 - x) + 70", "0", "1")
  engine = tabulate(Settings { series, wheels: 3, decimals: 0, places: 0 }, 99).engines[99]
  var flagged = Set<Int>()
  for click in reverse 0..27 {
    press(tab, "Back a click")
    for order, column in engine.partway(click) {
      expect wheels(tab, order) == column.wheels.reversed().map(it => "{it.digit}").join("")
    }

    flags = engine.partway(click).flat_map(column => column.wheels.map(it => it.is_flagged))
    expect tab.count(css(".flag.lit")) == flags.count(it => it)
    for place, is_up in flags {
      if not is_up { continue }
      (order, level) = (place / 3, place % 3)
      expect tab.is_visible(css(".column[data-order='{order}'] > g:nth-of-type({level + 1}) .lit"))
      _ = flagged.add(order)
    }

    // The result goes from 1007 to 70, and is finished after 12 clicks.
    expect tab.texts(css(".alarm")).join("") == if click < 12 { "overflow" } else { "" }
  }

  expect flagged.size == 3
}
