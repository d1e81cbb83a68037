fn column_of(number: Int, size: Size) -> Column { Column(Integer.from_int(number), size) }

// The digits from the top down, with a star after each one whose flag is up.
fn picture(column: Column) -> Text {
  column.wheels.reversed()
    .map(wheel => "{wheel.digit}{if wheel.is_flagged { "*" } else { "" }}")
    .join("")
}

fn partway(a: Int, b: Int, clicks: Size) -> Text {
  picture(column_of(a, 4).adding(column_of(b, 4), clicks))
}

expect picture(column_of(42, 4)) == "0042"
expect picture(column_of(-2, 3)) == "998"
expect picture(column_of(12_345, 3)) == "345"

test "each wheel turns one step a click, until its neighbor's digit is used up" {
  expect partway(158, 273, 0) == "0158"
  expect partway(158, 273, 1) == "0269"
  expect partway(158, 273, 2) == "0370*"
  expect partway(158, 273, 9) == "032*1*"
}

test "a carry ripples up through nines, one wheel a click" {
  expect [9, 10, 11, 12, 13].map(clicks => partway(999, 1, clicks))
    == ["0990*", "090*0", "00*00", "1000", "1000"]
}

test "the top wheel's flag is cleared too, and its carry is lost" {
  expect partway(9999, 1, 12) == "0*000" and partway(9999, 1, 13) == "0000"
  sum = column_of(9999, 4).adding(column_of(1, 4), 13)
  expect sum.raised == 4 and sum.carried == 4
}

test "only a signed column reads its upper half as negative" {
  expect column_of(499, 3).reading(true).decimal() == "499"
  expect column_of(500, 3).reading(true).decimal() == "-500"
  expect column_of(500, 3).reading(false).decimal() == "500"
}

test "a whole addition agrees with ordinary arithmetic" (a: i16, b: i16) {
  sum = column_of(a, 6).adding(column_of(b, 6), 15)
  expect sum.reading(true).to_int() == Int(a) + b
}
