fn engine_of(numbers: [Int], wheels: WheelCount) -> Engine {
  Engine(numbers.map(number => Integer.from_int(number)), wheels)
}

fn readings(columns: [Column]) -> List<Text> {
  columns.map(column => column.reading(true).decimal())
}

test "the even columns are added to first, and then the odd ones" {
  engine = engine_of([1, 20, 300, 4000], 5)
  expect readings(engine.partway(0)) == ["1", "20", "300", "4000"]
  expect readings(engine.partway(14)) == ["21", "20", "4300", "4000"]
  expect readings(engine.partway(28)) == ["21", "4320", "4300", "4000"]
  expect engine.turned().columns == engine.partway(28)
}

test "three columns print the squares" {
  var engine = engine_of([0, 1, 2], 3)
  for x in 0..=22 {
    expect readings(engine.columns)[0] == "{x * x}"
    engine = engine.turned()
  }
}

test "the totals go on where the wheels wrap round" {
  engine = engine_of([95, 10], 2).turned()
  expect readings(engine.columns) == ["5", "10"] and engine.totals[0].decimal() == "105"
}

// This watches the wheels from outside, and doesn't trust the columns' own counts.
test "a flag falls only as the wheel above takes one step" (a: i16, b: i16, c: i16, d: i16) {
  engine = engine_of([a, b, c, d], 4)
  var rises = 0, falls = 0
  for click in 0..clicks_in_turn(4) {
    (before, after) = (engine.partway(click), engine.partway(click + 1))
    for order, column in before {
      for level, wheel in column.wheels {
        next = after[order].wheels[level]
        has_risen = next.is_flagged and not wheel.is_flagged
        expect has_risen == (wheel.digit == 9 and next.digit == 0)
        if has_risen { rises += 1 }
        if next.is_flagged or not wheel.is_flagged { continue }
        falls += 1
        if column.wheels.get(level + 1) is some(above) {
          expect after[order].wheels[level + 1].digit == (above.digit + 1) % 10
        }
      }
    }
  }

  expect rises == falls and falls == engine.turned().columns.sum(column => column.carried)
}
