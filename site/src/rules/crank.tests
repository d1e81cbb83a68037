// With four wheels, a turn is 29 clicks.
fn settled(take crank: Crank) -> (Int, Int) {
  for _ in 0..1000 { crank.drive(0.05, 1.0) }
  position = crank.position()
  if position.fraction != 0.0 or crank.motion != :still { panic("it hasn't come to rest") }
  (position.turn, position.click)
}

fn after(presses: [(Direction, Stride)]) -> (Int, Int) {
  var crank = Crank(4, turn: 2)
  for (direction, stride) in presses { crank.aim(direction, stride) }
  settled(crank)
}

test "quick presses add up, and stop at the start" {
  expect after([(:forward, :click), (:forward, :click)]) == (2, 2)
  expect after([(:back, :click)]) == (1, 28)
  expect after([(:forward, :turn), (:forward, :turn), (:back, :turn)]) == (3, 0)
  expect after([(:back, :turn), (:back, :turn), (:back, :turn)]) == (0, 0)
}

test "the motor stops at the end of the table" {
  var crank = Crank(4, turn: 98)
  crank.run()
  expect settled(crank) == (100, 0)
}

fn dragged(bearings: [F64?]) -> (Int, Int) {
  var crank = Crank(4, turn: 1)
  crank.take_hold(0.0)
  for bearing in bearings { crank.follow(bearing) }
  crank.let_go()
  settled(crank)
}

test "a hand turns it either way, past the top and back" {
  expect dragged([0.3, 0.6, 0.9, 0.1]) == (2, 3)
  expect dragged([0.9]) == (0, 26)
  expect dragged([0.7, 0.4, 0.1, 0.8, 0.9]) == (0, 3)
}

test "a hand that crosses the hub turns nothing" { expect dragged([none, 0.45]) == (1, 0) }

test "a pointer that isn't holding it turns nothing" {
  var crank = Crank(4)
  crank.follow(0.1)
  crank.follow(0.3)
  expect crank == Crank(4)
}

test "other wheels keep the whole turns" {
  var crank = Crank(4, turn: 7)
  crank.aim(:forward, :turn)
  crank.drive(0.5, 1.0)
  expect settled(crank.refitted(20)) == (7, 0) and settled(crank.refitted(4)) == (8, 0)
}
