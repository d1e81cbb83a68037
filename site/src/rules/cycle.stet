// The timing of one turn of the crank, which is counted in clicks.
import ./column { adding_clicks }

pub const printing_clicks = 3

// Babbage's second design had 31 wheels to a column.
pub const most_wheels = 31
pub type WheelCount = Int where 1 <= it <= most_wheels

// The columns that are added to in one half of a turn. The result is column 0, so it's even.
pub type Half = even | odd
pub type Stage = adding(Half) | carrying(Half) | printing

pub const stages: List<Stage> = [
  :adding(:even), :carrying(:even), :adding(:odd), :carrying(:odd), :printing,
]

// A point in a turn, by the click that comes next. `click` counts from the start of the stage.
pub data Beat { stage: Stage, click: Int }

// Each column takes from the one after it, so the last never changes.
pub fn Half.adds_to(self, order: Int, column_count: Int) -> Bool {
  order + 1 < column_count and (order % 2 == 0) == (self == :even)
}

pub fn clicks_in_half(wheels: WheelCount) -> Size { adding_clicks + wheels }
pub fn clicks_in_turn(wheels: WheelCount) -> Size { 2 * clicks_in_half(wheels) + printing_clicks }

pub fn Stage.clicks(self, wheels: WheelCount) -> Int {
  match self {
    :adding(_) => adding_clicks
    :carrying(_) => wheels
    :printing => printing_clicks
  }
}

// The click of a turn at which a stage begins.
pub fn Stage.start(self, wheels: WheelCount) -> Int {
  position = stages.find(self) else panic("every stage is listed")
  stages[..position].sum(stage => stage.clicks(wheels))
}

pub fn beat_at(click: Size, wheels: WheelCount) -> Beat {
  require click < clicks_in_turn(wheels)

  var left: Int = click
  for stage in stages {
    if left < stage.clicks(wheels) { return Beat { stage, click: left } }
    left -= stage.clicks(wheels)
  }

  panic("the stages fill a turn")
}

test "a turn adds and carries twice, and then prints" {
  expect clicks_in_turn(4) == 29
  expect stages.map(stage => stage.start(4)) == [0, 9, 13, 22, 26]
  expect beat_at(8, 4) == Beat { stage: :adding(:even), click: 8 }
  expect beat_at(9, 4) == Beat { stage: :carrying(:even), click: 0 }
  expect beat_at(13, 4) == Beat { stage: :adding(:odd), click: 0 }
  expect beat_at(25, 4) == Beat { stage: :carrying(:odd), click: 3 }
  expect beat_at(28, 4) == Beat { stage: :printing, click: 2 }
}
