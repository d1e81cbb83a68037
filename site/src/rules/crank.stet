// Where the crank is, and how it moves. All that the page shows follows from its position, so
// there's nothing to undo when it goes backward.
import ./cycle { WheelCount, clicks_in_turn }
import ./tabulation { turns_in_table }

// A single click is quick whatever the motor's speed, and a backlog of them is quicker.
const clicks_a_second = 5.0

pub type Direction = forward | back
pub type Stride = click | turn

// A hand's `bearing` is in turns, clockwise from the top.
pub type Motion = still | running | gliding(to: Int, stride: Stride) | held(bearing: F64?)

// `fraction` is how far the crank has gone into the next click.
pub data Position { turn: Size, click: Size, fraction: F64 }

pub type Crank {
  pub readonly wheels: WheelCount,
  clicks: F64 = 0.0,
  pub readonly motion: Motion = :still,
}

pub fn Crank.new(wheels: WheelCount, turn: Size = 0) -> Crank {
  Crank { wheels, clicks: F64(min(turn, turns_in_table) * clicks_in_turn(wheels)) }
}

fn Crank.last_click(self) -> Int { turns_in_table * clicks_in_turn(@wheels) }

pub fn Crank.position(self) -> Position {
  // The crank never points at a row that the table hasn't got.
  claim result.turn <= turns_in_table and result.click < clicks_in_turn(@wheels)
  claim if result.turn == turns_in_table { result.click == 0 }

  whole = @clicks.floor().to_int_clamped(0, @last_click())
  length = clicks_in_turn(@wheels)
  Position { turn: whole / length, click: whole % length, fraction: @clicks - F64(whole) }
}

pub fn Crank.turns(self) -> F64 { @clicks / F64(clicks_in_turn(@wheels)) }

pub fn Crank.can_go(self, direction: Direction) -> Bool {
  if direction == :forward { @clicks < F64(@last_click()) } else { @clicks > 0.0 }
}

pub fn Crank.is_at_start(self) -> Bool { not @can_go(:back) }

pub fn Crank.is_driven(self) -> Bool { @motion is :running | :gliding(_, _) }

// Heads for the next click or whole turn. Presses add up, if they come before it gets there.
pub fn Crank.aim(edit self, direction: Direction, stride: Stride) {
  from = if @motion is :gliding(to, earlier) and earlier == stride { F64(to) } else { @clicks }
  length = F64(if stride == :turn { clicks_in_turn(@wheels) } else { 1 })
  count = if direction == :forward {
    (from / length).floor() + 1.0
  } else {
    (from / length).ceil() - 1.0
  }

  @motion = :gliding((count * length).to_int_clamped(0, @last_click()), stride)
}

pub fn Crank.run(edit self) { @motion = :running }

// Settles on the nearest click, so that no wheel is left between two digits.
pub fn Crank.let_go(edit self) {
  @motion = :gliding(@clicks.round().to_int_clamped(0, @last_click()), :click)
}

pub fn Crank.take_hold(edit self, bearing: F64?) { @motion = :held(bearing) }

// Follows the hand the short way round. Over the hub it has no bearing, and turns nothing.
pub fn Crank.follow(edit self, bearing: F64?) {
  :held(last) = @motion else return
  if last is some(from) and bearing is some(to) {
    turns = (to - from + 0.5).floor_mod(1.0) - 0.5
    @clicks = (@clicks + turns * F64(clicks_in_turn(@wheels))).clamp(0.0, F64(@last_click()))
  }

  @motion = :held(bearing)
}

pub fn Crank.drive(edit self, seconds: F64, turns_a_second: F64) {
  length = F64(clicks_in_turn(@wheels))
  match @motion {
    :running => @approach(@last_click(), seconds * turns_a_second * length)
    :gliding(to, stride) => {
      distance = (F64(to) - @clicks).abs()
      speed = match stride {
        :click => clicks_a_second * max(1.0, distance)
        :turn => turns_a_second * max(length, distance)
      }

      @approach(to, seconds * speed)
    }
    :still | :held(_) => return
  }
}

fn Crank.approach(edit self, target: Int, reach: F64) {
  gap = F64(target) - @clicks
  if gap.abs() > reach {
    @clicks += reach.copysign(gap)
  } else {
    @clicks = F64(target)
    @motion = :still
  }
}

// A turn has more clicks when there are more wheels, so this keeps only the whole turns.
pub fn Crank.refitted(self, wheels: WheelCount) -> Crank {
  if wheels == @wheels { return self }
  Crank {
    ..Crank(wheels, turn: @position().turn),
    motion: if @motion == :running { :running } else { :still },
  }
}
