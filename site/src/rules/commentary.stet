// Says what the engine is doing, as a demonstrator would.
import ./column { Column }
import ./cycle { Beat, Half }
import ./figures { column_name, place_value }

pub data Comment { title: Text, detail: Text }

// The flags since the start of the table, on all the columns together.
pub data Tally { raised: Int, carried: Int, up: Int }

pub fn tally_of(columns: [Column]) -> Tally {
  claim result.raised == result.carried + result.up
  claim result.carried == columns.sum(column => column.carried)
  claim result.up == columns.sum(column => column.wheels.count(wheel => wheel.is_flagged))

  var tally = Tally { raised: 0, carried: 0, up: 0 }
  for column in columns {
    tally.raised += column.raised
    tally.carried += column.carried
    tally.up += column.wheels.count(wheel => wheel.is_flagged)
  }

  tally
}

pub fn comment_on(beat: Beat, columns: [Column], decimals: Int) -> Comment {
  match beat.stage {
    :adding(half) => Comment { title: "Adding", detail: on_adding(half, columns.size) }
    :carrying(_) => Comment {
      title: "Carrying",
      detail: on_carrying(beat.click, columns, decimals),
    }
    :printing => Comment {
      title: "Printing",
      detail: "The sums are done, and the result column is copied to the paper.",
    }
  }
}

fn on_adding(half: Half, column_count: Int) -> Text {
  var pairs = List<Text>()
  for order in reverse 0..column_count {
    if half.adds_to(order, column_count) {
      pairs.push("{column_name(order + 1)} to {column_name(order)}")
    }
  }

  if pairs.is_empty() {
    return "With so few columns, there’s nothing to add in this half of the turn."
  }

  "{pairs.join(", ")}. Each wheel turns by the digit to its left, and raises a flag if it passes 9."
}

fn on_carrying(level: Int, columns: [Column], decimals: Int) -> Text {
  if tally_of(columns).up == 0 {
    return "No flag is up, so the arms climb the rest of the way for nothing."
  }

  place = "×{place_value(level - decimals)}"
  if not columns.any(column => column.wheels[level].is_flagged) {
    return "There’s no flag at {place}, so the arms climb on."
  }

  if level + 1 == columns[0].wheels.size {
    return "A flag on the top wheel is cleared too, but its carry has no wheel to turn, and is lost."
  }

  "An arm knocks down the flag at {place}, and turns the wheel above by one. That may raise its flag."
}
