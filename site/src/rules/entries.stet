// What a visitor has entered, which may be half finished, and the settings that it stands for.
import ./cycle { WheelCount }
import ./formula { Mistake, read_number, read_polynomial }
import ./series { Series }
import ./tabulation { Settings }

pub data Entries {
  polynomial: Text,
  start: Text = "0",
  step: Text = "1",
  wheels: WheelCount,
  decimals: Size = 0,
  places: Size = 0,
}

// There's always a wheel for the units. The number that was asked for is remembered, so it comes
// back when there's room for it again.
pub fn Entries.usable_decimals(self) -> Size { min(@decimals, @wheels - 1) }
pub fn Entries.usable_places(self) -> Size { min(@places, @usable_decimals()) }

pub fn Entries.series(self) -> Series? {
  Series {
    polynomial: read_polynomial(@polynomial) catch _ { return none },
    start: read_number(@start) catch _ { return none },
    step: read_number(@step) catch _ { return none },
  }
}

pub fn Entries.settings_for(self, series: Series) -> Settings {
  claim never panics

  // The engine is the one that was asked for, and loses decimals only where it has no room.
  claim result.series == series and result.wheels == @wheels
  claim result.decimals == min(@decimals, @wheels - 1)
  claim result.places == min(@places, result.decimals)

  Settings { series, wheels: @wheels, decimals: @usable_decimals(), places: @usable_places() }
}

pub fn mistake_in_polynomial(text: Str) -> Mistake? {
  _ = read_polynomial(text) catch mistake { return mistake }
  none
}

pub fn mistake_in_number(text: Str) -> Mistake? {
  _ = read_number(text) catch mistake { return mistake }
  none
}

test "decimals give way to the wheels, and printed places to the decimals" {
  entries = Entries { polynomial: "x", wheels: 3, decimals: 6, places: 4 }
  expect entries.usable_decimals() == 2 and entries.usable_places() == 2
}

test "one unreadable field leaves no series" {
  expect Entries { polynomial: "x", wheels: 3, step: "1/" }.series() is none
  expect mistake_in_number("1/") == Mistake.unfinished and mistake_in_number("1/3") is none
}
