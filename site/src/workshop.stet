// The page's state: what's been entered, the last table that could be read, the switch that chooses
// the wheels, the crank and its speed, and any table that's remembered. All the rest is derived.
import ./rules/choice { best_choice }
import ./rules/crank { Crank, Direction, Stride }
import ./rules/cycle { beat_at }
import ./rules/entries { Entries }
import ./rules/examples { Example, entries_for }
import ./rules/printout { lines_of }
import ./rules/series { Series }
import ./rules/survey { Survey }
import ./rules/tabulation { tabulate, turns_in_table }

pub var entries = entries_for(:cubes)
pub var crank = Crank(entries_for(:cubes).wheels)

// While this is true, the entries' wheels are kept at the best.
pub var is_choosing = false

// This is the last one that could be read, so the engine stands still while a field is half typed.
var series = entries_for(:cubes).series() else panic("the first example is unreadable")

// The table is for what's in the fields whenever they can be read, and the crank fits the engine.
tested claim if @entries.series() is some(entered) { entered == @series }
tested claim @crank.wheels == @entries.wheels

// The advice is about the table on the paper, and the switch keeps the engine to it.
tested claim @survey.series == @settings.series and @survey.places == @settings.places

tested claim if @is_choosing {
  @settings.wheels == @best.wheels and @settings.decimals == @best.decimals
}

// Each notch doubles the speed, from 16 seconds a turn to 8 turns a second.
pub type Speed = Int where 0 <= it <= 7
pub var speed: Speed = 2
pub live turns_a_second = F64(1 << @speed) / 16.0

pub live settings = @entries.settings_for(@series)
pub live tabulation = tabulate(@settings, turns_in_table)
pub live all_lines = lines_of(@tabulation)

// While the wheels are chosen for the visitor, they make room for the decimals printed.
live places = if @is_choosing { @entries.places } else { @entries.usable_places() }
pub live survey = Survey(@series, @places, turns_in_table)
pub live best = best_choice(@survey)

// These are apart so that the columns are worked out once a click, and not once a frame.
pub live turn = @crank.position().turn
pub live click = @crank.position().click
pub live fraction = @crank.position().fraction

pub live beat = beat_at(@click, @settings.wheels)
pub live columns = @tabulation.engines[@turn].partway(@click)
pub live next_columns = @tabulation.engines[@turn].partway(@click + 1)
pub live row_on_wheels = @tabulation.row_on_wheels(@turn, @click)

// Whether the crank is at the top, between two turns.
pub live is_resting = @click == 0 and @fraction == 0.0

// Only a change of series changes the row, so that a visitor can watch a spoiled table mend as
// wheels are added.
pub fn enter(changed: Entries) {
  @entries = changed
  if changed.series() is some(entered) and entered != @series { change_series(entered) }

  if @is_choosing {
    @entries = Entries { ..changed, wheels: @best.wheels, decimals: @best.decimals }
  }

  move_crank(@crank.refitted(@entries.wheels))
}

// For a change that sets the wheels, which the switch would only undo.
pub fn enter_by_hand(changed: Entries) {
  @is_choosing = false
  enter(changed)
}

pub fn set_choosing(is_on: Bool) {
  @is_choosing = is_on

  // Decimals that were squeezed out are forgotten, so that it starts from those that are shown.
  if is_on {
    enter(Entries { ..@entries, places: @entries.usable_places() })
  }
}

pub fn load(example: Example) {
  enter_by_hand(entries_for(example))
  begin_table(0, remembering: none)
}

pub fn aim(direction: Direction, stride: Stride) { @crank.aim(direction, stride) }

pub fn run_or_pause() {
  if @crank.motion == :running { @crank.let_go() } else { @crank.run() }
}

pub fn go_to(turn: Size) { move_crank(Crank(@entries.wheels, turn: turn)) }

pub fn set_speed(notch: Speed) { @speed = notch }

pub fn take_hold(bearing: F64?) { @crank.take_hold(bearing) }

pub fn follow(bearing: F64?) {
  var moved = @crank
  moved.follow(bearing)
  move_crank(moved)
}

pub fn let_go() {
  if @crank.motion is :held(_) { @crank.let_go() }
}

task motor {
  run while @crank.is_driven()

  var last_frame = await Window.next_frame()
  loop {
    now = await Window.next_frame()

    // A hidden tab gets no frames, so a long gap counts as a short one.
    var moved = @crank
    moved.drive(min(now - last_frame, 100.0) / 1000.0, @turns_a_second)
    move_crank(moved)
    last_frame = now
  }
}

// The last table with rows cranked out that an edit replaced, in case the edit was a slip. It's
// kept until it comes back, the crank leaves its start, or an example is picked. Only `begin_table`
// and `move_crank` change it, and only they put the crank in a new place.
data Remembered { series: Series, turn: Size }
var remembered: Remembered? = none

tested claim if @remembered is not none { not @crank.can_go(:back) }

// The remembered table gets its rows back, and any other starts afresh.
fn change_series(entered: Series) {
  latest = if @turn > 0 { some(Remembered { series: @series, turn: @turn }) } else { @remembered }
  @series = entered
  if latest is some(table) and table.series == entered {
    begin_table(table.turn, remembering: none)
  } else {
    begin_table(0, remembering: latest)
  }
}

fn begin_table(turn: Size, take remembering: Remembered?) {
  @crank = Crank(@entries.wheels, turn: turn)
  @remembered = remembering
}

fn move_crank(take moved: Crank) {
  @crank = moved
  if not @crank.is_at_start() { @remembered = none }
}
