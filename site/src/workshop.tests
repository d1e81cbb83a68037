import random
import test_tabs { BrowserTab, css, wait }
import ./helpers { open_page, paste_over, position, press, sliders, switch_label, wheels }

with test_tabs

// The paper's heading and printed values, and where the crank is.
fn bench(tab: BrowserTab) -> Text {
  "{tab.texts(css(".paper h2 i")).join("")}: {tab.texts(css(".printed")).join(" ")}. {position(tab)}"
}

fn append(tab: BrowserTab, field: Str, key: Str) {
  tab.press_in(field, "end")
  tab.press(key)
}

const one_cube = "x³: 1. Turn 0, click 0"
const four_cubes = "x³: 1 8 27 64. Turn 3, click 0"

test "the printed rows come back when a slip is undone" {
  set_time_limit(120s)
  tab = open_page()
  press(tab, "Forward a turn", times: 3)
  press(tab, "Forward a click", times: 5)
  append(tab, "Polynomial", "x")
  expect bench(tab) == "x⁴: 1. Turn 0, click 0"
  tab.press("backspace")
  expect bench(tab) == four_cubes
  tab.type("Polynomial", "x^8+1")
  expect bench(tab) == "x: 1. Turn 0, click 0"
  tab.type("Polynomial", "x*x*x")
  expect bench(tab) == four_cubes
  append(tab, "Step", "0")
  tab.type("Wheels per column", "3")
  append(tab, "Step", "backspace")
  expect bench(tab) == four_cubes and sliders(tab) == "3, 0, 0" and wheels(tab, 0) == "064"
}

test "a whole table comes back, with its last row in view" {
  tab = open_page()
  tab.click("Skip to the last row")
  append(tab, "Polynomial", "x")
  wait(1s)
  tab.press("backspace")
  wait(1s)
  expect position(tab) == "Turn 100, click 0"
  sheet = tab.bounding_box(css(".sheet"))
  expect tab.bounding_box(css(".printed", text: "1030301")).overlaps(sheet)
}

test "rows that the motor printed come back with it off" {
  set_time_limit(120s)
  tab = open_page()
  tab.click("Run")
  wait(14s)
  paste_over(tab, "Step", "2")
  paste_over(tab, "Step", "1")
  wait(10s)
  expect bench(tab) == four_cubes and tab.is_visible("Run")
}

test "moving the crank or picking an example forgets the rows" {
  set_time_limit(120s)
  tab = open_page()
  press(tab, "Forward a turn", times: 3)
  tab.type("Step", "2")
  press(tab, "Forward a click")
  tab.type("Step", "1")
  expect bench(tab) == one_cube
  press(tab, "Forward a turn", times: 3)
  tab.type("Step", "2")
  tab.click("Cubes")
  expect bench(tab) == one_cube
}

test "a hand on the crank forgets the rows only if it turns it, even to put it back" {
  set_time_limit(120s)
  (east, expected) = each((0.0, four_cubes), (40.0, one_cube))
  tab = open_page()
  press(tab, "Forward a turn", times: 3)
  tab.type("Step", "2")
  middle = tab.bounding_box(css(".dial")).width / 2.0
  tab.point_at(css(".dial"), middle, 40.0)
  tab.pointer_down()
  tab.point_at(css(".dial"), middle + east, 40.0)
  tab.point_at(css(".dial"), middle, 40.0)
  tab.pointer_up()
  wait(1s)
  expect position(tab) == "Turn 0, click 0"
  tab.type("Step", "1")
  expect bench(tab) == expected
}

// Each field has two meanings, each in several spellings. The first meanings are those of Cubes.
const field_labels: List<Text> = ["Polynomial", "First x", "Step"]

const spellings: List<List<List<Text>>> = [
  [["x^3", "y = 2x*x*x/2", "x^4 + x³ - x^4"], ["x/2", "0.5x", "-x/-2"]],
  [["1", "1.00", "-3/-3"], ["0", "-0", "0/-7"]],
  [["1", "2/2", "(1)"], ["-0.5", "1/-2", "-2/4"]],
]

// What the page should have, by README.md's rules. A table is the meaning of each field.
data Visit { table: List<Int> = [0, 0, 0], turn: Int = 0, remembered: (List<Int>, Int)? = none }

fn Visit.edit_field(edit self, field: Int, meaning: Int) {
  if @table[field] == meaning { return }
  if @turn > 0 { @remembered = (@table, @turn) }
  @table[field] = meaning
  @turn = if @remembered is some((table, turn)) and table == @table { turn } else { 0 }
}

fn Visit.crank_to(edit self, turn: Int) {
  if turn != @turn { @remembered = none }
  @turn = turn
}

test "through any mix of edits and cranking, the paper has the rows that the rules give it" {
  set_time_limit(300s)
  var dice = random.new(each(1, 2)), visit = Visit {}, comebacks = 0
  tab = open_page()
  tab.type("Speed", "7")
  for _ in 0..150 {
    match dice.below(20) {
      0..=11 => {
        (field, meaning, was_bare) = (dice.below(3), dice.below(2), visit.turn == 0)
        paste_over(tab, field_labels[field], spellings[field][meaning][dice.below(3)])
        visit.edit_field(field, meaning)
        if was_bare and visit.turn > 0 { comebacks += 1 }
      }
      12 | 13 => {
        tab.press_in("Crank", "shift+right")
        visit.crank_to(visit.turn + 1)
      }
      14 => {
        tab.press_in("Crank", "shift+left")
        visit.crank_to(max(visit.turn - 1, 0))
      }
      15 => {
        tab.press_in("Crank", "0")
        visit.crank_to(0)
      }
      16 => {
        tab.press_in("Crank", "right")
        wait(1s)
        tab.press("left")
        visit.remembered = none
      }
      17 => tab.type("Wheels per column", "{2 + dice.below(6)}")
      18 => tab.click(switch_label)
      else => {
        tab.click("Cubes")
        visit = Visit {}
      }
    }

    wait(1s)
    expect position(tab) == "Turn {visit.turn}, click 0"
    expect tab.count(css(".printed")) == visit.turn + 1
  }

  expect comebacks >= 3
}
