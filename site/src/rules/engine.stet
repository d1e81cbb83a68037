// The columns side by side. Column 0 holds the result, and column k holds its kth difference.
import big { Integer }
import ./column { Column, adding_clicks, one_click, shows }
import ./cycle { Half, WheelCount, clicks_in_half, clicks_in_turn }

// The engine between two additions. `totals` is what the columns would hold if they had no top.
// The wheels never consult it, and it's only kept so that an overflow can be noticed.
pub type Engine {
  pub readonly wheels: WheelCount,
  pub readonly columns: List<Column>,
  pub readonly totals: List<Integer>,
}
  // Each flag that was raised has had its one carry.
  claim every column in @columns { column.is_at_rest() and column.raised == column.carried }
  // Each column shows its total, as far as its wheels go.
  claim @columns.size == @totals.size and every order, column in @columns {
    column.wheels.size == @wheels and shows(column.wheels, @totals[order].value())
  }

// What a turn leaves in a column. The even columns go first, so an odd one is given its
// neighbor's new total.
pub spec fn after_turn(totals: [Integer], order: Int) -> Int {
  total_at(totals, order)
    + total_at(totals, order + 1)
    + if order % 2 == 1 { total_at(totals, order + 2) } else { 0 }
}

pub spec fn total_at(totals: [Integer], order: Int) -> Int {
  if 0 <= order < totals.size { totals[order].value() } else { 0 }
}

// A turn's additions on the totals alone, which is far quicker than turning the wheels.
pub fn totals_after_turn(totals: [Integer]) -> List<Integer> {
  claim result.size == totals.size
  claim every order, total in result { total.value() == after_turn(totals, order) }

  List.filled_by(totals.size, order => {
    if order + 1 == totals.size { return totals[order] }
    sum = totals[order].add(totals[order + 1])
    if order % 2 == 1 and order + 2 < totals.size { sum.add(totals[order + 2]) } else { sum }
  })
}

// How far a column's own addition has got, `clicks` into a turn. The odd ones wait for the even.
pub spec fn own_clicks(order: Int, clicks: Int, wheels: Int) -> Int {
  if order % 2 == 0 { clicks } else { clicks - adding_clicks - wheels }
}

// Whether each column is at the right click of adding its neighbor, and the last one is untouched.
pub spec fn are_partway(columns: [Column], engine: Engine, clicks: Int) -> Bool {
  columns.size == engine.columns.size and every order, column in columns {
    own = own_clicks(order, clicks, engine.wheels)
    if order + 1 == columns.size or own < 0 {
      column == engine.columns[order]
    } else {
      addend = if order % 2 == 0 { engine.columns[order + 1] } else { columns[order + 1] }
      column.is_partway(engine.columns[order], addend, min(own, adding_clicks + engine.wheels))
    }
  }
}

pub fn Engine.new(totals: [Integer], wheels: WheelCount) -> Engine {
  claim result.wheels == wheels and result.totals == totals
  claim every column in result.columns { column.raised == 0 }

  Engine { wheels, columns: totals.map(total => Column(total, wheels)), totals }
}

// Whether each column is what the last click of a turn leaves, and each total has had its addition.
pub spec fn Engine.is_turn_after(self, before: Engine) -> Bool {
  @wheels == before.wheels
    and are_partway(@columns, before, 2 * (adding_clicks + @wheels))
    and every order, total in @totals { total.value() == after_turn(before.totals, order) }
}

// The engine after one whole turn of the crank.
pub fn Engine.turned(self) -> Engine {
  claim result.is_turn_after(self)

  @after_half(:even).after_half(:odd)
}

// The columns as they stand `clicks` into the next turn. Cranking backward just asks for an
// earlier click, so it retraces the same states exactly.
pub fn Engine.partway(self, clicks: Size) -> List<Column> {
  claim are_partway(result, self, clicks)
  claim if clicks >= 2 * (adding_clicks + @wheels) { result == @turned().columns }

  half = clicks_in_half(@wheels)
  if clicks < half { return @partway_through(:even, clicks) }
  @after_half(:even).partway_through(:odd, min(clicks - half, half))
}

// At every click of a turn, a flag goes up only as its wheel passes 9, and stays up until the arm
// trades it for one step of the wheel above.
pub proof fn Engine.each_click(self, clicks: Size, order: Size) {
  require clicks < clicks_in_turn(@wheels), order < @columns.size

  spec arm = own_clicks(order, clicks, @wheels) - adding_clicks
  claim @partway(clicks + 1)[order].follows(@partway(clicks)[order], arm)

  (before, after) = (@partway(clicks), @partway(clicks + 1))
  own = own_clicks(order, clicks, @wheels)
  if order + 1 < @columns.size and 0 <= own < adding_clicks + @wheels {
    addend = if order % 2 == 0 { @columns[order + 1] } else { before[order + 1] }
    one_click(before[order], after[order], @columns[order], addend, own)
  }
}

fn Engine.after_half(self, half: Half) -> Engine {
  claim result.wheels == @wheels and result.totals.size == @totals.size
  claim result.columns == @partway_through(half, clicks_in_half(@wheels))
  claim every order, total in result.totals {
    total.value()
      == @totals[order].value()
        + if half.adds_to(order, @totals.size) { @totals[order + 1].value() } else { 0 }
  }

  totals = List.filled_by(@totals.size, order => {
    if not half.adds_to(order, @totals.size) { return @totals[order] }
    @totals[order].add(@totals[order + 1])
  })

  Engine { wheels: @wheels, columns: @partway_through(half, clicks_in_half(@wheels)), totals }
}

fn Engine.partway_through(self, half: Half, clicks: Size) -> List<Column> {
  proved require clicks <= clicks_in_half(@wheels)

  List.filled_by(@columns.size, order => {
    if not half.adds_to(order, @columns.size) { return @columns[order] }
    @columns[order].adding(@columns[order + 1], clicks)
  })
}
