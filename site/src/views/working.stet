// Shows where the starting differences come from.
import extra/data_table
import ../keys
import ../rules/figures
import ../rules/worksheet { Line, worksheet_for }
import ../workshop

pub view Working() {
  live lines = worksheet_for(workshop.tabulation)
  live columns = [data_table.column("heading", "", sortable: false)]
    + List.filled_by(workshop.tabulation.is_signed.size, order => {
      data_table.column("{order}", figures.column_name(order), numeric: true, has_data: false)
    })

  live table = data_table.table(@lines, line => line.id, @columns)

  <section class="working" on.keydown={keys.keep_arrows(event)}>
    <h2>"Where the starting numbers come from"</h2>
    <p>
      "Work out a few values by hand. Subtract each from the one below it to get the first "
      "differences, Δ¹, and do the same again for Δ². A polynomial always comes down to a difference "
      "that never changes, so the engine can rebuild all the rest by adding. The gold figures go on "
      "the wheels. They climb in pairs, which lets half of the columns be added at once."
    </p>
    <data_table.Table
      table={@table}
      label="The starting differences"
      cards={false}
      class="differences"
    >
      view cell(line, field) { <Entry line={line} field={field}/> }
    </data_table.Table>
  </section>
}

view Entry(line: Line, field: Str) {
  if field.to_int() is some(order) {
    cell = line.cells.get(order) else return
    <span class="entry {cell.emphasis.name}">{cell.text}</span>
  } else {
    <span class="heading">{line.heading}</span>
  }
}
