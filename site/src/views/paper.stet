// The printed table, beside the exact values.
import icons { Icon }
import extra/data_table
import ../copier { Copier }
import ../rules/printout { Line, spoilage_in }
import ../rules/tabulation { turns_in_table }
import ../rules/transcript { transcript_of }
import ../rules/verdict { verdict_on }
import ../workshop

// A line with more figures than this is set in smaller type, so that it wraps less often.
const longest_line = 22

// A longer number wraps when there's no room for it. paper.css keeps it at least this wide.
const longest_unbroken = 6

const heading_start = "A table of "

live polynomial = workshop.settings.series.polynomial.written()
live lines: List<Line> = workshop.all_lines[..=workshop.turn]
live first_marked = spoilage_in(workshop.all_lines)?.first.number

pub view Paper() {
  live columns = [
    data_table.column("x", "x", sortable: false, numeric: true),
    data_table.column("right", "Printed", sortable: false, numeric: true),
    data_table.column("exact", "Exact", sortable: false, numeric: true),
    data_table.column("note", "Check", sortable: false),
  ]
  live table = data_table.table(@lines, line => "{line.number}", @columns, is_paged: false)

  <section class="output" aria-label="Printout">
    <div class="paper light">
      <h2>{heading_start} <i>{@polynomial}</i></h2>
      <data_table.Table
        table={@table}
        label="The printed table"
        cards={false}
        class="sheet"
        follow={workshop.turn}
      >
        view cell(line, field) { <Cell line={line} field={field}/> }
      </data_table.Table>
    </div>
    <CopyButton/>
    <Skip/>
    <p class="verdict">{verdict_on(@lines, workshop.tabulation, workshop.survey)}</p>
  </section>
}

view Cell(line: Line, field: Str) {
  printed = line.right + line.wrong
  is_compact = (line.x + printed + line.exact).char_count() > longest_line

  match field {
    "x" => <span class="x" class.compact={is_compact} class.long={is_long(line.x)}>{line.x}</span>
    "right" => <span class="printed" class.compact={is_compact} class.long={is_long(printed)}>
      {line.right} if not line.wrong.is_empty() { <mark>{line.wrong}</mark> }
    </span>
    "exact" => <span class="exact" class.compact={is_compact} class.long={is_long(line.exact)}>
      {line.exact}
    </span>
    else => <span class="note {line.mark.name}">{line.note}</span>
  }
}

fn is_long(number: Str) -> Bool { number.char_count() > longest_unbroken }

view CopyButton() {
  var message = ""

  action copy_table() {
    restart if running

    rows = @lines.size
    answer = await Copier.write(transcript_of(heading_start + @polynomial, @lines))
    @message = if answer is :copied {
      "Copied {rows.with_noun("row")}."
    } else {
      "This browser wouldn't copy it."
    }
  }

  // A message is about one state of the paper, and so is an answer that's still to come.
  task clear_message {
    restart on @polynomial, @lines

    copy_table.stop()
    @message = ""
  }

  <div class="copier">
    <button on.click={copy_table()}><Icon name={icons.clipboard_copy}/>"Copy the table"</button>
    <p role="status">{@message}</p>
  </div>
}

view Skip() {
  marked_ahead = if @first_marked is some(turn) and turn > workshop.turn {
    some(turn)
  } else {
    none
  }

  <button
    disabled={workshop.turn == turns_in_table}
    on.click={workshop.go_to(marked_ahead else turns_in_table)}
  >
    <Icon name={icons.skip_forward}/>
    if marked_ahead is none { "Skip to the last row" } else { "Skip to the first spoiled row" }
  </button>
}
