// Two charts of the rows that have been printed: their values, and their errors.
import ../rules/figures
import ../rules/plots { error_plot, value_plot }
import ../rules/tabulation { turns_in_table }
import ../workshop

const width = 520.0
const top = 22.0
const bottom = 182.0
const inset = 6.0

live values = value_plot(workshop.tabulation)
live errors = error_plot(workshop.tabulation)

fn x_of(row: Int) -> F64 {
  inset + (width - 2.0 * inset) * F64(row) / F64(turns_in_table)
}

fn y_of(height: F64) -> F64 { bottom - (bottom - top) * height }

pub view Charts() {
  <div class="charts">
    <section>
      <h2>"The table as a curve"</h2>
      <p>
        "The line is exact, and each printed row adds a dot. Amber has drifted, and red has overflowed."
      </p>
      <ValueChart/>
    </section>
    <section>
      <h2>"How far the wheels are out"</h2>
      <p>
        "An error can grow unseen in the unprinted wheels. Once it nears the dashed line, it shows."
      </p>
      <ErrorChart/>
    </section>
  </div>
}

view ValueChart() {
  live curve = List
    .filled_by(
      @values.points.size,
      n => "{x_of(n).to_fixed(1)},{y_of(@values.points[n].exact).to_fixed(1)}",
    )
    .join(" ")

  <Frame
    label="The printed values on the exact curve"
    lowest={@values.lowest}
    highest={@values.highest}
  >
    <polyline class="curve" points={@curve}/>
    for n, point in @values.points[..=workshop.turn] key n {
      <circle
        class="dot {point.mark.name}"
        cx={x_of(n)}
        cy={y_of(point.printed).to_fixed(1)}
        r="2.6"
      />
    }
  </Frame>
}

view ErrorChart() {
  bars = @errors.bars[..=workshop.turn]
  limit = y_of(@errors.visible)

  <Frame
    label="The error in each row"
    lowest="{figures.place_value(@errors.lowest)} or less"
    highest={figures.place_value(@errors.highest)}
  >
    for n, bar in bars key n {
      height = bar.height else continue

      // Even the smallest error gets a stub, to tell it from none at all.
      <line
        class="bar {bar.mark.name}"
        x1={x_of(n)}
        x2={x_of(n)}
        y1={bottom + 2.0}
        y2={y_of(height).to_fixed(1)}
      />
    }
    <line class="limit" x2={width} y1={limit.to_fixed(1)} y2={limit.to_fixed(1)}/>
    <text x={width} y={top - 7.0} text-anchor="end">
      "dashed: the last printed place, {figures.place_value(-workshop.settings.places)}"
    </text>
    if bars.all(bar => bar.height is none) {
      <text class="perfect" x={width / 2.0} y={bottom - 30.0} text-anchor="middle">
        "No error at all so far"
      </text>
    }
  </Frame>
}

view Frame(label: Str, lowest: Str, highest: Str, children: view()) {
  series = workshop.settings.series

  <svg viewBox="0 0 {width} 204" role="img" aria-label={label}>
    <path class="rule" d="M0 {top}H{width}M0 {bottom}H{width}"/>
    children()
    <text class="scale" y={top - 7.0}>{highest}</text>
    <text class="scale" y={bottom + 17.0}>{lowest}</text>
    <text class="range" x={width} y={bottom + 17.0} text-anchor="end">
      "x from {figures.for_label(series.x(0))} to {figures.for_label(series.x(turns_in_table))}"
    </text>
  </svg>
}
