// The examples, and the fields in which a visitor sets the engine up.
import ../keys
import ../rules/cycle { most_wheels }
import ../rules/entries { Entries, mistake_in_number, mistake_in_polynomial }
import ../rules/examples { Example, entries_for }
import ../rules/formula { Mistake }
import ../workshop
import ./advisor { Advisor }

live chosen = Example.all.first_where(example => entries_for(example) == workshop.entries)

live polynomial_mistake = mistake_in_polynomial(workshop.entries.polynomial)
live start_mistake = mistake_in_number(workshop.entries.start)
live step_mistake = mistake_in_number(workshop.entries.step)

pub view Setup() {
  entries = workshop.entries

  <section class="setup" aria-label="Setup">
    <div class="examples" role="group" aria-label="Examples">
      for example in Example.all {
        <button class="small" aria-pressed={@chosen == example} on.click={workshop.load(example)}>
          {example.title}
        </button>
      }
    </div>
    <div class="fields">
      <Formula
        label="Polynomial"
        text={entries.polynomial}
        mistake={@polynomial_mistake}
        on.enter={workshop.enter(Entries { ..workshop.entries, polynomial: value })}
      />
      <Formula
        label="First x"
        text={entries.start}
        mistake={@start_mistake}
        on.enter={workshop.enter(Entries { ..workshop.entries, start: value })}
      />
      <Formula
        label="Step"
        text={entries.step}
        mistake={@step_mistake}
        on.enter={workshop.enter(Entries { ..workshop.entries, step: value })}
      />
      <Count
        label="Wheels per column"
        count={entries.wheels}
        least={1}
        most={most_wheels}
        on.choose={workshop.enter_by_hand(Entries { ..workshop.entries, wheels: value })}
      />
      <Count
        label="Wheels after the point"
        count={entries.usable_decimals()}
        least={0}
        most={entries.wheels - 1}
        on.choose={workshop.enter_by_hand(Entries { ..workshop.entries, decimals: value })}
      />
      <Count
        label="Decimals printed"
        count={entries.usable_places()}
        least={0}
        most={if workshop.is_choosing { most_wheels - 1 } else { entries.usable_decimals() }}
        on.choose={workshop.enter(Entries { ..workshop.entries, places: value })}
      />
    </div>
    <div class="remarks"><Advisor/><p id="remark" role="status"><Remark/></p></div>
  </section>
}

view Formula(label: Str, text: Text, mistake: Mistake?, on.enter: Text) {
  <label class="formula">
    {label}
    <input
      value={text}
      on.input={on.enter(value)}
      aria-invalid={mistake is not none}
      aria-describedby="remark"
      autocomplete="off"
      autocapitalize="off"
      spellcheck="false"
    />
  </label>
}

view Count(label: Str, count: Size, least: Size, most: Size, on.choose: Size) {
  <label class="slider">
    <span>{label} <b>"{count}"</b></span>
    <input
      type="range"
      on.keydown={keys.keep_arrows(event)}
      aria-label={label}
      min={least}
      max={most}
      value={count}
      disabled={least == most}
      on.input={on.choose(value.clamp(least, most))}
    />
  </label>
}

view Remark() {
  series = workshop.settings.series

  if @polynomial_mistake is some(mistake) {
    <Advice field="Polynomial" mistake={mistake}/>
  } else if @start_mistake is some(mistake) {
    <Advice field="First x" mistake={mistake}/>
  } else if @step_mistake is some(mistake) {
    <Advice field="Step" mistake={mistake}/>
  } else if @chosen is some(example) {
    {example.story}
  } else {
    "The engine is set for {series.polynomial.written()}, which takes "
    "{series.polynomial.numerators.size.with_noun("column")}."
  }
}

view Advice(field: Str, mistake: Mistake) {
  <strong>"{field}: {mistake.advice}"</strong>
  " Until that’s mended, the engine keeps its last table."
}
