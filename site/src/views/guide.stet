// Answers to what visitors ask most, and the list of keys.
import widgets/shortcuts
import ../keys

pub view Guide() {
  <div class="guide">
    <section>
      <h2>"Why the carries wait"</h2>
      <p>
        "All the wheels of a column add at once, so none is free to take a carry. A wheel that passes "
        "9 just raises a flag. Afterward an arm climbs from the bottom, so that a carry that causes "
        "another is always met next."
      </p>
    </section>
    <section>
      <h2>"How it subtracts"</h2>
      <p>
        "It doesn’t. On three wheels, adding 998 is the same as taking away 2, since the last carry "
        "falls off the top. If a column ever has to go negative, a top digit of 5 or more is read as a "
        "minus, which halves its range."
      </p>
    </section>
    <section>
      <h2>"What spoils a table"</h2>
      <p>
        "A result that outgrows its column "
        <b>"overflows"</b>
        ". A starting number that had to be "
        "rounded makes the table " <b>"drift"</b> ". The printer rounds off the dark wheels, which "
        "hides that for a while. An arrow says if a row is too high or too low."
      </p>
    </section>
    <section>
      <h2>"Keys"</h2>
      <shortcuts.Sheet commands={keys.commands}/>
    </section>
  </div>
}
