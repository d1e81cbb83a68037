# Cranking a Difference Engine

A web page on which you turn an imaginary mechanical calculator forward and back, and watch it print
a table of a polynomial by addition alone. It's written in Stet, whose pages are experimental, and it
has only been tried in Chromium.

    stet run --watch    # serves it at http://127.0.0.1:8080, and needs Node 22.15 or later
    stet test           # runs the tests, many of them in Chromium
    stet prove          # proves the claims
    stet release        # writes the site to site/dist

## Using it

Pick an example, or type a polynomial such as `x(x + 1)/2`, a first x and a step, and choose how many
wheels each column has. Then drag the crank clockwise. One turn adds into the even columns, carries,
adds into the odd columns, carries again and prints a row. Dragging back undoes it. The buttons and
the arrow keys move by one click or one turn, and Run starts a motor. If the engine or the worksheet is
too wide for the window, Tab to it, and the arrows scroll it instead.

The paper puts each printed value beside the exact one. Below it are charts of the values and their
errors, and the working from which the starting differences come. In a window of 1280 × 800, the crank,
the commentary under it and the forecast are all in view in every example.

### Choosing the wheels

For a polynomial, first x, step and decimals printed, a *choice* is any number of wheels per column,
with at least the printed decimals after the point. Of the choices with no overflowed row, the *best*
has the fewest drifted rows, then the fewest wheels per column, then the fewest after the point. If
every choice overflows, the best is 31 wheels, with only the printed decimals after the point.

- **The forecast,** by the sliders, speaks of the whole table, wherever the crank is. If every row will
  be right, it says so, and names the best if that has fewer wheels per column. Otherwise it says how
  many rows will be marked and the first one's x, as the paper writes it. Then it names the best, or
  says that no choice prints them all right.
- **"Choose the wheels for me"** starts off. While it's on, the wheels are the best, and the decimals
  printed run from 0 to 30. It starts from the decimals printed as shown, and forgets any that were
  squeezed out. Moving a wheel slider or picking an example turns it off, and turning it off moves no
  slider. Its changes keep the row.
- **"What each wheel buys"** has a bar for each number of wheels after the point, from the decimals
  printed to 30. It counts the rows that would drift, given unlimited wheels before the point. Each
  count is written above its bar, and the bars go on in further rows on a narrow screen. Tab stops at
  the present setting, and the left and right arrows move along the bars instead of cranking.

While a field can't be read, all three follow the table that the engine kept. On Full size, a new step
shows within a fifth of a second.

### Copying the table

"Copy the table", under the paper, puts it on the clipboard as plain text. The first line is the paper's
heading, as shown. Each row that's been printed so far then has a line with its x, a tab and its printed
value. Both are written as on the paper, in full, but with a hyphen for a minus sign. Every line ends
with a newline. While a field can't be read, the copy is of the table that the engine kept.

**A row that has overflowed or drifted keeps its mark,** after a second tab: `overflow`, `drift ↑` or
`drift ↓`. The ticket asked for only the x and the value, but the brief says that such a result is always
marked, and a handout would otherwise pass it off as right. No other row has a third field.

Beside the button, the page then says "Copied 4 rows.", "Copied 1 row." or "This browser wouldn't copy
it." The message goes when the paper's heading or any of its rows next changes, so it outlasts a click
of the crank, or a change of wheels, that leaves the paper as it was. If the paper changes before the
browser answers, there's no message. Copying moves neither the crank nor a slider, and the motor runs on.

### Other rules

Where the brief is silent, the page does this:

- A polynomial goes up to x⁷, a column has 1 to 31 wheels, and a table has 101 rows. Coefficients, the
  first x and the step can be decimals or fractions, and are kept exactly.
- In a formula, `×`, `·` and factors side by side all multiply, from left to right with division, so
  `1/2x` is half of x. `2·5` is refused, since it could mean 2.5 or 10. A power can be written as
  `2^10`, `2^(10)`, `2**10` or `2¹⁰`. The polynomial may begin with one `y =` or `f(x) =`, but the first
  x and the step may not. A power's brackets are one pair, with only a whole number inside.
- Two more spellings are refused in all three fields. One is `^1` or `**1` with a `/` next, spaces or not,
  since `x^1/2` could mean a square root. Any other power is divided, so `x^3/2` is half of x³, and
  `x^(1)/2`, `x¹/2` and `x^1÷2` are half of x. The other is a number with a decimal point, followed with no
  space by brackets that hold only figures, since `0.1(6)` or `0.(3)` could be a recurring decimal.
  `0.1*(6)`, `0.1 (6)` and `0.1( 6 )` are products.
- Starting differences are rounded to the wheels after the point, and the printer rounds the result to
  the decimals printed. Ties go away from zero. So a row whose exact value is a tie can drift however
  many wheels there are, and the verdict says so.
- On any other drift, the verdict says "More wheels after the point hold that off." just when some
  choice with more of them, and the same decimals printed, prints the first marked row and every earlier
  one right. That choice may need more wheels per column too. Otherwise it says "More wheels after the
  point can’t put off the first spoiled row."
- A row has *drifted* if it isn't the exact value, correctly rounded. It has *overflowed* if the sum
  that the result column should hold doesn't fit on its wheels.
- Only the result is marked as overflowed. The number under a difference column is what its wheels
  show, even if the true difference has lost its top digits.
- The engine's warning changes when the arm has passed the top wheel, since a sum isn't a result until
  then.
- A negative number is held as its tens' complement. A column that goes negative anywhere in the table
  reads a top digit of 5 or more as a minus, and any other column has its whole range. So one negative
  row halves the result's range, as it would on real wheels.
- When the verdict reports an overflow of such a result, it ends by saying where the result goes below
  zero. That's the first row whose running total is negative, even if it isn't printed yet. Its x is
  written as the paper writes it. If the exact value there isn't negative, the verdict says that "drift
  takes the result below zero".
- The top wheel's flag gets its carry like any other, but there's no wheel above for it to turn.
- The number under a column is shortened if it has more than 12 characters. It keeps its sign, at least
  its first three significant figures, and its size, by the point or by a power of ten: `0.00999…` or
  `−9.99…×10⁻⁷`. Figures are cut, never rounded, and "…" appears just when one other than 0 has been
  cut. Zero is `0`. The labels for the ends of the curve's scale and of x keep the same things.
- The Exact column is cut three places past the printed decimals, and the worksheet three places past the
  wheels. A value that would be cut to nothing but zeros keeps its sign, its size and three significant
  figures instead, as in `0.000606` or `3.33… × 10⁻³¹`.
- A new polynomial, first x or step starts a new table. Changing the wheels keeps the row. While a
  field can't be read, the engine keeps the last polynomial, first x and step that could.
- When an edit replaces a table that has more than one row printed, the page remembers it. If edits bring
  back the same polynomial, first x and step, however they're spelled, those rows come back on the present
  wheels. The crank is then at rest at the last of them, and the motor is off. Moving the crank or picking
  an example forgets the table. A touch or a key that leaves the crank where it was doesn't.

## The rules, and what's proved

The proofs are in site/src/rules, and hold for any degree and any length of table. They run from a
polynomial's coefficients to the text of each line on the paper. They rely on Stet's big integers, and
say what a call returns, but not that it always returns.

**All the rules share one gap.** It's only tested that the page reads what's typed correctly, gives the
proved code the present table, and shows the answer.

1. **With whole-number settings and enough wheels, every printed value equals the polynomial exactly.**
   "Enough" means that the result column has room for that row's value. It has half the room if any row
   of the table is negative. The rule is proved whenever the starting differences are whole. Whole
   coefficients with a whole first x and step are proved to give such differences, and so is
   `x(x + 1)/2` from 0 in steps of 1. See `tabulate` in tabulation.stet, and series.stet.

   For all settings, it's proved that a table drifts only if a starting difference had to be rounded,
   and that it comes from addition alone. The engine starts with the rounded differences, and each row
   is read from the result wheels, one turn after the last. See `Tabulation`.
2. **Each raised carry flag is cleared by exactly one carry.** Every digit and flag is proved to be
   where it should be at every click. A flag goes up just as its wheel passes 9, which never happens
   while it's up. It comes down just as the arm reaches it, and then only the wheel above turns, by one.
   The flags raised always equal those carried plus those still up, and none is up when an addition
   ends. See `Column.follows` in column.stet, and engine.stet.
3. **A result that has overflowed or drifted in its printed digits is always marked.** The page checks
   every row against exact arithmetic, and that check is proved for all settings. An unmarked row is
   the exact value correctly rounded, and a row that's marked as drifted isn't. A row is marked as
   overflowed just when its *running total* doesn't fit the wheels. That total is what the same additions
   would give on columns with no top. See row.stet and tabulation.stet.

   The paper's text is proved too. The printed figures, sign and point are the row's number. "exact"
   means that they equal the polynomial, "rounded" that they're its correct rounding, and a drift's arrow
   points the right way. The x is given in full. The Exact column is the true value, in full or
   shortened as in rule 4. See `lines_of` in printout.stet.

   The verdict is proved to count every marked row that's been printed. If the first of them is an
   overflow, and the range is halved, it ends with the x at which the running total first goes below
   zero, and blames drift just when the polynomial isn't negative there. See `verdict_on`.

   The engine's own warning is proved to be the mark of the number on the result wheels. While those are
   being added to, it stays that of the last row. See `row_on_wheels`.
4. **A shortened number, wherever it's shown, never misleads about its sign, its size or a figure that it
   shows.** Numbers are shortened under the columns, on the chart of the curve, in the Exact column and in
   the worksheet. For all four, it's proved that the sign is kept, that the figures are cut and not
   rounded, with "…" just when more follow, and that the point or exponent is right. It's also proved that
   no number is cut to nothing but zeros. One that would be keeps at least three significant figures, as
   does any under a column or on the curve. See `brief`, `engraved` and `shortened` in figures.stet.

   Under a column, the number is the one on the wheels, which isn't the true difference if that has lost
   its top digits. These are only tested: writing the exponent in raised digits, leaving out the spaces
   around `×`, keeping a short number whole, finding the ends of the curve, which rows the worksheet has,
   and the powers of ten that label the wheels and the error chart.
5. **If any choice of wheels prints all 101 rows right, the best does, and no choice with fewer wheels
   per column does.** More widely, the best is proved to be just as "Choosing the wheels" defines it,
   going by the tables that the engine would really print. See `none_is_better` in choice.stet.

   The page doesn't crank every choice. It adds up the running totals once for each number of wheels
   after the point. That's proved to tell whether the engine would overflow, and if not, how many rows
   would drift. Those are the counts in "What each wheel buys". See `Survey.foretells` in survey.stet.
6. **The forecast always agrees with the paper that's then printed.** It's made from the paper's own
   lines. It's proved to call them all right just when none is marked, and otherwise to give the number
   that are marked and the first one's x. For a spoiled table, it offers the best just when that marks
   no row. See forecast.stet. The words for the wheels that it offers are only tested.
7. **The copy has every row that's on the paper, once and in order, and no other. Each number in it is
   the one that the engine printed, or its x, to the last figure.** It's proved that the text, cut at its
   newlines and tabs, gives the heading and then just the rows that it was made from. Each has the
   paper's x and printed number, with a hyphen for a minus, and then a warning just if the row has
   overflowed or drifted. See `copy_reads_back` in transcript.stet. That those are the rows printed so
   far, and that the text reaches the clipboard, are only tested. What a spreadsheet then makes of a
   ratio or a very long number is neither proved nor tested.
8. **The verdict advises more wheels after the point only when they can put off the first spoiled row.**
   This is proved of a verdict on a drift that isn't a tie. If it advises them, the engine prints that
   row and all before it right on 31 wheels, with some greater number after the point. If it says that
   they can't help, no choice with more after the point does so. See `verdict_on`, and
   `Survey.can_put_off` in survey.stet. Telling a tie, and leaving the advice out of other verdicts, are
   only tested.

It's also proved that adding, negating and multiplying polynomials, and dividing one by a number, give
the right value at every x (polynomial.stet), and that the worksheet calls a setting "exact" just when
it is. Reducing a fraction uses Stet's gcd, which isn't proved, so the page checks on every call that
the factor divides exactly, and panics if it doesn't.

The rest is only tested:

- **Reading a formula,** which means its signs, numbers, powers and brackets, and their order. A
  misreading would spoil the Exact column too, and go unmarked. So generated formulas, in every
  spelling, are compared with a model that works out their values as typed.
- **All that the page draws.** The tests read back the warning, the paper and the chart's marks on all
  101 rows of two tables, and each digit and flag at every click of one turn. They compare them with
  answers that were worked out separately, or with the proved ones. They also check that short and
  long lines fit across the paper in each layout.
- **That the table, the crank and the advice follow the fields,** and that the switch keeps the wheels at
  the best, which four claims in workshop.stet check after every event of a page test.
- **Remembering a table.** Random edits and moves are compared with a model of the rule, and a fifth claim
  checks that none is remembered once the crank has moved.
- **The other words:** the polynomial in the paper's heading, the commentary, the copy's message, the
  worksheet's x and settings, and the rest of the verdict. That includes writing its "below zero" x as
  the paper does, and leaving that sentence out of other verdicts.
- **The other details:** the charts, the error chart's labels, where the underlining of wrong figures
  begins, that each column has its own number under it and clear of its neighbors, the dotted line for
  the point, and the crank's movement. The tests check which sound is chosen, but not how it sounds.

The speed has no test. By hand, in Chromium with no GPU, a new step on Full size took 60 to 110 ms to
show, with the switch on or off. With 40-digit fractions in all three fields, it took up to 370 ms.

## The code

| In site/src | |
|-|-|
| rules/ | Plain functions, with no state. Read column, engine, series, row, tabulation, printout, survey, choice, forecast and transcript, in that order |
| rules/proofs/ | The lemmas that those need |
| workshop.stet | The state, which is the entries, the switch and the crank's position. All else is derived |
| views/ | The drawings and the controls, each with its styles |
| keys.stet, sound.stet | The shortcuts and the noises |
| copier.stet | The clipboard, behind a port so that a test can refuse it |

The page uses Stet's look, data tables, icons, tooltips, list keys and shortcuts. It leaves out
extra/zoomable, which might have framed a large engine, since that takes the arrow keys and the dragging
that a visitor needs for the crank and for scrolling. A large engine grows taller or scrolls instead. It
also leaves out toasts, since the copy's message belongs beside its button until the paper changes.
