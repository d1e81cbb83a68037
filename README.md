# Cranking a Difference Engine

This web page is for the visitors to a vintage computing club's open day. They turn an imaginary
mechanical calculator forward and back, and see how addition alone can print a table of a polynomial.
The exact values stand beside the printed ones, so they also see when the table goes wrong.

It's written in Stet, whose pages are experimental. It has only been tried in Chromium, and never with
a screen reader.

## Running it

You need Stet, and Node 22.15 or later. The page has no server of its own.

    stet run --watch    # serves it at http://127.0.0.1:8080
    stet test           # runs the tests, many of them in Chromium
    stet prove          # proves the claims
    stet release        # writes the site to site/dist

To print your first table, open the page and do this:

1. Replace the polynomial with `x^2` and the first x with `30`. Leave the step at `1`.
2. Slide "Wheels per column" to 3.
3. Press "Forward a turn", which is the » button under the crank, twice.

When the crank stops, the paper is headed "A table of x²", and says:

| x | Printed | Exact | Check |
|-|-|-|-|
| 30 | 900 | 900 | exact |
| 31 | 961 | 961 | exact |
| 32 | 24 | 1024 | overflow |

The *verdict* under it is "1 of 3 rows is marked. At x = 32, the result ran out of wheels, which hold
only 0 to 999." Slide the wheels to 4, and the last row becomes 1024.

You can also pick an example, drag the crank clockwise, or press Run to start a motor. Dragging back
undoes the work. The buttons and the arrow keys move by one click or one turn. Below the engine are
charts of the values and their errors, and the *worksheet* from which the starting differences come.

## How far to trust it

**The arithmetic is proved.** With whole-number settings and enough wheels, every printed value is
exact. Each carry flag is cleared by exactly one carry, and every spoiled row is marked. The figures on
the paper and in a copy, the forecast's count and the choice of the best wheels are proved too.

**The page around it is only tested.** That includes reading what's typed, giving the proved code the
present table, and drawing the answer. A refusal to copy is tested only with a stand-in for the
clipboard, so `BrowserCopier` could report one as copied and no test would fail.

[Proofs and tests](#proofs-and-tests) has the detail.

## The rules

SPEC.md is the owner's brief. Where it's silent, the page does as follows.

### Writing a formula

- A polynomial goes up to x⁷. Its coefficients, the first x and the step can be decimals or fractions,
  and are kept exactly. Only the polynomial may begin with one `y =` or `f(x) =`.
- `×`, `·` and factors side by side all multiply, from left to right with division, so `1/2x` is half
  of x.
- A power can be `2^10`, `2^(10)`, `2**10` or `2¹⁰`. Its brackets are one pair, around a whole number.

Three spellings could mean two things, and are refused in all three fields.

| Refused | It could be | Still accepted |
|-|-|-|
| A `·` right between figures, as in `2·5` | a decimal point | `2 ·5`, which is 10 |
| `^1` or `**1` and then `/`, however it's spaced, as in `x^1/2` | a root | `x^(1)/2`, `x¹/2` and `x^1÷2`, which are half of x, and `x^3/2`, which is half of x³ |
| A number with a point, and then only figures in brackets, with no spaces, as in `0.1(6)` or `0.(3)` | a recurring decimal | `0.1*(6)`, `0.1 (6)` and `0.1( 6 )`, which are products |

### Editing a table

- A new polynomial, first x or step starts a new table. Changing the wheels keeps the row.
- While a field can't be read, the engine keeps the last table that could be. The forecast, the switch,
  the bars and the copy all follow that table.
- The page remembers a table that an edit replaces, if more than one row was printed. If edits bring
  back the same polynomial, first x and step, however they're spelled, those rows return on the present
  wheels. The crank rests at the last of them, with the motor off.
- Moving the crank or picking an example forgets that table. A touch or a key that leaves the crank
  where it was doesn't. Undo can't bring back a polynomial that an example replaced.

### The engine

- A column has 1 to 31 wheels, and a table has 101 rows. A turn adds into the even columns, carries,
  adds into the odd columns, carries again and prints a row.
- The top wheel's flag gets its carry like any other, but there's no wheel above for it to turn.
- A negative number is held as its tens' complement. A column that goes negative anywhere in the table
  reads a top digit of 5 or more as a minus, which halves its range. Any other has its whole range.
- The number under a column is what its wheels show. Only the result is marked, so a difference that
  has lost its top digits can look wrong, even in its sign. The worksheet says "top cut off" if it was
  set up that way.
- The engine's warning changes when the arm has passed the top wheel, since a sum isn't a result until
  then.

### Rounding and marks

- Starting differences are rounded to the wheels after the point, and the printer rounds the result to
  the decimals printed. Ties go away from zero.
- A row's *running total* is what the same additions would give on columns with no top. The row has
  *overflowed* if that doesn't fit the result's wheels. Otherwise it has *drifted* if it isn't the exact
  value, correctly rounded. Either way it's *marked*.

### The verdict

The verdict counts the marked rows that have been printed, and explains the first.

- If that overflowed a halved range, the verdict ends with the x of the first negative running total,
  as the paper writes it, even if that row isn't printed yet. If the exact value there isn't negative,
  it says that "drift takes the result below zero".
- If it drifted at a tie, the verdict says so, since a tie can drift however many wheels there are.
- On any other drift, it says "More wheels after the point hold that off." just when some choice with
  more of them prints that row and every earlier one right. That choice may need more wheels per column
  too. Otherwise it says "More wheels after the point can’t put off the first spoiled row."

### Choosing the wheels

For a polynomial, first x, step and decimals printed, a *choice* is any number of wheels per column,
with at least the printed decimals after the point. Of the choices that never overflow, the *best* has
the fewest drifted rows, then the fewest wheels per column, then the fewest after the point. If every
choice overflows, the best is 31 wheels, with only the printed decimals after the point.

- **The forecast** speaks of the whole table, wherever the crank is. If every row will be right, it says
  so, and names the best if that has fewer wheels per column. Otherwise it counts the rows that will be
  marked, and gives the first one's x as the paper writes it. Then it names the best, or says that no
  choice prints them all right.
- **The switch,** "Choose the wheels for me", starts off. While it's on, the wheels are the best, and the
  decimals printed run from 0 to 30. It starts from the decimals as shown, and forgets any that were
  squeezed out. Moving a wheel slider or picking an example turns it off. Turning it off moves no slider.
- **The bars** in "What each wheel buys" stand for each number of wheels after the point, from the
  decimals printed to 30. Above each is how many rows would drift, given unlimited wheels before the
  point.

### Shortened numbers

A shortened number keeps its sign and its size, by the point or by a power of ten, as in `0.00999…` or
`−9.99…×10⁻⁷`. Figures are cut, never rounded, and "…" appears just when one other than 0 has been cut.

- A label, at an end of the curve's scale or of x, keeps at least three significant figures. Zero is `0`.
- The number under a column is shortened in that way if it has more than 12 characters.
- The Exact column is cut three places past the printed decimals, and the worksheet three places past
  the wheels. A value that would be cut to nothing but zeros is written like a label, as in `0.000606`.

### Copying the table

- "Copy the table" puts plain text on the clipboard. The first line is the paper's heading. Each row
  printed so far then has its x, a tab and its printed value, in full as on the paper, but with a hyphen
  for a minus sign. Every line ends with a newline.
- A marked row, and no other, then has a second tab and `overflow`, `drift ↑` or `drift ↓`, so that a
  handout can't pass it off as right.
- Beside the button, the page says "Copied 4 rows.", "Copied 1 row." or "This browser wouldn't copy
  it." The message stays until the paper's heading or a row changes. If one changes before the browser
  answers, there's no message.
- Copying moves neither the crank nor a slider, and the motor runs on.

Try your spreadsheet before you make a handout, since none has been tried. Many keep only 15 figures, or
take an x of `1/3` for a date, and the page gives no warning.

### Screens, keys and speed

- In a window of 1280 × 800, the crank, its commentary and the forecast are in view in every example.
- If the engine or the worksheet is too wide, Tab to it, and the arrows scroll it instead of cranking.
- The bars wrap on a narrow screen. Tab stops at the present setting, and the arrows move along them.
- On Full size, a new step shows within a fifth of a second.

## Proofs and tests

### What's proved

The proofs run from a polynomial's coefficients to the text on the paper, for any degree and length of
table. They rely on Stet's big integers, and say what a call returns, but not that it always returns.
The files named here are in site/src/rules.

1. **With whole starting differences, a row is exact if the result column has room for its value.** Whole
   coefficients, first x and step give such differences, and so does `x(x + 1)/2` from 0 in steps of 1.
   Any table comes from its rounded differences by addition alone, and drifts only if one had to be
   rounded. See `tabulate` and `Tabulation` in tabulation.stet, and series.stet.
2. **Each raised flag is cleared by exactly one carry.** Every digit and flag is where it should be at
   every click. The flags raised equal those carried plus those still up, and none is up when an
   addition ends. See `Column.follows` in column.stet, and engine.stet.
3. **A row is marked just when it has overflowed or drifted.** The page checks each row against exact
   arithmetic, and that check is proved. So are the paper's x, printed figures, Exact column and note,
   and the engine's warning. See row.stet, `lines_of` in printout.stet, and `row_on_wheels` in
   tabulation.stet.
4. **A shortened number never misleads about its sign, its size or a figure that it shows,** and is never
   cut to nothing but zeros. See `for_cell`, `for_label` and `for_plate` in figures.stet.
5. **The best wheels are as defined above,** going by the tables that the engine would really print. So
   if any choice prints every row right, the best does, and none with fewer wheels per column does. The
   bars' counts are the engine's too, on wheels that don't overflow. See `none_is_better` in choice.stet,
   and `Survey.foretells` in survey.stet.
6. **The forecast agrees with the paper** on how many rows are marked and on the first one's x. For a
   spoiled table, it offers the best just when that marks no row. See forecast.stet.
7. **The verdict counts every marked row that's printed.** It ends with the right x and cause for a halved
   range, and with the right advice on a drift that isn't a tie. See `verdict_on` in verdict.stet, and
   `can_put_off` in finer.stet.
8. **A copy has just the rows that it's made from,** in order, each with every figure and any mark. See
   `copy_reads_back` in transcript.stet.
9. **Adding, negating and multiplying polynomials, and dividing one by a number, are right at every x,**
   and the worksheet calls a setting "exact" just when it is. See polynomial.stet and worksheet.stet.

Reducing a fraction uses Stet's gcd, which isn't proved. So the page checks on every call that the factor
divides exactly, and panics if it doesn't.

### What's only tested

- **Reading a formula.** A misreading would spoil the Exact column too, and go unmarked. So generated
  formulas, in every spelling, are compared with a model that works out their values as typed.
- **The page's state.** Five claims in workshop.stet are checked after every event of a page test. They
  say that the table, the crank and the advice follow the fields, that the switch keeps to the best, and
  that no table is remembered once the crank has moved. Random edits and moves are also compared with a
  model of remembering.
- **All that's drawn.** The tests read back all 101 rows of two tables, and each digit and flag at every
  click of one turn. They also check the charts, the crank's movement, where the underlining of wrong
  figures begins, and that things fit in each layout.
- **The rest of the verdict.** That includes telling a tie, writing the "below zero" x as the paper does,
  and leaving the advice and that sentence out of other verdicts.
- **The rest of shortening.** That's the raised digits of an exponent, the spaces around `×`, keeping a
  short number whole, finding the curve's ends, and the powers of ten on the wheels and the error chart.
- **The rest of copying.** That's giving the copy the rows printed so far, reaching the clipboard, and
  the message.
- **The other words.** Those are the paper's heading, the commentary, the wheels that the forecast names,
  and the worksheet's rows, x and settings.

The tests check which sound is chosen, but not how it sounds. The speed has no test. By hand, in Chromium
with no GPU, a new step on Full size took about 30 ms to work out and lay out, and about 120 ms with
39-digit fractions in all three fields.

## The code

| In site/src | What it holds |
|-|-|
| rules/ | The plain functions, which have no state. Read column, engine, series, row, tabulation and printout first. Then read survey, choice, finer, verdict and forecast, which judge a table. formula and ambiguity read what's typed |
| rules/proofs/ | The lemmas that those need |
| workshop.stet | The state, which is the entries, the last readable table, the switch, the crank and its speed, and any remembered table |
| views/ | The drawings and the controls, each with its styles |
| keys.stet, sound.stet | The shortcuts and the noises |
| copier.stet | The clipboard, behind a port so that a test can refuse it |
| helpers.tests, rules/samples.tests | What the tests share, for working the page and for making a series |

Some spec functions and tests' models, such as `reads_as`, `expected_row`, `typed`, `Visit` and
`best_by_cranking`, look like copies of the code that they check. Keep them apart from it, or one slip
would change both.

The page uses Stet's look, data tables, icons, tooltips, list keys and shortcuts. It leaves out
extra/zoomable, which takes the arrow keys and the dragging that the crank and scrolling need, so a large
engine grows taller or scrolls instead. It also leaves out toasts, since the copy's message belongs
beside its button.
