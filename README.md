# Cranking a Difference Engine

A web page on which you turn an imaginary mechanical calculator forward and back, and watch it print
a table of a polynomial by addition alone. It's written in Stet, whose pages are experimental, and it
has only been tried in Chromium.

    stet run --watch    # serves it at http://127.0.0.1:8080, and needs Node 22.15 or later
    stet test           # runs the tests, many of them in Chromium
    stet prove          # proves the claims
    stet release        # writes the site to site/dist

## Using it

Pick an example, or type a polynomial such as `x(x + 1)/2`, a first x and a step, and choose how many
wheels each column has. Then drag the crank clockwise. One turn adds into the even columns, carries,
adds into the odd columns, carries again and prints a row. Dragging back undoes it. The buttons and
the arrow keys move by one click or one turn, and Run starts a motor.

The paper puts each printed value beside the exact one. Below it are charts of the values and their
errors, and the working from which the starting differences come.

Where the brief is silent, the page does this:

- A polynomial goes up to x⁷, a column has 1 to 31 wheels, and a table has 101 rows. Coefficients, the
  first x and the step can be decimals or fractions, and are kept exactly.
- Starting differences are rounded to the wheels after the point, and the printer rounds the result to
  the decimals printed. Ties go away from zero.
- A row has *drifted* if it isn't the exact value, correctly rounded. It has *overflowed* if the sum
  that the result column should hold doesn't fit on its wheels.
- A negative number is held as its tens' complement. A column that goes negative anywhere in the table
  reads a top digit of 5 or more as a minus, and any other column has its whole range.
- The top wheel's flag gets its carry like any other, but there's no wheel above for it to turn.
- A new polynomial, first x or step starts a new table. Changing the wheels keeps the row. While a
  field can't be read, the engine keeps the last polynomial, first x and step that could.

## The rules, and what's proved

The proofs cover the code in site/src/rules, for any degree and any length of table. They rely on
Stet's big integers, and say what a call returns, but not that it always returns.

1. **With whole-number settings and enough wheels, every printed value equals the polynomial exactly.**
   This is proved from the starting differences, through each click of each wheel, to the number that
   the printer gives. The settings meant are the coefficients, the first x and the step, and "enough"
   means only that the result column has room for that row's value. See `tabulate` in tabulation.stet.
2. **Each raised carry flag is cleared by exactly one carry.** It's proved that a wheel never passes 9
   while its flag is up, and that a carry lowers one flag and turns just the wheel above, by one. At
   every click the flags raised equal those carried plus those still up, and none is up when an
   addition ends. See column.stet.
3. **A result that has overflowed or drifted in its printed digits is always marked.** The page checks
   every row against exact arithmetic, and that check is proved for all settings: an unmarked row is
   the exact value correctly rounded, a row that's marked as drifted isn't, and a row is marked as
   overflowed just when its running total doesn't fit. See row.stet and tabulation.stet.

The rest is only tested: reading and multiplying out a formula, writing numbers as text, the crank's
movement, the worksheet, the charts, and all that the page draws. The page tests read back the wheels,
flags, paper and charts, and compare them with answers that were worked out separately. The tests
check which sound is chosen, but not how it sounds.

## The code

| In site/src | |
|-|-|
| rules/ | Plain functions, with no state. Read column, engine, series, row and tabulation, in that order |
| rules/proofs/ | The lemmas that those need |
| workshop.stet | The state, which is the entries and the crank's position. All else is derived |
| views/ | The drawings and the controls, each with its styles |
| keys.stet, sound.stet | The shortcuts and the noises |

The page uses Stet's look, data tables, icons, tooltips and shortcuts. It leaves out extra/zoomable,
which might have framed a large engine, since that takes the arrow keys and the dragging that a
visitor needs for the crank and for scrolling. A large engine grows taller or scrolls instead.
