# Reviews

## 9 January 2027, at 6bd7967

**No bug found.** All of this was tried on the built page, in Chromium.

- 541 random tables, up to x⁷, with negative, fractional, tiny and 21-figure entries, on wheels set by
  hand or by the switch. Each was compared with a separate exact model: all 101 rows of the paper, the
  real clipboard, the counts in the forecast and the verdict, the bars, the best wheels, and the last
  row's wheels and warning.
- Every digit and flag, and the count of flags, at each click of two turns, forward and then back.
- Some 40 odd formulas, 199 nested brackets, a step of 0, one wheel, and 39-figure fractions in all three
  fields, with the long ones at 1280 and 320 px wide.
- Dragging the crank past its start and outside the dial, dragging a slider away and back by mouse and
  by touch, keys after their button is disabled, and changing the wheels under a full paper.
- Copying twice, with the motor running, with permission refused, and with no `navigator.clipboard`.

Not tried: another browser, a screen reader, the sound, and pasting into a spreadsheet.

### For the owner to decide

Each of these follows README.md, but could mislead a visitor.

1. **A spoiled row is copied with a third field,** `overflow`, `drift ↑` or `drift ↓`. The ticket asks
   for only the x and the value, but SPEC.md says that such a result is always marked. Which is wanted?
2. **A difference column can show the wrong number, even the wrong sign, with no mark on the engine.**
   For `400 - 800x` from 0 in steps of 1, on 3 wheels, Δ¹ is −800 and its plate says `200`. Only the
   worksheet's "top cut off" tells of it.
3. **A formula that's read otherwise than it was meant gives a table with no warning.** `x^1/2` is read
   as x/2, `2 ·5` as 10, and the recurring decimal in `0.1(6)x` as 0.6. The heading and the remark
   do show how it was read.
4. **The verdict advises more wheels when there are none to add.** For `x/3` from 0 in steps of 0.01, on
   31 wheels with 30 after the point and 30 printed, it ends "More wheels after the point hold that
   off." The forecast rightly says that no choice prints them all right.
5. **The verdict can say "goes below zero" where the polynomial doesn't.** For `x^2 - 5x + 6` from 0 in
   steps of 1/3, on 2 wheels with 1 after the point, it names x = 2, where the exact value is 0. It's
   the drifted total that's negative, and the sentence doesn't say so.
6. **A tiny value has no figures in the Exact column.** For `x/100000` at x = 1, with no decimals
   printed, it's `0.000…`, since that column stops three places after the printed ones.

## 9 January 2027, a second review, at cadebd7

**No bug found.** This looked where the review above didn't, again on the built page in Chromium.

- The worksheet and the two charts of 250 random tables, against a separate exact model: every cell, dot
  and bar, their marks, and the scales' labels. Each paper's heading, typed back in, gave the same table.
- 910 random actions in one visit, mixing examples, fields, sliders, the switch, the motor, skips, drags
  and keys in the middle of a drag. After every ten, the engine, verdict, forecast, charts and worksheet
  matched a fresh page with the same settings and position, and the newest row was in view.
- The commentary and the lit stage at each click of a turn, on five engines. The tones that Long carry
  starts, which are seven clacks on its third turn, and none with the sound off.
- Scrolling the paper through all 101 rows, its following the motor, printing the page, forced colors,
  and the worksheet's longest numbers at three widths.
- Two turns by touch on seven sizes of screen, two fingers on the crank, and slow presses while it runs.
- 40 more odd formulas, typing in the middle of a field, a dead key, undo, Back and reload.
- Ten whole tables in a row with the sound on. Memory leveled off at under 7 MB.

Not tried, since this machine has none: another browser, a screen reader, a loudspeaker or a spreadsheet.

### For the owner to decide

None of these breaks a rule in README.md. They're numbered on from the six above, which still stand.

7. **Following the verdict's advice can bring the first drift sooner.** For `7x/12` from 0 in steps of 1,
   on 7 wheels with 1 after the point and none printed, it names x = 11 and says "More wheels after the
   point hold that off." With any number from 2 to 29, the first drift is at x = 6, which is a tie. Fewer
   rows drift (20 with 2, against 68), and the verdict then explains the tie.
8. **A slip of the finger throws the printed rows away.** On Cubes at the last row, type an `x` after the
   polynomial and delete it, and the paper is back to one row. Type `x^8+1` over it instead, and the page
   says that "the engine keeps its last table", but that's now one row of the table of x, from the first
   key. Nor does undo bring back a typed polynomial once an example has replaced it.
9. **A copied number may not survive a spreadsheet,** a gap that README.md names. Spreadsheets commonly
   keep 15 figures, where Full size copies 31, and take an x of `1/3` for a date. The page gives no
   warning. This wasn't seen here, so try it in the club's spreadsheet before making a handout.

## What the owner decided

Points 3 to 8 have been mended, and README.md has their rules. Two parts of them stay: `2 ·5` is still 10,
and undo doesn't bring back a polynomial that an example replaced. Points 1, 2 and 9 stay as they are.
