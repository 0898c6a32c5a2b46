# Building a Confidence Belt

This web page shows a new physicist how a handful of events becomes a limit on a signal. It builds a
Feldman–Cousins interval count by count. Each trial signal μ gets a *row* of the counts that it
accepts, the rows stack into a *belt*, and slicing the belt at the observed count gives the
interval. The signals that are tried make up the *grid*. The page has no server.

## Getting a limit to quote

You need Stet, and Node 22.15 or later. Run this in the project's folder, and open
http://127.0.0.1:8080.

    stet run --watch

Suppose that you expected 1.5 background events in 2.5 tonne-years, and saw 2.

1. Enter 1.5 for **Expected background**, 2 for **Events observed** and 2.5 for **Exposure**. Leave
   the confidence level at 90%.
2. Press **Finish and slice**. The result is "0.00 to 4.25 on this grid", and its badge says
   "Provisional upper limit". Don't quote it yet, since the signals tried were 0.25 apart.
3. Press **Refine to 0.01** beside it. Now the badge says "Upper limit, 90% CL", and the result is
   fit to quote:

       0.00 ≤ μ ≤ 4.41
       0 ≤ rate ≤ 1.77 events per tonne-year

4. Scroll to "What limit should you expect?", where the sensitivity is "at least 3.61" and the badge
   says "Incomplete, 90% CL". Press **Extend the grid** there. The sensitivity becomes "3.61", which
   is the average limit that background alone would give.

With other numbers, the result itself may be incomplete, and then it has its own **Extend the
grid**. To see how the belt is built, use **Next count**, **Next row** and **Play**, or click a row.
The address holds the experiment, so you can share it.

## Rules that must always hold

These add to the rules in SPEC.md.

- **Only a final interval is fit to quote.** An interval is final when it's complete and in steps of
  0.01. Just then it's written with "≤", and called an upper limit or two-sided at a confidence
  level. On a coarser step a complete interval is provisional, even where refining wouldn't move it:
  it says "on this grid", and its badge has no level. An incomplete one says "at least".
- **A rate is its figure on the screen divided by the exposure, and is no more fit to quote.** It
  has the same "≤", "on this grid" or "at least". The exposure changes no row and no figure in
  events.
- **A written rate rules out no signal of its interval, and "at least" never overstates.** So a
  complete interval's upper end is rounded up, and every other rate is rounded down.
- **A count far below the background gets a warning.** A sliced result has it just when background
  alone gives that count or fewer less than 1% of the time, at any level and on any grid. It never
  changes the interval or its badge.
- **The expected limit supposes no signal,** so it depends on neither the observed count nor the
  open row. Background alone gives an upper end within each band at least as often as its name says.
  A band that ends in "at least" has no top.
- **An expected figure says "at least" just when it uses an incomplete interval,** and never has
  "≤". Extending the grid lowers no figure, and changes no complete one.
- **A result on the screen belongs to the background shown with it,** even while a slider moves.

## The other rules

### Rows and intervals

- Counts whose ratios tie, as they do at a signal of zero, enter lowest first.
- An interval is also incomplete if the grid ends in a gap, so that a higher row would have the
  count again, or if no row has the count. Zero isn't an edge of the grid. Simulated intervals are
  marked by the same rule.
- Percentages are rounded down to two places, or to three figures if they're under 1%.

### The expected limit

- It waits for a finished belt. Its "Finish the belt" slices too, as the simulation's does, and
  keeps the panel in view.
- The "16% count" is the lowest that background alone stays at or under at least 16% of the time.
  The median is the upper end of the 50% count's interval. The 68% band runs from the 16% count's
  upper end to the 84% count's, and the 95% band from the 2.5% count's to the 97.5% count's, at any
  confidence level.
- The sensitivity is the average upper end of the counts through the 99.99% one, weighted by their
  chances and rounded down.
- A count that no row contains takes the grid's top. A band whose lower end is incomplete is written
  with that end alone.
- Its badge says "Incomplete" if any figure is, and one press of its "Extend the grid" completes
  them all. Otherwise the badge says "Expected" in steps of 0.01, and "Provisional" on coarser ones.
- While the belt is sliced, the observed count is placed among the counts that bound the bands, ends
  included. One that's below a band is called lucky.

### Exposure and rates

- The exposure is in tonne-years after efficiency. There's none until one is entered, and a lesson
  takes it away. With one, a sliced interval and the sensitivity each have a rate, and nothing else
  does.
- A rate has three significant figures, in plain decimals with trailing zeros. A division that's
  exact in three figures isn't moved, and zero is "0".

### Entries and the address

- The background is from 0 to 20, the count from 0 to 30, and the grid's top from 1 to 50, in steps
  from 1 to 0.01. The confidence levels are 68.27%, 90%, 95% and 99%.
- The exposure is from 0.001 to 1000, with no exponent, and at most three digits after its point or
  comma. So "1,000" is one tonne-year, and "1e2" and "2.5000" are refused.
- One press of a button takes what was typed in a field, and then does what the button said, even if
  the entry moves the button or takes it away.
- A reload keeps the experiment, once that has stood for 0.3 s, but not the student's place. A part
  of the address that makes no sense gets its default, with a warning.

### Steps and keys

- Stepping back leaves finished rows on the belt. A change to the experiment, including its
  exposure, keeps the student's place.
- The left and right arrows take steps, except in a field, on a slider, or on the table, which they
  scroll.
- A held key goes no faster than the page can draw, so on a large belt a slider, its field and the
  result move together in jumps. Each separate press counts.

### Small screens

- The warning comes before the explanation. In a window of 1280 by 657 or more, the interval, its
  rate and the whole warning are in view without scrolling, and the belt shrinks to make room.
- A background of up to six characters reads in full, on screens from 320 pixels wide.
- On a phone, a crowded belt keeps half of its counts' labels, and a crowded row keeps a third.

## What is proved, and what is only tested

The proofs take each Poisson chance and ratio as the page computes it. They say that an answer is
right if there is one, and not that working it out never fails.

| Subject | Proved | Only tested |
|-|-|-|
| Rows | A belt has a row for each signal of its grid. A row admits whole counts in rank order, ties lowest first, and stops at the first that brings it to the requested probability. | Each level asks for what its label says. The ranking goes far enough into the tail. |
| Steps | Each step goes to the right row and count, and only a whole belt is sliced. On a new belt, the open row is the nearest at or below the old one, and what was finished stays so. | Changing the count or the exposure leaves the belt alone. |
| The interval | It runs from the lowest row with the count to the highest. It's complete just when it stops short of the top, and a search above the grid finds no row with the count. "Extend the grid" goes past every row that the search finds, or to 50. | The search looks far enough, by a Chernoff bound. One extension is enough, and a grid to 50 completes every interval. |
| Its wording | Its numbers are those rows' signals. It's written and badged as incomplete, provisional or final just when it is. Each hundredth that a final interval rules out, up to the grid's top, has a row that rejects the count. | The explanations are true of the rows. |
| The warning | There is one just when the chance of that count or fewer is under 1%. | It quotes the right percentage. |
| Coverage | If a tested signal is the true one, the interval contains it with at least the requested probability. A simulated experiment gets the belt's interval for its count. | The simulated counts are Poisson. |
| The expected limit | Its figures are the upper ends and the average that are defined above, and say "at least" just when they should. Background alone gives one of a band's counts at least as often as its name says. A taller grid lowers no count's upper end. The observed count is placed rightly among the bands. | Those counts' upper ends lie within the band. A taller grid never lowers the sensitivity or changes a complete figure, and one extension completes them all. The written numbers and the badge are right. |
| Rates | A written rate is the division to three figures, rounded the way that the rules say, and is hedged as its figure is. A complete interval's rates take in every signal between its ends. | It has the right trailing zeros. |

**The Poisson arithmetic is only tested.** The tests compare rows, intervals, warnings, expected
figures and rates with a slow, plain construction that shares no arithmetic with the page. They also
compare some with the tables of Feldman and Cousins's paper.

**The screen is only tested.** That covers the fields, the address, the buttons, playback, the
charts and the layout, and that what's shown belongs to the student's experiment.

A few things are checked on every call instead, such as that a row can be filled and that a
probability is from 0 to 1.

## Known limits

- Nothing is proved of a signal between rows, even in steps of 0.01. A finer grid can occasionally
  raise a final limit by far more than a step: four events on a background of 9 give 1.46 at 90%,
  but a row for 1.815 would accept them.
- The limits aren't lengthened as they are in the paper's tables, so one can rise with the
  background.
- The paper's figures in the tests haven't been checked against a copy of it.
- A high-contrast theme isn't supported.
- Stet's pages are experimental, and this one has only been tried in Chromium.

## Working on the page

    stet test --scripts # runs the tests, some of them in Chromium
    slow/held_keys.sh   # times keys that are held down on the largest belts
    stet prove          # proves the claims
    stet release        # writes the site to site/dist

The code is in site/src, where app.stet has the page and bench.stet has its state. Each `spec fn`,
and the construction in model.tests, repeats the code that it checks on purpose, so keep them apart.

The page uses `extra/data_table`, and Stet's look, icons, shortcuts and toasts. It leaves out
`extra/zoomable`, since a drag on the belt picks a row and the grid sets the scale. It has no panes
or tabs, since the row and the belt are meant to be seen together, and no tooltips, since its
explanations have to show on a touch screen. The expected figures aren't a table, since there's
nothing to sort.
