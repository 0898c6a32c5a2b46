# Building a Confidence Belt

A web page that constructs a Feldman–Cousins interval count by count, to show a new physicist how a
handful of events becomes a limit on a signal. It has no server. It's written in Stet, whose pages
are experimental, and has only been tried in Chromium. A high-contrast theme isn't supported.

Enter the expected background and the events observed. **Next count** admits one count to the open
row, **Next row** stacks a whole row, and **Play** does the rest. **Finish and slice** reads the
interval at your observation. Click or drag on the belt to reopen any row. Further down are the
row's arithmetic, a hundred simulated repeats of the experiment, the limit that background alone
would give, six cases to try, and the keys. Enter an **Exposure** to have the result and the
sensitivity as rates too. The address holds the experiment, so it can be shared.

    stet run --watch    # serves it at http://127.0.0.1:8080, with Node 22.15 or later
    stet test --scripts # runs the tests, some of them in Chromium
    slow/held_keys.sh   # times keys that are held down on the largest belts
    stet prove          # proves the claims
    stet release        # writes the site to site/dist

## Rules that the brief doesn't give

- **Only a final interval is fit to quote.** An interval is written with "≤", and called an upper
  limit or two-sided at a confidence level, just when it's complete and in steps of 0.01.
- **A complete interval on a coarser step is provisional,** even where refining wouldn't move it,
  since the confidence level holds only for the signals tested. It's written "0.00 to 0.75 on this
  grid", and its badge has no confidence level. An incomplete interval is never called provisional.
- **A count far below the background gets a warning.** A sliced result has it just when background
  alone gives that count or fewer less than 1% of the time. It depends on neither the confidence
  level nor the grid, and never changes the interval or its badge.
- The warning comes before the explanation. In a window of 1280 by 657 or more, the interval, its
  rate and the whole warning are in view without scrolling. The belt shrinks to make room.
- **The expected limit supposes no signal,** and waits for a finished belt. The "16% count" is the
  lowest that background alone stays at or under at least 16% of the time. The median is the upper
  end of the 50% count's interval, the 68% band runs from the 16% count's to the 84% count's, and
  the 95% band from the 2.5% count's to the 97.5% count's, at any confidence level. The sensitivity
  is the average upper end of the counts through the 99.99% one, weighted by their chances and
  rounded down. None of these depends on the observed count or the open row.
- **Background alone gives an upper end within each band at least as often as its name says.** A
  band that ends in "at least" has no top.
- **An expected figure says "at least" just when it uses an incomplete interval,** and never has
  "≤". A count that no row contains takes the grid's top, and a band whose lower end is incomplete is
  written with that end alone. Extending the grid lowers no figure, and changes no complete one.
- The expected limit has its own badge. It's "Incomplete" if any figure is, and one press of its
  "Extend the grid" completes them all. Otherwise it's "Provisional" on steps coarser than 0.01, and
  "Expected" on that step.
- Its "Finish the belt" slices too, as the simulation's does, and keeps the panel in view.
- While the belt is sliced, the observed count is placed among the counts that bound the bands, ends
  included. One that's below a band is called lucky.
- **The exposure changes no row and no figure in events,** and keeps the student's place. It's in
  tonne-years after efficiency, and there's none until one is entered. A lesson takes it away.
- **A rate belongs to the experiment on the screen.** With an exposure, a sliced interval and the
  sensitivity each have one, which is the figure as shown, divided by the exposure. Everything else
  stays in events.
- **A rate is no more fit to quote than its figure.** Only a final interval's has "≤". A provisional
  one's is "0 to 3.67 events per tonne-year on this grid", an incomplete interval's or sensitivity's
  says "at least", and a count that no row contains has none.
- **A complete interval's rate, as written, includes the rate of every signal in the interval, and
  "at least" never overstates.** So a lower end is rounded down and an upper end up, whether final
  or provisional. What follows "at least" is rounded down, and so is the sensitivity's rate.
- A rate has three significant figures, and a division that's exact in three isn't moved. It's in
  plain decimals with its trailing zeros, and zero is "0".
- The exposure is from 0.001 to 1000, with no exponent, and at most three digits after its point or
  comma. So "1,000" is one tonne-year, and "1e2" and "2.5000" are refused.
- Zero isn't an edge of the grid, since no signal is lower. An interval that reaches it can be
  complete.
- A grid that ends in a gap is incomplete, since a row above it would contain the count again. So is
  one where no row contains the count. Simulated intervals are marked by the same rule.
- The limits are those of the plain construction. They aren't lengthened as in the paper's tables,
  so one can rise with the background.
- A reload keeps the experiment, once that has stood for 0.3 s, and not the student's place.
- Counts whose ratios tie, as they do at a signal of zero, enter lowest first.
- Percentages are rounded down to two places, or to three figures if they're under 1%.
- The background is from 0 to 20, the count from 0 to 30, and the grid's top from 1 to 50, in steps
  from 1 to 0.01. The confidence levels are the paper's four.
- Stepping back leaves finished rows on the belt. A change to the experiment keeps your place.
- One press of a button takes what was typed in a field, and then does what the button said, even if
  the entry moves the button or takes it away.
- A part of the address that makes no sense gets its default, with a warning.
- A background of up to six characters reads in full in its field, on screens from 320 pixels wide.
- On a phone, a belt with many counts labels half as many of them, and a row with many labels a third
  as many, so that there's clear space between the counts.
- **A result on the screen always belongs to the background shown with it,** even while a slider
  moves. On a large belt, a held key moves the slider, its field and the result together, in jumps.
- A held key takes steps no faster than the page can draw them. Each separate press counts.
- The left and right arrows take steps, except in a field, on a slider, or on the table, which they
  scroll.

## The rules, and how they're kept

These limits apply to every rule below:

- **The Poisson arithmetic is only tested.** The proofs take each chance and ratio as `poisson.stet`
  computes it. Chances are whole parts in a trillion, rounded down, so their sums are exact.
- **The screen is only tested.** That covers reading the fields and the address, the buttons and
  playback, drawing the charts, the sentences of explanation, and that what's shown belongs to the
  student's experiment.
- **Nothing is proved of a signal between rows,** even in steps of 0.01. A finer grid can
  occasionally raise a final limit by far more than a step: four events on a background of 9 give
  1.46 at 90%, but a row for 1.815 would accept them.
- **"Complete" rests on a search above the grid,** for a row that has the count again. The search
  stops where a Chernoff bound says that no higher row can, and that bound is only tested.
- The proofs say that an answer is right if there is one, and not that working it out never fails.

| Rule | Proved | Only tested |
|-|-|-|
| A row belongs to its experiment (`row.stet`, `belt.stet`) | A belt has a row for each signal of its grid, with the chances and ratios of that signal and the belt's background. | |
| A finished row holds at least the requested probability (`row.stet`, `belt.stet`, `construction.stet`) | Every row does, and wouldn't without its last count. The open row is called finished just when its counts hold that much. | That each confidence level asks for what its label says, and that enough counts are ranked to fill a row. |
| Whole counts enter strictly in rank order (`ranking.stet`, `row.stet`, `construction.stet`) | A row ranks each count once, up to a cutoff far in the tail, with ties lowest first. A step within a row admits or takes back exactly one. No waiting count has a higher ratio than one that's in. | That no count past the cutoff belongs in the row. |
| Students step across rows (`construction.stet`) | Each step goes to the right row and count. Stepping to a row, picking one or slicing leaves that row finished. Only a whole belt is sliced, and no step but "Start over" takes rows off. | |
| A change to the experiment keeps the student's place (`construction.stet`) | On the new belt, the open row is the nearest at or below the old one. A finished row, finished belt or slice stays so. Above the open row, a half-built belt keeps just the rows up to the signal that it had reached. | That changing the count or the exposure leaves the belt alone. |
| The interval spans every tested signal whose row contains the count (`interval.stet`, `conclusion.stet`) | It includes every such row, and begins and ends on one. The two numbers written are those rows' signals. | |
| An interval that touches the edge is incomplete (`interval.stet`) | It's complete just when some row contains the count, the top row doesn't, and the search above the grid finds none that does. "Extend the grid" goes past every row that the search finds, or to 50. | That one extension is enough, and that a grid to 50 completes every interval. |
| The student is told so (`conclusion.stet`) | An incomplete interval is labeled "Incomplete" and written "… to at least …", never with "≤", and its label for the chart says "incomplete". A count that no row contains gets no numbers. | |
| Only a final interval is offered for quoting (`interval.stet`, `conclusion.stet`) | A complete interval in steps of 0.01 is written with "≤", and its badge has the confidence level. Each hundredth that it rules out, up to the grid's top, has a row that rejects the count. On a coarser step it's written "… on this grid", and its badge says "Provisional", with no level. | |
| A count far below the background gets a warning (`conclusion.stet`) | There's a warning just when the chance of that count or fewer is under 1%. | The percentage that it quotes. |
| The chart shows the belt (`belt.stet`) | The cells that the chart is given for a count are just those of the stacked rows that contain it. | |
| Intervals keep their promise (`coverage.stet`) | If a tested signal is the true one, the interval contains it with at least the requested probability. The long-run figure is the total chance of the ranked counts whose intervals do. A simulated experiment gets the belt's interval for its count, and is marked incomplete by the same rule. | That the simulated counts are Poisson. |
| The expected figures come from this belt (`forecast.stet`) | The median and the bands' ends are the upper ends of the 50%, 16%, 84%, 2.5% and 97.5% counts. An upper end is the highest signal whose row has the count, or else the grid's top. The sensitivity is their average by chance, from zero through the 99.99% count, rounded down. None depends on the observed count or the open row. | The numbers as they're written. |
| A band holds as much as its name says (`forecast.stet`) | Background alone gives one of the band's counts at least that often. | That those counts' upper ends lie within the band. |
| An expected figure says when the grid cuts it short (`forecast.stet`, `forecast_wording.stet`) | It says "at least" just when an interval that it uses is incomplete, and never has "≤". The expected limit is incomplete just when the sensitivity is, and final just when that's complete and in steps of 0.01. A taller grid lowers no count's upper end, and the panel's "Extend the grid" keeps the step. | That a taller grid never lowers the sensitivity or changes a complete figure, that one extension completes them all, and the badge's words. |
| The student's count is placed among the bands (`forecast.stet`) | It's inside the 68% band just when it's among that band's counts, ends included. Otherwise it's below or above the widest band that it's outside. | |
| A rate is its figure divided by the exposure (`rate.stet`) | The written number is the division rounded down or up, as asked, to three significant figures, and so is within one percent. One that's exact isn't moved. A rate is written with only digits and a point, and as "0" just when its figure is zero. | That it keeps just the trailing zeros that make up three figures. |
| A rate rules out no signal of its interval, and "at least" never overstates (`rate.stet`, `conclusion.stet`, `forecast_wording.stet`) | A lower end, whatever follows "at least" and the sensitivity are rounded down, and a complete interval's upper end up. As they're written, one that's rounded down is never above the true rate, and one that's rounded up is never below it. So the two ends take in every signal between them. | |
| A rate is no more fit to quote than its figure (`conclusion.stet`, `forecast_wording.stet`) | The result has a rate just when there's an interval and an exposure, and it's worked out from that interval's ends. It has "≤" if the interval is final, "on this grid" if it's provisional, and "at least" if it's incomplete. The sensitivity's rate says "at least" just when the sensitivity does, and never has "≤". | |

The rest is checked like this:

- **The arithmetic** is compared with the paper's Table I and some of its intervals, though those
  figures haven't been checked against a copy of it. `model.tests` compares every row, interval and
  expected figure of generated and extreme experiments with a slow, plain construction, which shares
  no arithmetic with the page, ranks 200 counts in every row, and needs no Chernoff bound. It checks
  the warning for every count too, and on both sides of the background at which it begins, and
  works out the rates by long division.
- **Page tests** read back the figures, the table and the charts, and try the fields, keys,
  dragging, playback and address. `bench.tests` makes generated changes to the experiment, and
  checks the interval, the warning, the expected figures and the rates after each. `rate.tests`
  checks that the result and its rate fit the first screen at 1366 by 768, and that the rates stay
  in their panels on a phone. `belt_panel.tests` checks that the belt's counts stand apart there,
  and that the observation's label stays in its panel. `plot.tests` checks that no label of the belt
  or a row's charts covers another, that the interval's labels stand clear of the sliced column and
  the observation's line, and that the ratio chart's dashed line strikes through no rank.
  `forecast_chart.tests` checks that no label of the expected limit covers another or leaves its
  panel, and `row_panel.tests` that the meter's target mark touches none.
- **Other tests of the screen.** `conclusion.tests` reads generated rates back, and compares them
  with the signals that the belt accepts. `typing.tests` presses buttons straight after typing, by
  mouse and by finger. `belt_panel.tests` checks that the warning is in view in windows from 1280 by
  657 up, `setup_panel.tests` that each field has room for its entry, and `plot.tests` that the
  counts under every chart are at least 6 pixels apart.
- **Held keys** are tried on the built page, in real time. `test/held_keys.mjs` checks that the page
  works out no more than it draws, and that each frame's slider agrees with its field.
  `slow/held_keys.sh` also checks that it draws, and settles, within two seconds.
- **Checked at run time:** that a row can be filled, that a probability is from 0 to 1, that a
  ratio is a number, that a mean is small enough to rank, that a rate's figure is from 0 to 50, and
  that a row which a handler asks for is on the belt.

## Parts

The table is `extra/data_table`, and the page also uses Stet's look, icons, shortcuts and toasts.
It leaves out `extra/zoomable`, since a drag on the belt picks a row and the grid sets the scale,
and `extra/panes` and tabs, since the row and the belt are meant to be seen together. It has no
tooltips, since its explanations have to show on a touch screen too. The charts are plain SVG. The
four expected figures are a list of terms, and not a table, since there's nothing to sort.
