# Building a Confidence Belt

A web page that constructs a Feldman–Cousins interval count by count, to show a new physicist how a
handful of events becomes a limit on a signal. It has no server. It's written in Stet, whose pages
are experimental, and has only been tried in Chromium.

Enter the expected background and the events observed. **Next count** admits one count to the open
row, **Next row** stacks a whole row, and **Play** does the rest. **Finish and slice** reads the
interval at your observation. Click or drag on the belt to reopen any row. Further down are the
row's arithmetic, a hundred simulated repeats of the experiment, five cases to try, and the keys.
The address holds the experiment, so it can be shared.

    stet run --watch    # serves it at http://127.0.0.1:8080, with Node 22.15 or later
    stet test           # runs the tests, some of them in Chromium
    stet prove          # proves the claims
    stet release        # writes the site to site/dist

## Where the brief was silent

- **The grid's edge means its top.** The grid starts at zero, and no signal is lower, so an interval
  that reaches zero is shown as a complete upper limit.
- Two more cases are marked incomplete: when no row contains the count, and when the grid ends in a
  gap, so that a row above it would contain the count again.
- Counts whose ratios tie, as they do at a signal of zero, enter lowest first.
- The limits are tested signals, so a coarse grid can give too narrow an interval. The page says so.
- The paper's tables lengthen some intervals so that a limit never rises with the background. This
  page shows the plain construction, and says so.
- The background is from 0 to 20, the count from 0 to 30, and the grid's top from 1 to 50, in steps
  from 1 to 0.01. The confidence levels are the paper's four.
- Stepping back leaves finished rows on the belt. A change to the experiment keeps your place, and
  a reload doesn't.

## The rules, and how they're kept

The proofs are about the probabilities and ratios as the page computes them. Probabilities are whole
parts in a trillion, rounded down, so their sums are exact.

| Rule | Proved | Not proved |
|-|-|-|
| A finished row holds at least the requested probability (`row.stet`, `belt.stet`) | Every row of a belt does, and wouldn't without its last count. | That the ranked counts are enough to fill a row is checked on every call, and tested. |
| Whole counts enter strictly in rank order (`ranking.stet`, `row.stet`, `construction.stet`) | Each count up to a cutoff is ranked once. A step within a row admits or takes back exactly one, and no waiting count has a higher ratio than one that's in. | That no count past the cutoff belongs in a row is tested. |
| The interval spans every tested signal whose row contains the count (`interval.stet`) | It includes every such row, and begins and ends on one. | |
| An interval that touches the edge is incomplete (`interval.stet`) | If the top row contains the count, the verdict is incomplete. | The search above the grid is tested, and so is the verdict on other intervals being complete. |
| Intervals keep their promise (`coverage.stet`) | If any tested signal is the true one, the interval contains it with at least the requested probability. | Nothing is promised for a signal between rows. The simulated experiments are tested. |

The rest is only tested. The Poisson arithmetic is compared with the paper's Table I, some of its
intervals, and a second calculation. Page tests read back the figures, the table and the charts,
and try the fields, keys, dragging, playback and address.

## Parts

The table is `extra/data_table`, and the page also uses Stet's look, icons, shortcuts and toasts.
It leaves out `extra/zoomable`, since a drag on the belt picks a row and the grid sets the scale,
and `extra/panes` and tabs, since the row and the belt are meant to be seen together. It has no
tooltips, since its explanations have to show on a touch screen too. The charts are plain SVG.
