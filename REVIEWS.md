# Reviews

## 2027-01-08, at 2518c52

No wrong figure was found. There are two bugs in the page, and three gaps for the owner to decide.

**Tried,** on the built page in Chromium, with real key, mouse and touch events:
- 400 random changes to the experiment, with lessons, extending, refining and reloads among them.
  After each, the interval, the sensitivity, both rates and whether there's a warning agreed with a
  separate model.
- About 50 odd exposures, backgrounds and addresses, typing during playback, a half-typed field
  before a button, a lesson or a reload, Back, and dragging off the belt.
- The largest belt, of 5,001 rows, where no change took much over a second.
- 134 experiments at seven widths from 320 to 1366 pixels, and three in eleven laptop windows.
- In a model alone, each background in tenths at each level and step. No row had a hole, no higher
  count had a lower upper end, and a grid to 50 held every interval.

### Bugs

1. **The first press of "Refine to 0.01" or "Extend the grid" is lost after typing an exposure.**
   - Input: open the page at 1366 by 768, and press "Finish and slice". Click in Exposure and type
     2, without Enter. Click the middle of the result's "Refine to 0.01".
   - Right: "0.00 ≤ μ ≤ 5.59" and "0 ≤ rate ≤ 2.80 events per tonne-year", as a second click gives,
     or a first one after Enter. The student pressed a button that was enabled and in view.
   - Seen: the exposure is taken, the button moves 22 pixels, and the grid isn't refined. The result
     stays "0.00 to 5.50 on this grid", and gains "0 to 2.75 events per tonne-year on this grid". As
     something did change, the press looks as if it had worked.
   - The same happens at 1440 by 900 and 1920 by 1080, and with the expected limit's "Extend the
     grid". On a touch screen 390 pixels wide, it happens to a tap on the result's "Refine to 0.01",
     or with 10 events observed, on its "Extend the grid".
2. **At 320 pixels, the counts under the row's two charts run together from 10 up.**
   - Input: open the page on a screen 320 pixels wide.
   - Right: clear space between the counts, so that a student can tell which bar is which. The
     ticket names only the belt, but calls this same thing a fault there.
   - Seen: both axes read "8 9 101112131415", with 1.6 pixels between labels. It was so in 44 of the
     134 experiments at that width, and in none at 360.

### For the owner to decide

1. **Should an exposure of "1,000" be refused?** It's read as one tonne-year, as README.md says. On
   background 3, observed 4, signals up to 20 in steps of 0.01, it gives "0 ≤ rate ≤ 5.59", where a
   student who meant a thousand should get 0.00559. The only sign is that the field changes to "1".
   The ticket allows both a decimal comma and an exposure of 1000, so this text can mean either.
2. **Should a final limit look between the hundredths?** A count can come back into the belt for
   less than 0.01 of signal, well above the limit that's offered for quoting. Background 9, observed
   4, in steps of 0.01, reads "0.00 ≤ μ ≤ 1.46", "Upper limit, 90% CL", but the row for 1.815 would
   accept 4. Background 5.9, observed 2, reads 1.26, and 1.613 would accept it. In the model, steps
   of 0.001 raised 40 of about 25,000 limits by more than 0.01, and the worst by 0.43. The page does
   say that signals between the rows "could widen it", which a student may take to mean by 0.01.
3. **Should the warning be in view in a short window?** Take background 10, observed 2, steps of
   0.01 and an exposure of 2. In a window of 1366 by 657, about what a browser leaves of a 1366 by
   768 screen, the final limit and its rate are in view. Most of the warning not to trust them is
   under the steps or below the window. At 1280 by 720 the steps cover part of it. A window of the
   full 1366 by 768 shows it all.
