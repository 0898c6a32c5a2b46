# Reviews

## 2027-01-08, at 2518c52

No wrong figure was found. There are two bugs in the page, and three gaps for the owner to decide.

**Tried,** on the built page in Chromium, with real key, mouse and touch events:
- 400 random changes to the experiment, with lessons, extending, refining and reloads among them.
  After each, the interval, the sensitivity, both rates and whether there's a warning agreed with a
  separate model.
- About 50 odd exposures, backgrounds and addresses, typing during playback, a half-typed field
  before a button, a lesson or a reload, Back, and dragging off the belt.
- The largest belt, of 5,001 rows, where no change took much over a second.
- 134 experiments at seven widths from 320 to 1366 pixels, and three in eleven laptop windows.
- In a model alone, each background in tenths at each level and step. No row had a hole, no higher
  count had a lower upper end, and a grid to 50 held every interval.

### Bugs

1. **The first press of "Refine to 0.01" or "Extend the grid" is lost after typing an exposure.**
   - Input: open the page at 1366 by 768, and press "Finish and slice". Click in Exposure and type
     2, without Enter. Click the middle of the result's "Refine to 0.01".
   - Right: "0.00 ≤ μ ≤ 5.59" and "0 ≤ rate ≤ 2.80 events per tonne-year", as a second click gives,
     or a first one after Enter. The student pressed a button that was enabled and in view.
   - Seen: the exposure is taken, the button moves 22 pixels, and the grid isn't refined. The result
     stays "0.00 to 5.50 on this grid", and gains "0 to 2.75 events per tonne-year on this grid". As
     something did change, the press looks as if it had worked.
   - The same happens at 1440 by 900 and 1920 by 1080, and with the expected limit's "Extend the
     grid". On a touch screen 390 pixels wide, it happens to a tap on the result's "Refine to 0.01",
     or with 10 events observed, on its "Extend the grid".
2. **At 320 pixels, the counts under the row's two charts run together from 10 up.**
   - Input: open the page on a screen 320 pixels wide.
   - Right: clear space between the counts, so that a student can tell which bar is which. The
     ticket names only the belt, but calls this same thing a fault there.
   - Seen: both axes read "8 9 101112131415", with 1.6 pixels between labels. It was so in 44 of the
     134 experiments at that width, and in none at 360.

### For the owner to decide

1. **Should an exposure of "1,000" be refused?** It's read as one tonne-year, as README.md says. On
   background 3, observed 4, signals up to 20 in steps of 0.01, it gives "0 ≤ rate ≤ 5.59", where a
   student who meant a thousand should get 0.00559. The only sign is that the field changes to "1".
   The ticket allows both a decimal comma and an exposure of 1000, so this text can mean either.
2. **Should a final limit look between the hundredths?** A count can come back into the belt for
   less than 0.01 of signal, well above the limit that's offered for quoting. Background 9, observed
   4, in steps of 0.01, reads "0.00 ≤ μ ≤ 1.46", "Upper limit, 90% CL", but the row for 1.815 would
   accept 4. Background 5.9, observed 2, reads 1.26, and 1.613 would accept it. In the model, steps
   of 0.001 raised 40 of about 25,000 limits by more than 0.01, and the worst by 0.43. The page does
   say that signals between the rows "could widen it", which a student may take to mean by 0.01.
3. **Should the warning be in view in a short window?** Take background 10, observed 2, steps of
   0.01 and an exposure of 2. In a window of 1366 by 657, about what a browser leaves of a 1366 by
   768 screen, the final limit and its rate are in view. Most of the warning not to trust them is
   under the steps or below the window. At 1280 by 720 the steps cover part of it. A window of the
   full 1366 by 768 shows it all.

## 2027-01-08, at d0cb9b6

This one looked where the review above didn't, and the code is the same. No wrong figure was found.
There are two more bugs in the page, and one more gap for the owner to decide.

**Tried,** on the built page in Chromium, with key, mouse and emulated touch events:
- 1,680 random steps, picks on the belt and sorts of the table, in 120 experiments. After each, the
  table, the meter's total and the counts that the narration names agreed with a separate 40-digit
  model.
- 160,000 simulated experiments on six belts, some with a gap or cut short. Their intervals, marks
  and tallies and the long-run figure agreed with a model, and their counts fitted a Poisson.
- The keys with the focus in eight places, where the focus goes when a button disappears, and 30
  presses of "Next count" on one spot in each of ten windows.
- Playback on belts of 2 to 5,001 rows, and pausing, replaying, starting over, opening a lesson or
  shrinking the grid during it. Tiny and very long backgrounds, dark mode and high contrast.
- In a model alone, 400 backgrounds between the tenths, at each level in steps of 0.01. No row had a
  hole, no higher count had a lower upper end, and no final limit was 0.00.

### Bugs

1. **Holding an arrow key on the background's slider freezes the page, for over a minute on a large
   belt.**
   - Input: background 0, signals up to 50 in steps of 0.01, sliced. Put the focus on the
     background's slider, and hold the right arrow for seven seconds, which takes it to 20. That was
     sent as 200 key repeats, 30 a second.
   - Right: the slider follows the key, and the page settles within a second or two of its release.
     README.md gives the arrows to the sliders. Typing 20 gives the same result in under a second,
     and a drag across most of the slider settles about a second after it ends.
   - Seen: the page drew nothing for 82 seconds, and then gave the right result, "0.00 ≤ μ ≤ 0.98".
     As the slider isn't seen to move, a student can't tell when to let go.
   - A hold of two seconds took 5 in all with signals up to 12, and 6 in "A lucky limit". With
     signals up to 50 it took 21 from a background of 3, and 42 from one of 12 at 99%.
2. **On a phone, a background of five characters or more can't be read in its field.**
   - Input: on a touch screen 390 pixels wide, enter a background of 0.005 and leave the field, or
     open the address `?background=12.25`.
   - Right: the field reads "0.005" or "12.25", as it does on a laptop. The page takes both numbers,
     and the ticket says that on a phone nothing is cut off. The exposure's field shows "123.456".
   - Seen: it reads "0.…" or "12…", with none of the decimals, so a student can't check what they
     typed or what a shared link holds. The field is as narrow at 320 and 430 pixels. The figures
     do use the whole number.

### For the owner to decide

1. **Should the page work in a high-contrast theme?** With forced colors, at 1366 by 768, "In steps
   of" reads "0.…" for both 0.25 and 0.01. The row's meter loses its bar, and the legends lose their
   colors, so nothing says which band is the 68% one or which lines miss the truth. The results can
   still be read. Neither the spec nor the ticket asks for such a theme.
