# Reviews

## 2027-01-09, of 96b75a9

One small bug. To open a run by its seed, set the localStorage key `stet-account/:unsent/logbook` to
`{"seed":50,"entries":[]}`, and reload.

### Bugs

**1. A flash of two muons is said to read "too bright" when it reads far too dim.**
- Input: seed 50. Accept three flashes and reject five. The last is night 2, flash 5.
- Right answer: what the page says of a reading has to be true of it. That night's mirrors really
  gave 83.4%, as the chart shows once the run is finished.
- What it did: "This ring reads 66.6%", and under that, "Two muons' rings cross, and their light adds
  up. That reads too bright." It's 16.8 points too dim. The circle goes round the outside of both
  rings and follows neither, so "Ring radius 1.35°" and "1,549 due" aren't either ring's. The page
  makes no ring wider than 1.23°.
- Seed 2, night 5, flash 9 does the same, with 61.4% against a real 72.5%. In seeds 1 to 150, 12 of
  the 1,500 pairs read below the truth, so about one run in twelve has one. All 1,500 fail the
  starting limits, so it teaches the wrong thing, but is unlikely to reach a chart.

### For the owner to decide

README.md names the first four as gaps.

- **Full storage opens the seal.** With storage full, I accepted four flashes, finished the run and
  saw the truth. A second tab then offered the first of them unjudged. In another try, a second tab
  gave one verdict, and the first tab's five could never be saved. The page warned both times.
- **Dead pixels can hide a shower from every figure.** Seed 94, night 10, flash 5 has two check marks
  and a tallest bar of 1.4×. It reads 89.7% against a real 78.1%, and accepting it counts as a
  mistake. Only the picture gives it away. Of 1,500 showers on a ring, 435 pass the starting limits,
  where 388 would with no dead pixels.
- **Dead pixels can tip the fit of two muons.** Without them, the flash in bug 1 has a radius of about
  1.10° and reads 105.6%. It goes both ways: 11 other pairs read below the truth only without them.
  They moved no other kind of flash's center by more than a pixel.
- **A ring's thickness hints at its reading.** Its lit pixels, divided by its radius, tell a whole
  ring under 70% from one over 80% about seven times in ten. That takes counting them.
- **Bars stop growing at 2.8×,** which is below the starting limit of 3.0×. In seed 7, night 7,
  flash 15 (2.8×) and night 5, flash 12 (4.1×) have tallest bars of the same height, and nothing
  marks the cut. The figures are right.
- **A decimal comma can change a limit tenfold.** In an English Chromium, typing `2,5` for the stray
  light sets it to 25, with no message, where `2.5` is refused. The browser drops the comma as it's
  typed, so the box does show 25.

### What I tried, and found right

- In Chromium, on the built page: the ticket's figures for all five cases, and a run of 200 by hand
  and one finished by limits. The queue's order and the ten estimates matched sums done apart.
- Double clicks and taps where a question's button lies over Accept, Reject or the button that opens
  it. Keys from the dialogs, the filters, the tables and the tabs. Nineteen odd values for limits.
- Two tabs giving opposite verdicts at the same moment, ten times. One verdict stood each time.
- Killing the browser after verdicts, a finish, a new run and the move of an old save. A save that
  was cut short. Pictures at 320, 360 and 1280 pixels.
- 30,000 flashes, each beside the same light with no dead pixels. Whole rings read true on average,
  and every arc, cut-off ring and shower on a ring erred the way that the page says.
