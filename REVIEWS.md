# Reviews

The bugs in both of these reviews have since been mended.

## 2027-01-09, of 9cd9f58

A second look at the same code, where the review below didn't go. Five bugs, of which only the first
loses data, and it needs unlucky timing. That review's bug is still open, and it says how to open a seed.

### Bugs

**1. After a crash, a key pressed as the page opens loses the latest verdicts for good.**
- Input: seed 7. Reject one flash, close the browser and open it again. Accept one, wait seven
  seconds, accept 29 more and finish the run. Kill the browser a second later. Open the page, and press
  R just as it appears.
- Right answer: the finished run, with its 31 verdicts. README.md says that a run "outlasts a crash",
  and that a saved verdict or finish is final. Without the key, that's what comes back.
- What it did: it opened at night 1, flash 3, which had been accepted, and rejected it. The other 28
  verdicts and the finish never came back, even after a reload, and there was no warning. So a run
  whose truth had been seen was open for judging again.
- The window is short: under a tenth of a second here, and 0.3 to 0.6 seconds with the processor slowed
  six times. Most of it passes before anything is painted, and a later key did no harm.

**2. The results can't be printed whole, and the printed chart misleads.**
- Input: seed 7. Reject two flashes, accept 33, finish the run, and print to PDF.
- Right answer: the chart that's on the screen. The ticket has the student writing a lab report.
- What it did: with background graphics off, which is the default, the chart has no means, no dots and
  no real efficiency. Only the ends of the error bars are left, as short dashes, under the words "The
  dashes show what the mirrors really did". Night 3's are at 58% and 79.5%, and it was really 82.7%.
- With background graphics on, the chart is right, but the headings and scores are black on near black.

**3. In high contrast, the bars and the chart's points vanish.**
- Input: the same 35 verdicts, before finishing, with Chromium emulating `forced-colors: active`.
- Right answer: the bars are visible, since the field guide says to find a shower on the ring by them.
- What it did: "Light around the ring" is empty but for its dashed bars, so night 8, flash 5, which is
  100% complete, seems lit only where its pixels are dead. The chart loses its means and dots, and both
  keys lose their colors. The figures and the camera's picture can still be read.

**4. A ring that's cut off by the edge can be called 100% complete.**
- Input: seed 820. Accept six flashes and reject three. The next is night 3, flash 4.
- Right answer: under 100%. README.md says that "a ring that's cut off there is incomplete".
- What it did: completeness 100% with a check mark, and no gap drawn, though the circle runs off the
  camera. It passes the starting limits. Accepted, it reads 68.0% against a real 86.1%, under "That was
  a bad ring. Part of the ring fell past the camera's edge." Only the picture and the low bars hint at it.
- Seed 937, night 1, flash 3 does the same. In seeds 200 to 1199, 14 of 20,000 cut-off rings show 100%,
  and 302 pass the starting limits. About one run in four has one that passes.

**5. An old save gives one flash two completenesses.**
- Input: on a build of ac4a999, reject the first 40 flashes of seed 7. Open that save in today's page,
  and open night 2, flash 19 from the logbook.
- Right answer: the row and the flash that it opens agree.
- What it did: the row says 86%, which misses the advice. The flash says 90%, "May be as low as 79%".
  Four of that run's 200 flashes differ like this. A save from a1d8ac7 has no such flash, and no
  version's readings differ.

### For the owner to decide

- **Dead pixels can hide an arc's whole break, with no question mark.** Seed 236, night 2, flash 5 shows
  100%, two check marks and a tallest bar of 1.4×. It reads 57.6% against a real 81.8%. 141 of 20,000
  arcs pass the starting limits. README.md says that dead pixels flatter broken rings, but its survey
  suggests that the question mark catches all that they lift past the advice.
- **A click in the margin of the field guide's panel turns the keys back on.** A then gives a final
  verdict on the waiting flash. After a click on the guide's text, a few pixels away, it does nothing.
- **A phone held sideways can't show the ring with its buttons.** At 667 by 375, the picture is 127
  pixels wide, and Next leaves the new ring mostly above the screen, with Accept in reach.

### What I tried, and found right

- Real saves of 200 verdicts from three earlier builds, each opened in today's. No verdict was lost.
- Back to a cached page, and waking a frozen tab, after another tab had judged or finished. Two tabs
  with no save yet. A whole run, limits and a new run, with the site's storage blocked.
- Keys after paging, filtering and clicking a dialog's backdrop, and with Caps Lock, Alt, Meta and other
  layouts. A limit changed by arrows, scrolled over, or left by changing tabs.
- Judging 165 flashes by limits, which took a second with the processor slowed six times.
- 200,000 flashes. Caught over due matched every reading. Whole rings read true whether small or large,
  dusty or clean. With faultless verdicts, all 10,000 nights settled, and their error bars were honest:
  70% were within one error of the truth, and 96% within two.

## 2027-01-09, of 96b75a9

One small bug. To open a run by its seed, set the localStorage key `stet-account/:unsent/logbook` to
`{"seed":50,"entries":[]}`, and reload.

### Bugs

**1. A flash of two muons is said to read "too bright" when it reads far too dim.**
- Input: seed 50. Accept three flashes and reject five. The last is night 2, flash 5.
- Right answer: what the page says of a reading has to be true of it. That night's mirrors really
  gave 83.4%, as the chart shows once the run is finished.
- What it did: "This ring reads 66.6%", and under that, "Two muons' rings cross, and their light adds
  up. That reads too bright." It's 16.8 points too dim. The circle goes round the outside of both
  rings and follows neither, so "Ring radius 1.35°" and "1,549 due" aren't either ring's. The page
  makes no ring wider than 1.23°.
- Seed 2, night 5, flash 9 does the same, with 61.4% against a real 72.5%. In seeds 1 to 150, 12 of
  the 1,500 pairs read below the truth, so about one run in twelve has one. All 1,500 fail the
  starting limits, so it teaches the wrong thing, but is unlikely to reach a chart.

### For the owner to decide

README.md names the first four as gaps.

- **Full storage opens the seal.** With storage full, I accepted four flashes, finished the run and
  saw the truth. A second tab then offered the first of them unjudged. In another try, a second tab
  gave one verdict, and the first tab's five could never be saved. The page warned both times.
- **Dead pixels can hide a shower from every figure.** Seed 94, night 10, flash 5 has two check marks
  and a tallest bar of 1.4×. It reads 89.7% against a real 78.1%, and accepting it counts as a
  mistake. Only the picture gives it away. Of 1,500 showers on a ring, 435 pass the starting limits,
  where 388 would with no dead pixels.
- **Dead pixels can tip the fit of two muons.** Without them, the flash in bug 1 has a radius of about
  1.10° and reads 105.6%. It goes both ways: 11 other pairs read below the truth only without them.
  They moved no other kind of flash's center by more than a pixel.
- **A ring's thickness hints at its reading.** Its lit pixels, divided by its radius, tell a whole
  ring under 70% from one over 80% about seven times in ten. That takes counting them.
- **Bars stop growing at 2.8×,** which is below the starting limit of 3.0×. In seed 7, night 7,
  flash 15 (2.8×) and night 5, flash 12 (4.1×) have tallest bars of the same height, and nothing
  marks the cut. The figures are right.
- **A decimal comma can change a limit tenfold.** In an English Chromium, typing `2,5` for the stray
  light sets it to 25, with no message, where `2.5` is refused. The browser drops the comma as it's
  typed, so the box does show 25.

### What I tried, and found right

- In Chromium, on the built page: the ticket's figures for all five cases, and a run of 200 by hand
  and one finished by limits. The queue's order and the ten estimates matched sums done apart.
- Double clicks and taps where a question's button lies over Accept, Reject or the button that opens
  it. Keys from the dialogs, the filters, the tables and the tabs. Nineteen odd values for limits.
- Two tabs giving opposite verdicts at the same moment, ten times. One verdict stood each time.
- Killing the browser after verdicts, a finish, a new run and the move of an old save. A save that
  was cut short. Pictures at 320, 360 and 1280 pixels.
- 30,000 flashes, each beside the same light with no dead pixels. Whole rings read true on average,
  and every arc, cut-off ring and shower on a ring erred the way that the page says.
