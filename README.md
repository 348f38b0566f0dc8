# Good Ring or Bad

Muons draw rings on a gamma-ray telescope's camera, and a ring's brightness for its size shows how
well the mirrors work. This page makes up ten nights of such flashes on a honeycomb of 721 pixels,
cleans each one and fits a circle to it. You're the student in Namibia who says which to trust.

1. Look at the ring, its completeness, its stray light and the light around it.
2. **Accept** (A) or **Reject** (R) it. Only then do you see its reading, and what it did to its night.
3. Go to the **Next flash** (N). Three accepted rings put a night on the chart.
4. **Finish the run** when the nights are settled, to see what really happened to the mirrors.

The field guide shows each kind of flash, and the logbook opens any that you've judged. Your run is
saved in the browser, and there's no server. The physics is a simplified model, not real data.

It's written in Stet, whose pages are experimental. It has been tried only in Chromium.

    stet run --watch    # serves it at http://127.0.0.1:8080, and needs Node 22.15 or later
    stet prove          # proves the claims
    stet test           # runs the tests, some of them in Chromium
    stet release        # writes the site to site/dist

## The rules that it keeps

The proofs are about the code that works things out. What the page draws from that is only tested.

**Dead pixels are missing, and never dark.**
- Proved: cleaning keeps only light that a working pixel measured. A ring reads just as it would
  without its dead pixels, and if the rest all have the same share of their light, it reads exactly
  that share. A sector that has a dead pixel is never a gap, and missing sectors are left out of
  the completeness.
- Only tested: that cleaning looks past dead pixels for a neighbor, that they hardly move the fit or
  the stray light, and picking out the pixels that lie along a ring.

**A flash's effect is hidden until it's judged.**
- Checked by the compiler: the page can get at a flash's sealed reading only through the function
  that records verdicts.
- Proved: a flash has no effect to show until it's in the logbook. A logbook's verdicts are never
  changed or removed, though a new run replaces the whole logbook. The chart has no real
  efficiencies while a flash can still be judged.
- Only tested: that dim and bright rings are drawn alike. Each picture is scaled to its own ring,
  though the noise does look a little stronger beside a dim one.

**A night with too few accepted rings shows no estimate.**
- Proved: a night has an estimate exactly when it has three or more accepted rings, and it's their
  mean. With fewer, the chart is given no estimate and no single readings to plot.
- Only tested: the size of the error.

**Each ring counts once.**
- Proved: no flash is in the logbook twice. Accepting one adds its reading to its own night, and
  rejecting one changes no night's readings.
- Only tested: double clicks, held keys, reloads and a second tab. If two tabs save within a few
  milliseconds, the browser may lose one of the verdicts, and that flash comes up again.

**The queue favors the least certain night.**
- Proved: the next flash is one that hasn't been judged, and no night with flashes left is less
  certain than its night. The queue is empty only when all are judged or the run is finished.
- Only tested: that a tie goes to the earliest night.

It's also proved that the page asks before it finishes a run or starts another. Making up flashes,
the accuracy of the fit and the figures in the results are only tested. Over 600 flashes, whole
rings read within half a point of the truth on average.

## Where the brief was silent

- A verdict is final, since changing one after seeing its effect would defeat the seal.
- Nights with no estimate are all equally uncertain, so the queue finishes one before it starts another.
- A night's error is the standard error of its mean, taking its rings to scatter by at least three
  points. It's settled at two points. A night has 20 flashes, so bad verdicts can leave it unsettled.
- Light that falls past the camera's edge is lost, so a ring that's cut off there is incomplete.
- Stray light that lands on a dead pixel isn't known, and nothing is guessed for it.

## The code

It's all in site/src, with each file's tests beside it.

| Files | Their job |
|-|-|
| run, sky | Make up the mirrors, the dead pixels and the flashes from a seed |
| camera, cleaning, circle, ring, quality, flash | Take an image to a fitted ring, its figures and its sealed reading |
| logbook, estimate, queue | Keep the verdicts, estimate each night and choose the next flash |
| plot, report, outlines, wording | Work out what's shown |
| desk | Holds the page's state, and saves it |
| app, views/ | Draw the page |

It uses Stet's look, icons, data table, dialogs, tabs, tooltips and shortcuts. It leaves out
extra/zoomable, since a ring is judged whole and every pixel is already visible, and toasts, since
a verdict's effect has to stay up until it's been read. Stet has no part for charts.
