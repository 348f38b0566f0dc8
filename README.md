# Good Ring or Bad

Particles called muons draw rings of light on a gamma-ray telescope's camera, and a ring's
brightness for its size shows how well the telescope's mirrors work. On this page you're a student
in Namibia. You say which flashes to trust, and those make a nightly chart of the mirrors'
*efficiency*, the share of the light that they deliver. At the end you see what really happened to
them.

The flashes come from a simplified model, and aren't real data. The page is written in Stet, and has
no server.

## Start it, and judge a run

With Stet and Node 22.15 or later, run this in the project's folder, and open http://127.0.0.1:8080.

    stet run --watch

A *run* is ten nights of 20 flashes, which all follow from one number, its *seed*. A new run has a
random seed. To open seed 7, paste this line into the browser's console on that page. It erases the
run that you have.

    localStorage.setItem("stet-account/:unsent/logbook", '{"seed":7,"entries":[]}'); location.reload()

The field guide, at the foot of the page, shows each kind of flash and says which to accept.

1. The first flash runs off the camera's edge, so only 75% of its ring is lit. Press R to **Reject**
   it, and then N for the **Next flash**.
2. The second ring is complete, but 26% of the light lies off it, in a shower of other particles.
   Press R and N again.
3. The next three are whole and clean. Press A to **Accept** each one, and N to go on. They read
   84.5%, 81.5% and 75.6% of the light that perfect mirrors would give. After the third, the page
   says "Night 1 gets its first estimate, 80.5 ± 2.6%."
4. Click **Finish the run**, and then **Finish**. Your rings say that the mirrors lost 19.5% of the
   light on night 1, and they really lost 16.3%.

In a full run, go on until the page says that you can finish. The Logbook tab opens any flash that
you've judged.

## The rules

### From a flash to a ring

The camera is a honeycomb of 721 pixels, each of which counts photons. Each night some pixels are
*dead*, and give no count at all. A dead pixel is always treated as missing, and never as dark.

*Cleaning* drops the pixels that are only noise. It keeps a working pixel if it has a *partner*,
such that one of the two has at least six photons and the other at least three. A partner is the
nearest working pixel in one of the six directions, so cleaning looks past dead pixels. The page
then fits a circle to the pixels that are kept. Raw, Cleaned and Fitted show these three stages.

The light that perfect mirrors would have given a pixel along that circle is its *due*. A dark pixel
was still due its light, and so was a stretch past the camera's edge, where the light is lost.

The circle has 24 equal *sectors*, and the first of these lines that fits says what a sector is.

1. It's a *gap* if more than half of all the light that it was due falls past the camera's edge.
2. It's *lit* if cleaning kept one of its pixels.
3. It's *missing* if it has a dead pixel, which might have been the lit one. It's also missing if it
   has a pixel that *glows*, with three photons or more, beside a dead one.
4. Otherwise it's a gap.

### The figures that you judge by

- **Completeness** is the share of the sectors that are lit, leaving out those that are missing.
- **Stray light** is the share of the flash's light that lies off the ring. It's set against the
  whole ring's light, including what its dead pixels were due.
- **The tallest bar** shows a shower on the ring. Each lit sector is drawn as a bar, which is
  *solid* if working pixels were due most of its light, and otherwise in dashes. The figure is the
  brightest solid bar against the *usual* brightness, the median of the lit sectors. It's rounded to
  the nearest tenth, with a half going up.
- **A question mark** goes on a completeness of 90% or more if under 90% of all 24 sectors are lit,
  and the ring is *seen to be broken*. That means that it has a gap, or an unlit sector whose
  working pixels were due most of its light and don't glow beside a dead one.

The page's *advice* is that a good ring is at least 90% complete and has at most 5% stray light. A
figure that meets the advice gets a check mark, unless it has a question mark.

### Verdicts and readings

Your *verdict* on a flash is to accept or reject it, and the *logbook* is the list of your verdicts.
The keys judge the waiting flash even if it's scrolled out of sight, unless the focus is in the
field guide, the logbook or the Limits tab.

A ring's *reading* is the light that it caught, divided by the light that it was due, give or take
rounding. The line above a judged flash's picture gives both amounts, at every stage and wherever
the flash is opened.

    Ring radius 1.23° · 869 photons caught, of 1,442 due

*Caught* is what the pixels along the circle measured before cleaning, so it has no light from off
the circle, and it may be more than was due. The due is rounded to the nearest photon, with a half
going up. Dead pixels are left out of both, so rings of one radius may be due different amounts. A
reading is rounded down to a tenth of a percentage point, and stops at 0% and at 999.9%.

A flash's reading, its photons, what really caused it and its *effect* on the chart are *sealed*
until it's judged, so that the answer you hope for can't sway you. Until then its line gives only
the radius. For the same reason a verdict is final, and each flash is judged only once.

### Nights and the queue

A night has no *estimate* until it has three accepted rings. The estimate is the mean of their
readings, and its *error* is the standard error of that mean, taking the rings to scatter by at
least three points. Both are rounded to a tenth of a point. A night is *settled* when its error is
two points or less. It has only 20 flashes, so bad verdicts can leave it unsettled.

The *queue* takes the next flash from the least certain night that has any left, and a tie goes to
the earliest night. Nights with no estimate tie as the least certain, so the queue finishes one
before it starts another.

A run is *over* once you finish it or every flash is judged. Only then does the page show the
mirrors' real efficiency, and it takes no more verdicts. It asks before it finishes a run, and
before it erases one to start another. A new run is never the one that the field guide's examples
come from.

### Limits

Real observers judge a sample by eye, tune *limits* on it, and apply those to the rest. A flash
*passes* if its figures meet all four of your limits. A figure that equals its limit passes, and a
flash with no solid bar meets the third. The limits don't change the advice or its check marks.

| Limit | May be | Starts at |
|-|-|-|
| Least completeness | a whole number from 0 to 100 | 90 |
| Most stray light | a whole number from 0 to 100 | 5 |
| Tallest bar | 1.0 to 9.9, in tenths | 3.0 |
| Leave out rings with a question mark | ticked or not | ticked |

A typed limit is taken when you press Enter or leave its box. Any other value is refused with a
message, and the last good one stands.

The *trial* is a second chart, made from the judged flashes that pass, whatever their verdicts. It
changes nothing, and never uses an unjudged flash. It counts the limits' mistakes, and lists the
flashes where they and the verdict disagree. Once the run is over, it adds the real efficiency and
says how far it missed that on average.

**Judge the rest by these limits** works from 20 verdicts until the run is over, and it asks first.
On a yes, the limits in the question accept each remaining flash that passes and reject the others,
by night and then number, all together or not at all. Verdicts that another tab gave meanwhile
stand, and if that tab ended or replaced the run, nothing happens. The logbook says whether each
verdict was by hand or by limits. The results give the limits that judged, and score hand and limits
separately.

### Saving

The run and the limits are saved in the browser, where all tabs share them and they outlast a reload
or a crash. The limits also outlast a new run. A logbook that can't be read gives way to a new run,
and limits that can't be read go back to the starting ones.

After a crash, the browser takes a moment to put the latest save back. Until it has, the page says
"Opening your run…", shows no flash or button, and ignores keys. The wait isn't fixed, so it lasts
as long as a slow disk needs.

If the browser can't save, judging goes on under a warning, by limits too. Stopping would lock out
anyone whose storage is full or turned off. The warning stays until a save works, and the browser
asks before a reload. Limits that can't be saved apply until a reload, and their tab says so.

A run that an earlier version saved keeps its verdicts, and those from before there were limits
count as by hand. Figures that were saved under an earlier *edition* of these rules are worked out
again for the logbook and the trial, which may then dispute what earlier limits decided. The first
version kept its logbook elsewhere, so the page moves that one and then reloads once.

### On paper, and in high contrast

The page prints dark on white, and the same with background graphics on or off. Each chart stays on
one sheet with its marks, its nights and its key.

With forced colors, the bars, the gauges, the chart's marks and both keys keep colors of their own,
which are darker on a light ground. The mean of a night that isn't settled is then a diamond.

## What is proved, and what is only tested

    stet prove          # proves the claims
    stet test           # runs the tests, some of them in Chromium
    stet test --scripts # also runs the scripts in test/, which need Python 3.10 or later

The proofs are about the code that works things out, and about calls that return. None rules out a
panic. For every rule, it's only tested that the *desk*, which holds the page's state, hands that
code the right run and limits. What the page draws and what the browser saves are only tested too.
In the parts below, a statement is proved unless it's said to be tested, or checked by the compiler.

**Measuring a flash.** Given the fitted circle, the rules for cleaning, sectors, the four figures
and the photons are proved, and so is that the flash's image goes through just those steps. Each
working pixel counts once, and caught and due give the reading, allowing for half a photon. A gap
would still be a gap whatever the dead pixels had counted. If a ring's working pixels all have the
same share of their due, it reads that share, and dead pixels don't change its stray light, given
the same light off it.

The geometry is only tested: the six directions, which pixels touch a circle, their sectors and
their due. So are finding the usual brightness, finding which pixels glow beside a dead one, and
that dead pixels hardly move a single ring's circle.

**The seal.** The compiler checks that the page gets at what's sealed only through the desk, and at
the real efficiencies only through the saved logbook. The page can't call the code that works them
out, or judge or finish a spare logbook. site/src/app.stet and package.stet say how.

It's proved that a logbook gives a flash's own photons and effect exactly when it has that verdict.
The effect has the night's count of rings, and its estimates just before and after. An unjudged
flash's picture and figures come from its image alone, and a pixel that cleaning drops is shaded by
its own light alone. The real efficiencies are given only once a run is over, and no verdict is
taken after that. It's only tested that dim and bright rings are drawn alike, each scaled to its own
light.

**Verdicts, nights and the queue.** It's proved that a logbook never has a flash twice, never
changes or removes a verdict, and doesn't change at all once it's finished. Accepting a ring adds
its reading to its own night, and rejecting one changes no night. The rules for the estimate, its
error and the queue are proved, and the queue offers an unjudged flash exactly until the run is
over. The chart is given each night's count of accepted rings, and a dot for each only if the night
has an estimate. Finishing, judging the rest and starting a new run are proved to follow a yes, and
a new run not to be the field guide's.

Double clicks, held keys, reloads and second tabs are only tested, and so is that nothing else
replaces a run.

**Limits.** The rules for which flashes pass and which values a box takes are proved. Tightening a
limit never lets a flash in, and a box changes only its own limit. A verdict is logged with its
flash's figures, and the trial goes by those, or by the flash itself if they're from an earlier
edition. The trial's counts, disagreements, estimates and dots follow from the logbook's flashes and
the limits, and it too needs three rings for a night. It's also proved when limits can judge the
rest, that they judge just those flashes, in order and by their figures, and that a trial of the
same limits disputes none of them. The compiler checks that the limits' boxes can't judge a flash,
or end or replace the run.

It's only tested that the edition goes up when the figures change, that the logbook's rows show the
trial's figures, and that the trial gets the real efficiency only once the run is over. The same
goes for the boxes leaving the chart and the queue alone, for using the limits in the question, for
saving their verdicts together, and for another tab acting meanwhile.

**Saving.** It's proved that the page writes to storage only after it says that it has the latest
save, or, to move the first version's logbook, after the browser has answered its read. It's only
tested that the page says so only after that answer, and that the answer comes after the latest save
is back. Stet doesn't promise that order, so test/opening.py checks it. It's also only tested that
verdicts outlast a killed browser, and that a cleared or damaged save never brings back a run that's
been seen.

**How close the answers are to the truth is only tested.** That covers making up the flashes, the
fit, the chart's axis, the trial's average miss, the figures in the results and the surveys in this
file. In a survey of 600 flashes, a single whole ring was typically two or three points off, and the
mean of their errors was within half a point of zero. Printing and high contrast are only tested
too, with the colors emulated.

## Known limits

**Some bad rings look good.**

- Dead pixels flatter a broken ring, or *arc*. Beside the same light on a camera with no dead
  pixels, 800 arcs were 3 points more complete on average, and 26 at worst. Of those arcs, 46 meet
  the advice, where 12 would. The question mark takes the check mark from all but 5 of the 46, which
  would have met it anyway.
- Dead pixels can hide an arc's whole break, and then it has no question mark. Seed 236's night 2,
  flash 5 is an arc that shows 100% and passes the starting limits.
- Nothing is guessed for stray light that lands on a dead pixel. Of 400 showers on a ring, 196 meet
  the advice, where 171 would with no dead pixels, though all but one of the 196 show a bar of twice
  the usual height. Only the picture gives away seed 94's night 10, flash 5, which reads 89.7%
  against a real 78.1%.
- A ring that only grazes the camera's edge can still be complete.
- With two muons, the circle may follow neither ring. Dead pixels can move it far, and change the
  reading by tens of points. Such a flash usually reads too bright, but can read too dim.

**The seal has gaps.**

- A verdict or a finish is final only once it's saved. While storage is full, a reload or a second
  tab goes back to the last save. Flashes whose effects have been seen are then sealed again, and a
  finished run reopens. A phone may not ask before that reload.
- A picture can hint at its reading, since both come from the same image. Cleaning is the same for
  every flash, so it leaves a dim ring a little thinner. One that reads under 70% has about 82
  pixels, and one over 80% has about 88, give or take 5.
- The compiler's checks trust desk.stet, saves.stet, logbook.stet, truth.stet and the code that
  makes and measures a flash. Everything follows from the saved seed, so someone who copies the
  formulas can work it out.

**Work can be lost.**

- If another tab saves while this one can't, that tab's verdicts stand, and this one can never save.
- If two tabs save within a few milliseconds, the browser may lose one of the verdicts, and that
  flash comes up again.
- If the browser refuses IndexedDB, or hasn't opened it in about 40 seconds, the page goes on from
  the save that it can read, which a crash may have left up to a minute behind.

**The page has rough edges.**

- A click in the margin of the field guide's panel turns the keys back on, though a click on its
  text doesn't. A or R then gives a final verdict on the waiting flash.
- A phone held sideways can't show the ring with its buttons. At 667 by 375, the picture is 127
  pixels wide, and Next leaves the new ring mostly above the screen, with Accept in reach.
- A drawn bar stops growing at 2.8×, which is below the starting limit of 3.0×, and nothing marks
  the cut. The figure goes on.
- The browser may drop a character as a limit is typed, so that 2,5 becomes 25 with no message.
- Working out today's figures for an old save's 200 flashes takes about a third of a second.
- Stet's pages are experimental, and this one has been tried only in Chromium.

## The code

The code is in site/src, and `stet release` writes the site to site/dist.

| Files | Their job |
|-|-|
| run, sky | They make up the mirrors, the dead pixels and the flashes from a seed. |
| camera, point, cleaning, circle, ring, flash | They take an image to a fitted ring and its sealed reading. |
| quality | It has a flash's figures, the rules for them, and the edition of those rules. |
| logbook, estimate, queue, truth | They keep the verdicts, estimate each night, choose the next flash and hold back the real efficiency. |
| judged | It says which figures a judged flash shows, in today's save or an old one. |
| limits, trial | They say which flashes pass, and try the limits on those that are judged. |
| plot, report, outlines, wording | They work out what's shown. |
| saves | It keeps the logbook and the limits in the browser. |
| desk | It holds what the views can see of the run, and what they can do to it. |
| app, views/ | They draw the page. The logbook and the disagreements share views/flash_table. |

Each file's tests are beside it, except that those of old saves are all in old_saves.tests. The
tests share their steps in visits.tests, their logbooks in written.tests and their images in
drawn.tests. The scripts in test/ drive the built page in Chromium, for what a page test can't do:
crashes, paper, forced colors and this file's example. Their helpers are chromium.py, eye.py and
paper.py.

The page uses Stet's look, icons, data table, dialogs, tabs, tooltips and shortcuts. It leaves out
extra/zoomable, since a ring is judged whole and every pixel is already visible. It leaves out
toasts, since a verdict's effect has to stay up until it's been read. Stet has no part for charts.
