# Good Ring or Bad

Muons draw rings on a gamma-ray telescope's camera, and a ring's brightness for its size shows how
well the mirrors work. This page makes up ten nights of such flashes on a honeycomb of 721 pixels,
cleans each one and fits a circle to it. You're the student in Namibia who says which to trust.

1. Look at the ring, its completeness, its stray light and the light around it.
2. **Accept** (A) or **Reject** (R) it. Only then do you see its photons, its reading, and what it
   did to its night.
3. Go to the **Next flash** (N). Three accepted rings put a night on the chart.
4. **Finish the run** when the nights are settled, to see what really happened to the mirrors.
   Or tune the **Limits** on the flashes that you've judged, and let them judge the rest.

The field guide shows each kind of flash, and the logbook opens any that you've judged. Your run is
saved in the browser, where it outlasts a crash, and there's no server. The physics is a simplified
model, not real data.

It's written in Stet, whose pages are experimental. It has been tried only in Chromium.

    stet run --watch    # serves it at http://127.0.0.1:8080, and needs Node 22.15 or later
    stet prove          # proves the claims
    stet test           # runs the tests, some of them in Chromium
    stet test --scripts # also runs the scripts in test/, which need Python 3.10 or later
    stet release        # writes the site to site/dist

## A ring's photons

The line above a judged flash's picture gives its size and its light:

    Ring radius 1.23° · 869 photons caught, of 1,442 due

- **Caught** is the light that the camera measured along the fitted circle, before cleaning. Stray
  light off the circle isn't part of it.
- **Due** is what perfect mirrors would have given along that circle, to the nearest photon, with a
  half going up. A gap, or a stretch past the camera's edge, was still due its light.
- A dead pixel is left out of both, so rings of one radius may be due different amounts.
- Both are whole numbers, with a comma for thousands, and caught may be more than due. Caught divided
  by due is the ring's reading, give or take rounding.
- **Until a flash is judged, its line gives only the radius.** The two numbers would give away its
  reading, and the brief keeps a flash's effect hidden until the verdict.
- The line is the same under Raw, Cleaned and Fitted, and when the flash is opened from the logbook
  or the Limits tab, whoever judged it. The numbers aren't saved, so an old save has them too.

## Limits

Observers judge a sample by eye, tune limits on it, and apply those to the rest. The Limits tab does
the same.

- A flash's **tallest bar** is its brightest solid bar against the usual, to the nearest tenth, with
  a half going up. Dashed bars don't count.
- A flash **passes** if the figures that it shows meet all four limits. Equal passes, and having no
  solid bar meets the third. The limits don't change the advice or its check marks.

  | Limit | May be | Starts at |
  |-|-|-|
  | Least completeness | a whole 0 to 100 | 90 |
  | Most stray light | a whole 0 to 100 | 5 |
  | Tallest bar | 1.0 to 9.9, in tenths | 3.0 |
  | Leave out rings with a question mark | ticked or not | ticked |

- A typed limit is taken at Enter, or on leaving its box. Any other value is refused with a message,
  and the last good one stands. The limits outlast a reload and a new run, and all tabs share them.
- The **trial** is a second chart, made from the judged flashes that pass, whatever their verdicts.
  It counts the limits' mistakes, and lists the flashes where they and the verdict disagree. Once the
  run is over it adds the real efficiency and its average miss, but never an unjudged flash.
- **Judge the rest by these limits** works from 20 verdicts until the run is over, and asks first. On
  a yes, the limits in the question judge each flash that's left, by night and then number, all
  together or not at all. Verdicts that another tab gave meanwhile stand, and if it ended or replaced
  the run, nothing happens.
- The logbook says whether each verdict was by hand or by limits, and an old save's are all by hand.
  The results give the limits that judged, and score hand and limits separately.
- A run that an earlier version saved keeps its verdicts, even those by limits. Its rows, its opened
  flashes and its trial all go by today's figures, so the trial may dispute what those limits decided.

## On paper, and in high contrast

The page prints dark on white, and the same with background graphics on or off. Each chart stays on
one sheet with its marks, its nights and its key.

With forced colors, the bars, the gauges, the chart's marks and both keys keep colors of their own,
which are darker on a light ground. An uncertain night's mean is then a diamond.

Both are only tested, by test/print.py and test/contrast.py, with the colors emulated.

## The rules that it keeps

The proofs are about the code that works things out, and about calls that return. None rules out a
panic. Three things are only tested, for every rule below: that the *desk*, which holds the page's
state, hands that code the right run and limits; what the page draws; and what the browser saves.

**Dead pixels are missing, and never dark.**

These proofs take the fitted circle as given, and its 24 equal parts are the ring's *sectors*. It's
only tested that dead pixels hardly move the circle of a single ring. With two muons they can move it
far, and change the reading by tens of points. Such a flash usually reads too bright, but can read
too dim.
- Proved of cleaning: it looks past dead pixels. A working pixel is kept exactly when it has a
  partner, the nearest working pixel in one of six directions, such that one of the two has at least
  six photons and the other at least three.
- Proved of the reading: each working pixel along the circle counts once, and a dead one counts for
  nothing. If the working ones all have the same share of their light, the ring reads that share.
- Proved of the stray light: it's set against the whole ring's light, including what its dead pixels
  were due. So they don't change the figure for an evenly lit ring, given the same light off it.
- Proved of the completeness: a gap would still be a gap whatever the dead pixels had read. A sector
  is a gap if more than half of all the light that it was due falls past the camera's edge. Any other
  unlit sector is missing, and left out, if it has a dead pixel or one that *glows* (has three photons
  or more) beside a dead one.
- Proved of the question mark: a ring gets one exactly when it's seen to be broken, its completeness
  is 90% or more, and under 90% of all its sectors are lit. It's *seen to be broken* if it has a gap,
  or an unlit sector whose working pixels were due most of its light, and don't glow beside a dead one.
- Proved: a flash's reading, completeness, question mark and stray light come from its image by just
  those steps.
- Proved of the bars: a sector has a brightness only if it's lit, and working pixels were due most of
  its light. The tallest bar is the greatest of those against the usual one, to the nearest tenth.
- Only tested: finding the usual brightness, and drawing the bars. A lit sector with no brightness is
  drawn in dashes, so that dead pixels don't pass for a shower or a break. A drawn bar stops growing
  at 2.8×, though the figure goes on.
- Only tested: the geometry (the six directions, which pixels touch a circle, their sectors and the
  light that they're due), which pixels glow beside a dead one, and the surveys in this file.

**A flash's effect is hidden until it's judged.**
- Checked by the compiler: the page gets at a flash's reading and cause only by a verdict at the
  desk, and at the real efficiencies only through the saved logbook. It can't call the code that
  works them out, or judge or finish a spare logbook. See site/src/app.stet and package.stet.
- Proved: a logbook gives a flash's photons exactly when that flash has a verdict in it, and they're
  that flash's own. The compiler checks that the page can ask only through the desk, and can't count
  them itself.
- Proved: an unjudged flash's picture and figures come from its image alone, and not from its cause.
  That doesn't prove that they give no hint of its reading, which comes from the same image.
- Proved: a flash has no effect to show until it's in the logbook. Its effect then has its night's
  count of rings, and the estimates just before and after that verdict. A rejected ring moves nothing.
- Proved: a logbook never changes or removes a verdict, and a finished one doesn't change at all. The
  real efficiencies are given only once a run is finished or all judged, and no verdict is taken
  after that. A new run replaces the whole logbook.
- Proved: a pixel that cleaning drops is shaded by its own light alone, however bright the ring is.
- Only tested: that dim and bright rings are drawn alike, each scaled to its own light. Cleaning does
  leave a dim ring a little thinner: about 82 pixels under 70%, and 88 over 80%, give or take 5.
- Where it stops: the compiler's checks trust desk.stet, logbook.stet, truth.stet and the code that
  makes and measures a flash. Everything follows from the saved seed, so someone who copies the
  formulas can work it out.
- Only tested: that verdicts outlast a browser that's killed, and that a save that's cleared or
  damaged never brings back a run that's been seen.
- **A verdict or a finish is final only once it's saved.** If the browser's storage is full, judging
  goes on, but a reload goes back to the last save. Flashes whose effects have been seen are then
  sealed again, and a finished run reopens. The page says so until a save works, and the browser asks
  before a reload, though a phone may not. If another tab saves meanwhile, that tab's verdicts stand,
  and this one can never save.

**Nothing that's pressed as the page opens can change a saved run.**

After a crash, the browser takes a moment to put the latest save back. Until it has, the page says
"Opening your run…", shows no flash or button, and ignores keys. That isn't a fixed wait, so it
lasts as long as a slow disk needs. If it has to move the first version's logbook, it then reloads once.
- Proved: the page writes to storage only after the desk says that it has the latest save, or, to
  move an earlier version's logbook, after the browser has answered the desk's read.
- Only tested: that the desk says so only after that answer, and that the answer comes after the
  latest save is back. Stet doesn't promise that order, so test/opening.py checks it.
- Where it stops: if the browser refuses IndexedDB, or hasn't opened it in about 40 seconds, the page
  goes on from the save that it can read, which a crash may have left up to a minute behind.

**Caught divided by due is the ring's reading.**
- Proved: caught is the light in the working pixels along the fitted circle, kept by cleaning or not.
  Due is the sum of what those pixels were due, to the nearest photon. A dead pixel adds to neither.
- Proved: for every flash they give its reading, allowing for half a photon in due, and for the
  reading being rounded down to a tenth of a point. A reading stops at 0% and at 999.9%.
- Only tested: the geometry, as above.

**A night with too few accepted rings shows no estimate.**
- Proved: a night has an estimate exactly when it has three or more accepted rings. It's their mean,
  and its error is their standard error as described below, each to the nearest tenth of a point.
- Proved: the chart is given each night's count of accepted rings. With an estimate it gets one dot
  for each of them, and without one it gets no dots. An effect has no estimate from fewer, either.

**Each ring counts once.**
- Proved: no flash is in the logbook twice. Accepting one adds its reading to its own night, and
  rejecting one changes no night's readings.
- Only tested: double clicks, held keys, reloads and a second tab. If two tabs save within a few
  milliseconds, the browser may lose one of the verdicts, and that flash comes up again.

**The queue favors the least certain night.**
- Proved: the next flash is one that hasn't been judged, and no night with flashes left is less
  certain than its night. A tie goes to the earliest night. The queue is empty exactly when all are
  judged or the run is finished.

**The trial uses only judged flashes, and trying limits changes nothing else.**
- Proved: a flash fails exactly when it goes past a limit, and tightening one never lets a flash in.
  The value in a box is taken exactly when the table above allows it, and changes only its own limit.
  The browser may drop a character as it's typed, so that 2,5 becomes 25.
- Proved: the trial's sample is the logbook's flashes and no others. Its counts, its disagreements
  and each night's estimate and dots follow from that sample and the limits. That it's given the
  real efficiency only once the run is over is only tested.
- Proved: a night with fewer than three passing rings has no estimate and no dots in the trial.
- Proved: a verdict is logged with the figures that its flash shows, and the trial goes by those. If
  they were saved under an earlier edition of the rules, it goes by the flash itself. Making 200
  flashes again takes about a third of a second.
- Only tested: that the edition goes up when the figures change, and that the logbook's rows show the
  trial's figures.
- Checked by the compiler: the limits' boxes can't judge a flash, or end or replace the run. That the
  save, the main chart and the queue stay just as they were is also tested.

**Limits judge just the flashes that are left, and accept exactly those that pass.**
- Proved: they can judge exactly when there are 20 verdicts or more and the run isn't over. They add
  one verdict for each unjudged flash, in order, and leave the earlier ones alone.
- Proved: each is accepted exactly when its flash passes, and is logged with those limits. A trial of
  the same limits disagrees with none of them.
- Only tested: that the limits are the ones in the question, that the verdicts are saved together,
  and what happens if another tab acts while the question is open.

**The page asks before it ends a run early, or erases one.**
- Proved: finishing a run, judging the rest and starting a new run each happen only after a yes. A
  new run is never the one that the field guide's examples come from.
- Only tested: that nothing else replaces a run.

**How close the answers are to the truth is only tested.** That covers making up the flashes, the
fit, the chart's axis, the trial's average miss and the figures in the results. In a survey of 600
flashes, a single whole ring was typically two or three points off, and the mean of their errors was
within half a point of zero.

## Where the brief was silent

- Judging goes on under a warning while the run can't be saved, by limits too. Stopping would lock
  out anyone whose storage is full or turned off.
- An unlit sector with a dead pixel isn't a gap, unless the edge cuts it off, since that pixel might
  have been the lit one. This flatters broken rings. Beside the same light on a camera with no dead
  pixels, 800 arcs read 3 points more complete on average, and 26 at worst. 46 of them meet the
  advice, where 12 would. The question mark takes the check mark from all but 5 of the 46, which
  would have passed anyway.
- The question mark doesn't catch every arc. Dead pixels can hide a whole break, and then there's
  none. Seed 236's night 2, flash 5 is an arc that shows 100% and passes the starting limits.
- A dim ring stays a little thinner than a bright one, since cleaning is the same for every flash.
- Limits that can't be saved still apply until a reload, and their tab says so. Saved limits that
  can't be read go back to the starting ones.
- A verdict is final, since changing one after seeing its effect would defeat the seal.
- Nights with no estimate are all equally uncertain, so the queue finishes one before it starts another.
- A night's error is the standard error of its mean, taking its rings to scatter by at least three
  points. It's settled at two points. A night has 20 flashes, so bad verdicts can leave it unsettled.
- The keys judge the flash even if it's scrolled out of sight, unless the focus is in the field guide,
  the logbook or the Limits tab.
- Light that falls past the camera's edge is lost. A sector that loses more than half of all that it
  was due is a gap, even if it has a lit or a dead pixel, so it has no bar and isn't part of the usual
  brightness. A ring that only grazes the edge can still be complete.
- Stray light that lands on a dead pixel isn't known, and nothing is guessed for it. Of 400
  showers on a ring, 196 meet the advice, where 171 would with no dead pixels. All but one of the
  196 still show a bar that's twice the usual height.

## The code

It's all in site/src, with each file's tests beside it.

| Files | Their job |
|-|-|
| run, sky | Make up the mirrors, the dead pixels and the flashes from a seed |
| camera, cleaning, circle, ring, quality, flash | Take an image to a fitted ring, its figures and its sealed reading |
| logbook, estimate, queue, truth | Keep the verdicts, estimate each night, choose the next flash and hold back the truth |
| limits, trial | Say which flashes pass, and try the limits on those that are judged |
| plot, report, outlines, wording | Work out what's shown |
| desk | Holds the page's state, and saves it |
| app, views/ | Draw the page |

The scripts in test/ drive the built page in Chromium, for what a page test can't do: crashes, paper
and forced colors. chromium.py, eye.py and paper.py are their helpers.

It uses Stet's look, icons, data table, dialogs, tabs, tooltips and shortcuts. It leaves out
extra/zoomable, since a ring is judged whole and every pixel is already visible, and toasts, since
a verdict's effect has to stay up until it's been read. Stet has no part for charts.
