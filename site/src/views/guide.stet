// An example of each kind of flash, and how the measurement works.
import ../estimate
import ../flash
import ../logbook
import ../sky { Cause }
import ../wording
import ./picture { Picture }

table signs(cause: Cause) -> Str {
  :whole         => "Lit all the way round. One side may be brighter, and dead pixels or a faint speck do no harm."
  :arc           => "It fades out on one side, where working pixels saw nothing. It would read too dim."
  :clipped       => "The circle runs off the camera, and takes some light with it. It would read too dim."
  :shower_beside => "A bright patch lies off the ring, and you can't tell how much of it spills over."
  :shower_on_top => "The figures can look fine. Watch for a sharp bump in the light around the ring."
  :pair          => "A second ring crosses the first. That usually reads too bright, but can read too dim."
}

pub view Guide() {
  <ul class="examples">
    for cause in Cause.all {
      <li>
        <Picture flash={flash.example_of(cause)}/>
        <h3>{wording.cause_name(cause)}</h3>
        if cause == :whole {
          <span class="badge success">"Accept"</span>
        } else {
          <span class="badge danger">"Reject"</span>
        }
        <p>{signs(cause)}</p>
      </li>
    }
  </ul>
  <Background/>
}

view Background() {
  <div class="background">
    <section>
      <h3>"Why rings?"</h3>
      <p>
        "A muon that outruns light in the air sheds a cone of blue light, which the mirrors focus "
        "into a ring. The ring's size says how much light there should be. Its reading is the share "
        "that arrived, and the rest was lost on the way. Once you've judged a ring, the line above "
        "it gives the photons that working pixels caught along its circle, and those that they were "
        "due from perfect mirrors, so caught divided by due is its reading."
      </p>
    </section>
    <section>
      <h3>"What's a dead pixel worth?"</h3>
      <p>
        "Nothing either way. It's left out of the fit, and out of both the light that came and the "
        "light that was due. A stretch of ring that it hides is drawn in dashes, and isn't a gap. "
        "So is a bar that it leaves too little to measure. "
        "But where working pixels show a break, the dashes may hide more of it, and its "
        "completeness gets a question mark."
      </p>
    </section>
    <section>
      <h3>"When am I done?"</h3>
      <p>
        "A night gets an estimate at {estimate.fewest_rings} accepted rings, and is settled when its "
        "error is {wording.points(estimate.settled_error)} points or less. Something happened to "
        "the mirrors during these nights. Settle them all, and finish the run to see what it was."
      </p>
    </section>
    <section>
      <h3>"Must I judge them all?"</h3>
      <p>
        "No. Observers judge a sample by eye, and tune limits on it. The Limits tab tries yours on the "
        "flashes that you've judged, and changes no verdict. One limit is on the tallest bar, the "
        "brightest solid bar against the usual, which gives away a shower on the ring. After "
        "{logbook.fewest_verdicts} verdicts your limits can judge the rest, which is final and ends the run."
      </p>
    </section>
  </div>
}
