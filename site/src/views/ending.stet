// What the student found, beside what really happened.
import random
import ../camera
import ../desk
import ../outlines
import ../report { Measured }
import ../run { Night }
import ../wording

pub view Ending() {
  nights = report.measured(desk.nights)

  <div class="ending">
    <h2 id="ending" tabindex="-1">"The sun is up, and the run is over"</h2>
    match report.dimmest(nights) {
      some(night) => <Loss night={night}/>
      none => <p class="empty">"No night had enough accepted rings for an estimate."</p>
    }
    <Story nights={nights}/>
    <Scores nights={nights}/>
  </div>
}

view Loss(night: Measured) {
  <div class="loss">
    <Dish loss={night.loss()}/>
    <p>
      "On night {night.night}, the dimmest that you measured, your rings say that the mirrors lost "
      <strong>{wording.percent(night.loss())}</strong>
      " of the light. They really lost {wording.percent(1000 - night.truth)}."
    </p>
  </div>
}

// The telescope's dish, with as large a share of its facets dulled as of the light that was lost.
view Dish(loss: Int) {
  facets = scattered_facets()
  dull = (facets.size * loss + 500) / 1000

  <svg
    viewBox="-6 -6 12 12"
    role="img"
    aria-label="A dish with {dull} of its {facets.size} mirrors dull"
  >
    <path class="dull" d={outlines.hexagons(facets[..dull])}/>
    <path class="shiny" d={outlines.hexagons(facets[dull..])}/>
  </svg>
}

fn scattered_facets() -> List<camera.Cell> {
  var facets = camera.cells_within(6).filter(cell => 0.5 < cell.center().length() < 5.4)
  var rng = random.new(1)
  rng.shuffle(edit facets)
  facets
}

view Story(nights: [Measured]) {
  mirrors = desk.mirrors else return

  <ul class="story">
    <li>
      <b>"A dust storm blew in before night {mirrors.storm}."</b>
      " {compare(mirrors, nights, mirrors.storm)}"
    </li>
    <li>
      <b>"The crew washed the mirrors before night {mirrors.wash}."</b>
      " {compare(mirrors, nights, mirrors.wash)}"
    </li>
  </ul>
}

fn compare(mirrors: run.Mirrors, nights: [Measured], night: Night) -> Text {
  real = wording.change(mirrors.efficiency(night) - mirrors.efficiency(night - 1))
  match report.change_on(nights, night) {
    some(seen) => "The efficiency {real}, and on your chart it {wording.change(seen)}."
    none => "The efficiency {real}, but your chart has too few estimates to show it."
  }
}

view Scores(nights: [Measured]) {
  used = report.limits_used(desk.book)

  <dl class="scores">
    <div><dt>"Average miss"</dt><dd>{wording.miss(report.average_miss(nights))}</dd></div>
    if used is none { <Calls is_by_limits={false}/> }
  </dl>
  if used is some(chosen) {
    <div class="judge by-hand">
      <h3>"By hand"</h3>
      <dl class="scores"><Calls is_by_limits={false}/></dl>
    </div>
    <div class="judge by-limits">
      <h3>"By limits"</h3>
      <dl class="scores"><Calls is_by_limits={true}/></dl>
      <p>"The limits were {wording.each_limit(chosen)}."</p>
    </div>
  }
}

view Calls(is_by_limits: Bool) {
  tally = report.tally(desk.book, is_by_limits)

  <div><dt>"Good calls"</dt><dd>"{tally.good_calls} of {tally.judged}"</dd></div>
  <div><dt>"Bad rings accepted"</dt><dd>"{tally.bad_accepted}"</dd></div>
  <div><dt>"Good rings rejected"</dt><dd>"{tally.good_rejected}"</dd></div>
}
