// Where a flash gets its verdict.
import icons { Icon }
import ../desk
import ../flash { Flash }
import ../logbook { Verdict }
import ./measures { Measures }
import ./outcome { Outcome, Sealed }

// The button that was pressed is about to be disabled, so each of these moves the focus on.
pub fn judge(verdict: Verdict) {
  desk.judge(verdict)
  Window.focus("next")
}

pub fn show_next() {
  desk.show_next()
  focus_work()
}

pub fn focus_work() {
  Window.focus(if desk.shown is none { "ending" } else { "verdicts" })
}

// Next has a place of its own, so that a double click on it can't judge a flash unseen.
pub view Judging(flash: Flash) {
  is_judged = desk.effect is not none

  <div class="judging">
    <Measures flash={flash}/>
    <div class="envelope" role="status">
      if desk.effect is some(effect) { <Outcome effect={effect}/> } else { <Sealed/> }
    </div>
    <div id="verdicts" class="verdicts" role="group" aria-label="Your verdict" tabindex="-1">
      <button class="reject" disabled={is_judged} on.click={judge(:rejected)}>
        <Icon name={icons.x}/>"Reject"
      </button>
      <button class="accept" disabled={is_judged} on.click={judge(:accepted)}>
        <Icon name={icons.check}/>"Accept"
      </button>
      <button id="next" class.primary={is_judged} disabled={not is_judged} on.click={show_next()}>
        if is_judged and desk.waiting is none { "See the results" } else { "Next flash" }
        <Icon name={icons.arrow_right}/>
      </button>
    </div>
  </div>
}
