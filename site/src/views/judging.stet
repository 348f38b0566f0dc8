// Where a flash gets its verdict.
import icons { Icon }
import widgets/shortcuts { Command, KeyCaps, Listener }
import ../desk
import ../flash { Flash }
import ./measures { Measures }
import ./outcome { Outcome, Sealed }

table Step | label: Str   | keys: Str {
  reject   | "Reject"     | "r"
  accept   | "Accept"     | "a"
  next     | "Next flash" | "n"
}

var listener = Listener()

live is_judged = desk.effect is not none

fn is_allowed(step: Step) -> Bool { desk.shown is not none and @is_judged == (step == :next) }

pub fn hear_key(event: KeyEvent) {
  allowed = Step.all.filter(step => is_allowed(step))
  commands = allowed.map(step => Command { id: step, label: step.label, keys: step.keys })
  if @listener.press(event, commands) is some(step) { take_step(step) }
}

fn take_step(step: Step) {
  match step {
    :reject => desk.judge(:rejected)
    :accept => desk.judge(:accepted)
    :next => desk.show_next()
  }

  focus_work()
}

// A button that's pressed is disabled straight away, so the focus has to move on. It never lands on
// a verdict, where one Enter too many would judge a flash unseen.
pub fn focus_work() {
  Window.focus(if @is_judged { "next" } else if desk.shown is none { "ending" } else { "verdicts" })
}

// Next has a place of its own, so that a double click on it can't judge a flash either.
pub view Judging(flash: Flash) {
  is_last = @is_judged and desk.waiting is none

  <div class="judging" class.judged={@is_judged}>
    <div class="figures"><Measures flash={flash}/></div>
    <div class="envelope" role="status">
      if desk.effect is some(effect) { <Outcome effect={effect}/> } else { <Sealed/> }
    </div>
    <div id="verdicts" class="verdicts" role="group" aria-label="Your verdict" tabindex="-1">
      <StepButton step={:reject} class="reject"><Icon name={icons.x}/>"Reject"</StepButton>
      <StepButton step={:accept} class="accept"><Icon name={icons.check}/>"Accept"</StepButton>
      <StepButton step={:next} id="next" class.primary={@is_judged}>
        if is_last { "See the results" } else { "Next flash" }
      </StepButton>
    </div>
  </div>
}

view StepButton(step: Step, children: view(), ...button) {
  <button
    disabled={not is_allowed(step)}
    aria-keyshortcuts={step.keys}
    on.click={take_step(step)}
    ...
  >
    children()
    <span class="hint" aria-hidden="true"><KeyCaps keys={step.keys}/></span>
  </button>
}
