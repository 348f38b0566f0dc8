// A flash's effect on the efficiency, before and after its verdict.
import icons { Icon }
import ../logbook { Effect }
import ../wording

pub view Sealed() {
  <div class="outcome sealed">
    <Icon name={icons.lock}/>
    <h3>"Effect on the efficiency"</h3>
    <p>
      "It's sealed until you judge, so the answer that you hope for can't sway you. A verdict is final."
    </p>
  </div>
}

pub view Outcome(effect: Effect) {
  entry = effect.entry

  <div class="outcome revealed {entry.verdict.name}">
    <h3>"{wording.verdict(entry.verdict)}. This ring reads"</h3>
    <strong class="reading">{wording.percent(entry.reading)}</strong>
    <small>"of the light that perfect mirrors would give"</small>
    <p class="effect">{wording.effect(effect)}</p>
    <p class="cause" class.mistaken={not entry.is_good_call()}>
      <b>{wording.call(entry)}</b>
      " {wording.cause_story(entry.cause)}"
    </p>
  </div>
}
