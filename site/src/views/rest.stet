// The button that has the limits judge every flash that's left.
import widgets/dialog
import ../desk
import ../logbook
import ../wording
import ./judging

pub view JudgeRest() {
  needed = logbook.fewest_verdicts - desk.book.entries.size

  <div class="rest">
    <button
      class="primary"
      disabled={not desk.book.can_judge_rest()}
      aria-describedby="rest-status"
      on.click={ask_to_judge_rest()}
    >
      "Judge the rest by these limits"
    </button>
    <p id="rest-status">
      if desk.waiting is none {
        "The run is over, so nothing more can be judged."
      } else if needed > 0 {
        "Judge {needed.with_noun("more flash", "more flashes")} by hand first."
      } else {
        "{flashes_left()} to judge."
      }
    </p>
  </div>
}

fn flashes_left() -> Text { "{desk.book.rest().size.with_noun("flash", "flashes")} left" }

// Another tab may change the limits or the run while the question is open, so a yes is for the ones
// that it asked about.
action ask_to_judge_rest() {
  skip if running

  seed = desk.book.seed
  chosen = copy desk.own_limits
  detail = "Your limits are {wording.each_limit(chosen)}. "
    + "Each flash that passes will be accepted, and the others rejected. "
    + "These verdicts are final, and they end the run."
  if await dialog.confirm("Judge the {flashes_left()}?", detail: detail, accept: "Judge the rest") {
    desk.judge_rest(seed, chosen)
    judging.focus_work()
  }
}
