// The Limits tab, where the student sets their limits and tries them out.
import ../desk
import ../limits { Limit, Limits }
import ../saves
import ../wording
import ./disputes { Disputes }
import ./rest { JudgeRest }
import ./tryout { Tryout }

// The box that a limit is typed in.
data Box { label: Str, value: Text, unit: Str, least: Str, most: Str, step: Str, rule: Str }

fn box_for(limit: Limit, current: Limits) -> Box {
  match limit {
    :completeness => percent_box("Least completeness", current.least_completeness)
    :stray_light => percent_box("Most stray light", current.most_stray_light)
    :tallest_bar => Box {
      label: "Tallest bar",
      value: wording.points(current.tallest_bar),
      unit: "×",
      least: "1.0",
      most: "9.9",
      step: "0.1",
      rule: "from 1.0 to 9.9, in tenths",
    }
  }
}

fn percent_box(label: Str, percent: Int) -> Box {
  Box {
    label,
    value: "{percent}",
    unit: "%",
    least: "0",
    most: "100",
    step: "1",
    rule: "a whole number from 0 to 100",
  }
}

pub view Tuning() {
  <div class="tuning">
    <section class="controls" aria-label="Your limits">
      <h2>"Your limits"</h2>
      <Boxes/>
      <JudgeRest/>
    </section>
    <Tryout/>
    <Disputes/>
  </div>
}

view Boxes() {
  // Trying limits can't give a verdict, or end or replace the run.
  claim never uses desk.judge
  claim never uses desk.judge_rest
  claim never uses desk.finish
  claim never uses desk.start_over

  var refused: Limit? = none

  fn set(limit: Limit, typed: Str) {
    @refused = if desk.set_limit(limit, typed) { none } else { limit }
  }

  fn tick(is_ticked: Bool) {
    desk.leave_out_question_marks(is_ticked)
    @refused = none
  }

  // A box is read once it's finished, or else typing 101 would leave the limit at 10.
  for limit in Limit.all {
    box = box_for(limit, desk.own_limits)
    <div class="limit">
      <label for="limit-{limit.name}">{box.label}</label>
      <input
        id="limit-{limit.name}"
        type="number"
        inputmode={if limit == :tallest_bar { "decimal" } else { "numeric" }}
        min={box.least}
        max={box.most}
        step={box.step}
        value={box.value}
        on.change={set(limit, value)}
      />
      <span aria-hidden="true">{box.unit}</span>
    </div>
  }
  <label>
    <input
      type="checkbox"
      checked={desk.own_limits.leaves_out_question_marks}
      on.change={tick(checked)}
    />
    "Leave out rings with a question mark"
  </label>
  <p class="refusal" role="alert">
    if @refused is some(limit) { {refusal(box_for(limit, desk.own_limits))} }
  </p>
  if saves.are_limits_unsaved {
    <p class="alert warning">
      "These limits aren't saved, so a reload will bring back the last that were."
    </p>
  }
}

fn refusal(box: Box) -> Text {
  "{box.label} has to be {box.rule}, so it stays at {box.value}."
}
