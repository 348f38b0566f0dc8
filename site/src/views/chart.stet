// The mirrors' efficiency, night by night. It's built of boxes and not SVG, so that its text keeps
// its size on a narrow screen.
import ../estimate { Estimate, fewest_rings }
import ../plot { Axis, Column }
import ../run { Night }
import ../wording

// `favored` is the night that the queue is on. A trial's rings are those that pass the limits.
pub view Chart(nights: [Column], favored: Night?, is_trial: Bool = false) {
  axis = plot.axis(nights)

  <div class="chart">
    <div class="grid" aria-hidden="true">
      for tick in axis.ticks() {
        <div class="tick" style.bottom="{axis.height_of(tick)}%"><span>"{tick / 10}%"</span></div>
      }
    </div>
    if nights.all(night => night.estimate is none and night.truth is none) {
      <p class="hint">
        if is_trial {
          "A night will appear here once {fewest_rings} of its judged rings pass."
        } else {
          "Accept {fewest_rings} rings from a night, and its efficiency will appear here."
        }
      </p>
    }
    <ol
      class="nights"
      aria-label={if is_trial { "Trial efficiency by night" } else { "Efficiency by night" }}
    >
      for night in nights {
        <li class.favored={night.night == favored} class.settled={night.is_settled()}>
          <div
            class="marks"
            role="img"
            tabindex="0"
            aria-label={describe(night, is_trial)}
            data-tip={describe(night, is_trial)}
            data-tip-side="top"
          >
            <Marks night={night} axis={axis}/>
          </div>
          <div class="night" aria-hidden="true">"{night.night}"</div>
        </li>
      }
    </ol>
  </div>
}

view Marks(night: Column, axis: Axis) {
  if night.truth is some(truth) {
    <div class="truth" style.bottom="{axis.height_of(truth)}%"></div>
  }
  for index, dot in night.dots key index {
    <div
      class="dot"
      class.above={dot > axis.high}
      class.below={dot < axis.low}
      style.bottom="{axis.height_of(dot)}%"
    ></div>
  }
  match night.estimate {
    some(found) => <Result found={found} axis={axis}/>
    none => <Waiting rings={night.rings}/>
  }
}

view Result(found: Estimate, axis: Axis) {
  bottom = axis.height_of(found.mean - found.error)
  top = axis.height_of(found.mean + found.error)

  <div class="error-bar" style.bottom="{bottom}%" style.top="{100.0 - top}%"></div>
  <div class="mean" style.bottom="{axis.height_of(found.mean)}%"></div>
  <div class="figure">
    <b>{wording.points(found.mean)}</b>
    <small>"±{wording.points(found.error)}"</small>
  </div>
}

// These sit under the axis, so that they can't be read as an efficiency.
view Waiting(rings: Int) {
  <div class="figure waiting">
    <div class="pips">
      for index in 0..fewest_rings { <i class.filled={index < rings}></i> }
    </div>
    <small>"{rings} of {fewest_rings}"</small>
  </div>
}

fn describe(night: Column, is_trial: Bool) -> Text {
  result = match night.estimate {
    some(found) => "{wording.with_error(found)} from {night.rings} rings"
    none => "no estimate, with {night.rings} of {fewest_rings} rings"
  }

  truth = if night.truth is some(real) { ", and really {wording.percent(real)}" } else { "" }
  supply = if night.judged == run.flashes_per_night { ". It has no flashes left." } else { "" }
  name = if is_trial { "Trial, night" } else { "Night" }
  "{name} {night.night}: {result}{truth}{supply}"
}

pub view ChartKey(shows_truth: Bool, is_trial: Bool = false) {
  <ul class="key" aria-label="Key to the chart">
    <li><i class="sample settled"></i>"Settled"</li>
    <li><i class="sample uncertain"></i>"Still uncertain"</li>
    <li>
      <i class="sample one-ring"></i>if is_trial { "One passing ring" } else { "One accepted ring" }
    </li>
    <li><i class="sample off-axis"></i>"A reading off the axis"</li>
    if shows_truth { <li><i class="sample real"></i>"The real efficiency"</li> }
  </ul>
}
