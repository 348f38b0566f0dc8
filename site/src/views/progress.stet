// The chart while a run is under way, with what the queue will do about it.
import ../desk
import ../estimate
import ../plot { Column }
import ../wording
import ./chart { Chart, ChartKey }

pub view Progress() {
  nights = desk.nights
  favored = desk.waiting?.night

  <div class="progress">
    <header>
      <hgroup>
        <h2>"Mirror efficiency"</h2>
        <p class="reason">
          match nights.first_where(it => it.night == favored) {
            some(_) if desk.is_good_enough => <b>
              "Every night with flashes left is settled. You can finish the run."
            </b>
            some(night) => "The queue favors night {night.night}, {reason_for(night)}."
            none => "The dashes show what the mirrors really did."
          }
        </p>
      </hgroup>
      <p class="goal">
        <b>"{nights.count(it => it.is_settled())} of {nights.size} nights"</b>
        " settled to ±{wording.points(estimate.settled_error)}"
      </p>
    </header>
    <Chart nights={nights} favored={favored}/>
    <ChartKey shows_truth={nights.any(it => it.truth is not none)}/>
  </div>
}

fn reason_for(night: Column) -> Text {
  found = night.estimate else return "which has no estimate yet"
  "the least certain with flashes left (±{wording.points(found.error)})"
}
