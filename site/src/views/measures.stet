// The figures that a flash is judged by.
import icons { Icon }
import ../flash { Flash, Stretch }
import ../quality { Percent, Sector, advised_completeness, advised_stray_light }
import ../wording

pub view Measures(flash: Flash) {
  <div class="measures">
    <Gauge
      label="Completeness"
      percent={flash.figures.completeness}
      advice={
        if flash.lowest_completeness is some(lowest) {
          "May be as low as {lowest}%"
        } else {
          "Good from {advised_completeness}%"
        }
      }
      good={(advised_completeness, 100)}
      has_question_mark={flash.lowest_completeness is not none}
    />
    <Gauge
      label="Stray light"
      percent={flash.figures.stray_light}
      advice="Good up to {advised_stray_light}%"
      good={(0, advised_stray_light)}
    />
    <Profile flash={flash}/>
  </div>
}

view Gauge(
  label: Str,
  percent: Percent,
  advice: Str,
  good: (Int, Int),
  has_question_mark: Bool = false,
) {
  (low, high) = good

  is_good = low <= percent <= high
  icon = if has_question_mark {
    icons.circle_question_mark
  } else if is_good {
    icons.check
  } else {
    icons.triangle_alert
  }

  <div class="gauge" class.poor={not is_good} class.question-mark={has_question_mark}>
    <h3>{label}</h3>
    <strong>
      "{percent}%"<Icon name={icon}/>
    </strong>
    <div class="track" aria-hidden="true">
      <div class="zone" style.left="{low}%" style.width="{high - low}%"></div>
      <div class="needle" style.left="{percent}%"></div>
    </div>
    <small>{advice}</small>
  </div>
}

// The ring unrolled, which shows a shower that's hiding on it as a bump.
view Profile(flash: Flash) {
  <div class="profile">
    <div class="caption">
      <h3>"Light around the ring"</h3>
      <p class="tallest">"Tallest bar " <b>{wording.tallest_bar(flash.figures.tallest_bar)}</b></p>
    </div>
    <div class="bars" role="img" aria-label={describe(flash)}>
      for index, stretch in flash.stretches key index {
        <div
          class="bar {bar_of(stretch).name}"
          style.--strength={stretch.strength.map(it => it.round_to(2))}
        ></div>
      }
    </div>
    <div class="hours" aria-hidden="true">
      for index, side in ["top", "right", "bottom", "left", "top"] key index {
        <small>{side}</small>
      }
    </div>
  </div>
}

// A sector may be known to be lit, while how brightly is missing.
fn bar_of(stretch: Stretch) -> Sector {
  if stretch.sector == :lit and stretch.strength is none { :missing } else { stretch.sector }
}

fn describe(flash: Flash) -> Text {
  gaps = flash.stretches.count(it => it.sector == :gap)
  missing = flash.stretches.count(it => bar_of(it) == :missing)
  peak = match flash.figures.tallest_bar {
    some(tenths) => "The brightest is {wording.points(tenths)} times the usual."
    none => "No bar is solid."
  }

  "Sectors with a gap: {gaps}. Missing: {missing}. {peak}"
}
