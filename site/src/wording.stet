// Puts figures and findings into words.
import ./camera
import ./circle { Circle }
import ./estimate { Estimate }
import ./limits { Limits }
import ./logbook { Effect, Entry, Verdict }
import ./ring { Photons }
import ./run { FlashId }
import ./sky { Cause }

pub fn points(tenths: Int) -> Text { (F64(tenths) / 10.0).to_fixed(1) }
pub fn percent(tenths: Int) -> Text { "{points(tenths)}%" }
pub fn times(tenths: Int) -> Text { "{points(tenths)}×" }

pub fn tallest_bar(tenths: Int?) -> Text { tenths.map(it => times(it)) else "none" }

pub fn with_error(found: Estimate) -> Text { "{points(found.mean)} ± {percent(found.error)}" }

pub fn miss(tenths: Int?) -> Text { tenths.map(it => "{points(it)} points") else "No estimates" }

pub fn change(tenths: Int) -> Text {
  if tenths == 0 { return "stayed level" }
  "{if tenths < 0 { "fell" } else { "rose" }} {points(tenths.abs())} points"
}

pub fn flash_name(id: FlashId) -> Text { "Night {id.night}, flash {id.number}" }

// A flash that hasn't been judged has no photons to show.
pub fn ring_line(fitted: Circle, photons: Photons?) -> Text {
  radius = "Ring radius {(fitted.radius * camera.degrees_per_pixel).to_fixed(2)}°"
  Photons { caught, due } = photons else return radius
  "{radius} · {caught.with_commas()} photons caught, of {due.with_commas()} due"
}

pub fn each_limit(chosen: Limits) -> Text {
  "least completeness {chosen.least_completeness}%, most stray light {chosen.most_stray_light}%, "
    + "tallest bar {times(chosen.tallest_bar)} and rings with a question mark "
    + if chosen.leaves_out_question_marks { "left out" } else { "let in" }
}

pub table verdict(given: Verdict) -> Str {
  :accepted => "Accepted"
  :rejected => "Rejected"
}

pub table dispute(given: Verdict) -> Str {
  :accepted => "Accepted, but fails"
  :rejected => "Rejected, but passes"
}

pub table cause_name(cause: Cause) -> Str {
  :whole         => "Whole ring"
  :arc           => "Broken arc"
  :clipped       => "Cut off by the edge"
  :shower_beside => "Shower nearby"
  :shower_on_top => "Shower on the ring"
  :pair          => "Two muons"
}

pub table cause_story(cause: Cause) -> Str {
  :whole         => "One muon went through the dish, and its whole ring was caught."
  :arc           => "The muon missed the dish, so only an arc was caught. That reads too dim."
  :clipped       => "Part of the ring fell past the camera's edge. That reads too dim."
  :shower_beside => "A shower of other particles came too, and its light may reach the ring."
  :shower_on_top => "A shower landed on the ring and passed for its light. That reads too bright."
  :pair          => "Two muons' rings cross. That usually reads too bright, but can read too dim."
}

pub fn call(entry: Entry) -> Str {
  if entry.is_good_call() { return "Good call." }
  if entry.verdict == :accepted { "That was a bad ring." } else { "That was a good ring." }
}

pub fn effect(found: Effect) -> Text {
  night = "Night {found.entry.id.night}"
  match (found.entry.verdict, found.before, found.after) {
    (_, _, none) => "{night} has {found.rings} of the {estimate.fewest_rings} rings that it needs."
    (:rejected, _, some(after)) => "{night} stays at {with_error(after)}."
    (:accepted, none, some(after)) => "{night} gets its first estimate, {with_error(after)}."
    (:accepted, some(before), some(after)) =>
      "{night} goes from {with_error(before)} to {with_error(after)}."
  }
}
