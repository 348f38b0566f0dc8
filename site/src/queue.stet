// Chooses which flash is judged next.
import ./estimate { Estimate }
import ./logbook { Logbook }
import ./run { FlashId, Night }

// The next flash comes from the least certain night that has any left. A tie goes to the earliest
// night, so the chart fills in from the left.
pub fn next(book: Logbook) -> FlashId? {
  claim (result is none) == (book.is_finished or every id: FlashId { book.has_judged(id) })
  claim if result is some(chosen) { not book.has_judged(chosen) }
  claim if result is some(chosen) {
    every waiting: FlashId {
      book.has_judged(waiting)
        or not is_less_certain(book.estimate(waiting.night), book.estimate(chosen.night))
    }
  }

  // Only a more certain night is passed over for a later one.
  claim if result is some(chosen) {
    every waiting: FlashId {
      if not book.has_judged(waiting) and waiting.night < chosen.night {
        is_less_certain(book.estimate(chosen.night), book.estimate(waiting.night))
      }
    }
  }

  if book.is_finished { return none }
  var chosen: FlashId? = none
  for night in 1..=run.night_count {
    invariant if chosen is some(best) { best.night < night and not book.has_judged(best) }
    invariant every waiting: FlashId {
      if waiting.night < night and not book.has_judged(waiting) {
        chosen is some(best)
          and not is_less_certain(book.estimate(waiting.night), book.estimate(best.night))
          and (best.night <= waiting.night
            or is_less_certain(book.estimate(best.night), book.estimate(waiting.night)))
      }
    }

    candidate = first_waiting(book, night) else continue
    if chosen is some(best) and uncertainty(book, night) <= uncertainty(book, best.night) {
      continue
    }

    chosen = candidate
  }

  chosen
}

// A night with no estimate is less certain than any that has one.
spec fn is_less_certain(one: Estimate?, other: Estimate?) -> Bool {
  match (one, other) {
    (_, none) => false
    (none, some(_)) => true
    (some(a), some(b)) => a.error > b.error
  }
}

// A night with no estimate sorts above any that has one.
fn uncertainty(book: Logbook, night: Night) -> (Bool, Int) {
  if book.estimate(night) is some(found) { (false, found.error) } else { (true, 0) }
}

fn first_waiting(book: Logbook, night: Night) -> FlashId? {
  claim if result is some(id) { id.night == night and not book.has_judged(id) }
  claim if result is none {
    every id: FlashId { id.night != night or book.has_judged(id) }
  }

  for number in 1..=run.flashes_per_night {
    if not book.has_judged(FlashId { night, number }) { return FlashId { night, number } }
  }

  none
}
