// What really happened to the mirrors. It would give away what a good ring should read, so the page
// can only have it from here, once judging is over.
import ./flash { Flash }
import ./limits { Limits }
import ./logbook { Logbook, Verdict }
import ./queue
import ./run { FlashId, Mirrors }

pub fn revealed(book: Logbook) -> Mirrors? {
  claim (result is not none) == (book.is_finished or every id: FlashId { book.has_judged(id) })
  claim if result is some(mirrors) { mirrors == run.mirrors(book.seed) }

  if queue.next(book) is none { run.mirrors(book.seed) } else { none }
}

// Once the truth is out, no verdict can be given in the light of it, by hand or by limits. This is
// a proof, so nothing calls it, and `stet prove` checks it for every logbook.
pub proof fn ends_the_judging(book: Logbook, flash: Flash, verdict: Verdict, chosen: Limits) {
  claim if revealed(book) is not none {
    not takes_verdict(book, flash, verdict) and not takes_limits(book, chosen)
  }
}

spec fn takes_verdict(book: Logbook, flash: Flash, verdict: Verdict) -> Bool {
  var tried = book
  tried.judge(flash, verdict)
}

spec fn takes_limits(book: Logbook, chosen: Limits) -> Bool {
  var tried = book
  tried.judge_rest(chosen)
}
