// What really happened to the mirrors. It would give away what a good ring should read, so the page
// can only have it from here, once judging is over.
import ./flash { Flash }
import ./limits { Limits }
import ./logbook { Logbook, Verdict }
import ./queue
import ./run { FlashId, Mirrors }

pub fn revealed(book: Logbook) -> Mirrors? {
  claim (result is not none) == (book.is_finished or every id: FlashId { book.has_judged(id) })
  claim if result is some(mirrors) { mirrors == run.mirrors(book.seed) }

  if queue.next(book) is none { run.mirrors(book.seed) } else { none }
}

// Once the truth is out, no verdict can be given in the light of it, by hand or by limits.
pub fn ends_the_judging(
  edit book: Logbook,
  flash: Flash,
  verdict: Verdict,
  chosen: Limits,
) -> Bool {
  claim result

  if revealed(book) is none { return true }
  not book.judge(flash, verdict) and not book.judge_rest(chosen)
}
