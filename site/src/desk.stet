// What the views can see of the run, and what they can do to it. saves.stet does the saving.
import ./flash { Flash }
import ./judged
import ./limits { Limit, Limits }
import ./logbook { Logbook, Verdict }
import ./plot
import ./queue
import ./ring { Photons }
import ./run { FlashId, Seed }
import ./saves
import ./trial
import ./truth

// The run, and what follows from its verdicts.

pub live book = saves.book
pub live nights = plot.columns(@book)
pub live waiting = queue.next(@book)
pub live mirrors = truth.revealed(@book)

// The queue is on the least certain night that has flashes left. Once that one is settled, the rest
// of those are too.
pub live is_good_enough = @nights.any(it => it.night == @waiting?.night and it.is_settled())

// A new verdict leaves these two as they were, so it doesn't make an old save's flashes again.
live outdated = judged.outdated(@book)
live remade = judged.Remade(@outdated)

pub live judged_flashes = judged.flashes(@book, @remade)

// The flash on the screen, and its verdict.

// A flash that has just been judged stays up, so that its effect can be read.
var just_judged: FlashId? = none

pub live effect = if @just_judged is some(id) { @book.effect_of(id) } else { none }

// These two are kept apart from the logbook, so that a verdict doesn't make the flash again.
live seed = @book.seed
live shown_id = if @effect is some(found) { some(found.entry.id) } else { @waiting }

// This is none once the run is over.
pub live shown = @shown_id.map(id => flash.observe(@seed, id))

// This is none until the flash is judged.
pub fn photons_of(seen: Flash) -> Photons? { @book.photons_of(seen) }

pub fn judge(verdict: Verdict) {
  seen = @shown else return
  if saves.change_book(it => it.judge(seen, verdict)) == true { @just_judged = seen.id }
}

// saves.stet calls this too, when another tab changes the logbook.
pub fn show_next() { @just_judged = none }

// The three ways to end a run. Each follows a question, and is given the run that was asked about.

pub fn finish(run_seed: Seed) { end_run(run_seed, it => it.finish()) }

pub fn judge_rest(run_seed: Seed, chosen: Limits) {
  end_run(run_seed, it => { _ = it.judge_rest(chosen) })
}

pub fn start_over(run_seed: Seed) {
  fresh = saves.new_run()
  end_run(run_seed, it => it = copy fresh)
}

// If another tab has replaced that run, the new one is left alone.
fn end_run(run_seed: Seed, change: pure fn(edit Logbook)) {
  _ = saves.change_book(it => if it.seed == run_seed { change(edit it) })
  show_next()
}

// The student's limits, and their trial.

pub live own_limits = saves.own_limits
pub live tried = trial.of(@judged_flashes, @own_limits, @mirrors)

// Returns false if what was typed is refused.
pub fn set_limit(limit: Limit, typed: Str) -> Bool {
  saves.change_limits(it => it.set(limit, typed)) == true
}

pub fn leave_out_question_marks(is_left_out: Bool) {
  _ = saves.change_limits(it => it.leaves_out_question_marks = is_left_out)
}
