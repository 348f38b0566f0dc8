// The page's state: the saved logbook and limits, and which flash is on the screen.
import page
import storage
import ./flash { Flash }
import ./judged
import ./limits { Limit, Limits }
import ./logbook { Logbook, Verdict }
import ./plot
import ./queue
import ./ring { Photons }
import ./run { FlashId, Seed }
import ./trial
import ./truth

// This is the run that someone gets if they have none saved.
var spare_run = new_run()

// The flash that has just been judged, which stays up so that its effect can be read.
var just_judged: FlashId? = none

// Which part of the browser's storage has the logbook.
var area = area_of_save()

live saved =
  storage.slot("logbook", @spare_run, area: @area, on.outside_change: @just_judged = none)

// These are saved apart from the logbook, so that they outlast its run and can't disturb it.
live saved_limits = storage.slot("limits", limits.starting, area: :unsent)

// After a crash, the slots start with an old save, and a change to that would replace the latest.
var is_restored = false

// Storage's files are read in turn, and the copy that outlasts a crash is read first. So any answer
// about one, even a refusal, comes after that's been put back. test/opening.py checks this.
task await_restore {
  _ = await Storage.get_file("logbook")

  // A slot can't change its area, so the page opens again once the logbook has moved.
  if @area == :local and move_old_save() { Nav.reload() } else { @is_restored = true }
}

pub fn has_latest_save() -> Bool { @is_restored }

// The save may be cleared while the page is open, so a spare that's been used is replaced.
task replace_spare {
  run while @saved.found?.seed == @spare_run.seed

  @spare_run = new_run()
}

pub live book = @saved.value
pub live nights = plot.columns(@book)
pub live waiting = queue.next(@book)
pub live mirrors = truth.revealed(@book)

pub live own_limits = @saved_limits.value
pub live are_limits_unsaved = @saved_limits.has_failed

// A new verdict leaves these two as they were, so it doesn't make an old save's flashes again.
live outdated = judged.outdated(@book)
live remade = judged.Remade(@outdated)

pub live judged_flashes = judged.flashes(@book, @remade)
pub live tried = trial.of(@judged_flashes, @own_limits, @mirrors)

// A save that's damaged after it was read costs nothing, since this tab still has the run.
pub live is_unreadable = @saved.is_unreadable and @saved.found is none

// The browser refused the last save, so this tab has the only copy of what's been done since.
pub live is_unsaved = @saved.has_failed

// The queue is on the least certain night that has flashes left. Once that one is settled, the rest
// of those are too.
pub live is_good_enough = @nights.any(it => it.night == @waiting?.night and it.is_settled())

pub live effect = if @just_judged is some(id) { @book.effect_of(id) } else { none }

// These two are kept apart from the logbook, so that a verdict doesn't make the flash again.
live seed = @book.seed
live shown_id = if @effect is some(found) { some(found.entry.id) } else { @waiting }

// This is none once the run is over.
pub live shown = @shown_id.map(id => flash.observe(@seed, id))

// This is none until the flash is judged.
pub fn photons_of(seen: Flash) -> Photons? { @book.photons_of(seen) }

pub fn new_run() -> Logbook {
  claim result.seed != flash.example_seed

  Logbook(u32(Random.below(1_000_000_000)))
}

// Only :unsent outlasts a crash, but an earlier version kept its logbook in :local.
fn area_of_save() -> page.StorageArea {
  is_old = Storage.get(:unsent, "logbook") is none and Storage.get(:local, "logbook") is not none
  if is_old { :local } else { :unsent }
}

// Returns false if there's no room to move it, and then it stays in use where it is.
fn move_old_save() -> Bool {
  if area_of_save() == :local
      and not Storage.set(:unsent, "logbook", Storage.get(:local, "logbook")) {
    return false
  }

  _ = Storage.set(:local, "logbook", none)
  true
}

pub fn judge(verdict: Verdict) {
  if not has_latest_save() { return }
  seen = @shown else return
  if @saved.change(it => it.judge(seen, verdict)) { @just_judged = seen.id }
}

// It's one change to the newest save, so another tab's verdicts stand and none of these is saved
// without the others.
pub fn judge_rest(run_seed: Seed, chosen: Limits) {
  if not has_latest_save() { return }
  @saved.change(it => if it.seed == run_seed { _ = it.judge_rest(chosen) })
  @just_judged = none
}

// Returns false if what was typed is refused.
pub fn set_limit(limit: Limit, typed: Str) -> Bool {
  has_latest_save() and @saved_limits.change(it => it.set(limit, typed))
}

pub fn leave_out_doubtful(is_left_out: Bool) {
  if not has_latest_save() { return }
  @saved_limits.change(it => it.leaves_out_doubtful = is_left_out)
}

pub fn save_again() {
  if not has_latest_save() { return }
  @saved.change(_ => {})
  if @are_limits_unsaved {
    @saved_limits.change(_ => {})
  }
}

pub fn show_next() { @just_judged = none }

pub fn finish(run_seed: Seed) {
  if not has_latest_save() { return }
  @saved.change(it => if it.seed == run_seed { it.finish() })
  @just_judged = none
}

pub fn start_over(run_seed: Seed) {
  if not has_latest_save() { return }
  fresh = new_run()
  @saved.change(it => if it.seed == run_seed { it = copy fresh })
  @just_judged = none
}
