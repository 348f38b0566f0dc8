// How the logbook and the limits are kept in the browser. The desk decides what goes in them.
import page
import storage
import ./desk
import ./flash
import ./limits { Limits }
import ./logbook { Logbook }

// Which part of the browser's storage has the logbook.
var area = area_of_save()

// This is the run that someone gets if they have none saved.
var spare_run = new_run()

// After a crash, the slots start with an old save, and a change to that would replace the latest.
var is_restored = false

live book_slot =
  storage.slot("logbook", @spare_run, area: @area, on.outside_change: desk.show_next())

// These are saved apart from the logbook, so that they outlast its run and can't disturb it.
live limits_slot = storage.slot("limits", limits.starting, area: :unsent)

pub live book = @book_slot.value
pub live own_limits = @limits_slot.value

// A save that's damaged after it was read costs nothing, since this tab still has the run.
pub live is_unreadable = @book_slot.is_unreadable and @book_slot.found is none

// The browser refused the last save, so this tab has the only copy of what's been done since.
pub live is_unsaved = @book_slot.has_failed
pub live are_limits_unsaved = @limits_slot.has_failed

pub fn has_latest_save() -> Bool { @is_restored }

// Every change goes through one of these two. Each edits the newest save and writes it whole, so
// another tab's work stands. Until the page has its latest save, they do nothing and return none.
pub fn change_book<R: Owned>(change: pure fn(edit Logbook) -> R) -> R? {
  if has_latest_save() { @book_slot.change(change) } else { none }
}

pub fn change_limits<R: Owned>(change: pure fn(edit Limits) -> R) -> R? {
  if has_latest_save() { @limits_slot.change(change) } else { none }
}

pub fn save_again() {
  _ = change_book(_ => {})
  if @are_limits_unsaved {
    _ = change_limits(_ => {})
  }
}

// Storage's files are read in turn, and the copy that outlasts a crash is read first. So any answer
// about one, even a refusal, comes after that's been put back. test/opening.py checks this.
task await_restore {
  _ = await Storage.get_file("logbook")

  // A slot can't change its area, so the page opens again once the logbook has moved.
  if @area == :local and move_old_save() { Nav.reload() } else { @is_restored = true }
}

// Only :unsent outlasts a crash, but the first version kept its logbook in :local.
fn area_of_save() -> page.StorageArea {
  is_old = Storage.get(:unsent, "logbook") is none and Storage.get(:local, "logbook") is not none
  if is_old { :local } else { :unsent }
}

// Returns false if there's no room to move it, and then it stays in use where it is.
fn move_old_save() -> Bool {
  if area_of_save() == :local
      and not Storage.set(:unsent, "logbook", Storage.get(:local, "logbook")) {
    return false
  }

  _ = Storage.set(:local, "logbook", none)
  true
}

// The save may be cleared while the page is open, so a spare that's been used is replaced.
task replace_spare {
  run while @book_slot.found?.seed == @spare_run.seed

  @spare_run = new_run()
}

pub fn new_run() -> Logbook {
  claim result.seed != flash.example_seed

  Logbook(u32(Random.below(1_000_000_000)))
}
