// What's saved, and what happens when the save is damaged, storage is full or another tab acts.
import test_tabs { css, open_tab }
import ./run { FlashId, Seed }
import ./visits {
  finish, heading, open_with, saved_book, saved_text, start_over, text_of, work_through,
}
import ./written { accepted, logbook_text }

with test_tabs

test "a damaged logbook gives a new run, and the page says so" {
  tab = open_with([])
  expect tab.count(css(".alert")) == 0
  tab.store(:unsent, "logbook", `{"seed":7,"entries":[{"id":{"night":99}}]}`)
  tab.reload()
  expect tab.is_visible("Your saved logbook couldn't be read, so this is a new run.")
  expect heading(tab) == "Night 1, flash 1"
  tab.click("Accept")
  expect tab.count(css(".alert")) == 0 and tab.is_visible(css(".reading"))
}

test "a run whose truth is out doesn't begin again when its save is cleared" {
  tab = open_tab("/")
  finish(tab)
  finished = saved_book(tab)
  tab.store(:unsent, "logbook", none)
  tab.click("Accept")
  expect saved_book(tab).seed != finished.seed
}

test "a save that's damaged while the page is open doesn't end the run, or say that it has" {
  tab = open_tab("/")
  tab.click("Accept")
  tab.store(:unsent, "logbook", "damaged")
  expect tab.texts(css(".figure"))[0] == "1 of 3" and tab.count(css(".alert")) == 0
}

// Something that the student does, or that happens to the save, which the page may not hear of.
type Event = verdict | run_button | reload | cleared(is_heard: Bool) | damaged(is_heard: Bool)
type Visit = List<Event> where it.size <= 8

test "no flash is judged twice, or after its run's truth is out" (visit: Visit) {
  set_time_limit(120s)
  tab = open_tab("/")
  var judged = Set<(Seed, FlashId)>(), revealed = Set<Seed>()
  for event in visit + [:verdict, :verdict] {
    is_over = tab.count(css(".ending")) == 1
    match event {
      :verdict if is_over => {}
      :verdict => {
        tab.click("Accept")
        if tab.count(css(".reading")) == 0 { continue }
        logged = saved_book(tab)
        given = (logged.seed, logged.entries[logged.entries.size - 1].id)
        expect not judged.has(given) and not revealed.has(logged.seed)
        judged.add(given)
        tab.click("Next flash")
      }
      :run_button => {
        if is_over { start_over(tab) } else { finish(tab) }
        if tab.count(css(".ending")) == 1 { revealed.add(saved_book(tab).seed) }
      }
      :reload => tab.reload()
      :cleared(is_heard) => tab.store(:unsent, "logbook", none, is_heard: is_heard)
      :damaged(is_heard) => tab.store(:unsent, "logbook", "damaged", is_heard: is_heard)
    }

    // A run that's called new has nothing in it.
    if tab.count(css(".alert")) > 0 { expect tab.count(css(".pips .filled, .mean, .ending")) == 0 }
  }
}

type Act = accepting | rejecting | finishing | starting_over

// Only :unsent outlasts a crash, as test/crash.py shows for verdicts.
test "whatever the student does is saved where a crash can't lose it, and nowhere else" {
  tab = open_tab("/")
  var last = ""
  for act in Act.all {
    match act {
      :accepting => work_through(tab, ["Accept"])
      :rejecting => tab.click("Reject")
      :finishing => finish(tab)
      :starting_over => start_over(tab)
    }

    expect saved_text(tab) != last
    expect tab.stored_keys(:local).is_empty() and tab.stored_keys(:session).is_empty()
    last = saved_text(tab)
  }
}

test "a reload after a verdict gives no second try at that flash" {
  tab = open_tab("/")
  tab.click("Accept")
  tab.reload()
  expect heading(tab) == "Night 1, flash 2"
}

test "two tabs take turns at one queue" {
  one = open_with([])
  other = open_tab("/")
  one.click("Accept")
  expect heading(other) == "Night 1, flash 2"
  other.click("Accept")
  expect text_of(other, ".effect") == "Night 1 has 2 of the 3 rings that it needs."
  expect heading(one) == "Night 1, flash 3"
}

test "a tab that missed another's verdict can't count that ring again" {
  tab = open_with([])
  tab.store(:unsent, "logbook", logbook_text(accepted(1, [585])), is_heard: false)
  tab.click("Accept")
  expect heading(tab) == "Night 1, flash 2"
  tab.click("Reject")
  expect text_of(tab, ".effect") == "Night 1 has 1 of the 3 rings that it needs."
}

test "judging goes on when the browser's storage is full" {
  tab = open_with([])
  tab.set_storage_full(true)
  work_through(tab, ["Accept"])
  tab.click("Accept")
  expect text_of(tab, ".effect") == "Night 1 has 2 of the 3 rings that it needs."
}

test "while storage is full, the page says what a reload will lose, and the browser asks first" {
  tab = open_with([])
  work_through(tab, ["Reject"])
  tab.reload()
  expect tab.count(css(".unsaved")) == 0 and tab.browser_messages().is_empty()
  tab.set_storage_full(true)
  tab.click("Accept")
  expect text_of(tab, ".reading") == "81.0%"
  expect tab.has_text(css(".unsaved"), "the flashes that you've judged since come up again")
  tab.reload()
  expect tab.browser_messages() == ["Leave site?"]

  // This is the limit that README.md gives. The lost verdict leaves no trace, so it still counts
  // once.
  expect heading(tab) == "Night 1, flash 2" and tab.is_visible(css(".sealed"))
  tab.click("Accept")
  expect text_of(tab, ".effect") == "Night 1 has 1 of the 3 rings that it needs."
}

test "verdicts that couldn't be saved are kept once there's room" {
  tab = open_with([])
  tab.set_storage_full(true)
  work_through(tab, ["Accept", "Accept"])
  tab.click("Try to save again")
  expect tab.count(css(".unsaved")) == 1
  tab.set_storage_full(false)
  is_retried = each(false, true)
  tab.click(if is_retried { "Try to save again" } else { "Reject" })
  expect tab.count(css(".unsaved")) == 0
  tab.reload()
  expect tab.browser_messages().is_empty()
  expect heading(tab) == if is_retried { "Night 1, flash 3" } else { "Night 1, flash 4" }
  expect tab.texts(css(".figure"))[0] == "2 of 3"
}

test "a finish that couldn't be saved says so, and lasts once it's saved again" {
  tab = open_with([])
  tab.set_storage_full(true)
  finish(tab)
  expect tab.is_visible(css(".ending")) and tab.is_visible(css(".unsaved"))
  tab.set_storage_full(false)
  tab.click("Try to save again")
  tab.reload()
  expect tab.is_visible(css(".ending")) and tab.count(css(".unsaved")) == 0
}

test "a tab that couldn't save doesn't overwrite another tab's verdict on the same flash" {
  behind = open_with([])
  behind.set_storage_full(true)
  work_through(behind, ["Accept"])
  behind.set_storage_full(false)
  ahead = open_tab("/")
  work_through(ahead, ["Reject"])
  saved = saved_text(ahead)
  behind.click(each("Try to save again", "Accept"))
  expect saved_text(ahead) == saved and behind.is_visible(css(".unsaved"))
  behind.reload()
  expect heading(behind) == "Night 1, flash 2" and behind.texts(css(".figure"))[0] == "0 of 3"
}
