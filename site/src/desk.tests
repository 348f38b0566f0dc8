import json
import test_tabs { BrowserTab, css, open_blank_tab, open_tab }

with test_tabs

fn saved_book(tab: BrowserTab) -> Logbook {
  json.try_decode<Logbook>(tab.stored(:unsent, "logbook") else "") else panic("nothing is saved")
}

test "a run whose truth is out doesn't begin again when its save is cleared" {
  tab = open_tab("/")
  tab.click("Finish the run")
  tab.click("Finish")
  finished = saved_book(tab)
  tab.store(:unsent, "logbook", none)
  tab.click("Accept")
  expect saved_book(tab).seed != finished.seed
}

test "a save that's damaged while the page is open doesn't end the run, or say that it has" {
  tab = open_tab("/")
  tab.click("Accept")
  tab.store(:unsent, "logbook", "damaged")
  expect tab.texts(css(".figure"))[0] == "1 of 3" and tab.count(css(".alert")) == 0
}

// Something that the student does, or that happens to the save, which the page may not hear of.
type Event = verdict | run_button | reload | cleared(is_heard: Bool) | damaged(is_heard: Bool)
type Visit = List<Event> where it.size <= 8

test "no flash is judged twice, or after its run's truth is out" (visit: Visit) {
  set_time_limit(120s)
  tab = open_tab("/")
  var judged = Set<(Seed, FlashId)>(), revealed = Set<Seed>()
  for event in visit + [:verdict, :verdict] {
    is_over = tab.count(css(".ending")) == 1
    match event {
      :verdict if is_over => {}
      :verdict => {
        tab.click("Accept")
        if tab.count(css(".reading")) == 0 { continue }
        logged = saved_book(tab)
        given = (logged.seed, logged.entries[logged.entries.size - 1].id)
        expect not judged.has(given) and not revealed.has(logged.seed)
        judged.add(given)
        tab.click("Next flash")
      }
      :run_button => {
        tab.click(if is_over { "Start a new run" } else { "Finish the run" })
        tab.click(if is_over { "Start" } else { "Finish" })
        if tab.count(css(".ending")) == 1 { revealed.add(saved_book(tab).seed) }
      }
      :reload => tab.reload()
      :cleared(is_heard) => tab.store(:unsent, "logbook", none, is_heard: is_heard)
      :damaged(is_heard) => tab.store(:unsent, "logbook", "damaged", is_heard: is_heard)
    }

    // A run that's called new has nothing in it.
    if tab.count(css(".alert")) > 0 { expect tab.count(css(".pips .filled, .mean, .ending")) == 0 }
  }
}

// Only :unsent outlasts a crash, as test/crash.py shows for verdicts.
test "whatever the student does is saved where a crash can't lose it, and nowhere else" {
  tab = open_tab("/")
  var last: Text? = none
  for steps in [
    ["Accept"],
    ["Next flash", "Reject"],
    ["Finish the run", "Finish"],
    ["Start a new run", "Start"],
  ] {
    for step in steps { tab.click(step) }
    expect tab.stored(:unsent, "logbook") != last
    expect tab.stored_keys(:local).is_empty() and tab.stored_keys(:session).is_empty()
    last = tab.stored(:unsent, "logbook")
  }
}
