import json
import test_tabs { BrowserTab, css, open_tab }

with test_tabs

fn saved_book(tab: BrowserTab) -> Logbook {
  json.try_decode<Logbook>(tab.stored(:local, "logbook") else "") else panic("nothing is saved")
}

test "a run whose truth is out doesn't begin again when its save is cleared" {
  tab = open_tab("/")
  tab.click("Finish the run")
  tab.click("Finish")
  finished = saved_book(tab)
  tab.store(:local, "logbook", none)
  tab.click("Accept")
  expect saved_book(tab).seed != finished.seed
}

test "a save that's damaged while the page is open doesn't end the run, or say that it has" {
  tab = open_tab("/")
  tab.click("Accept")
  tab.store(:local, "logbook", "damaged")
  expect tab.texts(css(".figure"))[0] == "1 of 3" and tab.count(css(".alert")) == 0
}
