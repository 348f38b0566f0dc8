import test_tabs { css }
import ./visits { heading, open_with }

with test_tabs

test "a damaged logbook gives a new run, and the page says so" {
  tab = open_with([])
  expect tab.count(css(".alert")) == 0
  tab.store(:local, "logbook", `{"seed":7,"entries":[{"id":{"night":99}}]}`)
  tab.reload()
  expect tab.is_visible("Your saved logbook couldn't be read, so this is a new run.")
  expect heading(tab) == "Night 1, flash 1"
  tab.click("Accept")
  expect tab.count(css(".alert")) == 0 and tab.is_visible(css(".reading"))
}
