import test_tabs { css, open_tab, wait }

with test_tabs

test "a flash develops from its raw image to its fitted circle" {
  tab = open_tab("/")
  expect tab.count(css(".camera .picture.raw")) == 1
  wait(500ms)
  expect tab.count(css(".camera .picture.cleaned")) == 1
  wait(500ms)
  expect tab.count(css(".camera .picture.fitted")) == 1
}

test "a stage that's chosen while the flash develops stays chosen" {
  tab = open_tab("/")
  tab.click("Cleaned")
  wait(2s)
  expect tab.count(css(".camera .picture.cleaned")) == 1
  expect tab.attribute("Cleaned", "aria-pressed") == "true"
}
