import test_tabs { css }
import ../visits { open_with, text_of }

test "the guide opens first, and says to accept only the whole ring" with test_tabs {
  tab = open_with([])
  expect tab.count(css(".examples .picture")) == 6
  expect tab.texts(css(".examples h3"))[0] == "Whole ring"
  expect text_of(tab, ".examples .badge") == "Accept | Reject | Reject | Reject | Reject | Reject"
}

test "the guide explains the limits" with test_tabs {
  expect open_with([])
    .has_text(css(".background"), "After 20 verdicts your limits can judge the rest")
}

test "the guide explains a ring's photons" with test_tabs {
  why = open_with([]).texts(css(".background section"))[0]
  expect why.starts_with("Why rings?") and why.contains("caught divided by due is its reading")
}
