import test_tabs { css, role }
import ../visits { ask_rest, heading, open_limits, open_with, text_of, work_through }
import ../written { accepted, rejected }

with test_tabs

test "the logbook lists judged flashes, newest first, and not the one that's waiting" {
  tab = open_with([])
  tab.click(role(:tab, "Logbook"))
  expect tab.is_visible("Each flash that you judge will be listed here.")
  work_through(tab, ["Accept", "Reject", "Accept"])
  expect tab.texts(css(".history tbody tr")) == [
    "Night 1, flash 3 3 Accepted By hand 100% 3% 84.5% Whole ring Good call",
    "Night 1, flash 2 2 Rejected By hand 100% 26% 81.0% Shower nearby Good call",
    "Night 1, flash 1 1 Accepted By hand 75% 1% 58.5% Cut off by the edge Mistake",
  ]
}

test "the logbook sorts readings as numbers, and flashes by night" {
  tab = open_with(accepted(10, [1050]) + accepted(2, [990]) + rejected(3, 1))
  tab.click(role(:tab, "Logbook"))
  tab.click(css("th button", text: "Reading"))
  expect text_of(tab, ".history .link") == "Night 3, flash 1 | Night 2, flash 1 | Night 10, flash 1"
  tab.click(css("th button", text: "Flash"))
  expect text_of(tab, ".history .link") == "Night 2, flash 1 | Night 3, flash 1 | Night 10, flash 1"
}

test "an old flash opens with the effect that it had, and can't be judged again" {
  tab = open_with([])
  tab.click(role(:tab, "Logbook"))
  work_through(tab, ["Accept", "Accept"])
  tab.click(role(:button, "Night 1, flash 1"))
  expect text_of(tab, "dialog .gauge strong") == "75% | 1%"
  expect text_of(tab, "dialog .tallest") == "Tallest bar 1.4×"
  expect text_of(tab, "dialog .reading") == "58.5%"
  expect text_of(tab, "dialog .effect") == "Night 1 has 1 of the 3 rings that it needs."
  expect text_of(tab, "dialog button") == "Close"
  tab.click("Close")
  expect tab.count(css("dialog")) == 0 and heading(tab) == "Night 1, flash 3"
}

test "the logbook shows and filters who judged, and an old save's verdicts are by hand" {
  tab = open_limits(open_with(rejected(1, 20)))
  ask_rest(tab, "2.0")
  tab.click("Judge the rest")
  tab.click(role(:tab, "Logbook"))
  tab.click(css("th button", text: "Order"))
  rows = tab.texts(css(".history tbody tr"))
  expect rows[19].starts_with("Night 1, flash 20 20 Rejected By hand")
  expect rows[20].starts_with("Night 2, flash 1 21") and rows[20].contains("By limits")
  tab.click(role(:button, "Night 2, flash 1"))
  expect tab.is_visible("Its effect, as things stood when your limits judged it")
  tab.click("Close")
  tab.click(css(".history .row button", text: "Judged"))
  tab.click(css("label, [role^=menuitem], [role=option]", showing: "By hand"))
  expect tab.count(css(".history tbody tr")) == 20
  expect not tab.has_text(css(".history tbody"), "By limits")
}
