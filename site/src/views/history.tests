import test_tabs { BrowserTab, css, role, wait }
import ../visits {
  heading, judge_rest, logbook_rows, open_at, open_limits, open_logbook, open_rejected, open_with,
  ring_line_of, sort_by, text_of, work_through,
}
import ../written { accepted, rejected }

with test_tabs

fn filter_by(tab: BrowserTab, column: Str, choice: Str) {
  tab.click(css(".history .row button", text: column))
  tab.click(css("label, [role^=menuitem], [role=option]", showing: choice))
  tab.press("escape")
}

test "the logbook lists judged flashes, newest first, and not the one that's waiting" {
  tab = open_logbook(open_with([]))
  expect tab.is_visible("Each flash that you judge will be listed here.")
  work_through(tab, ["Accept", "Reject", "Accept"])
  expect logbook_rows(tab) == [
    "Night 1, flash 3 3 Accepted By hand 100% 3% 84.5% Whole ring Good call",
    "Night 1, flash 2 2 Rejected By hand 100% 26% 81.0% Shower nearby Good call",
    "Night 1, flash 1 1 Accepted By hand 75% 1% 58.5% Cut off by the edge Mistake",
  ]
}

test "the logbook sorts readings as numbers, and flashes by night" {
  tab = open_logbook(open_with(accepted(10, [1050]) + accepted(2, [990]) + rejected(3, 1)))
  sort_by(tab, "Reading")
  expect text_of(tab, ".history .link") == "Night 3, flash 1 | Night 2, flash 1 | Night 10, flash 1"
  sort_by(tab, "Flash")
  expect text_of(tab, ".history .link") == "Night 2, flash 1 | Night 3, flash 1 | Night 10, flash 1"
}

test "mistakes have a red badge, and the filters find them" {
  tab = open_with([])
  work_through(tab, ["Accept", "Reject", "Reject", "Accept", "Reject", "Reject"])
  _ = open_logbook(tab)
  expect tab.texts(css(".history .badge.danger")) == List.filled(3, "Mistake")
  expect tab.texts(css(".history .badge:not(.danger)")) == List.filled(3, "Good call")
  filter_by(tab, "Call", "Mistake")
  expect text_of(tab, ".history .link") == "Night 1, flash 5 | Night 1, flash 3 | Night 1, flash 1"
  filter_by(tab, "Verdict", "Rejected")
  expect text_of(tab, ".history .link") == "Night 1, flash 5 | Night 1, flash 3"
  tab.click(role(:button, "Night 1, flash 3"))
  expect tab.is_visible("Its effect, as things stood when you judged it")
  expect text_of(tab, "dialog .effect") == "Night 1 has 1 of the 3 rings that it needs."
  expect text_of(tab, "dialog .cause b") == "That was a good ring."
}

test "an old flash opens with the effect that it had, and can't be judged again" {
  tab = open_logbook(open_with([]))
  work_through(tab, ["Accept", "Accept"])
  tab.click(role(:button, "Night 1, flash 1"))
  expect text_of(tab, "dialog .gauge strong") == "75% | 1%"
  expect text_of(tab, "dialog .tallest") == "Tallest bar 1.4×"
  expect text_of(tab, "dialog .reading") == "58.5%"
  expect text_of(tab, "dialog .effect") == "Night 1 has 1 of the 3 rings that it needs."
  expect text_of(tab, "dialog button") == "Close"
  tab.click("Close")
  expect tab.count(css("dialog")) == 0 and heading(tab) == "Night 1, flash 3"
}

test "the logbook shows and filters who judged" {
  tab = open_limits(open_rejected(20))
  judge_rest(tab, "2.0")
  _ = open_logbook(tab)
  sort_by(tab, "Order")
  rows = logbook_rows(tab)
  expect rows[19].starts_with("Night 1, flash 20 20 Rejected By hand")
  expect rows[20].starts_with("Night 2, flash 1 21") and rows[20].contains("By limits")
  tab.click(role(:button, "Night 2, flash 1"))
  expect tab.is_visible("Its effect, as things stood when your limits judged it")
  tab.click("Close")
  filter_by(tab, "Judged", "By hand")
  expect tab.count(css(".history tbody tr")) == 20
  expect not tab.has_text(css(".history tbody"), "By limits")
}

test "a flash opens with its radius and photons after a reload" {
  tab = open_at(1, 6)
  tab.click("Reject")
  tab.reload()
  _ = open_logbook(tab)
  expect ring_line_of(tab, "Night 1, flash 6")
    == "Ring radius 1.23° · 869 photons caught, of 1,442 due"
  expect heading(tab) == "Night 1, flash 7" and not tab.has_text(css(".camera"), "photons")
}

test "a ring that's cut off was due its light past the edge, and opens with all of its line" {
  set_time_limit(120s)
  tab = open_rejected(36)
  tab.resize(360, 800)
  _ = open_logbook(tab)
  tab.click(role(:button, "Night 2, flash 16"))
  wait(1s)
  expect text_of(tab, "dialog .reading") == "47.0%"
  expect text_of(tab, "dialog hgroup p") == "Ring radius 1.04° · 574 photons caught, of 1,220 due"
  expect not tab.overflows_horizontally(css("html, dialog, dialog hgroup p, dialog button"))
  line = tab.bounding_box(css("dialog hgroup p"))
  expect line.x + line.width <= tab.bounding_box("Close").x
}

test "flashes that the limits accepted and rejected open with their photons" {
  tab = open_limits(open_rejected(20))
  judge_rest(tab, "3.0")
  _ = open_logbook(tab)
  tab.type("Rows per page", "100")
  sort_by(tab, "Flash")
  rows = logbook_rows(tab)
  expect rows[56].starts_with("Night 3, flash 17 57 Accepted By limits")
  expect rows[92].starts_with("Night 5, flash 13 93 Rejected By limits")
  expect ring_line_of(tab, "Night 3, flash 17")
    == "Ring radius 1.08° · 953 photons caught, of 1,262 due"
  expect ring_line_of(tab, "Night 5, flash 13")
    == "Ring radius 0.95° · 430 photons caught, of 1,113 due"
}
