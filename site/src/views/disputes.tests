import test_tabs { css, role }
import ../visits {
  logbook_rows, open_limits, open_logbook, open_rejected, open_with, ring_line_of, set_limit,
  sort_by, text_of, work_through,
}

with test_tabs

test "both kinds of disagreement are listed, and no agreement is" {
  tab = open_limits(open_with([]))
  expect tab.is_visible("The limits don't disagree with any verdict.")
  work_through(tab, ["Accept", "Reject", "Reject", "Accept"])
  expect tab.texts(css(".disputes tbody tr")) == [
    "Night 1, flash 1 Accepted, but fails 75% 1% 1.4× Cut off by the edge",
    "Night 1, flash 3 Rejected, but passes 100% 3% 1.7× Whole ring",
  ]
}

test "the list follows the limits" {
  tab = open_limits(open_rejected(20))
  for (typed, count) in [("3.0", 13), ("2.4", 13), ("2.3", 12), ("1.9", 11)] {
    set_limit(tab, "Tallest bar", typed)
    listed = tab.texts(css(".disputes .link"))
    expect listed.size == count and listed.has("Night 1, flash 16") == (count == 13)
  }
}

test "the list starts in order of flash, and sorts by the tallest bar both ways" {
  tab = open_limits(open_rejected(20))
  expect tab.texts(css(".disputes .link"))[0] == "Night 1, flash 3"
  bars = css(".disputes tbody td:nth-child(5)")
  sort_by(tab, "Tallest bar")
  names = tab.texts(css(".disputes .link"))
  expect names.size == 13 and names[0] == "Night 1, flash 10" and tab.texts(bars)[0] == "1.3×"
  sort_by(tab, "Tallest bar")
  expect tab.texts(css(".disputes .link"))[..3]
    == ["Night 1, flash 16", "Night 1, flash 11", "Night 1, flash 5"]
  expect tab.texts(bars)[..3] == ["2.4×", "2.0×", "1.8×"]
}

test "a ring with a question mark is listed with it, though the logbook gives just its figure" {
  tab = open_limits(open_rejected(40))
  tab.click("Leave out rings with a question mark")
  sort_by(tab, "Completeness")
  marked = tab.texts(css(".disputes tbody tr")).filter(it => it.contains("%?"))
  expect marked.map(it => it.first_bytes(17)).sorted() == ["Night 2, flash 19", "Night 2, flash 20"]
  _ = open_logbook(tab)
  expect logbook_rows(tab)[1].starts_with("Night 2, flash 19 39 Rejected By hand 90% ")
}

test "a listed flash opens as it does in the logbook" {
  tab = open_rejected(20)
  opened = ["Logbook", "Limits"].map(volume => {
    tab.click(role(:tab, volume))
    tab.press_in(role(:button, "Night 1, flash 16"), "enter")
    shown = text_of(tab, "dialog")
    tab.click("Close")
    shown
  })

  expect opened[0] == opened[1] and opened[1].contains("Tallest bar 2.4×")
  expect tab.is_focused(role(:button, "Night 1, flash 16"))
}

test "a listed flash opens with its radius and photons" {
  tab = open_limits(open_rejected(36))
  expect ring_line_of(tab, "Night 2, flash 9")
    == "Ring radius 1.11° · 1,097 photons caught, of 1,300 due"
}

test "a list that shrinks while it's on a later page still shows its flashes" {
  tab = open_limits(open_rejected(60))
  tab.click("Next page")
  set_limit(tab, "Tallest bar", "1.4")
  expect text_of(tab, ".counts dd").starts_with("{tab.count(css(".disputes .link"))} of 60")
}
