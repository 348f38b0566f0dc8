import json
import test_tabs { BrowserTab, css, open_tab, role }
import ../limits { Limits }
import ../run { FlashId }
import ../visits {
  ask_rest, finish, heading, judge_rest, open_limits, open_rejected, saved_book, saved_text,
  set_limit, start_over, text_of, work_through,
}
import ../written { judged_book }

with test_tabs

const button = "Judge the rest by these limits"

// How many verdicts are saved by hand and by limits, and how many of the latter were accepted.
fn saved_counts(tab: BrowserTab) -> (Int, Int, Int) {
  entries = saved_book(tab).entries
  by_limits = entries.filter(it => it.by_limits is not none)
  (entries.size - by_limits.size, by_limits.size, by_limits.count(it => it.verdict == :accepted))
}

test "the rest can be judged from the twentieth verdict, after a question" {
  tab = open_limits(open_rejected(18))
  expect text_of(tab, ".rest p") == "Judge 2 more flashes by hand first."
  work_through(tab, ["Reject"])
  expect tab.is_disabled(button) and text_of(tab, ".rest p") == "Judge 1 more flash by hand first."
  tab.click("Reject")
  expect text_of(tab, ".rest p") == "180 flashes left to judge."
  before = saved_text(tab)
  ask_rest(tab, "2.0")
  expect text_of(tab, "dialog h2") == "Judge the 180 flashes left?"
  expect text_of(tab, "dialog p").starts_with(
    "Your limits are least completeness 90%, most stray light 5%, tallest bar 2.0× and rings with a question mark left out."
  )

  tab.click("Cancel")
  expect saved_text(tab) == before and tab.count(css(".truth")) == 0

  // The twentieth flash's effect is still up, and gives way to the results.
  tab.click(button)
  tab.click("Judge the rest")
  expect tab.is_focused(css("#ending")) and tab.is_disabled(button)
  expect saved_counts(tab) == (20, 180, 105)
  main = tab.texts(css(".progress .figure"))
  expect (main[0], main[1], main[4]) == ("0 of 3", "83.3 ±0.9", "65.8 ±1.1")
  expect tab.texts(css(".trial .figure"))[0] == "82.6 ±0.9"
  expect tab.texts(css(".counts dd"))[3] == "0.8 points"
}

test "limits can judge the one flash that's left" {
  tab = open_limits(open_rejected(199))
  expect text_of(tab, ".rest p") == "1 flash left to judge."
  tab.click(button)
  expect text_of(tab, "dialog h2") == "Judge the 1 flash left?"
  tab.click("Judge the rest")
  expect saved_counts(tab) == (199, 1, 1)
  expect saved_book(tab).entries[199].id == FlashId { night: 10, number: 20 }
  expect text_of(tab, ".by-hand dd") == "80 of 199 | 0 | 119"
  expect text_of(tab, ".by-limits dd") == "1 of 1 | 0 | 0"
}

test "a finished run's rest can't be judged" {
  tab = open_limits(open_rejected(each(5, 20)))
  finish(tab)
  expect tab.is_disabled(button)
  expect text_of(tab, ".rest p") == "The run is over, so nothing more can be judged."
}

test "verdicts that another tab gives while the question is open stand, and its limits judge nothing" {
  tab = open_limits(open_rejected(20))
  ask_rest(tab, "2.0")
  other = open_limits(open_tab("/"))
  work_through(other, ["Accept", "Reject"])
  set_limit(other, "Tallest bar", "1.0")
  tab.click("Judge the rest")
  expect saved_counts(tab) == (22, 178, 103)
  entries = saved_book(tab).entries
  expect entries[21].id == FlashId { night: 2, number: 2 } and entries[21].verdict == :rejected
  expect entries[22..].all(it => it.by_limits == Limits { ..limits.starting, tallest_bar: 20 })
  expect other.is_visible(css(".ending")) and tab.value(role(:field, "Tallest bar")) == "1.0"
}

test "a verdict that this tab hasn't heard of stands too" {
  tab = open_limits(open_rejected(20))
  ask_rest(tab, "2.0")
  tab.store(:unsent, "logbook", json.encode(judged_book(22, :rejected)), is_heard: false)
  tab.click("Judge the rest")
  expect saved_counts(tab) == (22, 178, 103)
}

type Meanwhile = judged | finished | replaced

test "a yes does nothing if another tab has ended or replaced the run" {
  tab = open_limits(open_rejected(20))
  ask_rest(tab, "2.0")
  other = open_limits(open_tab("/"))
  set_limit(other, "Tallest bar", "5.0")
  match each(Meanwhile.all) {
    :judged => judge_rest(other, "5.0")
    :finished => finish(other)
    :replaced => {
      finish(other)
      start_over(other)

      // The new run has enough verdicts, so only its seed can stop the limits.
      work_through(other, List.filled(20, "Reject"))
    }
  }

  before = saved_text(other)
  tab.click("Judge the rest")
  expect saved_text(other) == before and text_of(tab, ".progress") == text_of(other, ".progress")
}

test "limits judge under the warning when storage is full, and are saved whole or not at all" {
  tab = open_limits(open_rejected(20))
  tab.set_storage_full(true)
  judge_rest(tab, "2.0")
  expect tab.is_visible(css(".ending")) and tab.is_visible(css(".unsaved"))
  expect saved_counts(tab) == (20, 0, 0)
  tab.set_storage_full(false)
  is_retried = each(false, true)
  if is_retried { tab.click("Try to save again") }
  tab.reload()
  expect saved_counts(tab) == if is_retried { (20, 180, 105) } else { (20, 0, 0) }
  expect heading(tab) == if is_retried { "" } else { "Night 2, flash 1" }
}

test "the keyboard alone sets the limits and judges the rest" {
  tab = open_rejected(20)
  tab.press_in(role(:tab, "Field guide"), "end")
  for _ in 0..5 {
    if not tab.is_focused(role(:field, "Least completeness")) { tab.press("tab") }
  }

  for key in ["down", "tab", "up", "tab", "down", "tab", "space", "tab", "enter"] { tab.press(key) }
  expect tab.has_text(
    css("dialog"),
    "least completeness 89%, most stray light 6%, tallest bar 2.9× and rings with a question mark let in",
  )

  tab.press_in("Judge the rest", "enter")
  expect tab.is_focused(css("#ending"))
}

test "an Enter too many doesn't answer the question with a yes" {
  tab = open_limits(open_rejected(20))
  tab.press_in(button, "enter")
  expect tab.count(css("dialog")) == 1
  tab.press("enter")
  expect saved_counts(tab) == (20, 0, 0)
}

test "a limit that's typed and not yet entered is the one in the question" {
  tab = open_limits(open_rejected(20))
  tab.type(role(:field, "Tallest bar"), "2.2")
  tab.click(button)
  expect tab.has_text(css("dialog"), "tallest bar 2.2×")
}
