import test_tabs { BrowserTab, css, open_tab, role }
import ../visits { finish, heading, open_limits, open_with, set_limit, start_over, text_of }

with test_tabs

const question_mark_box = "Leave out rings with a question mark"

fn shown_limits(tab: BrowserTab) -> (Text, Bool) {
  boxes = ["Least completeness", "Most stray light", "Tallest bar"]
  (boxes.map(it => tab.value(role(:field, it))).join(" "), tab.is_checked(question_mark_box))
}

test "the limits outlast a reload and a new run, and other tabs follow them" {
  tab = open_limits(open_with([]))
  other = open_limits(open_tab("/"))
  expect shown_limits(tab) == ("90 5 3.0", true)
  set_limit(tab, "Least completeness", "80")
  set_limit(other, "Most stray light", "0")
  set_limit(tab, "Tallest bar", "2")
  other.click(question_mark_box)
  expect shown_limits(other) == ("80 0 2.0", false)
  finish(tab)
  start_over(tab)
  tab.reload()
  expect shown_limits(open_limits(tab)) == ("80 0 2.0", false)
  expect tab.stored_keys(:local).is_empty()
}

test "the limits are saved under the names that earlier versions read" {
  tab = open_limits(open_with([]))
  set_limit(tab, "Tallest bar", "2")
  expect tab.stored(:unsent, "limits")
    == `{"least_completeness":90,"most_stray_light":5,"tallest_bar":20,"leaves_out_doubtful":true}`
}

test "a value that a limit can't have is refused, and the last good one stands" {
  tab = open_limits(open_with([]))
  set_limit(tab, "Most stray light", "2")
  for typed in each(["101"], ["2.5"], [""], ["-1"], ["101", "101", "2.5", ""]) {
    set_limit(tab, "Most stray light", typed)
    expect text_of(tab, ".refusal")
      == "Most stray light has to be a whole number from 0 to 100, so it stays at 2."
    expect shown_limits(tab) == ("90 2 3.0", true)
  }

  tab.reload()
  expect shown_limits(open_limits(tab)) == ("90 2 3.0", true)
}

test "leaving a box takes its value, and a good one ends the message" {
  tab = open_limits(open_with([]))
  tab.type(role(:field, "Tallest bar"), each("0.9", "10", "2.35"))
  tab.press("tab")
  expect text_of(tab, ".refusal")
    == "Tallest bar has to be from 1.0 to 9.9, in tenths, so it stays at 3.0."
  tab.type(role(:field, "Tallest bar"), "9.9")
  tab.press("tab")
  expect text_of(tab, ".refusal") == "" and shown_limits(tab) == ("90 5 9.9", true)
}

test "the limits don't change the advice, and keys judge nothing from their tab" {
  tab = open_limits(open_with([]))
  set_limit(tab, "Least completeness", "70")
  set_limit(tab, "Most stray light", "0")
  tab.press_in(question_mark_box, "a")
  expect text_of(tab, ".gauge small") == "Good from 90% | Good up to 5%"
  expect text_of(tab, ".gauge.poor h3") == "Completeness"
  expect heading(tab) == "Night 1, flash 1" and tab.is_visible(css(".sealed"))
}

test "limits that can't be saved still apply, say so, and are saved with the run's next try" {
  tab = open_limits(open_with([]))
  tab.set_storage_full(true)
  set_limit(tab, "Tallest bar", "2.0")
  tab.click("Reject")
  expect shown_limits(tab) == ("90 5 2.0", true) and tab.count(css(".tuning .alert")) == 1
  tab.set_storage_full(false)
  tab.click("Try to save again")
  expect tab.count(css(".alert")) == 0
  tab.reload()
  expect shown_limits(open_limits(tab)) == ("90 5 2.0", true)
}

test "damaged limits go back to the starting ones, and cost the run nothing" {
  tab = open_with([])
  tab.click("Reject")
  tab.store(:unsent, "limits", `{"least_completeness":900}`)
  tab.reload()
  expect shown_limits(open_limits(tab)) == ("90 5 3.0", true) and heading(tab) == "Night 1, flash 2"
}
